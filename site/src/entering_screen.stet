// Where the engineer pastes a list of the routes that are already carried, previews it and saves
// it.
import router
import extra/code_view
import widgets/toasts
import ../../src/entering { Line }
import ./layout { Shell }
import ./list_preview { ListPreview }

data Previewed { text: Text, lines: List<Line> }

view EnteringScreen() at "/routes/enter" in Shell {
  // Only an engineer is told this, so anyone else gets the error page.
  live max_routes = await Server.entering.max_routes()
  var typed = ""
  var previewed: Previewed? = none
  live is_current = @previewed?.text == @typed

  fn preview(text: Text) {
    lines = await Server.entering.preview(text)
    @previewed = Previewed { text, lines }
  }

  fn save(text: Text) {
    saved = await Server.entering.save(text) catch refusal {
      if refusal.kind is :invalid { await preview(text) }
      fail refusal
    }

    @typed = ""
    toasts.show(
      "Entered {saved.entered.with_noun("route", "routes")}, and approved {saved.approved.with_noun("request", "requests")}.",
      kind: :success,
    )
    router.push("/routes")
  }

  <title>"Enter routes"</title>
  <hgroup>
    <h1>"Enter routes"</h1>
    <p>"Bring in the blocks that we already carry. Nothing changes until you save."</p>
  </hgroup>

  // allow(unchecked-edit): This only adds routes, and never replaces one.
  <form class="card paste" on.submit={await preview(copy @typed)}>
    <p id="list-help">
      "Paste up to {@max_routes.with_commas()} routes, one to a line: a block, its holder's email address and their name, separated by commas or tabs. Check each email address, since whoever owns it gets those routes."
    </p>
    <code_view.CodeField
      value={edit @typed}
      indent={"\t"}
      name="text"
      aria-label="List of routes"
      aria-describedby="list-help"
      placeholder="198.18.0.0/22, noc@acme.example, Acme"
      required
    />
    <footer><button class.primary={not @is_current}>"Preview"</button></footer>
  </form>
  if @previewed is some(shown) {
    <ListPreview
      lines={shown.lines}
      is_current={@is_current}
      on.save={await save(copy shown.text)}
    />
  }
}
