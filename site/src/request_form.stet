// The form that asks for a block. It spells the block out in the browser, without asking the
// server, so it can't reveal anyone else's.
import calls
import form_state
import icons { Icon }
import unicode
import widgets/toasts
import ../../share/blocks { Block }
import ../../share/reading { Problem, read_block }
import ../../src/requests { Reason }
import ./cautions { caution }
import ./discarding { may_discard }
import ./spelled_out { SpelledOut }
import ./typos { likely_meant }

// `own` has the blocks that are approved for this customer.
pub view RequestForm(own: [Block]) {
  var typed = ""
  live typed_block = read_block(@typed)
  live block: Block? = if @typed_block is :valid(found) { found } else { none }

  tested claim if @block is some(shown) { shown.text() == unicode.trim(@typed) }

  fn send(reason: Reason) {
    asked = await send_as_typed(copy @typed, reason)
    @typed = ""
    toasts.show(
      "Sent! {asked.text()} is with our engineer, and we'll email you the answer.",
      kind: :success,
    )
  }

  // allow(unchecked-edit): This only adds a request, and never replaces one.
  <form
    id="ask"
    class="card ask"
    on.submit={
      await send(form)
      form.reset()
    }
  >
    <div class="fields">
      <div>
        <label>
          "Address block"
          <input
            id="block"
            name="block"
            value={edit @typed}
            placeholder="203.0.113.0/24"
            autocomplete="off"
            autocapitalize="off"
            spellcheck="false"
            required
          />
        </label>
      </div>
      <div>
        <label>
          "What's it for?"
          <textarea name="reason" placeholder="Mail servers for our new office" required></textarea>
        </label>
      </div>
    </div>
    <div class="preview" aria-live="polite">
      <SpelledOut block={@block}/>
      match @typed_block {
        :valid(found) => <Advice block={found} own={own}/>
        :invalid(problem) => <Help problem={problem}/>
      }
    </div>
    <button class="primary send"><Icon name={icons.send}/>"Send request"</button>
  </form>
}

// This sends the very block that's spelled out, and not the text for the server to read again.
fn send_as_typed(typed: Text, reason: Reason) -> Block {
  claim before Server.requests.send(sent, why) {
    sent.spelling() == unicode.trim(typed) and why == reason
  }

  asked = match read_block(typed) {
    :valid(found) => found
    :invalid(problem) => fail calls.invalid(problem.message, field: "block")
  }

  await Server.requests.send(asked, reason)
  asked
}

// Fills the form in from an earlier request, for the customer to correct.
pub fn start_from(block: Block, reason: Str) {
  if form_state.is_dirty("ask") and not await may_discard("what's in the form") { return }

  await enter_block(block)
  await form_state.enter("ask", "reason", reason)
  Window.focus("block")
}

// This counts as typing, so it also clears the field's error.
fn enter_block(block: Block) { await form_state.enter("ask", "block", block.text()) }

view Advice(block: Block, own: [Block]) {
  live nearest = own.filter(it => it.contains(block)).max_by(it => it.length)
  live guesses = likely_meant(block, own)

  if @nearest == block {
    <p class="alert success">"This block is already approved for you."</p>
  } else if @nearest is some(wider) {
    <p class="alert success">"This subdivides your own {wider.text()}."</p>
  } else if not @guesses.is_empty() {
    <p class="alert warning">
      "This isn't in one of your approved blocks, but it's one digit away."
    </p>
    <Guesses guesses={@guesses}/>
  }
  if caution(block) is some(message) { <p class="alert warning">{message}</p> }
}

view Help(problem: Problem) {
  <p class={if problem.is_unfinished { "muted" } else { "alert danger" }}>
    {problem.message}
  </p>
  if not problem.guesses.is_empty() { <Guesses guesses={problem.guesses}/> }
}

view Guesses(guesses: [Block]) {
  <p class="row guesses">
    "Did you mean"
    for guess in guesses key (guess.first, guess.length) {
      <button type="button" class="cidr" on.click={await enter_block(guess)}>{guess.text()}</button>
    }
  </p>
}
