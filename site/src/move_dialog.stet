// Asks the engineer who a route goes to, and what to tell its present holder.
import widgets/dialog
import widgets/toasts
import ../../src/decisions { Note }
import ../../src/desk { Entry }
import ../../src/moving
import ./discarding { may_discard }
import ./layout { EmailField, Field }
import ./sentence { Sentence }
import ./words

pub view MoveDialog(route: Entry, on.close) {
  var typed_email = ""
  var typed_name = ""
  var typed_note = ""

  fn move(email: Text, name: Text, note: Note) {
    holder = await Server.moving.move(route.customer.id, route.number, email, name, note)
    toasts.show(
      "Moved {route.block.text()} from {route.customer.label()} to {holder.label()}.",
      kind: :success,
    )
    await on.close()
  }

  // This is for Escape and a click outside. Cancel is deliberate, so it doesn't ask.
  fn dismiss() {
    is_blank = "{@typed_email}{@typed_name}{@typed_note}".is_blank()
    if is_blank or await may_discard("what you've typed") { await on.close() }
  }

  <dialog.Dialog aria-label="Move {route.block.text()}" on.close={await dismiss()}>
    // allow(unchecked-edit): A route never changes, and the server refuses one that's been revoked.
    <form id="move-form" key={(route.customer.id, route.number)} on.submit={await move(form)}>
      <hgroup>
        <h2>"Move " <span class="cidr">{route.block.text()}</span></h2>
        <p>{words.range(route.block)}</p>
      </hgroup>
      <p class="written">
        "Its present holder is " <strong><Sentence text="{route.customer.label()}."/></strong>
      </p>
      <EmailField
        label="New holder's email address"
        value={edit @typed_email}
        autocomplete="off"
        autofocus
      />
      <Field
        label="New holder's name"
        name="name"
        value={edit @typed_name}
        autocomplete="off"
        required
      />
      <div>
        <label>
          "Note to the present holder"
          <textarea name="note" value={edit @typed_note} required></textarea>
        </label>
      </div>
      <p class="alert warning">
        "Whoever owns that email address gets the route, so check it. "
        if route.customer.is_unjoined {
          "The present holder hasn't joined, so the note is only kept in your History."
        } else {
          "The present holder will read the note, so leave out the new holder, and other customers' names and blocks."
        }
      </p>
      <footer>
        <button type="button" on.click={on.close()}>"Cancel"</button>
        <button class="danger">"Move"</button>
      </footer>
    </form>
  </dialog.Dialog>
}
