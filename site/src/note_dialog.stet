// Asks the engineer for the note that goes with declining or revoking.
import form_state
import widgets/dialog
import ../../share/customers { Customer }
import ../../src/decisions { Note }
import ../../src/desk { Entry }
import ./discarding { may_discard }
import ./sentence { Sentence }

pub view NoteDialog(verb: Str, request: Entry, suggestions: [Text], on.send: Note, on.close) {
  var typed = ""
  live has_own_words = not @typed.is_blank() and not suggestions.has(@typed)

  fn send(note: Note) { await on.send(note) }

  fn start_from(suggestion: Str) {
    if @has_own_words and not await may_discard("your note") { return }
    await form_state.enter("note-form", "note", suggestion)
  }

  // This is for Escape and a click outside. Cancel is deliberate, so it doesn't ask.
  fn dismiss() {
    if @has_own_words and not await may_discard("your note") { return }
    await on.close()
  }

  <dialog.Dialog aria-label="{verb} {request.block.text()}" on.close={await dismiss()}>
    // allow(unchecked-edit): A note is only ever added, and never replaces one.
    <form id="note-form" key={(request.customer.id, request.number)} on.submit={await send(form)}>
      <h2>"{verb} " <span class="cidr">{request.block.text()}</span></h2>
      <div>
        <label>
          "Note to the customer"
          <textarea name="note" value={edit @typed} required autofocus></textarea>
        </label>
      </div>
      <p class="alert warning"><Sentence text={who_reads(request.customer)}/></p>
      <div class="suggestions">
        <small class="muted">"Or start from one of these:"</small>
        for suggestion in suggestions {
          <button type="button" on.click={await start_from(suggestion)}>{suggestion}</button>
        }
      </div>
      <footer>
        <button type="button" on.click={on.close()}>"Cancel"</button>
        <button class="danger">{verb}</button>
      </footer>
    </form>
  </dialog.Dialog>
}

fn who_reads(customer: Customer) -> Text {
  if customer.is_unjoined {
    "{customer.label()} won't see this route or the note, which is only kept in your History."
  } else {
    "{customer.label()} will read this, so leave out other customers' names and blocks."
  }
}
