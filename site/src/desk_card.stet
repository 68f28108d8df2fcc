// One waiting request, with all that the engineer needs to decide on it.
import avatar { Avatar }
import icons { Icon }
import widgets/dialog
import widgets/relative_time { RelativeTime }
import widgets/toasts
import ../../src/decisions { Note }
import ../../src/desk { Entry, Overview }
import ./address_map { AddressMap }
import ./cautions { caution }
import ./impact { is_blocked, is_rival }
import ./note_dialog { NoteDialog }
import ./sentence { Sentence }
import ./typos { likely_meant }
import ./verdict { verdict_on }
import ./words

pub view DeskCard(request: Entry, overview: Overview) {
  live verdict = verdict_on(request, overview.approved)

  <li class="card desk-card" class.is-clear={@verdict.is_clear} tabindex="-1">
    <Heading request={request}/>
    <AddressMap request={request} approved={overview.approved} is_clear={@verdict.is_clear}/>
    <Warnings request={request} overview={overview} is_clear={@verdict.is_clear}/>
    <div class="outcome">
      <div class="verdict">
        <Icon name={if @verdict.is_clear { icons.circle_check } else { icons.triangle_alert }}/>
        <p><strong><Sentence text={@verdict.headline}/></strong>" {@verdict.detail}"</p>
      </div>
      <Buttons request={request} is_clear={@verdict.is_clear}/>
    </div>
  </li>
}

view Warnings(request: Entry, overview: Overview, is_clear: Bool) {
  // One that can't be approved anyway is no rival.
  live rivals = overview.waiting.filter(
    other => is_rival(other, request) and not is_blocked(other, overview.approved)
  )
  live own = overview.approved.filter(held => held.customer.id == request.customer.id)
  live guesses =
    likely_meant(request.block, @own.map(held => held.block)).map(guess => guess.text())

  if not @guesses.is_empty() {
    <p class="alert warning typo">
      "A typo? With one digit changed it would be in their own addresses, as {@guesses.join(" or ")}."
    </p>
  }
  if is_clear and not @rivals.is_empty() {
    <p class="alert warning rivals"><Sentence text={rivalry(@rivals)}/></p>
  }
  if caution(request.block) is some(message) { <p class="alert warning">{message}</p> }
}

fn rivalry(rivals: [Entry]) -> Text {
  if rivals is [only] {
    return "{only.customer.label()} is waiting for {only.block.text()}, which overlaps this. Only one of the two can be approved."
  }

  "{rivals.size} requests from other customers overlap this one. Approving it rules them out."
}

view Heading(request: Entry) {
  <div class="heading">
    <div>
      <h2 class="cidr">{request.block.text()}</h2>
      <p class="range muted">{words.range(request.block)}</p>
    </div>
    <div class="requester">
      <Avatar name={request.customer.name}/>
      <div>
        <p>
          <strong dir="auto">{request.customer.name}</strong>
          <small class="muted">
            <Sentence text=" {request.customer.email} · "/>
            <RelativeTime at={request.status_since} is_past={true}/>
          </small>
        </p>
        <p class="written">"“{request.reason}”"</p>
      </div>
    </div>
  </div>
}

const decline_notes: List<Text> = [
  "We can't route this block for you. Please check it for a typo.",
  "Please send us proof that this block is yours.",
  "This block is larger than we agreed.",
]

view Buttons(request: Entry, is_clear: Bool) {
  live what: Text = "{request.block.text()} for {request.customer.label()}"
  var is_declining = false

  // Cards move up as others are decided, so this asks about the very one that was pressed.
  fn approve() {
    pressed = copy @what
    if await dialog.confirm("Route {pressed}?", words.range(request.block), accept: "Approve") {
      await Server.decisions.approve(request.customer.id, request.number)
      toasts.show("Approved {pressed}.", kind: :success)
    }
  }

  fn decline(note: Note) {
    pressed = copy @what
    await Server.decisions.decline(request.customer.id, request.number, note)
    toasts.show("Declined {pressed}.")
  }

  <div class="buttons">
    <button aria-label="Decline {@what}" on.click={@is_declining = true}>"Decline…"</button>
    <button
      class.primary={is_clear}
      aria-label="Approve {@what}"
      disabled={not is_clear}
      on.click={await approve()}
    >
      if is_clear { "Approve" } else { "Can't be approved" }
    </button>
  </div>
  if @is_declining {
    <NoteDialog
      verb="Decline"
      request={request}
      suggestions={decline_notes}
      on.send={await decline(value)}
      on.close={@is_declining = false}
    />
  }
}
