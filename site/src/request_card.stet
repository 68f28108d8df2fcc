// One of a customer's own requests.
import widgets/dialog
import widgets/relative_time { RelativeTime }
import ../../src/requests { OwnRequest }
import ./request_form
import ./status_badge { StatusBadge }
import ./words

pub view RequestCard(request: OwnRequest) {
  live name = request.block.text()

  fn withdraw() {
    if await dialog.confirm(
      "Withdraw your request for {@name}?",
      accept: "Withdraw it",
      decline: "Keep it",
    ) {
      await Server.requests.withdraw(request.number)
    }
  }

  <li class="card request is-{request.status.name}" tabindex="-1">
    <div class="row">
      <h3 class="cidr">{@name}</h3>
      <span class="end"><StatusBadge status={request.status}/></span>
    </div>
    <p class="range muted">{words.range(request.block)}</p>
    <p class="written">{request.reason}</p>
    if not request.note.is_empty() {
      <p class="note written"><strong>"Our engineer says: "</strong>{request.note}</p>
    }
    <div class="row foot">
      <small class="muted">
        if request.status is :waiting { "Sent " } else { "{request.status.label} " }
        <RelativeTime at={request.status_since} is_past={true}/>
      </small>
      if request.status is :waiting {
        <button class="small end" aria-label="Withdraw {@name}" on.click={await withdraw()}>
          "Withdraw"
        </button>
      } else if not request.status.is_open() {
        <button
          class="small end"
          aria-label="Edit {@name} and send it again"
          on.click={await request_form.start_from(request.block, request.reason)}
        >
          "Edit and send again"
        </button>
      }
    </div>
  </li>
}
