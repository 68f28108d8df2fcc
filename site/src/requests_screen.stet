// A customer's screen, with the form and the requests that they've sent.
import ../../src/requests
import ./layout { Shell }
import ./request_card { RequestCard }
import ./request_form { RequestForm }

view RequestsScreen() at "/requests" in Shell {
  live mine = await Server.requests.mine()
  live approved = @mine.filter(request => request.status is :approved)

  <title>"Your requests"</title>
  <hgroup>
    <h1>"Which addresses shall we carry?"</h1>
    <p>"Type a block, and check that its first and last address are really yours."</p>
  </hgroup>
  <RequestForm own={@approved.map(request => request.block)}/>
  <h2>"Your requests"</h2>
  if @mine.is_empty() {
    <p class="empty">
      "Nothing yet. What you send appears here, where only you and our engineer see it."
    </p>
  }
  <ul class="request-grid">
    for request in @mine { <RequestCard request={request}/> }
  </ul>
}
