// A customer's screen, with the requests that they've sent.
import ../../src/requests
import ./layout { Shell }

view RequestsScreen() at "/" in Shell {
  live mine = await Server.requests.mine()

  <h1>"Your requests"</h1>
  <ul class="list">
    for request in @mine { <li>{request.block.text()}</li> }
  </ul>
}
