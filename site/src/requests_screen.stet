// A customer's screen, with the requests that they've sent.
import ../../src/requests
import ./layout { Layout }

view RequestsScreen() at "/" in Layout {
  live mine = await Server.requests.mine()

  <header>
    <h1>"Your requests"</h1>
    <button on.click={Server.sign_out("/")}>"Sign out"</button>
  </header>
  <ul class="list">
    for request in @mine { <li>{request.block.text()}</li> }
  </ul>
}
