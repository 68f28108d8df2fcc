// The engineer's private screen, with the requests that are waiting for her.
import ../../share/blocks { count_addresses }
import ../../src/desk { Overview }
import ./desk_card { DeskCard }
import ./impact { is_blocked }
import ./layout { Shell }
import ./sample_controls { SampleControls }

const cards_at_a_time = 20

view DeskScreen() at "/desk" in Shell {
  live overview = await Server.desk.overview()
  live waiting = @overview.waiting
  var card_limit = cards_at_a_time

  <title>"Desk"</title>
  <header>
    <hgroup>
      <h1>"Your desk"</h1>
      <p>"Whose traffic each approval would pull away. Customers never see this screen."</p>
    </hgroup>
    <SampleControls overview={@overview}/>
  </header>
  <Totals overview={@overview}/>
  if @waiting.is_empty() {
    <p class="empty">"Nothing is waiting. New requests appear here as they arrive."</p>
  }
  <ul class="desk-cards">
    for request in @waiting[..min(@card_limit, @waiting.size)]
        key (request.customer.id, request.number) {
      <DeskCard request={request} overview={@overview}/>
    }
  </ul>
  if @waiting.size > @card_limit {
    <button on.click={@card_limit += cards_at_a_time}>"Show more"</button>
  }
}

view Totals(overview: Overview) {
  live overlapping = overview.waiting.count(request => is_blocked(request, overview.approved))
  live routed = count_addresses(overview.approved.map(held => held.block))

  <dl class="totals">
    <div><dt>"Waiting"</dt><dd>{overview.waiting.size.with_commas()}</dd></div>
    <div><dt>"Overlap someone"</dt><dd>{@overlapping.with_commas()}</dd></div>
    <div><dt>"Approved blocks"</dt><dd>{overview.approved.size.with_commas()}</dd></div>
    <div><dt>"Addresses carried"</dt><dd>{@routed.with_commas()}</dd></div>
  </dl>
}
