// Draws a request as a bright bar, laid over the approved blocks around it.
import ../../share/blocks { dotted }
import ../../src/desk { Entry }
import ./map_layout { Bar, Span, lay_out }
import ./sentence { Sentence }

const max_in_legend = 6

pub view AddressMap(request: Entry, approved: [Entry], is_clear: Bool) {
  live layout = lay_out(request.block, approved)

  <figure class="map" class.is-clear={is_clear}>
    // The verdict and the legend say in words all that this shows.
    <div class="plot" aria-hidden="true">
      <div class="lanes">
        for bar in @layout.bars key (bar.entry.customer.id, bar.entry.number) {
          <HeldBar bar={bar} request={request}/>
        }
        if @layout.bars.is_empty() { <p class="vacant">"Nothing is approved near here"</p> }
      </div>
      <RequestBar span={@layout.request} label={request.block.text()}/>
    </div>
    <div class="axis"><span>{dotted(@layout.first)}</span><span>{dotted(@layout.last)}</span></div>
    if not @layout.bars.is_empty() {
      <Legend entries={@layout.bars.map(bar => bar.entry)} request={request}/>
    }
  </figure>
}

fn percent(number: F64) -> F64 { (number * 1000.0).round() / 1000.0 }

view HeldBar(bar: Bar, request: Entry) {
  live held = bar.entry

  <div
    class="held"
    class.own={@held.customer.id == request.customer.id}
    class.more-specific={@held.block.length > request.block.length}
    class.runs-before={bar.runs_on.0}
    class.runs-after={bar.runs_on.1}
    style.grid-row-start={bar.lane + 1}
    style.margin-left="{percent(bar.span.left)}%"
    style.width="{percent(bar.span.width)}%"
    data-tip="{@held.block.text()}, approved for {@held.customer.label()}"
  >
    <div class="label"><b>{@held.customer.name}</b><span>{@held.block.text()}</span></div>
  </div>
}

view RequestBar(span: Span, label: Str) {
  live middle = percent(span.left + span.width / 2.0)

  <div class="asked" style.left="{percent(span.left)}%" style.width="{percent(span.width)}%"></div>

  // Shifting the flag by its own position keeps it inside the map at either end.
  <span class="flag cidr" style.left="{@middle}%" style.translate="{-@middle}%">{label}</span>
}

// The blocks that the request overlaps come first.
view Legend(entries: [Entry], request: Entry) {
  live ordered = entries.sorted_by(held => not held.block.overlaps(request.block))

  <ul class="legend" aria-label="Approved blocks near {request.block.text()}">
    for held in @ordered[..min(@ordered.size, max_in_legend)] key (held.customer.id, held.number) {
      <li class.own={held.customer.id == request.customer.id}>
        <span class="cidr">{held.block.text()}</span>
        if held.customer.id == request.customer.id {
          " their own"
        } else {
          <Sentence text=" {held.customer.label()}"/>
        }
      </li>
    }
    if @ordered.size > max_in_legend {
      <li class="more">"and {@ordered.size - max_in_legend} more"</li>
    }
  </ul>
}
