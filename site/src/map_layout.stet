// Lays out the stretch of addresses around a request, to scale, with the approved blocks in it.
import ../../share/blocks { Address, Block, around, highest_address }
import ../../src/desk { Entry }

// A position and a width, in percent of the stretch.
pub data Span { left: F64, width: F64 }

// A block that's inside another goes in the lane below it. `runs_on` says whether it goes on past
// the stretch's start and its end.
pub data Bar { entry: Entry, span: Span, lane: Int, runs_on: (Bool, Bool) }

pub data Layout { first: Address, last: Address, request: Span, bars: List<Bar> }

// At most this many bits are added around a request, so that it's never too thin to see.
const max_zoom_out = 4

pub fn lay_out(request: Block, approved: [Entry]) -> Layout {
  (first, last) = stretch_around(request, approved)
  shown = approved.filter(held => held.block.first <= last and first <= held.block.last())

  var bars = List<Bar>(), outer = List<Block>()
  for entry in shown.sorted_by(held => (held.block.first, held.block.length)) {
    outer.retain(block => block.contains(entry.block))
    runs_on = (entry.block.first < first, entry.block.last() > last)
    bars.push(Bar { entry, span: span_of(entry.block, first, last), lane: outer.size, runs_on })
    outer.push(entry.block)
  }

  Layout { first, last, request: span_of(request, first, last), bars }
}

// This has the widest approved block that the request lies in, and a margin for its neighbors.
fn stretch_around(request: Block, approved: [Entry]) -> (Address, Address) {
  lengths = approved.filter(held => held.block.contains(request)).map(held => held.block.length)
  widest = lengths.min() else request.length
  focus = around(request.first, max(widest, request.length - max_zoom_out))
  margin = max(1, focus.size() / 4)
  (max(0, focus.first - margin), min(highest_address, focus.last() + margin))
}

fn span_of(block: Block, first: Address, last: Address) -> Span {
  (from, to) = (max(block.first, first), min(block.last(), last))
  total = F64(last - first + 1)
  Span { left: 100.0 * F64(from - first) / total, width: 100.0 * F64(to - from + 1) / total }
}
