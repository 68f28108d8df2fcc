import ../../share/blocks { Length, block, dotted }
import ./impact { entry }

fn summary(bar: Bar) -> Text {
  "{bar.entry.block.text()} lane {bar.lane} at {bar.span.left.to_fixed(1)} for {bar.span.width.to_fixed(1)}"
}

test "a request is drawn to scale in the block that it lies in, beside its neighbors" {
  approved = [
    entry("Bo", "198.18.8.0/21"),
    entry("Ann", "198.18.4.0/25"),
    entry("Ann", "198.18.4.0/22"),
    entry("Ann", "198.18.4.0/24"),
    entry("Ann", "198.18.7.0/24"),
    entry("Cy", "198.18.2.0/24"),
  ]

  layout = lay_out(block("198.18.6.0/24"), approved)
  expect (dotted(layout.first), dotted(layout.last)) == ("198.18.3.0", "198.18.8.255")
  expect (layout.request.left.to_fixed(1), layout.request.width.to_fixed(1)) == ("50.0", "16.7")
  expect layout.bars.map(bar => summary(bar)) == [
    "198.18.4.0/22 lane 0 at 16.7 for 66.7",
    "198.18.4.0/24 lane 1 at 16.7 for 16.7",
    "198.18.4.0/25 lane 2 at 16.7 for 8.3",
    "198.18.7.0/24 lane 1 at 66.7 for 16.7",
    "198.18.8.0/21 lane 0 at 83.3 for 16.7",
  ]
  expect layout.bars.map(bar => bar.runs_on.1) == [false, false, false, false, true]
}

test "any request is wide enough to see, and nothing is drawn outside the map" (
  address: Address,
  lengths: (Length, Length),
) {
  layout = lay_out(around(address, lengths.0), [entry("Ann", around(address, lengths.1).text())])
  expect layout.request.width > 4.0 and layout.bars.size == 1
  for span in [layout.request, layout.bars[0].span] {
    expect span.left >= 0.0 and span.left + span.width < 100.0001
  }
}
