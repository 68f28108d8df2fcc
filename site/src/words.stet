// Phrases that several screens use.
import ../../share/blocks { Block, dotted }

pub fn addresses(count: Int) -> Text {
  claim result.starts_with(decimal_with_commas(count) + " address")

  if count == 1 { "1 address" } else { "{count.with_commas()} addresses" }
}

pub fn first_to_last(block: Block) -> Text { "{dotted(block.first)} to {dotted(block.last())}" }

pub fn range(block: Block) -> Text { "{first_to_last(block)} · {addresses(block.size())}" }

// Joins phrases as in "a, b and c".
pub fn listed(phrases: [Text]) -> Text {
  if phrases.size <= 1 { return phrases.join("") }
  "{phrases[..phrases.size - 1].join(", ")} and {phrases[phrases.size - 1]}"
}
