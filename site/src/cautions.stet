// Blocks that are well formed but unlikely to be meant. These depend only on the block, so both the
// customer and the engineer can be told.
import ../../share/blocks { Block, from_octets }
import ./words

data Reserved { block: Block, purpose: Text }

fn reserved(a: u8, b: u8, length: blocks.Length, purpose: Str) -> Reserved {
  Reserved { block: blocks.around(from_octets(a, b, 0, 0), length), purpose }
}

// The ranges for documentation and testing are left out, since the examples and samples use them.
const reserved_blocks: List<Reserved> = [
  reserved(0, 0, 8, "a machine that has no address yet"),
  reserved(10, 0, 8, "private networks"),
  reserved(100, 64, 10, "providers' own networks"),
  reserved(127, 0, 8, "a machine to reach itself"),
  reserved(169, 254, 16, "a single link"),
  reserved(172, 16, 12, "private networks"),
  reserved(192, 168, 16, "private networks"),
  reserved(224, 0, 4, "multicast"),
  reserved(240, 0, 4, "future use"),
]

pub fn caution(block: Block) -> Text? {
  if reserved_blocks.first_where(it => it.block.contains(block)) is some(found) {
    return "{found.block.text()} is reserved for {found.purpose}, and isn't routed on the internet."
  }

  if block.length >= 16 { return none }
  "A /{block.length} is unusually large, at {words.addresses(block.size())}. Check the length."
}
