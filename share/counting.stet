// Counts the addresses in blocks that may be nested.
part of blocks

// Counts an address once, however many of the blocks have it.
pub fn count_addresses(blocks: [Block]) -> Int {
  claim result == count_all(address => is_in_any(address, blocks))

  var count = 0, next = 0
  in_order = blocks.sorted_by(it => (it.first, it.length))
  for at, block in in_order {
    invariant 0 <= next <= highest_address + 1 and count == count_below(next, blocks)
    invariant every i in 0..at { in_order[i].last() < next }
    invariant every other in in_order { other.first >= next or other.last() < next }

    // Two blocks either nest or are apart, so one that begins in the last one also ends in it.
    if block.first < next { continue }
    prove every other in in_order {
      other.first > block.last() or other.last() <= block.last()
    } by {
      nest_or_are_apart(block, other)
    }

    proof none_between(next, block.first, blocks)
    proof all_between(block.first, block.last() + 1, blocks)
    count += block.size()
    next = block.last() + 1
  }

  proof none_between(next, highest_address + 1, blocks)
  count
}

// Asks about each of the four billion addresses in turn, which only a proof can afford.
pub spec fn count_all(is_counted: fn(Int) -> Bool) -> Int {
  range_list(0, highest_address + 1).count(is_counted)
}

pub spec fn is_in(address: Int, block: Block) -> Bool { block.first <= address <= block.last() }

pub spec fn is_in_any(address: Int, blocks: [Block]) -> Bool {
  any block in blocks { is_in(address, block) }
}

spec fn count_below(end: Int, blocks: [Block]) -> Int {
  range_list(0, end).count(address => is_in_any(address, blocks))
}

pub proof fn nest_or_are_apart(one: Block, other: Block) {
  claim if one.overlaps(other) and one.length <= other.length { one.contains(other) }
  claim if one.overlaps(other) and one.length > other.length {
    other.contains(one) and not one.contains(other)
  }
}

proof fn none_between(from: Int, to: Int, blocks: [Block]) {
  require 0 <= from <= to, every block in blocks { block.last() < from or block.first >= to }
  claim count_below(to, blocks) == count_below(from, blocks)

  range_list_join(0, from, to)
}

proof fn all_between(from: Int, to: Int, blocks: [Block]) {
  require 0 <= from <= to, every address in from..to { is_in_any(address, blocks) }
  claim count_below(to, blocks) == count_below(from, blocks) + to - from
}

// An address that's in the block either passes the test or doesn't.
pub proof fn splits(block: Block, test: fn(Int) -> Bool) {
  claim count_all(address => is_in(address, block) and test(address))
      + count_all(address => is_in(address, block) and not test(address))
    == block.size()

  none_between(0, block.first, [block])
  all_between(block.first, block.last() + 1, [block])
  none_between(block.last() + 1, highest_address + 1, [block])
}

pub proof fn same_count(one: fn(Int) -> Bool, other: fn(Int) -> Bool) {
  require every address in 0..=highest_address { one(address) == other(address) }
  claim count_all(one) == count_all(other)
}
