// Works out whose traffic a request would draw away. A router sends each address to the most
// specific route that has it, so a request wins wherever no approved block is smaller.
import ../../share/blocks { Block, count_addresses }
import ../../src/desk { Customer, Entry }

// How many of a request's addresses are approved for one other customer.
pub data Share { holder: Customer, count: Int }

// The request lies in `source`, or is that very block. Of its addresses, it would win `taken`, and
// the holder's more specific routes would keep the rest.
pub data Takeover { holder: Customer, source: Block, taken: Int, kept: Int }

pub type Impact =
  | clear
  | takes(Takeover)
  // It overlaps other customers' blocks, but their routes are all more specific. The largest share
  // is first.
  | surrounds(List<Share>)

pub fn impact_of(request: Entry, approved: [Entry]) -> Impact {
  claim (result is :clear) == (every held in approved {
    held.customer.id == request.customer.id or not held.block.overlaps(request.block)
  })

  theirs = approved.filter(held => is_rival(held, request))
  if theirs.is_empty() { return :clear }

  if takeover(request.block, theirs) is some(found) {
    :takes(found)
  } else {
    :surrounds(shares(request.block, theirs))
  }
}

// Whether two requests can't both be approved.
pub fn is_rival(one: Entry, other: Entry) -> Bool {
  one.customer.id != other.customer.id and one.block.overlaps(other.block)
}

pub fn is_blocked(request: Entry, approved: [Entry]) -> Bool {
  approved.any(held => is_rival(held, request))
}

// The most specific of these that has all of the block in it.
pub fn nearest_around(block: Block, entries: [Entry]) -> Entry? {
  entries.filter(entry => entry.block.contains(block)).max_by(entry => entry.block.length)
}

// Different customers' blocks never overlap, so if one of `theirs` is around the request, they all
// have the same holder.
fn takeover(block: Block, theirs: [Entry]) -> Takeover? {
  source = try nearest_around(block, theirs)
  kept = count_addresses(theirs.map(held => held.block).filter(held => held.length > block.length))
  if kept == block.size() { return none }
  Takeover { holder: source.customer, source: source.block, taken: block.size() - kept, kept }
}

fn shares(block: Block, theirs: [Entry]) -> List<Share> {
  var by_holder = Map<Text, (Customer, List<Block>)>()
  for held in theirs {
    common = if held.block.contains(block) { block } else { held.block }
    by_holder.get_or_insert(held.customer.id, (held.customer, [])).1.push(common)
  }

  found = by_holder.map((_, (holder, held)) => Share { holder, count: count_addresses(held) })
  found.sorted_by(share => -share.count)
}
