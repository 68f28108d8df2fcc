// Works out whose traffic a request would draw away. A router sends each address to the most
// specific route that has it, so a request wins wherever no approved block is smaller.
part routing

import ../../share/blocks { Block, count_addresses, count_all, is_in, is_in_any }
import ../../share/customers { Customer }
import ../../src/desk { Entry }

// How many of a request's addresses are approved for one other customer.
pub data Share { holder: Customer, count: Int }

// The request lies in `source`, or is that very block. Of its addresses, it would win `taken`, and
// the holder's more specific routes would keep the rest.
pub data Takeover { holder: Customer, source: Block, taken: Int, kept: Int }

pub type Impact =
  | clear
  | takes(Takeover)
  // It overlaps other customers' blocks, but their routes are all more specific. The largest share
  // is first.
  | surrounds(List<Share>)

pub fn impact_of(request: Entry, approved: [Entry]) -> Impact {
  claim (result is :clear) == (every held in approved {
    held.customer.id == request.customer.id or not held.block.overlaps(request.block)
  })

  claim if result is not :takes(_) { takes_nothing(request, approved) }
  claim if result is :surrounds(found) { are_true_shares(found, request, approved) }
  claim if result is :takes(found) and are_kept_apart(approved) {
    is_true_takeover(found, request, approved)
  }

  if not is_blocked(request, approved) { return :clear }

  if takeover(request, approved) is some(found) {
    :takes(found)
  } else {
    :surrounds(shares(request, approved))
  }
}

// Whether two requests can't both be approved.
pub fn is_rival(one: Entry, other: Entry) -> Bool {
  one.customer.id != other.customer.id and one.block.overlaps(other.block)
}

pub fn is_blocked(request: Entry, approved: [Entry]) -> Bool {
  approved.any(held => is_rival(held, request))
}

fn rivals(request: Entry, approved: [Entry]) -> List<Entry> {
  claim every held in result { approved.has(held) and is_rival(held, request) }
  claim every held in approved { result.has(held) or not is_rival(held, request) }

  approved.filter(held => is_rival(held, request))
}

// The most specific of these that has all of the block in it.
pub fn nearest_around(block: Block, entries: [Entry]) -> Entry? {
  claim (result is none) == (every entry in entries { not entry.block.contains(block) })
  claim if result is some(nearest) { is_nearest(nearest, block, entries) }

  entries.filter(entry => entry.block.contains(block)).max_by(entry => entry.block.length)
}

// Different customers' blocks never overlap, so if one of `theirs` is around the request, they all
// have the same holder.
fn takeover(request: Entry, approved: [Entry]) -> Takeover? {
  claim if result is none { takes_nothing(request, approved) }
  claim if result is some(found) and are_kept_apart(approved) {
    is_true_takeover(found, request, approved)
  }

  block = request.block
  theirs = rivals(request, approved)
  proof all_nest(block, theirs)
  source = try nearest_around(block, theirs)
  more_specific = theirs.map(held => held.block).filter(held => held.length > block.length)
  kept = count_addresses(more_specific)
  proof the_rest_is_taken(request, approved, source, more_specific)
  if kept == block.size() { return none }
  Takeover { holder: source.customer, source: source.block, taken: block.size() - kept, kept }
}

fn shares(request: Entry, approved: [Entry]) -> List<Share> {
  claim are_true_shares(result, request, approved)

  by_holder = rivals(request, approved).group_by(held => held.customer.id)

  // A group has all of its holder's blocks that matter, so counting it gives their whole share.
  prove every id, held in by_holder {
    is_true_share(share_of(request.block, held), request, approved)
  } by {
    blocks.same_count(
      address => is_in(address, request.block) and is_routed(address, held),
      address => is_wanted_from(address, id, request, approved),
    )
  }

  found = by_holder.map((_, held) => share_of(request.block, held))

  // Sorting keeps each of these true.
  prove every share in found { is_true_share(share, request, approved) }
  prove every held in approved {
    if is_rival(held, request) {
      any share in found { share.holder.id == held.customer.id }
    }
  }

  found.sorted_by(share => -share.count)
}

// All of `held` are one customer's.
fn share_of(block: Block, held: [Entry]) -> Share {
  proved require held.size > 0 and (every entry in held { entry.block.overlaps(block) })
  claim result.holder == held[0].customer
  claim result.count == count_all(address => is_in(address, block) and is_routed(address, held))

  common = held.map(entry => if entry.block.contains(block) { block } else { entry.block })
  proof all_nest(block, held)
  Share { holder: held[0].customer, count: count_addresses(common) }
}
