// What an impact has to say, put as questions about one address at a time. None of this is
// compiled.
part of impact

// The server's `desk.overview` claims this of the list that it sends.
pub spec fn are_kept_apart(approved: [Entry]) -> Bool {
  every one in approved {
    every other in approved {
      one.customer.id == other.customer.id or not one.block.overlaps(other.block)
    }
  }
}

spec fn is_routed(address: Int, entries: [Entry]) -> Bool {
  any entry in entries { is_in(address, entry.block) }
}

// Whether the request has this address, and it's approved for this customer.
spec fn is_wanted_from(address: Int, holder_id: Str, request: Entry, approved: [Entry]) -> Bool {
  is_in(address, request.block)
    and (any held in approved { held.customer.id == holder_id and is_in(address, held.block) })
}

// Whether this address is another customer's, and no route for it is more specific than the
// request.
spec fn is_taken(address: Int, request: Entry, approved: [Entry]) -> Bool {
  is_in(address, request.block)
    and (any held in approved {
      held.customer.id != request.customer.id and is_in(address, held.block)
    })
    and (every held in approved {
      not is_in(address, held.block) or held.block.length <= request.block.length
    })
}

spec fn takes_nothing(request: Entry, approved: [Entry]) -> Bool {
  every address: Int { not is_taken(address, request, approved) }
}

// The holder is the only customer whose blocks the request overlaps, and `source` is the most
// specific of them that it lies in.
spec fn is_true_takeover(found: Takeover, request: Entry, approved: [Entry]) -> Bool {
  found.taken > 0
    and found.taken == count_all(address => is_taken(address, request, approved))
    and found.taken + found.kept == request.block.size()
    and found.holder.id != request.customer.id
    and (every held in approved {
      not held.block.overlaps(request.block) or held.customer.id == found.holder.id
    })
    and (any source in approved {
      source.customer == found.holder
        and source.block == found.source
        and is_nearest(source, request.block, approved)
    })
}

// Each other customer whose blocks the request overlaps is listed once, with the largest first.
spec fn are_true_shares(found: [Share], request: Entry, approved: [Entry]) -> Bool {
  found.all_distinct(share => share.holder.id)
    and (every i in 1..found.size { found[i - 1].count >= found[i].count })
    and (every held in approved {
      if is_rival(held, request) {
        any share in found { share.holder.id == held.customer.id }
      }
    })
    and (every share in found { is_true_share(share, request, approved) })
}

spec fn is_true_share(share: Share, request: Entry, approved: [Entry]) -> Bool {
  opaque
  (any held in approved { is_rival(held, request) and held.customer == share.holder })
    and share.count
      == count_all(address => is_wanted_from(address, share.holder.id, request, approved))
}

spec fn is_nearest(nearest: Entry, block: Block, entries: [Entry]) -> Bool {
  entries.has(nearest)
    and nearest.block.contains(block)
    and (every entry in entries {
      not entry.block.contains(block) or entry.block.length <= nearest.block.length
    })
}

// ## Lemmas

proof fn all_nest(block: Block, entries: [Entry]) {
  require every held in entries { held.block.overlaps(block) }
  claim every held in entries {
    if held.block.length <= block.length {
      held.block.contains(block)
    } else {
      block.contains(held.block)
    }
  } by {
    blocks.nest_or_are_apart(held.block, block)
  }
}

// Inside another customer's block, a request takes whatever their more specific routes don't keep.
proof fn the_rest_is_taken(
  request: Entry,
  approved: [Entry],
  source: Entry,
  more_specific: [Block],
) {
  spec block = request.block
  spec rest = block.size() - count_all(address => is_in_any(address, more_specific))

  require approved.has(source) and is_rival(source, request) and source.block.contains(block)
  require every kept in more_specific {
    block.contains(kept)
      and kept.length > block.length
      and (any held in approved { held.block == kept })
  }

  require every held in approved {
    if is_rival(held, request) and held.block.length > block.length {
      more_specific.has(held.block)
    }
  }

  claim rest >= 0
  claim if rest == 0 { takes_nothing(request, approved) }
  claim if are_kept_apart(approved) {
    rest == count_all(address => is_taken(address, request, approved))
  }

  blocks.splits(block, address => is_in_any(address, more_specific))
  blocks.same_count(
    address => is_in_any(address, more_specific),
    address => is_in(address, block) and is_in_any(address, more_specific),
  )
  prove every address: Int {
    if is_taken(address, request, approved) {
      is_in(address, block) and not is_in_any(address, more_specific)
    }
  }

  if are_kept_apart(approved) {
    blocks.same_count(
      address => is_taken(address, request, approved),
      address => is_in(address, block) and not is_in_any(address, more_specific),
    )
  }
}
