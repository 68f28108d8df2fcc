import ../../share/blocks { Address, around, block }

pub fn entry(name: Str, text: Str) -> Entry {
  Entry {
    customer: Customer { id: name, name, email: "{name}@example.com" },
    number: 1,
    block: block(text),
    reason: "For our office",
    status: :approved,
    status_since: Moment.epoch(),
    note: "",
  }
}

// All of these lie in 192.0.2.0/27, so that they often overlap and each address can be tried.
type Name = ann | bo | cy
type Offset = Int where 0 <= it < 32
type SmallLength = Int where 27 <= it <= 32
data Wish { name: Name, offset: Offset, length: SmallLength }

const base: Address = 0xc000_0200

fn entry_for(wish: Wish) -> Entry {
  entry(wish.name.name, around(base + wish.offset, wish.length).text())
}

// What a router would do with one address.
fn winning_route(routes: [Entry], address: Address) -> Entry? {
  routes.filter(route => route.block.has(address)).max_by(route => route.block.length)
}

test "the counts are those of a router that's asked about each address" (
  earlier: List<Wish>,
  wish: Wish,
) {
  var approved = List<Entry>()
  for candidate in earlier.map(it => entry_for(it)) {
    if impact_of(candidate, approved) is :clear { approved.push(candidate) }
  }

  request = entry_for(wish)
  var overlapped = Map<Text, Int>(), taken = Map<Text, Int>()
  for address in request.block.first..=request.block.last() {
    route = winning_route(approved, address) else continue
    if route.customer.id == request.customer.id { continue }
    overlapped.get_or_insert(route.customer.id, 0) += 1
    if request.block.length >= route.block.length { taken.get_or_insert(route.customer.id, 0) += 1 }
  }

  match impact_of(request, approved) {
    :clear => expect overlapped.size == 0
    :takes(found) => {
      expect taken == Map.of([found], it => (it.holder.id, it.taken))
      expect overlapped == Map.of([found], it => (it.holder.id, it.taken + it.kept))
    }
    :surrounds(found) => {
      expect taken.size == 0
      expect overlapped == Map.of(found, share => (share.holder.id, share.count))
    }
  }
}
