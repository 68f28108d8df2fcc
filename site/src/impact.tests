import ../../share/blocks { Address, Length, around, block }

// The page's tests share this. A helpers.tests would get the server's Entry, and not the page's.
pub fn entry(name: Str, text: Str) -> Entry {
  Entry {
    customer: Customer { id: name, name, email: "{name}@example.com" },
    number: 1,
    block: block(text),
    reason: "For our office",
    status: :approved,
    status_since: Moment.epoch(),
    note: "",
  }
}

// All of these lie in 192.0.2.0/27, so that they often overlap and each address can be tried.
type Name = ann | bo | cy
type Offset = Int where 0 <= it < 32
type SmallLength = Int where 27 <= it <= 32
data Wish { name: Name, offset: Offset, length: SmallLength }

const base: Address = 0xc000_0200

fn entry_for(wish: Wish) -> Entry {
  entry(wish.name.name, around(base + wish.offset, wish.length).text())
}

// What a router would do with one address.
fn winning_route(routes: [Entry], address: Address) -> Entry? {
  routes.filter(route => route.block.has(address)).max_by(route => route.block.length)
}

test "the counts are those of a router that's asked about each address" (
  earlier: List<Wish>,
  wish: Wish,
) {
  request = entry_for(wish)
  var starts = List<Int>()
  for address in request.block.first..=request.block.last() + 1 { starts.push(address) }
  compare_with_router(request, earlier.map(it => entry_for(it)), starts)
}

// A block of any length, which is near one address: that address has one of its bits flipped.
data WideWish { name: Name, flipped_bit: Offset, length: Length }

fn entry_near(address: Address, wish: WideWish) -> Entry {
  entry(wish.name.name, around(address ^ (1 << wish.flipped_bit), wish.length).text())
}

// A route can only change where a block begins or ends, so one address stands for each stretch.
test "the counts are a router's for blocks of any size, anywhere" (
  address: Address,
  earlier: List<WideWish>,
  wish: WideWish,
) {
  (request, candidates) = (entry_near(address, wish), earlier.map(it => entry_near(address, it)))
  edges = (candidates + [copy request]).flat_map(it => [it.block.first, it.block.last() + 1])
  starts = edges.filter(edge => request.block.first <= edge <= request.block.last() + 1).sorted()
  compare_with_router(request, candidates, starts)
}

// Approves whichever candidates are clear. Then it routes the request's addresses a stretch at a
// time. Each of `starts` begins one, apart from the last, which is just past the request's end.
fn compare_with_router(request: Entry, candidates: [Entry], starts: [Int]) {
  var approved = List<Entry>()
  for candidate in candidates {
    if impact_of(candidate, approved) is :clear { approved.push(candidate) }
  }

  var overlapped = Map<Text, Int>(), taken = Map<Text, Int>()
  for i in 1..starts.size {
    size = starts[i] - starts[i - 1]
    if size == 0 { continue }
    route = winning_route(approved, starts[i - 1]) else continue
    if route.customer.id == request.customer.id { continue }
    overlapped.get_or_insert(route.customer.id, 0) += size
    if request.block.length >= route.block.length {
      taken.get_or_insert(route.customer.id, 0) += size
    }
  }

  match impact_of(request, approved) {
    :clear => expect overlapped.size == 0
    :takes(found) => {
      expect taken == Map.of([found], it => (it.holder.id, it.taken))
      expect overlapped == Map.of([found], it => (it.holder.id, it.taken + it.kept))
    }
    :surrounds(found) => {
      expect taken.size == 0
      expect overlapped == Map.of(found, share => (share.holder.id, share.count))
    }
  }
}
