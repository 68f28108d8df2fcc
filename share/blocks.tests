import addr

// Lets a test write a block as a person would.
pub fn block(text: Str) -> Block {
  net = addr.parse_net(text) else panic("that isn't a block")
  :v4(first) = net.first else panic("that isn't IPv4")
  Block { first, length: net.prefix_length }
}

expect dotted(block("203.0.113.64/26").last()) == "203.0.113.127"
expect block("198.18.4.0/22").size() == 1_024
expect block("0.0.0.0/0").size() == 4_294_967_296
expect block("255.255.255.255/32").last() == 0xffff_ffff
expect not block("192.0.2.0/25").overlaps(block("192.0.2.128/25"))

fn as_net(ours: Block) -> addr.Net { addr.parse_net(ours.text()) else panic("it's misspelled") }

test "blocks agree with the standard library's networks" (
  address: Address,
  distance: u16,
  lengths: (Length, Length),
) {
  (one, other) = (around(address, lengths.0), around(max(0, address - distance), lengths.1))
  expect dotted(one.last()) == "{as_net(one).last()}"
  expect one.overlaps(other) == as_net(one).overlaps(as_net(other))
  expect one.contains(other) == as_net(one).contains_net(as_net(other))
}

test "nested, repeated and unsorted blocks are counted once" {
  texts = [
    "10.0.1.0/24", "255.255.255.255/32", "10.0.0.0/24", "10.0.0.0/8", "10.0.0.0/8", "0.0.0.0/31",
  ]
  expect count_addresses(texts.map(text => block(text))) == 16_777_216 + 1 + 2
  expect count_addresses([block("128.0.0.0/1"), block("0.0.0.0/0")]) == 4_294_967_296
  expect count_addresses([]) == 0
}
