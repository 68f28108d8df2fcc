// IPv4 addresses, and blocks of them such as 203.0.113.0/24.
part counting

pub const highest_address = 0xffff_ffff

pub type Address = Int where 0 <= it <= highest_address

// How many leading bits a block's addresses have in common. A longer block is smaller, and so more
// specific.
pub type Length = Int where 0 <= it <= 32

pub data Block { first: Address, length: Length }
  where first % size_of(length) == 0, "A block has to begin at its first address."

pub fn size_of(length: Length) -> Int { 1 << (32 - length) }

// Returns the block of this length that has `address` in it.
pub fn around(address: Address, length: Length) -> Block {
  claim result.length == length and result.has(address)

  Block { first: address - address % size_of(length), length }
}

pub fn Block.size(self) -> Int { size_of(@length) }
pub fn Block.last(self) -> Address { @first + @size() - 1 }
pub fn Block.mask(self) -> Address { size_of(0) - @size() }
pub fn Block.has(self, address: Address) -> Bool { @first <= address <= @last() }

pub fn Block.contains(self, other: Block) -> Bool { @has(other.first) and @has(other.last()) }

pub fn Block.overlaps(self, other: Block) -> Bool { @has(other.first) or other.has(@first) }

// The rules and the code that keeps them both call `overlaps`, so only this would notice a slip.
pub proof fn overlapping_is_sharing(one: Block, other: Block) {
  claim one.overlaps(other) == (any address: Address { one.has(address) and other.has(address) })
}

// The same goes for `contains`, which the desk and its claims both call.
pub proof fn containing_is_having_all(one: Block, other: Block) {
  claim one.contains(other)
    == (every address: Address { not other.has(address) or one.has(address) })
}

// A block has just the addresses that a router would match to it, by their leading bits.
pub proof fn having_is_matching(block: Block, address: Address) {
  claim block.has(address) == (address >> (32 - block.length) == block.first >> (32 - block.length))
}

// An address is in just one block of each length.
pub proof fn one_of_each_length(address: Address, length: Length) {
  claim every block: Block {
    if block.length == length and block.has(address) { block == around(address, length) }
  }
}

// The one way to write a block. `ip_dotted` is the standard library's definition.
pub spec fn Block.spelling(self) -> [u8] { ip_dotted(@first) + "/" + signed_decimal(@length) }

pub fn Block.text(self) -> Text {
  claim result == @spelling()

  "{dotted(@first)}/{@length}"
}

pub fn from_octets(a: u8, b: u8, c: u8, d: u8) -> Address {
  claim ip_dotted(result) == "{a}.{b}.{c}.{d}"

  ((Int(a) * 256 + b) * 256 + c) * 256 + d
}

// The four numbers that an address is written with.
pub fn octets(address: Address) -> List<Int> {
  claim result is [a, b, c, d] and "{a}.{b}.{c}.{d}" == ip_dotted(address)

  [24, 16, 8, 0].map(shift => (address >> shift) % 256)
}

pub fn dotted(address: Address) -> Text {
  claim result == ip_dotted(address)

  octets(address).map(octet => "{octet}").join(".")
}
