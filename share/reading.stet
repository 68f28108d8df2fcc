// Reads a block as someone types it, and says exactly what's wrong if it isn't one. Nothing is
// guessed or rounded, since a block that's nearly right is somebody else's.
import unicode
import ./blocks { Address, Block, Length, around, dotted, size_of }

// `is_unfinished` means that typing more could mend it. `guesses` are blocks that they may mean.
pub data Problem { message: Text, is_unfinished: Bool = false, guesses: List<Block> = [] }

pub type Reading = valid(Block) | invalid(Problem)

pub fn read_block(typed: Str) -> Reading {
  claim if result is :valid(found) { found.spelling() == unicode.trim(typed) }
  claim every block: Block {
    if block.spelling() == unicode.trim(typed) { result == :valid(block) }
  }

  :valid(parse_block(unicode.trim(typed)) catch problem { return :invalid(problem) })
}

pub fn read_address(typed: Str) -> Address? {
  some(parse_address(unicode.trim(typed), is_last: true) catch _ { return none })
}

fn parse_block(text: Str) -> Block {
  claim if succeeds { result.spelling() == text }
  claim every block: Block {
    if block.spelling() == text { succeeds and result == block }
  }

  if text.has(':') {
    fail wrong("We only take IPv4 blocks, such as 203.0.113.0/24.")
  }

  (address_text, length_text) = text.cut('/')
  address = parse_address(address_text, is_last: length_text is none)
  length = parse_length(length_text else "")
  block = around(address, length)
  if block.first != address { fail misaligned(address, block) }
  block
}

// `is_last` says that nothing has been typed after the address.
fn parse_address(text: Str, is_last: Bool) -> Address {
  claim if succeeds { ip_dotted(result) == text }
  claim every address: Address {
    if ip_dotted(address) == text { succeeds and result == address }
  }

  parts = text.split('.').list()
  numbers = parts.filter(part => not part.is_empty()).map(part => parse_octet(part))
  if parts.size == 4 and numbers is [a, b, c, d] { return blocks.from_octets(a, b, c, d) }

  could_go_on = is_last and parts.size <= 4 and not parts[..parts.size - 1].has("")
  fail Problem {
    message: "Write four numbers with dots between them, as in 203.0.113.0/24.",
    is_unfinished: could_go_on,
  }
}

fn parse_octet(text: Str) -> u8 {
  claim if succeeds and not text.is_empty() { signed_decimal(result) == text }
  claim every octet: u8 {
    if signed_decimal(octet) == text { succeeds and result == octet }
  }

  if not text.bytes.all(byte => byte.is_digit()) { fail wrong("“{text}” isn't a number.") }

  // Some routers read 010 as eight, and others as ten.
  if text.size > 1 and text.starts_with("0") { fail wrong("Write {text} without a zero in front.") }

  proof one_decimal(text.bytes)
  u8.of(text.to_int() else 256) else fail wrong("{text} is too big. Each number goes up to 255.")
}

fn parse_length(text: Str) -> Length {
  claim if succeeds { signed_decimal(result) == text }
  claim every length: Length {
    if signed_decimal(length) == text { succeeds and result == length }
  }

  if text.is_empty() {
    fail Problem { message: "End with the block's length, such as /24.", is_unfinished: true }
  }

  for length in 0..=32 {
    if text == "{length}" { return length }
  }

  fail wrong("The length after the slash goes from 0 to 32.")
}

// Either the address or the length is mistyped, so this offers a block for each.
fn misaligned(address: Address, enclosing: Block) -> Problem {
  var largest = around(address, 32)
  for length in reverse 0..32 {
    if address % size_of(length) == 0 { largest = around(address, length) }
  }

  Problem {
    message: "A /{enclosing.length} can't begin at {dotted(address)}. Check the address and the length.",
    guesses: [enclosing, largest],
  }
}

fn wrong(message: Str) -> Problem { Problem { message } }
