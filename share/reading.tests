import addr
import ./blocks { block }

fn problem(typed: Str) -> Problem {
  :invalid(found) = read_block(typed) else panic("it was accepted")
  found
}

expect read_block(" 203.0.113.64/26\u{a0}") == :valid(block("203.0.113.64/26"))
expect read_address("203.0.113.9 ") == some(block("203.0.113.9/32").first)
expect read_address(each("203.0.113", "203.0.113.0/24")) is none

test "each mistake is named" {
  expect problem("203.0.311.0/24").message == "311 is too big. Each number goes up to 255."
  expect problem("203.0.99999999999999999999.0/24").message.contains("is too big")
  expect problem("203.O.113.0/24").message == "“O” isn't a number."
  expect problem("203.0.013.0/24").message == "Write 013 without a zero in front."
  expect problem("2001:db8::/32").message.starts_with("We only take IPv4")
  expect problem(each("1.2.3/24", "1.2.3.4.5/32", "1..2.3.4/32")).message.starts_with("Write four")
  expect problem("1.2.3.0/{each("33", "-1", "+24", "024", "24/8")}").message.contains("0 to 32")
}

test "a block that's half typed isn't called wrong yet" {
  expect problem(each("", "203", "203.", "203.0.113.", "203.0.113.0", "203.0.113.0/")).is_unfinished
  expect not problem(each("203..", "203.0/", "1.2.3.4.", "300")).is_unfinished
}

test "a block that begins in the wrong place is refused, with both ways to mend it" {
  found = problem("203.0.113.64/24")
  expect found.message == "A /24 can't begin at 203.0.113.64. Check the address and the length."
  expect found.guesses == [block("203.0.113.0/24"), block("203.0.113.64/26")]
}

test "every block reads back as it's written" (address: Address, length: Length) {
  written = around(address, length)
  expect read_block(written.text()) == :valid(written)
}

test "with any one character mistyped, it accepts just what the standard library does" {
  for typed in ["198.18.4.0/22", "10.200.0.128/25", "0.0.0.0/0"] {
    for at in 0..typed.size {
      for slip in ["", "0", "1", "3", "9", "55", ".", "/", "-", "x"] {
        mistyped: Text = "{typed[..at]}{slip}{typed[at + 1..]}"
        expected = if mistyped.has('/') {
          addr.parse_net(mistyped).map(net => "{net}")
        } else {
          none
        }

        match read_block(mistyped) {
          :valid(found) => expect expected == some(found.text())
          :invalid(_) => expect expected is none
        }
      }
    }
  }
}
