import ../../share/blocks { Address, around, block }

fn meant(typed: Str, own: [Str]) -> List<Text> {
  likely_meant(block(typed), own.map(text => block(text))).map(near => near.text())
}

expect meant("198.18.22.0/23", ["198.18.32.0/20"]) == ["198.18.32.0/23", "198.18.42.0/23"]
expect meant("203.0.118.64/26", ["192.0.2.0/24", "203.0.113.0/24"]) == ["203.0.113.64/26"]

test "nothing is suggested for a subdivision, the next block along, or two wrong digits" {
  expect meant("198.18.34.0/23", ["198.18.32.0/20"]).is_empty()
  expect meant("198.18.5.0/24", ["198.18.4.0/24"]).is_empty()
  expect meant("198.19.22.0/23", ["198.18.32.0/20"]).is_empty()
  expect meant("198.18.22.0/23", []).is_empty()
}

fn differs_in_one_place(one: Str, other: Str) -> Bool {
  one.size == other.size
    and List.filled_by(one.size, at => one[at] != other[at]).count(it => it) == 1
}

test "any slip of one digit that takes a subdivision out of its block is warned of" (
  address: Address,
  lengths: (u8, u8),
) {
  own = around(address, Int(lengths.0) % 32)
  intended = around(address, own.length + 1 + Int(lengths.1) % (32 - own.length)).text()
  for at in 0..intended.size {
    for digit in 0..=9 {
      :valid(typed) = read_block("{intended[..at]}{digit}{intended[at + 1..]}") else continue
      if not intended[at].is_digit() or own.contains(typed) { continue }

      guesses = likely_meant(typed, [own])
      expect not guesses.is_empty()
      for guess in guesses {
        expect own.contains(guess) and guess != own
        expect differs_in_one_place(guess.text(), typed.text())
      }
    }
  }
}
