// Punycode (RFC 3492), which is what follows "xn--" in a domain's label. The mail library only
// converts to it, and not for every address that it can send to.

const digits = "abcdefghijklmnopqrstuvwxyz0123456789"
const base = 36
const first_code = 128
const first_bias = 72
const last_code = 0x10ffff

// The ASCII characters come first. Then, from the lowest code up, each other character is a number
// that says how far it is from the one before, counting every place where it could have gone.
pub fn encode(label: Str) -> Text {
  codes = label.char_list().map(char => Int(u32(char)))
  var encoded = ""
  for char in label.chars {
    if u32(char) < first_code { encoded.push_char(char) }
  }

  plain_count = encoded.size
  if plain_count > 0 { encoded.add("-") }

  var placed = plain_count, wanted = first_code, distance = 0, bias = first_bias
  while codes.filter(code => code >= wanted).min() is some(next) {
    distance += (next - wanted) * (placed + 1)
    for code in codes {
      if code < next { distance += 1 }
      if code != next { continue }
      add_number(edit encoded, distance, bias)
      bias = next_bias(distance, placed + 1, is_first: placed == plain_count)
      distance = 0
      placed += 1
    }

    distance += 1
    wanted = next + 1
  }

  encoded
}

fn add_number(edit encoded: Text, number: Int, bias: Int) {
  var rest = number, place = 1
  while rest >= threshold(place, bias) {
    low = threshold(place, bias)
    encoded.push(digits[low + (rest - low) % (base - low)])
    rest = (rest - low) / (base - low)
    place += 1
  }

  encoded.push(digits[rest])
}

// Takes small letters, and returns none if they aren't Punycode.
pub fn decode(encoded: Str) -> Text? {
  (plain, numbers) = match encoded.cut_last('-') {
    (before, some(after)) => (before, after)
    (all, none) => ("", all)
  }

  var chars = plain.char_list(), code = first_code, at = 0, bias = first_bias
  var distance = 0, weight = 1, place = 1
  for byte in numbers.bytes {
    digit = try digits.bytes.find(byte)
    places = chars.size + 1
    distance += digit * weight
    if distance / places > last_code { return none }

    low = threshold(place, bias)
    if digit >= low {
      weight *= base - low
      place += 1
      continue
    }

    bias = next_bias(distance, places, is_first: chars.size == plain.size)
    code += (at + distance) / places
    at = (at + distance) % places
    chars.insert(at, try Char.of(try u32.of(code)))
    at += 1
    (distance, weight, place) = (0, 1, 1)
  }

  if place > 1 { return none }
  chars.map(char => "{char}").join("")
}

// A digit below this ends its number.
fn threshold(place: Int, bias: Int) -> Int { (base * place - bias).clamp(1, 26) }

fn next_bias(distance: Int, places: Int, is_first: Bool) -> Int {
  var scaled = distance / if is_first { 700 } else { 2 }, bias = 0
  scaled += scaled / places
  while scaled > 455 {
    scaled /= 35
    bias += base
  }

  bias + base * scaled / (scaled + 38)
}
