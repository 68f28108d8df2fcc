import smtp
import ../share/blocks { Address, Length, around, block }
import ../share/customers { shown_email }

// What may stand on either side of a whole block or address.
const surroundings: List<(Text, Text)> = [
  ("", ""), ("Ask ", "."), ("(", ")."), ("<", ">, or"), ("'", "'s"), ("“", "”"), ("_", "_"),
  ("**", "**"), ("- ", "-"), ("Well...", "...or"), ("them--", "--or"), ("them—", "—or"),
  ("mailto:", "?subject=x"), ("Acme/", "/Bo"), ("to=", "&x"), ("a,", ";b"), ("[", "]"),
  ("\n", ".\nThanks"), ("\u{2709}\u{fe0f}", "\u{a0}or"), ("[U+2014]", "[U+2014]"),
]

test "any block is found, whatever punctuation is around it" (address: Address, length: Length) {
  wanted = around(address, length)
  for (before, after) in surroundings {
    expect Wording("{before}{wanted.text()}{after}").has_block(wanted)
  }
}

test "a block that only has another's spelling inside it isn't that one" {
  for (written, wanted) in [("198.19.0.0/24", "98.19.0.0/24"), ("128.0.0.0/24", "128.0.0.0/2")] {
    expect not Wording("Is it {written}?").has_block(block(wanted))
    expect Wording("Is it {written} or {wanted}?").has_block(block(wanted))
  }
}

expect Wording("1.198.18.0.0/22is theirs").has_block(block("198.18.0.0/22"))
expect not Wording("198.18.0.0 and 198.18.0.0/23").has_block(block("198.18.0.0/22"))

table Letter | small: Str  | capital: Str {
  ascii      | "n"         | "N"
  latin      | "\u{fc}"    | "\u{dc}"
  cyrillic   | "\u{435}"   | "\u{415}"
  sigma      | "\u{3c2}"   | "\u{3a3}"
  deseret    | "\u{10428}" | "\u{10400}"
  symbol     | "\u{2603}"  | "\u{2603}"
}

fn address_of(letters: [(Letter, Bool)]) -> Text {
  parts =
    letters.map(((letter, is_capital)) => if is_capital { letter.capital } else { letter.small })
  "{parts[0]}o{parts[1]}@{parts[2]}.e{parts[3]}"
}

test "any address is found, typed or spelled out, in any capitals and any punctuation" (
  letters: [(Letter, Bool, Bool); 4],
) {
  saved = address_of(letters.map(it => (it.0, it.1)))
  typed = address_of(letters.map(it => (it.0, it.2)))
  spelled = shown_email(saved)
  for written in [typed, spelled, spelled.lower_ascii(), spelled.upper_ascii()] {
    for (before, after) in surroundings {
      expect Wording("{before}{written}{after}").has_email(saved)
    }
  }
}

// `way` picks this label's capitals, its accents as separate characters, or its xn-- spelling.
fn label_spelled(label: Str, way: u8) -> Text {
  address = smtp.Address.parse_international("a@{label}.example") else panic("it's valid")
  in_ascii = address.with_ascii_domain().as_str().replace("a@", "").replace(".example", "")
  [Text(label), unicode.lower(label), unicode.nfd(label), in_ascii.upper_ascii(), in_ascii][way % 5]
}

test "an address is found however each label of its domain is spelled, there or where it's saved" (
  labels: [(u8, u8, u8); 2],
) {
  names = ["Acme", "BÜCHER", "straße", "İstanbul", "ας", "a-é", "שלום"]
  saved = labels.map(it => label_spelled(names[it.0 % 7], it.1)).join(".")
  written = labels.map(it => label_spelled(names[it.0 % 7], it.2)).join(".")
  for (before, after) in surroundings {
    expect Wording("{before}jose\u{301}@{written}{after}").has_email("josé@{saved}")
  }

  expect not Wording("josé@{written}s josé@{written}.org josé@x{written}").has_email("josé@{saved}")
}

test "an address that's part of a longer one isn't found, but is if it's there as well" {
  for (before, after) in [
    ("the", ""), ("2", ""), ("é", ""), ("[U+00E9]", ""), ("the.", ""), ("the-", ""), ("the_", ""),
    ("bo+", ""), ("o'", ""), ("", "s"), ("", "2"), ("", "é"), ("", "[U+00E9]"), ("", ".org"),
    ("", "-corp.com"),
  ] {
    longer: Text = "{before}noc@acme.example{after}"
    expect not Wording("Ask {longer}.").has_email("noc@acme.example")
    expect Wording("Ask {longer} or noc@acme.example.").has_email("noc@acme.example")
  }
}

expect not Wording("noc@acm[U+0435].example").has_email("noc@acme.example")

test "nothing that's written hides a block or an address beside it" (before: Text, after: Text) {
  wording = Wording("{before} 192.0.2.0/24 noc@acme.example {after}")
  expect wording.has_block(block("192.0.2.0/24")) and wording.has_email("noc@acme.example")
}

expect Wording("[U+D800][U+110000][U+FFFFFFFFFFFFFFFFF][U+][U+0435").plain
  == "[u+d800][u+110000][u+fffffffffffffffff][u+][u+0435"
