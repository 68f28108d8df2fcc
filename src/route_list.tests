import ../share/blocks { block }
import ./helpers { the_list }

fn good(line: Int, text: Str, email: Str, name: UserName) -> Listed {
  Listed { line, block: block(text), email: Text(email), name, mistakes: [] }
}

test "each route keeps its line's number, and its name is the rest of the line" {
  from_spreadsheet =
    the_list.replace("2, ", "2\t").replace("4, ", "4\t").replace("example, ", "example\t")
  expect read_list(each(Text(the_list), "\u{feff}{from_spreadsheet.replace("\n", "\r\n")}\r\n"))
    == [
      good(2, "198.18.0.0/22", "noc@acme.example", "Acme"),
      good(4, "198.18.2.0/24", "NOC@Acme.example", "ACME Ltd"),
      good(5, "198.19.0.0/24", "bo@example.com", "Robert, Sons & Co"),
      good(6, "198.18.0.0/22", "noc@acme.example", "Acme"),
    ]
}

test "spaces around a field are ignored, and so are a spreadsheet's empty rows" {
  expect read_list("\t\t\n  # note\n 192.0.2.0/24\u{a0} ,  cy@example.com \t Cy #1 \t\t")
    == [good(3, "192.0.2.0/24", "cy@example.com", "Cy #1")]
  expect read_list("") == []
}

fn mistakes_in(written: Str) -> Text { read_list(written)[0].mistakes.join(" ") }

test "each field that's bad or missing is named" {
  expect mistakes_in("203.0.113.5/24, cy@example.com, Cy")
    == "A /24 can't begin at 203.0.113.5. Check the address and the length."
  expect mistakes_in("\tcy@example.com\tCy") == "The block is missing."
  expect mistakes_in("192.0.2.0/24, cy.example.com, Cy")
    == "“cy.example.com” isn't a valid email address."
  expect mistakes_in("192.0.2.0/24\t\tCy") == "The email address is missing."
  expect mistakes_in("192.0.2.0/24, cy@example.com{each("", ",", ", ")}") == "The name is missing."
  expect mistakes_in("192.0.2.0/24") == "The email address is missing. The name is missing."
  expect mistakes_in("192.0.2.0/24, cy@example.com, {"é".repeat(100)}") == ""
  expect mistakes_in("192.0.2.0/24, cy@example.com, {"é".repeat(101)}")
    == "Give a name of up to 100 characters."
}

test "a holder's email address and name can be read alone, and a refusal names its field" {
  expect read_email(" cy@example.com\u{a0}") == "cy@example.com" and read_name("\tCy ") == "Cy"
  expect read_email(each("", "cy.example.com")) fails e and e.field == "email"
  expect read_name(each("\u{a0}", "é".repeat(101))) fails e and e.field == "name"
}

test "a mistake is quoted in plain ASCII" {
  expect mistakes_in("n\u{43e}c@acme.example, n\u{43e}c\u{202e}, Acme")
    == "“n[U+043E]c@acme” isn't a number. “n[U+043E]c[U+202E]” isn't a valid email address."
}

test "a line has mistakes just when it lacks a field" (written: Text) {
  for part in written.lines() {
    text: Text = "{part}\n192.0.2.0/24,{part}\n192.0.2.0/24,cy@example.com,{part}"
    for route in read_list(text) {
      expect route.mistakes.size
        == [route.block is none, route.email is none, route.name is none].count(it => it)
    }
  }
}

type Row = route | comment | blank

// These are all that Unicode says must end a line (UAX #14).
const endings: List<Text> = ["\n", "\r\n", "\r", "\u{b}", "\u{c}", "\u{85}", "\u{2028}", "\u{2029}"]

test "every route is read once, with its own line's number, however the lines end" (
  rows: List<(Row, u8)>,
) {
  var text = "", routes = List<Listed>()
  for at, (row, ending) in rows {
    address: Text = "44.{at / 256}.{at % 256}.0/24"
    text.add(match row {
      :route => "{address}, cy@example.com, Cy"
      :comment => "# {address}, cy@example.com, Cy"
      :blank => " "
    })

    text.add(endings[Int(ending) % endings.size])
    if row is :route { routes.push(good(at + 1, address, "cy@example.com", "Cy")) }
  }

  expect read_list(text) == routes
}

test "a list can have 2,000 routes, however many lines are ignored" {
  longest = "192.0.2.0/24, cy@example.com, Cy\n# note\n\n".repeat(2_000)
  expect read_list(longest).size == 2_000
  expect read_list("{longest}x") fails e and e.message.contains("too long")
}
