// How the engineer is told who someone is.

// `is_unjoined` means that routes were entered for their address, and that it isn't confirmed.
pub data Customer { id: Text, name: ShownName, email: ShownEmail, is_unjoined: Bool = false }

// Anyone can join under any name, so a name never goes without the email address.
pub fn Customer.label(self) -> Text { "{isolated(@name)} ({@marked_email()})" }

// Whether an email address is shown with its customer's name, or stands by itself.
pub type Placing = with_name | alone

// Until they join, nobody has confirmed the address that the engineer typed.
pub fn Customer.marked_email(self, placing: Placing = :with_name) -> Text {
  if not @is_unjoined { return @email }

  mark = "not joined"
  match placing {
    :with_name => "{@email}, {mark}"
    :alone => "{@email} ({mark})"
  }
}

// Many letters outside ASCII look just like one inside it, or like each other.
pub type ShownEmail = Text where it.is_ascii()

// Spells each character outside ASCII as its code point, as in noc@acm[U+0435].example. No
// account's address has a square bracket, so no two are spelled alike.
pub fn shown_email(address: Str) -> ShownEmail {
  claim if address.is_ascii() { result == address }

  if address.is_ascii() { return address }

  var shown = ""
  for char in address.chars {
    invariant shown.is_ascii()

    code = Int(u32(char))
    if code < 128 { shown.push_char(char) } else { shown.add("[U+{code.hex(4).upper_ascii()}]") }
  }

  shown
}

// A name is put into sentences, beside addresses and blocks, so it mustn't change how they're
// drawn. Either kind of character could break out of `isolated`.
pub type ShownName = Text
  where not it.chars.any(steers_direction) and not it.chars.any(ends_paragraph)

// These are left out and not refused, since nobody can see them in a name that they've pasted.
pub fn shown_name(chosen: Str) -> ShownName {
  claim not result.chars.any(steers_direction) and not result.chars.any(ends_paragraph)

  var shown = ""
  for char in chosen.chars {
    invariant not shown.chars.any(steers_direction) and not shown.chars.any(ends_paragraph)

    if not steers_direction(char) {
      shown.push_char(if ends_paragraph(char) { ' ' } else { char })
    }
  }

  shown
}

// A name for a sentence. Right-to-left letters would draw in the digits that follow them, so
// Unicode's isolates go around any name that could have one. They begin with Hebrew, at U+0590.
pub fn isolated(name: ShownName) -> Text {
  if name.chars.all(char => char < '\u{590}') { name } else { "\u{2068}{name}\u{2069}" }
}

fn ends_paragraph(char: Char) -> Bool {
  char is '\n' | '\r' | '\u{1c}'..='\u{1e}' | '\u{85}' | '\u{2029}'
}

// Unicode's Bidi_Control characters, which can turn around the rest of the line.
fn steers_direction(char: Char) -> Bool {
  char is '\u{61c}' | '\u{200e}' | '\u{200f}' | '\u{202a}'..='\u{202e}' | '\u{2066}'..='\u{2069}'
}
