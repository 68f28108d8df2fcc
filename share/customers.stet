// How the engineer is told who someone is.

pub data Customer { id: Text, name: ShownName, email: ShownEmail, is_unjoined: Bool = false }

// Anyone can join under any name, so a name never goes without the email address.
pub fn Customer.label(self) -> Text { "{@name} ({@marked_email()})" }

// Until they join, nobody has confirmed the address that the engineer typed.
pub fn Customer.marked_email(self) -> Text {
  if @is_unjoined { "{@email}, not joined" } else { @email }
}

// The same mark, for an address that stands alone in a sentence.
pub fn marked(email: ShownEmail, is_unjoined: Bool) -> Text {
  if is_unjoined { "{email} (not joined)" } else { email }
}

// Many letters outside ASCII look just like one inside it, or like each other.
pub type ShownEmail = Text where it.is_ascii()

// Spells each character outside ASCII as its code point, as in noc@acm[U+0435].example. No
// account's address has a square bracket, so no two are spelled alike.
pub fn shown_email(address: Str) -> ShownEmail {
  claim if address.is_ascii() { result == address }

  if address.is_ascii() { return address }

  var shown = ""
  for char in address.chars {
    invariant shown.is_ascii()

    code = Int(u32(char))
    if code < 128 { shown.push_char(char) } else { shown.add("[U+{code.hex(4).upper_ascii()}]") }
  }

  shown
}

// A name is put into sentences, beside addresses and blocks, so it mustn't change how they're
// drawn.
pub type ShownName = Text where not it.chars.any(steers_direction)

// These are left out and not refused, since nobody can see them in a name that they've pasted.
pub fn shown_name(chosen: Str) -> ShownName {
  claim not result.chars.any(steers_direction)

  var shown = ""
  for char in chosen.chars {
    invariant not shown.chars.any(steers_direction)

    if not steers_direction(char) { shown.push_char(char) }
  }

  shown
}

// Unicode's Bidi_Control characters, which can turn around the rest of the line.
fn steers_direction(char: Char) -> Bool {
  char is '\u{61c}' | '\u{200e}' | '\u{200f}' | '\u{202a}'..='\u{202e}' | '\u{2066}'..='\u{2069}'
}
