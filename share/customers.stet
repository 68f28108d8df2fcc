// How the engineer is told who someone is.

pub data Customer { id: Text, name: ShownName, email: ShownEmail }

// Anyone can join under any name, so a name never goes without the confirmed address.
pub fn Customer.label(self) -> Text { "{@name} ({@email})" }

// Many letters outside ASCII look just like one inside it, or like each other.
pub type ShownEmail = Text where it.is_ascii()

// A name is put into sentences, beside addresses and blocks, so it mustn't change how they're
// drawn.
pub type ShownName = Text where not it.chars.any(steers_direction)

// These are left out and not refused, since nobody can see them in a name that they've pasted.
pub fn shown_name(chosen: Str) -> ShownName {
  claim not result.chars.any(steers_direction)

  var shown = ""
  for char in chosen.chars {
    invariant not shown.chars.any(steers_direction)

    if not steers_direction(char) { shown.push_char(char) }
  }

  shown
}

// Unicode's Bidi_Control characters, which can turn around the rest of the line.
fn steers_direction(char: Char) -> Bool {
  char is '\u{61c}' | '\u{200e}' | '\u{200f}' | '\u{202a}'..='\u{202e}' | '\u{2066}'..='\u{2069}'
}
