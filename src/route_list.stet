// Reads the list of routes that the engineer pastes. Nothing here knows what's already saved.
import calls
import unicode
import ../share/blocks { Block }
import ../share/customers { shown_email }
import ../share/reading { read_block }
import ./email_addresses { read_email }
import ./state { UserName }

pub const max_routes = 2_000

// One line of the list. A field that's bad or missing is none, and `mistakes` says why.
pub data Listed { line: Int, block: Block?, email: Text?, name: UserName?, mistakes: List<Text> }

pub fn read_list(text: Str) -> List<Listed> {
  var routes = List<Listed>()
  for index, written in with_line_feeds(text).lines() {
    trimmed = unicode.trim(written)
    if trimmed.is_empty() or trimmed.starts_with("#") { continue }
    if routes.size == max_routes {
      fail calls.invalid(
        "This list is too long. Paste up to {max_routes.with_commas()} routes at a time.",
        field: "text",
      )
    }

    routes.push(read_line(index + 1, written))
  }

  routes
}

// CR LF comes first, since it's one break and not two.
const other_breaks: List<Text> = ["\r\n", "\r", "\u{b}", "\u{c}", "\u{85}", "\u{2028}", "\u{2029}"]

fn with_line_feeds(text: Str) -> Text {
  var changed = Text(text)
  for ending in other_breaks { changed = changed.replace(ending, "\n") }
  changed
}

fn read_line(line: Int, written: Str) -> Listed {
  (block_text, rest) = cut_field(written)
  (email_text, name_text) = cut_field(rest)
  var route = Listed { line, block: none, email: none, name: none, mistakes: [] }

  // A mistake is quoted, and may be an email address in the wrong column, so it's put in ASCII.
  match read_block(shown_email(block_text)) {
    :valid(block) => route.block = block
    :invalid(_) if block_text.is_empty() => route.mistakes.push("The block is missing.")
    :invalid(problem) => route.mistakes.push(problem.message)
  }

  route.email = read_email(email_text) catch refusal {
    route.mistakes.push(refusal.message)
    none
  }

  route.name = read_name(name_text) catch refusal {
    route.mistakes.push(refusal.message)
    none
  }

  route
}

pub fn read_name(written: Str) -> UserName {
  name = unicode.trim(written)
  if name.is_empty() { fail calls.invalid("The name is missing.", field: "name") }
  UserName.of(name) else fail calls.invalid("Give a name of up to 100 characters.", field: "name")
}

const separators = ascii_set(",\t")

// Returns the first field without the spaces around it, and all that follows its separator.
fn cut_field(text: Str) -> (Str, Str) {
  at = text.bytes.find_in(separators) else return (unicode.trim(text), "")
  (unicode.trim(text[..at]), text[at + 1..])
}
