// Reads the list of routes that the engineer pastes. Nothing here knows what's already saved.
import calls
import unicode
import ../share/blocks { Block }
import ../share/customers { shown_email }
import ../share/reading { read_block }
import ./email_addresses { can_join_with }
import ./state { UserName }

pub const max_routes = 2_000

// One line of the list. A field that's bad or missing is none, and `mistakes` says why.
pub data Listed { line: Int, block: Block?, email: Text?, name: UserName?, mistakes: List<Text> }

pub fn read_list(text: Str) -> List<Listed> {
  var routes = List<Listed>()
  for index, written in text.lines() {
    trimmed = unicode.trim(written)
    if trimmed.is_empty() or trimmed.starts_with("#") { continue }
    if routes.size == max_routes {
      fail calls.invalid(
        "This list is too long. Paste up to {max_routes.with_commas()} routes at a time.",
        field: "text",
      )
    }

    routes.push(read_line(index + 1, written))
  }

  routes
}

fn read_line(line: Int, written: Str) -> Listed {
  (block_text, rest) = cut_field(written)
  (email_text, name_text) = cut_field(rest)
  var route = Listed { line, block: none, email: none, name: none, mistakes: [] }

  // A mistake is quoted, and may be an email address in the wrong column, so it's put in ASCII.
  match read_block(shown_email(block_text)) {
    :valid(block) => route.block = block
    :invalid(_) if block_text.is_empty() => route.mistakes.push("The block is missing.")
    :invalid(problem) => route.mistakes.push(problem.message)
  }

  if can_join_with(email_text) {
    route.email = Text(email_text)
  } else if email_text.is_empty() {
    route.mistakes.push("The email address is missing.")
  } else {
    route.mistakes.push("“{shown_email(email_text)}” isn't a valid email address.")
  }

  name = unicode.trim(name_text)
  route.name = UserName.of(name)
  if name.is_empty() {
    route.mistakes.push("The name is missing.")
  } else if route.name is none {
    route.mistakes.push("Give a name of up to 100 characters.")
  }

  route
}

const separators = ascii_set(",\t")

// Returns the first field without the spaces around it, and all that follows its separator.
fn cut_field(text: Str) -> (Str, Str) {
  at = text.bytes.find_in(separators) else return (unicode.trim(text), "")
  (unicode.trim(text[..at]), text[at + 1..])
}
