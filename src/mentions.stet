// Finds a block or an email address in what someone has written. Only a whole one counts, and not
// part of a longer one. Punctuation around it makes no difference.
import unicode
import ../share/blocks { Block }
import ./email_addresses { searchable, searchable_spellings }

// A text as it's searched: in one case, and with the desk's spellings read back.
pub type Wording { plain: Text }

pub fn Wording.new(written: Str) -> Wording {
  lowered = written.lower_ascii()
  parts = lowered.split_text("[u+")
  var plain = Text(parts[0])
  for part in parts[1..] { plain.add(read_spelling(part) else "[u+{part}") }
  Wording { plain: searchable(plain) }
}

// Undoes `shown_email` for one character. `part` is what follows "[U+", as in "0435].example".
fn read_spelling(part: Str) -> Text? {
  (digits, rest) = part.cut(']')
  char = try Char.of(try u32.of(try digits.parse_digits(16)))
  "{char}{try rest}"
}

// Only another digit makes a longer block, as 198.19.0.0/24 is to 98.19.0.0/24.
pub fn Wording.has_block(self, block: Block) -> Bool {
  @has_whole(block.text(), (before, after) => {
    before.bytes.last()?.is_digit() != true and after.bytes.first()?.is_digit() != true
  })
}

// Each label of its domain may have either spelling.
pub fn Wording.has_email(self, email: Str) -> Bool {
  (user, domain) = email.cut_last('@')
  start: Text = "{searchable(user)}@"

  // A note is checked against every customer, and nearly all are ruled out here.
  if not @plain.contains(start) { return false }
  labels = (domain else "").split('.').list().map(label => searchable_spellings(label))
  if not labels.all(spellings => spellings.any(it => @plain.contains(it))) { return false }

  @has_whole(start, (before, after) => {
    past_domain(after, labels) is some(rest)
      and not runs_on(before.char_list().reversed(), joiners: ['.', '-', '_', '+', '\''])
      and not runs_on(rest.char_list(), joiners: ['.', '-'])
  })
}

// What follows the domain, if the text begins with it.
fn past_domain(text: Str, labels: [List<Text>]) -> Str? {
  var rest = text
  for at, spellings in labels {
    if at > 0 { rest = try rest.strip_prefix(".") }
    rest = rest[(try spellings.first_where(it => rest.starts_with(it))).size..]
  }

  rest
}

// Whether these characters, going outward from an address, make a longer one. One joiner does only
// if a letter or a digit is beyond it, as in the.noc@acme.example. Otherwise it's punctuation.
fn runs_on(outward: [Char], joiners: [Char]) -> Bool {
  match outward {
    [next, beyond, ..] if joiners.has(next) => is_alphanumeric(beyond)
    [next, ..] => is_alphanumeric(next)
    else => false
  }
}

fn is_alphanumeric(char: Char) -> Bool { unicode.is_letter(char) or unicode.is_digit(char) }

// `is_whole` is given the text before and after each place where `wanted` is.
fn Wording.has_whole(self, wanted: Str, is_whole: fn(Str, Str) -> Bool) -> Bool {
  if not @plain.contains(wanted) { return false }

  for at in 0..@plain.size {
    end = at + wanted.size
    if @plain.slice(at, end) == wanted and is_whole(@plain[..at], @plain[end..]) { return true }
  }

  false
}
