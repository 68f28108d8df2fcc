// Which email addresses are taken, and which of them are one mailbox. Every address that someone
// types comes through here.
import calls
import smtp
import unicode
import server/account
import server/members { Member, Members }
import ../share/customers { shown_email }
import ./punycode

pub fn read_email(written: Str) -> Text {
  email = unicode.trim(written)
  if can_join_with(email) { return email }
  if email.is_empty() {
    fail calls.invalid("The email address is missing.", field: "email")
  }

  fail calls.invalid("“{shown_email(email)}” isn't a valid email address.", field: "email")
}

// Joining takes an address that can name an account, and that its code can be mailed to.
fn can_join_with(email: Str) -> Bool {
  account.is_email(email) and smtp.Address.parse_international(email) is not none
}

// Two addresses have the same key just if they're one mailbox.
pub fn mailbox_key(email: Str) -> Text { sign_in_key(with_ascii_domain(email)) }

// ## Accounts

pub fn account_for(accounts: Members, email: Str) -> Member? {
  accounts.by_name(account_name(accounts, email))
}

// The name to give the library, to which each spelling of a domain is another account. A new
// account gets the ASCII one, but one from ADMIN_EMAIL or from an earlier release may have the
// other.
pub fn account_name(accounts: Members, email: Str) -> Text {
  in_ascii = with_ascii_domain(email)
  if in_ascii == email and not email.lower_ascii().contains(ascii_prefix) { return email }

  spellings: List<Text> = [email, in_ascii, respelled(in_ascii, label => unicode_label(label))]
  found = spellings
    .filter_map(spelling => accounts.by_name(spelling))
    .filter(member => mailbox_key(member.name) == mailbox_key(email))
  found.min_by(member => member.invited)?.name else in_ascii
}

// Two names have the same key if the library takes them for one. That ignores case, and whether an
// accented letter was typed as one character or two. It doesn't export this, so tests compare them.
fn sign_in_key(email: Str) -> Text {
  if email.is_ascii() or email.chars.any(folds_into_ascii) { return email.lower_ascii() }
  folded(email)
}

// Folding would give sales@acme.example's routes to the owner of ſales@acme.example.
fn folds_into_ascii(char: Char) -> Bool { u32(char) >= 128 and folded("{char}").is_ascii() }

pub fn folded(text: Str) -> Text { unicode.nfc(unicode.fold_simple(unicode.nfc(text))) }

// ## A domain's two spellings

const ascii_prefix = "xn--"

// An address is left as it is if that spelling would be too long.
fn with_ascii_domain(email: Str) -> Text {
  if email.cut_last('@').1?.is_ascii() != false { return email }
  converted = respelled(email, label => ascii_label(label))
  if can_join_with(converted) { converted } else { email }
}

// Encoding takes time by the square of a label's size, so this leaves alone what isn't an address.
fn respelled(email: Str, spell: fn(Str) -> Text) -> Text {
  (user, some(domain)) = email.cut_last('@') else return email
  if not account.is_email(email) { return email }
  "{user}@{domain.split('.').list().map(label => spell(label)).join(".")}"
}

pub fn ascii_label(label: Str) -> Text {
  small = in_small_letters(label)
  if small.is_ascii() { return small }
  if small.chars.any(stands_for_another) { label } else { "{ascii_prefix}{punycode.encode(small)}" }
}

pub fn unicode_label(label: Str) -> Text {
  small = label.lower_ascii()
  decoded = punycode.decode(small.strip_prefix(ascii_prefix) else return label) else return label
  if ascii_label(decoded) == small { decoded } else { label }
}

// This goes a letter at a time, as a domain's capitals do, so a final Σ is σ and not ς.
pub fn in_small_letters(text: Str) -> Text {
  if text.is_ascii() { return text.lower_ascii() }
  unicode.nfc(text.char_list().map(char => unicode.lower("{char}")).join(""))
}

// No domain has a character such as ﬁ or a full-width ａ, so it has no xn-- spelling (RFC 5892).
fn stands_for_another(char: Char) -> Bool {
  char is not 'ß' | 'ς' and unicode.nfkc(unicode.fold_full("{char}")) != "{char}"
}
