// Which email addresses are taken, and which of them are one mailbox. Every address that someone
// types comes through here. Choose its form by what it's for, as with " Noc@Bücher.example ":
//
//     To                         Use              Which gives
//     save it for a holder       read_email       Noc@Bücher.example
//     give it to Stet's sign-in  account_address  Noc@xn--bcher-kva.example, if it has no account
//     compare it, or make an id  mailbox_key      noc@xn--bcher-kva.example
//     look for it in a note      searchable       noc@bücher.example
//     show it to the engineer    shown_email      Noc@B[U+00FC]cher.example
//
// The last four start from what `read_email` gives. `shown_email` is in share/customers.stet.
import calls
import smtp
import unicode
import server/account
import server/members { Member, Members }
import ../share/customers { shown_email }
import ./punycode

// Drops the spaces around it, and refuses what isn't an address.
pub fn read_email(written: Str) -> Text {
  email = unicode.trim(written)
  if can_join_with(email) { return email }
  if email.is_empty() {
    fail calls.invalid("The email address is missing.", field: "email")
  }

  fail calls.invalid("“{shown_email(email)}” isn't a valid email address.", field: "email")
}

// Joining takes an address that can name an account, and that its code can be mailed to.
fn can_join_with(email: Str) -> Bool {
  account.is_email(email) and smtp.Address.parse_international(email) is not none
}

// Two addresses have the same key just if they're one mailbox.
pub fn mailbox_key(email: Str) -> Text { sign_in_key(with_ascii_domain(email)) }

// ## Accounts

pub fn account_for(accounts: Members, email: Str) -> Member? {
  accounts.by_name(account_address(accounts, email))
}

// For an address that's typed to join, to reset a password or to invite someone.
pub fn read_account_address(accounts: Members, written: Str) -> Text {
  account_address(accounts, read_email(written))
}

// The spelling to give Stet's sign-in, which calls it a member's `name`, and takes each spelling of
// a domain for another account. A new account gets the ASCII one, but one from ADMIN_EMAIL or from
// an earlier release may have the other.
pub fn account_address(accounts: Members, email: Str) -> Text {
  in_ascii = with_ascii_domain(email)
  if in_ascii == email and not email.lower_ascii().contains(ascii_prefix) { return email }

  spellings: List<Text> = [email, in_ascii, respelled(in_ascii, label => unicode_label(label))]
  found = spellings
    .filter_map(spelling => accounts.by_name(spelling))
    .filter(member => mailbox_key(member.name) == mailbox_key(email))
  found.min_by(member => member.invited)?.name else in_ascii
}

// Two addresses have the same key if Stet's sign-in takes them for one. That ignores case, and
// whether an accented letter was typed as one character or two, but knows nothing of xn--. It
// doesn't export this, so tests compare them.
fn sign_in_key(email: Str) -> Text {
  if email.is_ascii() or email.chars.any(folds_into_ascii) { return email.lower_ascii() }
  folded(email)
}

// Folding would give sales@acme.example's routes to the owner of ſales@acme.example.
fn folds_into_ascii(char: Char) -> Bool { u32(char) >= 128 and folded("{char}").is_ascii() }

// ## Searching a note

// Both the note and the address are put in this form. It takes more for the same than `mailbox_key`
// does, such as ας and ασ, so it's no way to tell two customers apart.
pub fn searchable(text: Str) -> Text { folded(in_small_letters(text)) }

// Both ways in which a note may have one label of a domain.
pub fn searchable_spellings(label: Str) -> List<Text> {
  [searchable(ascii_label(label)), searchable(unicode_label(label))]
}

// ## A domain's two spellings

const ascii_prefix = "xn--"

// An address is left as it is if that spelling would be too long.
fn with_ascii_domain(email: Str) -> Text {
  if email.cut_last('@').1?.is_ascii() != false { return email }
  converted = respelled(email, label => ascii_label(label))
  if can_join_with(converted) { converted } else { email }
}

// Encoding takes time by the square of a label's size, so this leaves alone what isn't an address.
fn respelled(email: Str, spell: fn(Str) -> Text) -> Text {
  (user, some(domain)) = email.cut_last('@') else return email
  if not account.is_email(email) { return email }
  "{user}@{domain.split('.').list().map(label => spell(label)).join(".")}"
}

fn ascii_label(label: Str) -> Text {
  small = in_small_letters(label)
  if small.is_ascii() { return small }
  if small.chars.any(stands_for_another) { label } else { "{ascii_prefix}{punycode.encode(small)}" }
}

fn unicode_label(label: Str) -> Text {
  small = label.lower_ascii()
  decoded = punycode.decode(small.strip_prefix(ascii_prefix) else return label) else return label
  if ascii_label(decoded) == small { decoded } else { label }
}

// No domain has a character such as ﬁ or a full-width ａ, so it has no xn-- spelling (RFC 5892).
fn stands_for_another(char: Char) -> Bool {
  char is not 'ß' | 'ς' and unicode.nfkc(unicode.fold_full("{char}")) != "{char}"
}

// ## Two ways to ignore capitals

// As Stet's sign-in does, to which σ and ς are one letter.
fn folded(text: Str) -> Text { unicode.nfc(unicode.fold_simple(unicode.nfc(text))) }

// As a domain does, where σ and ς differ. This goes a letter at a time, so a final Σ is σ.
fn in_small_letters(text: Str) -> Text {
  if text.is_ascii() { return text.lower_ascii() }
  unicode.nfc(text.char_list().map(char => unicode.lower("{char}")).join(""))
}
