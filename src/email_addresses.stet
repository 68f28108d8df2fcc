// How joining and signing in treat an email address, for one that has no account to ask about. The
// library doesn't export its rules, so the tests compare these with it.
import smtp
import unicode
import server/account

// Joining takes an address that can name an account, and that its code can be mailed to.
pub fn can_join_with(email: Str) -> Bool {
  account.is_email(email) and smtp.Address.parse_international(email) is not none
}

// Two addresses have the same key if they'd sign in to the same account. That ignores case, and
// whether an accented letter was typed as one character or two.
pub fn sign_in_key(email: Str) -> Text {
  if email.is_ascii() or email.chars.any(folds_into_ascii) { return email.lower_ascii() }
  folded(email)
}

// Folding would give sales@acme.example's routes to the owner of ſales@acme.example.
fn folds_into_ascii(char: Char) -> Bool { u32(char) >= 128 and folded("{char}").is_ascii() }

fn folded(text: Str) -> Text { unicode.nfc(unicode.fold_simple(unicode.nfc(text))) }
