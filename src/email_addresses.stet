// How joining and signing in treat an email address, for one that has no account to ask about.
import smtp
import server/account

// Joining takes an address that can name an account, and that its code can be mailed to.
pub fn can_join_with(email: Str) -> Bool {
  account.is_email(email) and smtp.Address.parse_international(email) is not none
}
