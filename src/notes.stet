// Refuses a note that would give another customer away, and says what to leave out.
import calls
import server/backend { Staff }
import server/members { Members }
import ../share/blocks { Block }
import ./account
import ./giving { Holder }
import ./mentions { Wording }
import ./roles { is_engineer }
import ./state { Secret, State, is_engineer_account, secret_email }

// The note is to this customer, about their request for `block`. `new_holders` are getting a block
// in the same change, so they're other customers even if they have no request yet.
pub fn check_note(
  db: State,
  staff: Staff,
  accounts: Members,
  customer_id: Str,
  block: Block,
  note: Str,
  new_holders: [Holder] = [],
) {
  claim if is_engineer(staff) {
    succeeds
      == (db.keeps_secrets(accounts, customer_id, block, Wording(note))
        and (every holder in new_holders {
          is_engineer_account(accounts, holder.id) or not Wording(note).has_email(holder.email)
        }))
  }

  wording = Wording(note)
  found = db.secrets_in(staff, accounts, customer_id, block, wording)
    + new_holders.filter_map(holder => secret_email(wording, accounts, holder.id, holder.email))
  if found.is_empty() { return }

  var listed = List<Text>()
  for secret in found { listed.push_unique(shown(db, secret)) }
  fail calls.invalid(
    "This note would give another customer away. Leave out {listed.join(", ")}.",
    field: "note",
  )
}

fn shown(db: State, secret: Secret) -> Text {
  match secret {
    :block(block) => block.text()
    :email(customer_id, email) => account.customer(db, customer_id, email).marked_email(:alone)
  }
}
