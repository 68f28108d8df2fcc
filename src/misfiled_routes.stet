// Mends the data of earlier releases, which took a domain's two spellings for two customers, and so
// saved some routes under the wrong id.
part of state

// This is called at each start, so a disabled holder's routes wait for one after they're enabled.
pub fn hand_over_misfiled_routes() {
  for former_id in database.state().misfiled_ids(database.members()) {
    database.change(rules.no_caller(), (db, tx) => db.hand_over_misfiled(tx.members, former_id))
  }
}

fn State.misfiled_ids(self, accounts: Members) -> List<Text> {
  unjoined = @names.all().with_prefix(unjoined_prefix).keys()
  unjoined.filter(id => @rightful_id(accounts, id) is some(rightful) and rightful != id)
}

// Whose the approved routes under this id are, if there are any.
fn State.rightful_id(self, accounts: Members, id: Str) -> Text? {
  (_, route) = try @rows_under(id).first_where(((_, stored)) => peek(stored).status is :approved)
  holder_id(accounts, peek(route).email)
}

// A holder who hasn't joined, and had nothing under their rightful id, keeps their name.
fn State.hand_over_misfiled(edit self, accounts: Members, former_id: Str) {
  claim @has_handed_over_only(old self, accounts) and @has_room_for_changes(old self)

  id = @rightful_id(accounts, former_id) else return
  is_new = not @names.has(id) and not @requests.has((id, 1))
  @hand_over(accounts, former_id, id)
  if is_new and @requests.has((id, 1)) and @names.get(former_id) is some(name) {
    @names.put(id, name)
  }
}
