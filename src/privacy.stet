// Proves that a customer learns nothing of another's requests. Each function here makes the same
// call in two worlds, which have the same requests for the caller and any at all for everyone else.
// Nothing calls this code. Add a function for each new export that gives a customer requests.
import server/backend { Tx, User }
import ../share/blocks { Block }
import ./requests { Reason }
import ./state { State }

pub fn list_is_the_same(one: State, other: State, user: User) -> ProofOnly<Bool> fails nothing {
  proved require one.agrees_with(other, user.id)
  claim result

  proof state.own_requests_ignore_others(one, other, user)
  first = outcome(() => requests.mine(user, one))
  second = outcome(() => requests.mine(user, other))
  proof_only(identical(first, second))
}

// The worlds still agree afterward, so these cover any number of calls.
pub fn sending_ends_the_same(
  edit one: State,
  edit other: State,
  user: User,
  edit one_tx: Tx,
  edit other_tx: Tx,
  block: Block,
  reason: Reason,
) -> ProofOnly<Bool> fails nothing {
  proved require one.agrees_with(other, user.id) and is_same_call(one_tx, other_tx, user)
  claim result

  proof state.own_requests_ignore_others(one, other, user)
  first = outcome(() => requests.send(user, edit one, edit one_tx, block, reason))
  second = outcome(() => requests.send(user, edit other, edit other_tx, block, reason))
  proof_only(identical(first, second) and one.agrees_with(other, user.id))
}

pub fn withdrawing_ends_the_same(
  edit one: State,
  edit other: State,
  user: User,
  edit one_tx: Tx,
  edit other_tx: Tx,
  number: Int,
) -> ProofOnly<Bool> fails nothing {
  proved require one.agrees_with(other, user.id) and is_same_call(one_tx, other_tx, user)
  claim result

  first = outcome(() => requests.withdraw(user, edit one, edit one_tx, number))
  second = outcome(() => requests.withdraw(user, edit other, edit other_tx, number))
  proof_only(identical(first, second) and one.agrees_with(other, user.id))
}

// The other accounts, and the mail that's queued for them, may differ too.
spec fn is_same_call(one: Tx, other: Tx, user: User) -> Bool {
  one.user_id == user.id
    and other.user_id == user.id
    and one.now == other.now
    and one.members.get(user.id) == other.members.get(user.id)
}

// A refusal could give a block away too, so it's compared, with its message.
type Outcome<T, E> = replied(T) | refused(E)

fn outcome<T, E>(call: fn() -> T fails E) -> Outcome<T, E> {
  :replied(call() catch refusal { return :refused(refusal) })
}
