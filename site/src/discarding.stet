// Nothing that someone has written is thrown away by a slip of the hand.
import widgets/dialog

// `what` is as in "your note".
pub fn may_discard(what: Str) -> Bool {
  await dialog.confirm(
    "Discard {what}?",
    accept: "Discard it",
    decline: "Keep it",
    is_destructive: true,
  )
}
