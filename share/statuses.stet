// Where a request stands. It begins as waiting. Its customer can then withdraw it, or the engineer
// can approve or decline it, and she can later revoke an approval.

pub table Status | label: Str {
  waiting        | "Waiting"
  approved       | "Approved"
  declined       | "Declined"
  withdrawn      | "Withdrawn"
  revoked        | "Revoked"
}

pub fn Status.is_open(self) -> Bool { self is :waiting | :approved }
pub fn Status.needs_note(self) -> Bool { self is :declined | :revoked }
