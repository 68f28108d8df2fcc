# Notes

## Rules that must always hold
1. A visitor can only sign in, join or reset a password. Anyone who is signed in can ask for a block, and withdraw their own request while it's waiting. Only an engineer decides, previews or saves a list, moves a route or manages the accounts.
2. No address is ever approved for two different customers, even if the other approval, list or move came a moment ago. A customer's own blocks never stand in their way.
3. A decision, a list or a move is saved whole or not at all. A refusal or a preview changes nothing and sends no mail.
4. A decision changes only its own request. A move changes only its route, and the new holder's request or route for that block.
5. A request is decided once, and after that an approval can only be revoked. Declining and revoking take a note.
6. The block that was typed is the one that the form spells out and sends, and the one that the engineer sees and approves. A request never changes once it's sent.
7. Nobody sends or withdraws a request in another customer's name, apart from the samples. An entered route is never a waiting request.
8. A customer sees only their own requests, and nothing that the form says or does depends on another's. No new note gives them another's approved block or email address.
9. A decision's mail goes only to that request's customer, and tells only of that request. It never follows the mail of a later decision on the same block.
10. No request is approved while its account is disabled, even if that happened a moment ago. Disabling and enabling change no request.
11. An entered route is seen only by engineers, and by the account that has confirmed its email address. Until then, joining, signing in and resetting a password reveal nothing of it. Nobody is handed a route that was moved or revoked before they joined.
12. No entered route is lost, doubled or given to someone else by joining, an invitation, a withdrawn invitation, a restart, or saving the same list twice.
13. One mailbox is one customer wherever its address is typed, and two mailboxes are never one.
14. The desk names the right holder of the addresses that a request would take over, and counts each address once.
15. Wherever the engineer is told who a customer is, she's told their email address in plain ASCII, since anyone can join under any name. It's a confirmed one, or else it's marked "not joined". No name changes how an email address, a block or a count reads.

## Requests and decisions
- A customer is one account, or one email address that has entered routes and hasn't joined. So two colleagues with their own accounts can't subdivide each other's blocks.
- A block is written as an address and a length. One that doesn't begin at its first address is refused, and never rounded, since that's what a typo looks like.
- A request that overlaps someone else's block is accepted like any other, since refusing it would reveal their block. One that surrounds their block takes nothing, since their more specific route still wins. The desk says so, and approval is still refused.
- A customer can't ask for a block that they already have waiting or approved. They can have 50 requests waiting, and send 200 in any 24 hours. Entered routes count toward neither.
- The form and the desk warn of a private or reserved block, or one larger than a /16. They also warn, with up to three suggestions, if a block isn't inside one of the customer's own, and changing one digit of its address or its length would put it there. Exactly a block that they have is never suggested, and gives no warning, since they may want the next one along. No warning stops a block from being sent or approved.
- An engineer may approve her own request, which is how she protects the provider's own blocks.
- Revoking a block leaves any that were subdivided from it approved.
- While an account is disabled, its waiting requests are set aside. They're off the desk, its totals and its warnings, and People counts them. One can still be declined from an old screen. Enabling the account puts them back in their old places, and neither step sends mail or adds history. Its approved blocks still stand in others' way, and can be revoked or moved.
- A customer who has joined is emailed each decision, with its note. That mail is tried for three days, or until the relay refuses it. Then it's dropped, and only the log says so. If it's still unsent when that customer's same block is decided again, only the later one goes.
- The samples are the only requests that can be removed, and are never under an id that an account has. None is loaded if one would overlap a real customer's block.

## Notes to a customer
- A note is refused if it has a block that's approved for another customer, other than the very block being decided. The same goes for the email address of another customer who has a request waiting, set aside or approved, in any of its spellings or as the desk shows it. Samples count as customers. An engineer's address is always allowed, but her approved blocks are like anyone's.
- Only a whole block or address counts, whatever punctuation is around it. A block is part of a longer one only if a digit touches it. An address is if a letter or a digit touches it, or is joined to it by one `.` or `-`, or in front by one `_`, `+` or `'`.
- The refusal lists all that was found, and the dialog keeps the note. A note is checked even if its customer will never read it, and isn't checked again once it's saved.

## Email addresses
- A list, a move, joining, resetting a password and inviting take the same addresses, which may have characters outside ASCII, and ignore spaces around them. Signing in also takes any address that ADMIN_EMAIL has added.
- Capitals, how an accent is typed, and whether a domain has its xn-- spelling make no difference. But straße.example isn't strasse.example, ας.example isn't ασ.example, and a domain with a full-width letter or a ligature isn't its plain form. ADMIN_EMAIL adds nobody if its mailbox already has an account.
- Mail goes to the address that was typed, with its domain in either spelling, and an account keeps the address that its code was mailed to.
- Someone who joins or is invited is shown with their domain's xn-- spelling. Any other character outside ASCII is shown to the engineer as its code point, in at least four capital hex digits, as in jos[U+00E9]@example.com. Look-alikes within ASCII, such as "rn" for "m", aren't caught.
- Earlier releases took a domain's two spellings for two customers. Two accounts that they made for one mailbox stay two customers, and each spelling means its own. Approved routes that they saved under the wrong spelling are handed over at a start, with no mail, or for a disabled account at the first start after it's enabled. A request that the holder has waiting for the same block stays waiting.

## Holders
- A list or a move gives a block to whoever has that email address, which is never a sample. If they have that very block waiting, it's an ordinary approval, with its mail. Otherwise they get an approved route with the reason "Entered by our engineer", and no mail. So if a route is moved away and back, its holder's last mail is the revocation.
- An account keeps its own name. A holder who hasn't joined keeps the name and the spelling that the engineer first gave, in a list, a move or an invitation that's still open. They're mailed no decision, then or later. Someone who is invited hasn't joined until they accept.
- A holder's approved routes are handed over when they join, accept an invitation or are added by ADMIN_EMAIL. If the engineer is revoking one of them at that moment, her dialog closes, and she has to open it again.
- If a route is moved or revoked before its holder joins, its dialog says that the note is only kept in History. History keeps it under the name that it was entered with, marked "not joined" even once they have. A page that got such a route from an earlier release keeps it.

## A list of routes
- Each of a line's first two fields ends at a comma or a tab, and the name is the rest of the line, so quotes mean nothing. Each field has to be one that the request form or joining would accept.
- A line ends at a line feed, a carriage return, the two together, U+000B, U+000C, U+0085, U+2028 or U+2029.
- Spaces around a field, blank lines, and lines that begin with # after any spaces are ignored. Every other line counts toward the 2,000.
- A line is the first of these that fits:
  1. A problem, if a field is bad or missing. If it lacks only a good name, it still counts as that holder's block for the other lines.
  2. Already here, if that holder has that very block approved, or on an earlier line. It's skipped.
  3. A problem, if the holder's account is disabled, or the block overlaps another holder's that's approved or on any line. An approved one is named first.
  4. Approves a request, if that holder has that very block waiting.
  5. New, with a warning if that block was ever revoked from that holder, even before they joined. The old entry stays revoked.
- A preview lists its problems first, then the blocks that were once revoked, and then the rest in order. It doesn't follow other people's changes.
- Saving takes the text that was previewed, and checks it all again. Any problem refuses the list, the page shows the problems, and the text stays. A line that has become any other kind since the preview is still saved.

## Moving a route
- A move revokes the route with the engineer's note, as any revocation does, and gives its block to the new holder. Their email address and name are read as a list's are, and the name is required even if they already have one.
- A move is refused for the first of these that fits:
  1. The note is blank or too long.
  2. The route is no longer approved. Or it's no longer where her screen had it, because its holder has just joined, or the samples were removed.
  3. The email address or the name is bad or missing.
  4. The new holder already has the route.
  5. The new holder's account or invitation is disabled.
  6. The present holder has another route that overlaps it. The refusal names that route, so to sell a subdivided block, she first revokes its parts.
  7. The note gives another customer away. The new holder counts as one, even if they have no request yet.
- A refusal says why, and the dialog stays open with what she typed, even if the route has left the table behind it.

## The screens
- An open desk shows someone else's change within about two seconds.
- The page asks before a suggestion, Escape or a click outside discards the engineer's note or any field of a move, and before "Edit and send again" replaces what's in the form. It doesn't ask when someone leaves the screen.
- A name is shown without Unicode's direction controls, and with a space for any paragraph break. Beside other text it's drawn by itself, in the direction of its first letter.
- A line doesn't end inside an email address that would fit on the next. The exceptions are a refusal, a tooltip, and a notice or a question that's too wide for the window.
