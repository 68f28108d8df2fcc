# Notes

## Open questions
- Is a domain with a character that only stands for another, such as a full-width ａ or the ligature ﬁ, the same as its plain form? No domain is registered with one, and some relays would deliver it to the plain one. For now it's another customer, and its mail goes as it was typed, since joining the two wrongly would give routes away.

## Rules that must always hold
Who may see and do what:
- A visitor can sign in or join, and nothing else.
- Anyone who is signed in can ask for a block with a reason, see their own requests, and withdraw one that's still waiting.
- The engineer also sees everyone's waiting and decided requests, decides on them, enters the routes that are already carried, moves a route to another holder, and manages the accounts.

The rules:
1. No address is ever approved for two different customers, even if the other approval happened a moment ago.
2. A refused approval changes nothing.
3. A customer's own blocks never stand in the way of their request, so they can subdivide them.
4. Only the engineer approves, declines or revokes. Declining and revoking take a note.
5. A customer sees only their own requests. Nothing that the form says or does depends on another customer's.
6. Nobody sends or withdraws a request in another customer's name, apart from the samples (below) and an entered route, which is never a waiting request.
7. A request never changes once it's sent, so the block that's approved is the block that the engineer saw. An entered route only passes to the holder of its email address.
8. A request is decided once. After that, all that can happen is that an approval is revoked.
9. A decision is saved, and leaves every other request as it was.
10. A decision's mail goes only to that request's customer, and tells only of that request. It never follows the mail of a later decision on the same block.
11. The block that the form spells out and sends is the one that was typed.
12. The desk names the right holder of the addresses that a request would take over, and counts each address once.
13. Wherever the engineer is told who a customer is, she's told their email address, since anyone can join under any name. It's a confirmed one, or else it's marked "not joined".
14. Every email address that the engineer's screens give for a person is drawn in plain ASCII.
15. No request is approved while its account is disabled, even if that happened a moment ago. Disabling and enabling change no request.
16. No new note gives a customer another's approved block or email address, as the rules below define them, and a refused note changes nothing.
17. Only an engineer previews or saves a list of routes. A preview changes nothing, and a list is saved whole or not at all. Rule 1 holds even if another list came a moment ago.
18. An entered route is seen only by engineers, and by the account that has confirmed its email address. Until then, joining, signing in and resetting a password reveal nothing of it.
19. No entered route is lost, doubled or given to someone else by joining, an invitation, a withdrawn invitation, a restart, or saving the same list twice.
20. Only an engineer moves a route. A move happens whole or not at all, and one that's refused sends no mail.
21. A move changes nothing but that route, and the new holder's request or route for that block.
22. Someone who joins is shown no block that stopped being theirs before they joined.
23. One mailbox is one customer wherever its address is typed, and two mailboxes are never one.
24. No name changes how an email address, a block or a count reads on the engineer's screens.

## Other rules
- A customer is one account, or one email address that has entered routes and hasn't joined. Two colleagues with their own accounts are two customers, and can't subdivide each other's blocks.
- Only IPv4 blocks are taken, written as an address and a length, such as 203.0.113.0/24.
- A block that doesn't begin at its first address is refused, and never rounded, since that's what a typo looks like.
- A request that overlaps someone else's block is accepted like any other, since refusing it would reveal their block.
- A request that surrounds someone's block takes nothing, since their more specific route still wins. The desk says so, and approval is still refused.
- An engineer may approve her own request, which is how she protects the provider's own blocks.
- A customer can't ask for a block that they already have waiting or approved.
- A customer can have 50 requests waiting, and send 200 in any 24 hours. Entered routes count toward neither.
- The form warns of a private or reserved block, or one larger than a /16, but still sends it.
- While an account is disabled, its waiting requests are set aside. They're off the desk, its totals and its warnings, and the People screen counts them. One can still be declined from an old screen. Enabling the account puts them back in their old places. Neither step sends mail or adds history.
- A disabled account's approved blocks stay approved, still stand in others' way, and can be revoked.
- An open desk shows someone else's change within about two seconds.
- An approval can be revoked, with a note. That leaves any blocks that were subdivided from it approved.
- The engineer can load made-up customers, and remove them again. They're the only requests that she can remove, and are never under an id that an account has. None is loaded if one would overlap a real customer's block.
- If a block isn't inside one of the customer's own, and changing one digit of its address or its length would put it there, the form and the desk both say so, with up to three suggestions. It can still be sent and approved. Exactly a block that they have is never suggested, and gives no warning, since they may want the next one along.
- The page asks before a suggestion, Escape or a click outside discards the engineer's note, and before "Edit and send again" replaces what's in the form.
- A name is shown without Unicode's direction controls, and with a space for any paragraph break. Beside other text it's drawn by itself, in the direction of its first letter.
- A line doesn't end inside an email address that would fit on the next. The exceptions are a refusal, a tooltip, and a notice or a question that's too wide for the window.
- An email address may have characters outside ASCII. Joining, resetting a password and inviting take just the addresses that a list does, and ignore spaces around them. So does signing in, which also takes any address that ADMIN_EMAIL has added.
- A domain and its xn-- spelling are the same, and capitals and how an accent is typed make no difference. But straße.example isn't strasse.example, and nor is ας.example ασ.example. Mail goes to the address that was typed, with its domain in either spelling.
- Someone who joins or is invited is shown with their domain's xn-- spelling. Any other character outside ASCII is shown to the engineer as its code point, in at least four capital hex digits, as in jos[U+00E9]@example.com.
- If an earlier release saved routes under a domain's other spelling, a start passes the approved ones to their holder, with no mail. Any request that the holder has waiting for the same block stays waiting. A disabled account gets them at the first start after it's enabled.
- If an earlier release made two accounts for one mailbox, they stay two customers, and each spelling means its own.
- An account keeps the address that its code was mailed to. So one that Chromium once turned from straße.example into strasse.example signs in as the second.
- ADMIN_EMAIL adds nobody if its mailbox has an account under either spelling.
- A customer who has joined is emailed each decision, with its note. If that mail is still unsent when their same block is decided again, only the later one goes.
- A decision's mail is tried for three days, or until the relay refuses it. Then it's dropped, and only the log says so.
- Declining or revoking is refused if the note has a block that's approved for another customer, written as an address and a length, unless it's the very block being decided. The same goes for the email address of another customer who has a request waiting, set aside or approved, in any capitals, as it was typed or as the desk spells it, and with either spelling of its domain. Samples count as customers. An engineer's address is always allowed, but her approved blocks are like anyone's.
- Only a whole block or address counts in a note, whatever punctuation is around it. A block is part of a longer one only if a digit touches it. An address is if a letter or a digit touches it, or is joined to it by one `.` or `-`, or in front by one `_`, `+` or `'`.
- The refusal of a note lists all that was found, and the dialog keeps the note. Saved notes stay as they are. A name or a paraphrase isn't caught, so the dialog still reminds her.

## Rules for a list of routes
- A list has up to 2,000 routes, one to a line: a block, the holder's email address and their name. Each of the first two fields ends at a comma or a tab, and the name is the rest of the line, so quotes mean nothing. Each field has to be one that the request form or joining would accept.
- A line ends at a line feed, a carriage return, the two together, U+000B, U+000C, U+0085, U+2028 or U+2029.
- Spaces around a field, blank lines, and lines that begin with # after any spaces are ignored. Every other line counts toward the 2,000.
- A line is the first of these that fits:
  1. A problem, if a field is bad or missing.
  2. Already here, if that holder has that very block approved, or on an earlier line. It's skipped.
  3. A problem, if the holder's account is disabled, or the block overlaps another holder's that's approved or on any line. An approved one is named first.
  4. Approves a request, if that holder has that very block waiting. That's an ordinary approval, with its mail.
  5. New, with a warning if that block was ever revoked from that holder, even before they joined. The old entry stays revoked.
- A line that lacks only a good name still counts as that holder's block for the other lines.
- Saving takes the text that was previewed, and checks it all again. With any problem it saves nothing, the page shows the problems, and the text stays. A line whose kind has changed since the preview is still saved, unless it has become a problem.
- A new route is an approved block like any other, with the reason "Entered by our engineer". Entering it sends no mail.
- The holder is whoever has that email address, in any spelling. An account keeps its own name. A sample customer has no account, so is never the holder.
- A holder who hasn't joined keeps the name and the spelling of the address that the engineer first gave, in a list or in an invitation that's still open. They're mailed no decision, then or later. Someone who is invited hasn't joined until they accept.
- When a holder joins, accepts an invitation or is added by ADMIN_EMAIL, their approved routes pass to that account. If the engineer is revoking one of them at that moment, her dialog closes, and she has to open it again.
- A route that's moved or revoked before its holder joins never reaches them, and its dialog says that the note is only kept in History. That note is checked like any other. History keeps the route under the name that it was entered with, marked "not joined" even once they have. A page that got such a route from an earlier release keeps it.
- A preview lists its problems first, then the blocks that were once revoked, and then the rest in order. It doesn't follow other people's changes.

## Rules for moving a route
- A move revokes the route with the engineer's note, as any revocation does, and gives the new holder the block as a line of a list would. So it approves their waiting request for that very block, with its mail, or else enters a new route, with none.
- The new holder's email address and name are read as a list's fields are, and they're found, named and marked as in a list. The name is required even if they already have one.
- A move is refused for the first of these that fits:
  1. The route is no longer approved. Or it's no longer where her screen had it, because its holder has just joined, or the samples were removed.
  2. The email address or the name is bad or missing. A bad note is refused before any of these.
  3. The new holder already has the route.
  4. The new holder's account or invitation is disabled (rule 15). A route can still be moved away from a disabled account.
  5. The present holder has another route that overlaps it (rule 1). The refusal names that route, so to sell a subdivided block, she first revokes its parts.
  6. The note gives another customer away (rule 16). The new holder counts as one, even if they have no request yet, so the note can't have their email address unless they're an engineer.
- A refusal says why, and the dialog stays open with what she typed, even if the route has left the table behind it. Escape or a click outside asks before discarding any field.
- A new route doesn't replace unsent mail. So if a route is moved away and back, its holder is still mailed the revocation, and nothing after it.
