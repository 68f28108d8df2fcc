# Reviews

## 2027-01-09, of commit 15d4482
I ran the built server with a local mail relay, and used its page in Chromium 156. The bugs below are all about email addresses outside ASCII. To see them, join and invite through the page in a real browser. I sent their lists, decisions and moves straight to the server.

### Bugs, worst first
**1. A holder whose domain has a letter outside ASCII never gets their routes, and counts as two customers.**
- Input: the engineer saves the list `198.19.4.0/24, noc@bücher.example, Buch`. Buch presses **Create an account**, types `noc@bücher.example`, and enters the mailed code.
- Right: Buch's page has the block, approved, and they can subdivide it. NOTES.md allows such an address, and says that a holder's routes pass to their account when they join (see rules 3 and 19 too). The same steps work for noc@acme.example.
- Seen: Buch's page says "Nothing yet". People lists noc@xn--bcher-kva.example, and Routes still has noc@b[U+00FC]cher.example, not joined. When Buch asks for 198.19.4.0/25, the desk says that it "would take over 128 addresses from Buch", and approving it is refused.
- An invitation does the same. After noc@müller.example was invited from People and accepted, their entered route was still "not joined".
- So does the other order. Buch joined first, had 198.19.4.0/24 approved, and asked for Bo's 198.19.0.0/24. Moving Bo's route to `noc@bücher.example` should approve that request. It went to a holder who is "not joined", and Buch's request kept waiting. Moving Buch's own route to that address should be refused, as they already have it. It was accepted, and Buch's page now has it revoked.

**2. A note can give that customer's email address away.**
- Input: Buch joins in the browser as `noc@bücher.example`, and has 198.19.4.0/24 approved. Bo asks for 198.19.4.0/25, and it's declined with "Ask noc@bücher.example about it."
- Right: the note is refused, by rule 16, which covers an address "as it was typed". One with noc@acme.example is.
- Seen: it's saved, and it's in Bo's list of requests.

**3. Mail for an address with ß in its domain goes to another domain.**
- Input: the engineer invites `noc@straße.example` from People, or someone types it to join.
- Right: the mail goes to that address, as NOTES.md says ("its mail goes to it as it is"), or else the address is refused.
- Seen: the invitation's link and the joining code both went to noc@strasse.example, with no warning. Someone else could own that domain, and an invitation can be for an engineer. A list keeps the ß, so the two don't match either.

**4. A list takes an address that nobody can join with.**
- Input: save `198.19.5.0/24, josé@example.com, Jose`. José then tries to join, and the engineer tries to invite him.
- Right: he can join and gets the route, or else the line is a problem. NOTES.md allows characters outside ASCII, and says that each field has to be one that joining would accept.
- Seen: the line is saved. Joining stops at "A part followed by '@' should not contain the symbol 'é'", and the invitation's form won't send it either. No mail goes, and the route stays "not joined".

### For the owner to decide
I tried each of these. Most are as NOTES.md or the ticket has them, but each could hurt someone.
- **Moving a route off a mistyped address doesn't hide it.** After the ticket's case 3, whoever owns noc@acne.example can join, and sees Acme's 192.0.2.0/24, revoked, with the note. SPEC.md keeps a customer's blocks from others.
- **A name can't be put right until its holder joins.** After that same case, a line for `noc@acne.example, Acne Clinic` is previewed as Acme.
- **A subdivided block can't be moved,** which is NOTES.md's open question. With a /24 and its /25 under a mistyped address, both moves are refused. She has to revoke one and enter it again, which is what the ticket set out to end.
- **After a route is moved away and back, its holder's last mail says "Revoked",** although they have the block. If the relay was down, that mail arrives after they've got it back.
- **Leaving a screen discards the engineer's typing without asking.** A pasted list is gone if she opens Routes to look a problem up, and Back doesn't restore it, as it does a customer's request. Back also discards a note or a move.
- **These notes reach another customer,** with 198.18.0.0/22 approved for noc@acme.example: "198.18.0.0 to 198.18.3.255", which is how her own screens write it, "198.18.0.0 /22", "noc@acme.example.Thanks" and "Acme has it". So does zoé@acme.example if its accent is typed as a separate character.
- **Very wide requests slow the desk, and anyone can send them.** With 8,000 routes, it loads in 0.6 s with one request that surrounds them all. With 19 from three accounts it takes 7.6 s, and 3 s more to open a note.

### Tried, and found sound
- About 2,400 random requests, decisions, lists and moves agreed with a separate model, while holders joined and the server was killed four times. So did 318 of the desk's sentences, counted one address at a time, and the form's first and last address for every length.
- A move, a revocation, an approval and a list, sent at once for the same addresses, left no overlap in 40 rounds. A visitor and a customer were refused a move, the samples and the engineer's lists.
- Double clicks on sending, approving, declining, moving and saving each acted once. A note stayed in its dialog through a restart, and through six presses of Escape.
- Notes with a lone dot, control characters or 500 emoji were mailed. Lists with CRLF, tabs, a byte order mark, a heading or empty fields were read as NOTES.md says. One holder joined with 2,000 routes in under a second.

## 2027-01-09, second review, of commit f3315c8
The code is the same as above, so those four bugs are still there. I looked at what the screens draw, the typo warnings, accounts and invitations, shared browsers, a failing relay and upgrades. I used the built server, a local relay and Chromium.

### Bugs, worst first
**1. A typo in a block's length gets no warning, and can be approved.**
- Input: Bo has 198.18.0.0/24 approved. He means to ask for 198.18.0.0/26, and types `198.18.0.0/16`.
- Right: both screens warn of it. NOTES.md says "If changing one digit would put a block inside one of the customer's own, the form and the desk both say so." They do for a digit of the address, as in `198.13.0.0/25`.
- Seen: the form spells out 65,536 addresses, with no warning. The desk's card is green, has no "A typo?", and offers **Approve**. The form is just as quiet for /22 and /23.

**2. After a name in Arabic or Hebrew, the desk draws an email address that begins with digits wrongly.** This only shows in a picture, since the page's text is in the right order.
- Input: someone joins as `050-1234567@noor.example`, and asks for 198.19.0.0/24. Their name is in ordinary Arabic letters, with no direction controls: شركة النور
- Right: the engineer is shown that address, since it's how she tells who a customer is (rules 12 and 13).
- Seen: the question before approving has **1234567-050@noor.example**, which could be someone else's. Once the block is approved and Cy asks for a part of it, so do the takeover's sentence and the map's legend. People has the right address.
- A card's heading also puts the name in the middle of the address. `24support@noor.example` is drawn as "24", then the name, then "support@noor.example". A Hebrew name does that too. So does the name "Acme" followed by U+05F3, which looks like an apostrophe: its `1acme@mail.example` is drawn as "Acme1 'acme@mail.example".

**3. An invitation that can never be mailed is accepted.**
- Input: on People, the engineer invites `pat%ops@example.com`.
- Right: it's refused, as joining and a list both refuse such an address, or else it's mailed.
- Seen: the form clears and Pat is listed as "invited", but no mail goes. Only the server's log says so.

### For the owner to decide
I tried each of these.
- **Disabling a stand-in doesn't end their invitations.** One invited a second address as an engineer, and was then disabled. The link still worked, and the new account read all the routes. People does list the invitation, but not who sent it.
- **A block that's one digit from being exactly the customer's own gets no warning.** With 198.18.0.0/24 approved, 198.13.0.0/24 is green on the desk. That keeps the next block along from being called a typo, but NOTES.md has no such exception.
- **Some reserved blocks get no warning,** such as 192.0.0.0/24, and the form's own example, 203.0.113.0/24. NOTES.md says that the form warns of a reserved block.
- **Anyone can push the addresses off People.** After someone joins with a name of 100 W's, a window 1,280 pixels wide shows only names. Every address, role and button needs scrolling sideways.
- **Two more notes reach another customer.** One has a block that someone else only has waiting. The other has a customer's address in Japanese text, which has no spaces: "詳しくはcy@example.comまで".
- **The engineer isn't told of a mail that's refused.** After a relay's "550 no such user", only the log says that the customer never got the decision.
- **A list can lose a route or an edit.** Two routes with U+2028, U+0085 or a vertical tab between them are previewed as one, with the second in its holder's name and no problem. What she types in the box during a slow save is discarded when it succeeds.
- **A data file that's cut short still starts,** even with DATA_THERE=1. Cut in half, it had 8 of its 20 routes, and only the log warned of it. An empty file and a missing folder both stop the server.

### Tried, and found sound
- After a sign-out, the next person on that browser got none of the earlier screens or typing by Back. A stand-in's open screens were cleared when they were demoted, and covered when they were disabled.
- Double clicks on Disable, Delete and the samples' buttons each acted once. Inviting an existing account was refused, and ADMIN_EMAIL didn't promote one. An invitee who tried to join instead could still accept, and got their route.
- Data saved by the build from before lists opened with every request, session and unsent letter. A tab that stayed open through the upgrade still sent its request.
- Fifty letters that the relay put off didn't hold up another customer's. A letter that was put off came five minutes later, even after a restart. Mail waited while its settings were missing.
- With 20,000 routes, a list, a move, a note and each of the engineer's screens took about a second or less. So did the page of a holder with 4,000.
- I couldn't try `stet deploy docker`, its backup program or the check of `stet release --verify`, since their tools aren't on this machine.
