# Block Party

Customers ask a small internet provider to carry their IPv4 address blocks, and its engineer privately sees whose traffic each approval would pull away.

- **Customers** join with a code that's mailed to them. Their form spells out a block's first and last address, and names any mistake in it. They follow their own requests, and are emailed each decision. That mail is tried for three days, and their page has the decision either way.
- **The engineer's desk** draws each request as a bright bar over the approved blocks, and says whose addresses it would take over and how many. She approves it, or declines with a note.
- **Her other screens** list the routes, where she can look an address up, move a route or revoke it, her past decisions, and the accounts. She can make a stand-in an engineer, and any engineer can demote or disable another. Disabling an account sets its waiting requests aside until it's enabled.

**To bring in the routes that are already carried,** she presses **Enter routes** on the Routes screen, and pastes up to 2,000 at a time, with commas or tabs:

    # block, holder's email address, name
    198.18.0.0/22, noc@acme.example, Acme

A preview says what would become of each line, with the problems first. The list is then saved whole, or not at all if it has a problem. A holder who has no account is marked "not joined", and is mailed nothing. Their routes are on their page once they join or accept an invitation. **A mistyped email address gives routes to whoever owns it, until she moves or revokes them.** If she does that before they join, they never see the route or her note.

**To move a route to another holder,** she presses **Move…** in its row, and gives their email address and name, and a note to the present holder. One change revokes the route and gives the new holder its block, as a line of a list would. It's refused while the present holder has another route inside that block or around it, since two customers can't share an address.

A note is refused if it has another customer's approved block or email address in it. A name or a paraphrase isn't caught, so the dialog reminds the engineer to leave those out.

An email address is taken as it's typed, and a domain and its xn-- spelling are one. The engineer is always shown it in ASCII, as noc@xn--bcher-kva.example or with a character's code point, as in jos[U+00E9]@example.com. Look-alikes within ASCII, such as "rn" for "m", aren't caught.

The app records decisions, and doesn't configure routers. NOTES.md has the rules.

## Starting it
It's written in Stet, and needs Node 22.15 or later.

    ADMIN_EMAIL=you@example.com ADMIN_PASSWORD=a-long-password stet run --watch

Open http://127.0.0.1:8081, sign in with those as the engineer, and press **Load sample customers**. To be a customer, create an account in another browser. The mailed code is printed in the terminal.

    stet prove --thorough              # proves the claims
    stet test --thorough --scripts     # runs the tests, some of which need Chromium and Python 3

## What's proved
The proofs take Stet's store, sign-in and mail on trust, and that a call reaches the server with its real caller and arguments. They say nothing of a call that panics, which saves nothing.

Two gaps run through all of the rules below:
- **Which email addresses are the same person's is only tested.** The proofs go by an account, or by the address of a holder who hasn't joined. They wouldn't notice two people being taken for one, or one for two.
- **No proof covers what a screen draws,** or what its fields pass to the proved code.

**For every change that the server can make,** including ones that are added later (src/rules.stet):
- No address is ever approved for two different customers.
- Only an engineer approves, declines or revokes, and only a request's own customer withdraws it. A request is decided once, and after that an approval can only be revoked.
- A request's block and reason never change. Nobody sends one in another's name or removes one, apart from entered routes (next) and the sample customers, whose requests an engineer adds and removes. Adding and removing samples never touches an account's requests.
- Only an engineer enters a route. It's approved, has the reason "Entered by our engineer", and isn't a block that its holder already has approved. That it's saved for the holder of its email address is checked on every call.
- The route of a holder who hasn't joined can pass only to the holder of its email address, and only while it's approved. It arrives once, and only its number and the spelling of the address can differ.
- Whatever is added to an account is waiting or approved at that moment, so nobody who joins gets a route that was moved or revoked before.
- No request is approved while its account is disabled.
- A new note is refused if another customer's approved block is found in it, other than the block being decided. So is one with the email address of another customer who has a request waiting or approved, unless they're an engineer. Finding them in the text is only tested. The samples' fixed note isn't checked, and a saved note isn't checked again.
- An account's new request has that account's email address.

**What each call saves** (src/decisions.stet, src/requests.stet, src/people.stet):
- An engineer's approval succeeds exactly when the request is waiting, its account isn't disabled, and it overlaps no other customer's approved block, so a customer can subdivide their own. She can decline a waiting request, or revoke an approved one, exactly when her note passes the rule above.
- A decision that succeeds gives that request its status, and her note if it takes one. Every other request stays as it was. A decision that's refused changes nothing and queues no mail.
- Disabling or enabling an account changes no request.
- A request is accepted exactly when its sender has an account, is within the limits, which leave out entered routes, and doesn't have that block waiting or approved. It's saved with the block and reason that were sent. Sending and withdrawing touch no other request.
- A customer can always withdraw their waiting request. Their list has all of their requests and no others, each with its saved block, reason, status and note.

**A list of routes** (src/list_rules.stet, src/entering.stet, src/access.stet):
- These rules start from the lines that were read. Reading the pasted text is only tested, including that no line is dropped and that 2,000 are allowed.
- Each line is a problem, already here, an approval or new, just as NOTES.md says. A new one has a warning exactly when that block was revoked from that holder, or from their email address before they joined. The holder's name and spelling, the wording of a problem and the preview's reply are only tested.
- An engineer's list is saved exactly when no line is a problem, and one that's refused changes nothing.
- Once it's saved, every line's block is approved for the holder of that line's email address. No other request has changed, and no line gives its holder a block twice.
- When a holder's routes are handed to their account, no approved one is left behind, provided that each one's email address matches the account's. That joining, accepting an invitation and ADMIN_EMAIL each hand them over is only tested, and so is numbering them with no gaps.

**Moving a route** (src/moving.stet):
- An engineer's move succeeds exactly when the route is approved and overlaps no other, the email address and name can be read, they're for another holder who isn't disabled, and her note gives away neither that holder nor anyone else. Reading those two fields, and which name and spelling the holder goes by, are only tested.
- The route is then revoked with her note, and its block is approved once for the holder of that email address. That's their waiting request if they had one for that very block, and otherwise an entered route. Every other request stays as it was, so no block that had a holder is left without one.
- A move counts as one decision for mail (below), or as two if it approves a request. That those letters are for the right people is only tested. A move that's refused changes nothing and queues no mail.

**What a customer can learn** (src/privacy.stet):
- Listing, sending and withdrawing give a customer the same replies and refusals, whatever requests anyone else has, of any status. That doesn't cover timing, or the calls about accounts. Nor does it cover what the engineer does: her note may still have a name or a paraphrase, and an approval shows that nobody else had the block.
- The compiler keeps other modules from the table of requests, with its keys, counts and index. They go through src/access.stet, which only shows a row to its owner or an engineer. A function that's added there needs a proof of its own.

**Mail** (src/decision_mail.stet):
- A decision writes one letter, to the address in that request, and from that request alone. A sample customer gets none, and nor does a holder who hasn't joined. Outside that file, only a decision can ask for one.
- If a letter is sent, it goes to its own address and no other, with its own subject, and with nothing added from the store.
- That the letter is queued and sent at all, which unsent letter it replaces, and its wording, are only tested.

**The desk** (site/src/routing.stet):
- The desk is sent every approved request, every waiting one whose account isn't disabled, and no others, each with its own block and customer. The accounts are read a moment before the requests. No two customers' approved blocks in that list overlap.
- Every email address in that list is plain ASCII. No name has one of Unicode's direction controls or a paragraph break. That a name leaves the text beside it in order is only tested.
- A request is found clear exactly when it overlaps no other customer's approved block.
- If it would take addresses over, the holder is right, and the count is what asking about every address in turn would give. An address is taken if it's another customer's and no approved route for it is more specific. This rests on the list keeping customers apart, which the server and the page each state for themselves.
- If it only surrounds other customers' blocks, it takes nothing, and each of them is found once, with the right count. Nested blocks' addresses are counted once, here and in the total.
- A takeover's sentence has that count and that holder's name. That it gives their email address, and marks one who hasn't joined, is only tested. So is the wording of a list of holders, and of the line after the headline.

**The form** (share/reading.stet):
- A text is read as a block exactly when it's that block's one spelling, apart from spaces around it. The page only sends a block that spells the text that it read.
- A block's first and last address are those that a router would match, and each is split into the right four numbers. Two blocks overlap exactly when they have an address in common.

## What's checked as it runs
The first group of rules is also checked on every change. A new release checks the rows that it starts with for an address that's approved twice. The other rules are about changes, so they say nothing of rows that an earlier release saved.

Two steps of those rules' proofs rest on a check that's made on every call, and that would end the call with nothing saved. One is that an entered route's id and email address agree with the accounts. The other is that the routes which pass to a holder overlap no other customer's, and aren't blocks that they already have.

## What's only tested
- That the form shows and sends the text that's in its field, for a block of each length. Its messages, guesses and warnings are only tested too.
- That the whole server keeps customers apart. One test compares all of a customer's replies with and without another's requests, one of each status. It doesn't compare timing.
- That a customer's last mail about a block tells of the last decision on it, while the relay fails and the server restarts. An entered route has no mail, so a holder whose route is moved away and back last hears that it's revoked.
- That joining, signing in and resetting a password reveal nothing of an entered route. One test compares every outsider's replies with and without one. It doesn't compare timing.
- That a list, joining, inviting and resetting a password take the same email addresses, and that every field keeps what's typed in Chromium.
- That two addresses are one customer just when they're one mailbox. src/email_addresses.stet repeats how Stet's sign-in matches names and how its mail spells a domain, and tests compare them for every character up to U+2FFFF.
- That a start mends data in which one mailbox was two customers. test/two_spellings.py starts the built server on some that an earlier release saved.
- That each email address, block and number is drawn whole and in order beside any name. test/drawn_order.py measures each character in Chromium, in a window 1,280 pixels wide.
- That entering a route sends no mail, that the page saves only the text that it previewed, and that an address is marked "not joined" on every screen.
- That a list survives races, crashes and restarts, and so does its holder's joining. test/longest_list.py times lists of 2,000 routes through the built server.
- That a move survives races, lost replies, crashes and restarts. test/many_moves.py races moves among 8,000 routes in the built server.
- That the dialog for a move sends what was typed, says why it was refused and keeps its fields, and that the notice names both holders.
- That no account's id looks like a sample's, or like that of a holder who hasn't joined. One that did would lose its mail, but not its requests.
- That decisions survive races, lost replies, crashes and restarts. test/busy_desk.py races 2,000 approvals through the built server.
- Finding a whole block or address in a note (src/mentions.stet), and what the refusal says that it found.
- That an open desk follows an account that's disabled or enabled, that its requests return to their places, and the People screen's count of them.
- That each other name on the engineer's screens has its email address beside it, that every address there is plain ASCII, and how one outside ASCII is spelled.
- That the page asks before it discards a note, a move or a request that's being written. It doesn't ask when someone leaves the screen.
- Page tests read back the sentences, the totals, the tables and where the bars are drawn.

Beside their proofs, the desk's counts are compared with a model router, and reading a block with the standard library's parser.

## Where things are
- src/ is the server. Start with state.stet, rules.stet, overlaps.stet and secrets.stet, and then access.stet, which says who may see what. entering.stet previews and saves a list, holders.stet says whose its routes are, and moving.stet gives one to another holder. email_addresses.stet says which addresses are one mailbox. changes.stet, list_rules.stet and privacy.stet are only for proofs.
- site/src/ is the page. impact.stet works out what a request would take over, routing.stet says what its answer has to be, and map_layout.stet places the bars.
- share/ has what both sides use: the arithmetic of blocks, reading one, and how a customer is named.

The page uses Stet's look, data table, code field, dialogs, toasts, tooltips and icons. It leaves out extra/zoomable, since each map already zooms to its request, extra/tree_view, since the routes need sorting and searching more than folding, and the combobox, since a note's three suggestions fit as buttons, and a route's new holder may be any address at all.

## Putting it online
Stet's pages are experimental.

For a hosting service, run `stet release --verify --target x86_64-linux-gnu` and then `stet deploy docker`, which adds a Dockerfile and out/backup. Ship everything in out/, and give it these settings. `stet doc DEPLOY BACKUPS` has the rest.
- HOST=0.0.0.0 serves other machines, and PORT is 8080 by default. HOSTS lists the names that people call it by, separated by commas, such as notes.example.com or a router's nas.lan or nas.fritz.box. The server refuses any other, apart from an address or a local name such as localhost.
- STET_BEHIND_PROXY=https says that a proxy in front of it handles TLS. With no proxy, as on a local network, set it to `none`. Passwords and cookies then travel unencrypted.
- DATA is the folder that it saves in, which has to be on a disk that lasts. After the first start, set DATA_THERE=1, so that it won't start empty if that disk is missing. Back it up with `out/backup --from FOLDER --to NEW_FOLDER`, and never with cp.
- ADMIN_EMAIL and ADMIN_PASSWORD add the engineer. Use an address that's yours, since its mail can reset the password. If no engineer can sign in, a new address adds another.
- SMTP is the mail relay's HOST:PORT, and SMTP_LOGIN is user:password@HOST if it needs a login. MAIL_FROM is the sender's address, and SITE_URL is where a mail's links lead. Until they're set, nobody can join, and mail about decisions waits.
