# Block Party

Block Party is a web app for a small internet provider. Customers ask it to carry their IPv4 address blocks, and its engineer approves or declines each request. The more specific route wins, so one mistyped digit can draw away somebody else's traffic. Before she decides, her private desk shows whose addresses a request would take, and how many.

The app records her decisions, and doesn't configure routers. NOTES.md has its rules.

## Starting it
You need Stet, and Node 22.15 or later. Run this in the project's folder:

    ADMIN_EMAIL=you@example.com ADMIN_PASSWORD=a-long-password stet run --watch

Then try its main job:

1. Open http://127.0.0.1:8081, and sign in with that email address and password. You're the engineer, and this is your desk. Press **Load sample customers**, so that some blocks are already taken.
2. Open the same address in a private window, and press **Create an account**. Join as `bo@example.com`, with the name `Bo` and the password `another-long-password`. The code that would be mailed is printed in the terminal.
3. As Bo, type the block `198.18.20.0/24` and any reason. The form spells out its first and last address, 198.18.20.0 and 198.18.20.255. Press **Send request**.
4. Go back to the desk. Its last card draws Bo's request over the approved blocks, and says "Would take over 256 addresses from Harbor Light Hospital (network@hospital.example)." It can't be approved, so press **Decline…**, write `Did you mean 198.19.20.0/24?` and press **Decline**. Bo's page and mail have that note, and say nothing of the hospital.
5. As Bo, ask for `198.19.20.0/24`. This time the desk says "Would take over nobody else's addresses." Press **Approve** and confirm it, and Bo's page shows the block as approved.

## The engineer's other screens
- **Routes** lists the approved blocks. There she can look an address up, revoke a route, or move it to another holder.
- **Enter routes,** on that screen, brings in up to 2,000 routes that are already carried. She pastes a line for each, with its block and its holder's email address and name, as in `198.19.0.0/22, noc@acme.example, Acme`. Then she previews the list and saves it. A holder who has no account is marked "not joined", and gets their routes when they join. A mistyped email address gives routes to whoever owns it, until she moves or revokes them.
- **History** has her past decisions.
- **People** lists the accounts. She can invite someone, disable an account, or make a stand-in an engineer. Any engineer can demote or disable another.

## Limits to know
- A disabled stand-in's invitations still work until they're deleted on People.
- A note is refused if it has another customer's approved block or email address. But it isn't refused for a block that's written as a range, has a space before its slash or is only waiting, or for an address that letters touch. Nor is a name or a paraphrase caught.
- The name of a holder who hasn't joined can't be corrected.

## What's proved and what's tested
These commands prove the claims and run the tests. Some of the tests need Chromium and Python 3.

    stet prove --thorough
    stet test --thorough --scripts

The proofs take Stet's store, sign-in and mail on trust, and that a call arrives with its real caller and arguments. They say nothing of a call that panics, which saves nothing. They show the following:

- **No address is ever approved for two different customers.** An engineer's approval succeeds exactly when the request is waiting, its account isn't disabled, and it overlaps no other customer's approved block.
- **Only an engineer decides,** and a request's block and reason never change. A request is decided once, and after that an approval can only be revoked. A decision changes no other request, and one that's refused changes nothing.
- **A customer's own calls tell them nothing of another's requests.** Listing, sending and withdrawing give the same replies whatever anyone else has. That doesn't cover timing, the calls about accounts, or what the engineer's decisions tell them.
- **The desk's count is right.** When a request would take addresses over, the desk's code finds the right holder, and the count that asking about each address in turn would give. That rests on the server's list keeping customers apart, which the server and the page each state for themselves.
- **The form's code reads a block only from its one spelling,** apart from spaces around it, and sends that very block.
- **A new note is refused if another customer's approved block is found in it,** other than the block being decided. So is one with the email address of another customer who has a request waiting or approved, unless they're an engineer. Finding them in the text is only tested.
- **An engineer's list is saved whole exactly when no line is a problem.** A move revokes its route, approves that block for the new holder, and changes no other request. Reading the pasted text and a move's fields is only tested, and so is choosing a holder's name.
- **A route that's handed over to its holder arrives once, and only while it's approved.** When someone joins, that hand-over changes nothing but their routes. That each way of joining makes one is only tested.
- **A decision writes at most one letter, from that request alone and to its address.** Queuing it, sending it and its wording are only tested.

Two things are checked on every call in place of a proof, and a call that failed either would save nothing. One is that an entered route is saved for the holder of its email address. The other is that routes which are handed over overlap no other customer's, and aren't doubled. Rows that an earlier release saved are only checked for an address that's approved twice.

These things are only tested:
- Tests check which email addresses are the same person's. The proofs wouldn't notice two people being taken for one, or one for two.
- Tests read back what each screen draws and what its fields send, including the warnings of typos and the mark "not joined".
- Tests check that joining, signing in and resetting a password reveal nothing of an entered route.
- Tests put decisions, lists, moves and joining through races, crashes and restarts, and mail through a failing relay.
- The scripts in test/ run the built server with up to 8,000 routes, and on data that an earlier release saved.

## Where things are
- src/ is the server. Start with state.stet and rules.stet, and then access.stet, which says who may see what. requests.stet has a customer's calls, and decisions.stet, entering.stet and moving.stet have the engineer's. changes.stet, list_rules.stet and privacy.stet are only for proofs.
- site/src/ is the page. impact.stet works out what a request would take over, and routing.stet says what its answer has to be.
- share/ has what both sides use, which is the arithmetic of blocks, reading one, and how a customer is shown.

The page uses Stet's look, data table, code field, dialogs, toasts, tooltips and icons. It leaves out extra/zoomable, since each map already zooms to its request, extra/tree_view, since the routes need sorting and searching more than folding, and the combobox, since a note's three suggestions fit as buttons, and a route's new holder may be any address at all.

## Putting it online
Stet's pages are experimental.

For a hosting service, run `stet release --verify --target x86_64-linux-gnu` and then `stet deploy docker`, which adds a Dockerfile and out/backup. Ship everything in out/, and give it these settings. `stet doc DEPLOY BACKUPS` has the rest.
- HOST=0.0.0.0 serves other machines, and PORT is 8080 by default. HOSTS lists the names that people call it by, separated by commas, such as notes.example.com or a router's nas.lan or nas.fritz.box. The server refuses any other, apart from an address or a local name such as localhost.
- STET_BEHIND_PROXY=https says that a proxy in front of it handles TLS. With no proxy, as on a local network, set it to `none`. Passwords and cookies then travel unencrypted.
- DATA is the folder that it saves in, which has to be on a disk that lasts. After the first start, set DATA_THERE=1, so that it won't start empty if that disk is missing. Back it up with `out/backup --from FOLDER --to NEW_FOLDER`, and never with cp.
- ADMIN_EMAIL and ADMIN_PASSWORD add the engineer. Use an address that's yours, since its mail can reset the password. If no engineer can sign in, a new address adds another.
- SMTP is the mail relay's HOST:PORT, and SMTP_LOGIN is user:password@HOST if it needs a login. MAIL_FROM is the sender's address, and SITE_URL is where a mail's links lead. Until they're set, nobody can join, and mail about decisions waits.
