# Block Party

Customers ask a small internet provider to carry their IPv4 address blocks, and its engineer privately sees whose traffic each approval would pull away.

- **Customers** join with a code that's mailed to them. Their form spells out a block's first and last address, and names any mistake in it. They follow their own requests, and are emailed each decision.
- **The engineer's desk** draws each request as a bright bar over the approved blocks, and says whose addresses it would take over and how many. She approves it, or declines with a note.
- **Her other screens** list the routes, where she can look an address up or revoke an approval, her past decisions, and the accounts. She can make a stand-in an engineer, and any engineer can demote or disable another.

The app records decisions, and doesn't configure routers. NOTES.md has the rules and the open questions.

## Starting it
It's written in Stet, and needs Node 22.15 or later.

    ADMIN_EMAIL=you@example.com ADMIN_PASSWORD=a-long-password stet run --watch

Open http://127.0.0.1:8081, sign in with those as the engineer, and press **Load sample customers**. To be a customer, create an account in another browser. The mailed code is printed in the terminal.

    stet prove --thorough              # proves the claims
    stet test --thorough --scripts     # runs the tests, some of which need Chromium and Python 3

## What's proved
These hold for every change that the server can make, including ones that are added later. They take Stet's store and sign-in on trust.
- No address is ever approved for two different customers.
- Only an engineer approves, declines or revokes, and only a request's own customer withdraws it. A request is decided once, and after that an approval can only be revoked.
- Nobody sends a request in another's name, and its block and reason never change. Nor is it removed. The exception is that an engineer can add and remove the sample customers' requests.

These are about single functions:
- The check before an approval passes exactly when the request is waiting and overlaps no other customer's approved block, so a customer can always subdivide their own. That the approval is then saved is only tested.
- Outside the rules, only two functions can look inside a saved request. One opens it only for its owner, and the other only for an engineer. What the queries then send is only tested.
- Two blocks count as overlapping exactly when they have an address in common.
- The desk finds a request clear exactly when it overlaps no other customer's block in the list that the page was given.

## What's only tested
- A customer learns nothing of another's blocks. One test compares all of their replies with and without the other's requests. It doesn't compare timing, and an engineer's note is her own words.
- A refused approval changes nothing and mails nobody. Decisions survive races, lost replies, crashes and restarts.
- The number of addresses that a request would take over is compared with a model that routes each address. Reading a typed block is compared with the standard library's parser.
- Page tests read back the sentences, the totals, the tables and where the bars are drawn.
- test/busy_desk.py races 2,000 approvals through the built server.

## Where things are
- src/ is the server. Start with state.stet, rules.stet and overlaps.stet, and then access.stet, which says who may see what.
- site/src/ is the page. impact.stet works out what a request would take over, and map_layout.stet places the bars.
- share/ has the arithmetic of blocks, which both sides use.

The page uses Stet's look, data table, dialogs, toasts, tooltips and icons. It leaves out extra/zoomable, since each map already zooms to its request, extra/tree_view, since the routes need sorting and searching more than folding, and the combobox, since a note's three suggestions fit as buttons.

## Putting it online
Stet's pages are experimental.

For a hosting service, run `stet release --verify --target x86_64-linux-gnu` and then `stet deploy docker`, which adds a Dockerfile and out/backup. Ship everything in out/, and give it these settings. `stet doc DEPLOY BACKUPS` has the rest.
- HOST=0.0.0.0 serves other machines, and PORT is 8080 by default. HOSTS lists the names that people call it by, separated by commas, such as notes.example.com or a router's nas.lan or nas.fritz.box. The server refuses any other, apart from an address or a local name such as localhost.
- STET_BEHIND_PROXY=https says that a proxy in front of it handles TLS. With no proxy, as on a local network, set it to `none`. Passwords and cookies then travel unencrypted.
- DATA is the folder that it saves in, which has to be on a disk that lasts. After the first start, set DATA_THERE=1, so that it won't start empty if that disk is missing. Back it up with `out/backup --from FOLDER --to NEW_FOLDER`, and never with cp.
- ADMIN_EMAIL and ADMIN_PASSWORD add the engineer. Use an address that's yours, since its mail can reset the password. If no engineer can sign in, a new address adds another.
- SMTP is the mail relay's HOST:PORT, and SMTP_LOGIN is user:password@HOST if it needs a login. MAIL_FROM is the sender's address, and SITE_URL is where a mail's links lead. Until they're set, nobody can join, and mail about decisions waits.
