# From Block to Bone

A board for a lab that prepares fossil whales. Researchers register numbered blocks of rock, and the curator assigns them. Preparators log hours, split pieces and propose joins, and the curator approves the joins and marks pieces finished. The app draws each piece's ancestry, and shows which blocks still have open pieces and how much labor each bone took. NOTES.md has who may do what, the rules, and the open questions.

    stet build
    ADMIN_EMAIL=you@example.com ADMIN_PASSWORD=… SMTP=log tmp/main

Open http://127.0.0.1:8080 and sign in. You're the first curator, so put in your name under your account, and invite the others from People. With SMTP=log, their links are printed and not mailed. Any curator can demote or disable another. To try it alone, register a block and assign it to yourself.

`stet test --scripts` runs the tests, which need Node 22.15, Python 3 and Chromium, and `stet prove` checks the proofs. Start reading at src/records.stet and src/rules.stet. The page is in site/.

## What's proved
These hold for every mutation, and are also checked each time anything is saved (`State.rules`):
- A piece that has been split or joined never changes, and gains no history. Hours are logged or struck out only on an open piece.
- No piece is deleted or changes its parents. A new piece is a block, or takes the place of open pieces, and a piece that's split or joined leads to what it became.
- Only a curator assigns, finishes or reopens a piece, and only the person who has it splits it or logs hours on it. Pieces are joined only as a curator has approved.
- An entry is only ever struck out, by its author or a curator. A proposal is decided once and never reworded, and history is only added to.

These are proved of the functions that work them out. That the screens then show them is only tested.
- A labor total is the sum of the entries in the piece's ancestry that aren't struck out, each once. A piece's ancestry includes all of its parents' ancestry.
- A block's unfinished pieces are just the open ones among itself and what came from it.
- A saved find spot can be read only through one function, which allows just curators and the person who registered the block. That no reply gives one away is tested.

The proofs take Stet's store on trust, and are about this version's changes, not rows that another version saved.

## What's only tested
- The limit of 24 hours a day, and that labels are unique. Both are also checked on every change.
- That a mutation saves what was asked for, and the words of each refusal.
- Shared hours, a block's hours, the timesheet, the drawing and everything else on the page.
- Old screens, races, lost replies, crashes and restarts (src/together.tests), random days compared with a plain model (src/model.tests), and a lab of 900 blocks on the built server (test/large_lab.py).

## Ready-made parts
The page uses Stet's look, data tables, zoomable frame, dialogs, menus, toasts and MultiSelect. It leaves two that might seem to fit. extra/tree_view can't show a piece that has two parents. extra/sortable puts cards in order by dragging, but these cards have no order, and most moves between lanes need a form or someone else's say.

## Putting it online
Stet's pages are experimental.

For a hosting service, run `stet release --verify --target x86_64-linux-gnu` and then `stet deploy docker`, which adds a Dockerfile and out/backup. Ship everything in out/, and give it these settings. `stet doc DEPLOY BACKUPS` has the rest.
- HOST=0.0.0.0 serves other machines, and PORT is 8080 by default. HOSTS lists the names that people call it by, separated by commas, such as notes.example.com or a router's nas.lan or nas.fritz.box. The server refuses any other, apart from an address or a local name such as localhost.
- STET_BEHIND_PROXY=https says that a proxy in front of it handles TLS. With no proxy, as on a local network, set it to `none`. Passwords and cookies then travel unencrypted.
- DATA is the folder that it saves in, which has to be on a disk that lasts. After the first start, set DATA_THERE=1, so that it won't start empty if that disk is missing. Back it up with `out/backup --from FOLDER --to NEW_FOLDER`, and never with cp.
- ADMIN_EMAIL and ADMIN_PASSWORD add a curator. Use an address that's yours, since its mail can reset the password. If no curator can sign in, a new address adds another.
- SMTP is the mail relay's HOST:PORT, and SMTP_LOGIN is user:password@HOST if it needs a login. MAIL_FROM is the sender's address, and SITE_URL is where a mail's links lead. Nobody can be invited without these. SMTP=log prints each mail instead.
