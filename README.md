# From Block to Bone

This is a web app for a lab that prepares fossil whales. Researchers register numbered blocks of rock, and a curator assigns them to preparators. The preparators log their hours, split the rock into pieces, and propose joins when fragments fit together. The curator approves the joins, marks pieces finished, puts wrong hours right, and groups the blocks into specimens, one for each animal.

The app draws each piece's ancestry. It shows which blocks still have unfinished pieces, how much labor each bone took, and what each animal has cost. NOTES.md says who may do what, and has the rules.

## Try it

    stet build
    ADMIN_EMAIL=you@example.com ADMIN_PASSWORD=try-a-whale-bone SMTP=log tmp/main

Open http://127.0.0.1:8080, and sign in with that address and password. You're the first curator, and can take a block all the way to a bone by yourself:

1. Press **Register a block**. Give it the field number WH-1, and any contents and locality.
2. On its card, press **Assign**, and choose Curator, which is you.
3. Open WH-1, press **Log hours**, and log 10. Then **Split** it into Front and Back.
4. Go back to the board, and log 2 hours on WH-1/1 and 3 on WH-1/2.
5. Open WH-1/2, press **Propose a join**, pick WH-1/1, and send it. Then approve it.
6. Open Join 1 from the board, and **Finish** it as a bone.

**Bones** now shows a labor total of 15 h. The block's 10 hours count once, though both halves inherited them. No other piece came from the block, so 0 h are shared, and the bone's portion of the lab's hours is all 15. **Blocks** shows WH-1 as complete, with 15 h.

To work with others, put in your name under your account, and invite them from **People**. With SMTP=log, their links are printed and not mailed. The app saves everything in the folder data/.

## Working on it
`stet test --scripts` runs the tests, which need Node 22.15, Python 3 and Chromium. `stet prove` checks the proofs. Start with AGENTS.md, src/records.stet and src/rules.stet.

## What's proved
A *piece* is a block, a fragment or a join, and is *open* until it's split, joined or finished. An *entry* is one person's hours on a piece for a day. Every figure goes by what an entry counts now, after any corrections.

**No fragment gets lost.** No piece is deleted or changes what it came from. Each leads back to a numbered block, and on to a piece that's open or finished. A piece's history is only added to, and each change to the piece adds a line.

**Closed pieces stay as they are.** A piece that has been split or joined never changes, and gains no hours. A finished piece changes only by being reopened.

**Only the right person makes each change.** Only a curator assigns, finishes or reopens a piece, lowers an entry, or moves a block to a specimen. Pieces are joined only as a curator has approved. Only the person who has a piece splits it or hands it in. A block's saved find spot can be read only for a curator or whoever registered the block.

**Hours are recorded truly.** People log under their own account, on a piece that's on their bench or that left it less than seven days ago. No new entry takes anyone over 24 hours for one day. Hours that keep the rules are always accepted, for the day and amount that were sent. An entry keeps what was first logged, and never counts for more than it did.

**Each hour counts once.** A labor total is the sum of the entries in the piece's ancestry, each once, even where pieces split and rejoin. The server sends that same total for the board, the piece's screen and the list of bones. A block is called complete just when nothing that came from it is open.

**The specimens add up.** Every piece is in the same specimen as each block that it came from. The specimens and "No specimen" add up to all of the lab's hours. Within each, the portions of its bones and open pieces, and the work on rock that held no fossil, add up to its hours, to the hundredth.

Those are the main ones. `State.rules` in src/state.stet lists the rules for every change, and the other claims are beside the code that they're about.

The proofs don't promise that a call finishes, and they take Stet's store on trust. They don't cover what an earlier version saved, except that a new version checks the pieces' ancestry and specimens, and won't start if those are wrong.

## What's only tested
- Signing in, giving roles, and keeping out visitors are tested. So is that no reply gives away a find spot or an email address.
- That a removed curator's invitations stop working is tested, against a plain model and with 2,500 of them.
- The rules for names are tested. The store also checks, on every change, that labels and specimens' names are unique, and that no new name has a banned character.
- How much of a total is shared, how hours are divided into portions, and which of them go to no fossil are compared with a plain model, over random days in the lab.
- That a piece goes only to someone who can work on it, that it isn't finished while a join waits for it, and that it isn't assigned, handed in, finished or joined from an old screen are tested. So are races, lost replies, crashes and restarts.
- Everything on the page is only tested, apart from the picker's search for a label. So are the spreadsheets' text, and the words that the server sends beside its figures, such as names, statuses and refusals.
- The scripts in test/ run the built server on very large labs, and on data from earlier versions. The two in slow/, on families of extreme shapes and on thousands of invitations, run only by `slow/run.sh`.

## Limits
- A catalog number that was saved with a space after it isn't put first in a search, so 30 newer matches can crowd it out.
- Finishing a reopened bone starts with a blank catalog number, dates it afresh, and gives its last holder seven new days to log hours.
- A split block's number is fixed, even if it's another block's. A mistaken join ties its blocks for good.
- Enter in the join's picker takes the first match, so typing a finished WH-6 can pick WH-60.
- Making someone a researcher empties their bench with no question, but leaves them holding what they've handed in.
- Only the server's log says that a mail was refused.
- A click outside a form loses what's typed, and a new search in Blocks clears the ticks.
- Names that merely look alike aren't caught, such as "Mona" with a Cyrillic o beside Mona.
- One move to a specimen takes up to about 30,000 blocks, since a request holds 2 MB.
- There's no quota on what a member adds, and nothing is deleted. Someone who floods the lab can be disabled, but only a backup undoes the flood.
- A drawing opens at less than full size once it's about 2,000 boxes across on a phone, 5,000 across on a desktop, or 4,500 deep.

## Ready-made parts
The page uses Stet's look, data tables, zoomable frame, dialogs, menus, toasts and MultiSelect. It leaves two that might seem to fit. extra/tree_view can't show a piece that has two parents. extra/sortable puts cards in order by dragging, but these cards have no order, and most moves between lanes need a form or someone else's say. "Recently on your bench" is cards like the rest of the board, and not a data table, since it has one order and the board's own search.

## Putting it online
Stet's pages are experimental.

For a hosting service, run `stet release --verify --target x86_64-linux-gnu` and then `stet deploy docker`, which adds a Dockerfile and out/backup. Ship everything in out/, and give it these settings. `stet doc DEPLOY BACKUPS` has the rest.
- HOST=0.0.0.0 serves other machines, and PORT is 8080 by default. HOSTS lists the names that people call it by, separated by commas, such as notes.example.com or a router's nas.lan or nas.fritz.box. The server refuses any other, apart from an address or a local name such as localhost.
- STET_BEHIND_PROXY=https says that a proxy in front of it handles TLS. With no proxy, as on a local network, set it to `none`. Passwords and cookies then travel unencrypted.
- DATA is the folder that it saves in, which has to be on a disk that lasts. After the first start, set DATA_THERE=1, so that it won't start empty if that disk is missing. Back it up with `out/backup --from FOLDER --to NEW_FOLDER`, and never with cp.
- ADMIN_EMAIL and ADMIN_PASSWORD add a curator. Use an address that's yours, since its mail can reset the password. If no curator can sign in, a new address adds another.
- SMTP is the mail relay's HOST:PORT, and SMTP_LOGIN is user:password@HOST if it needs a login. MAIL_FROM is the sender's address, and SITE_URL is where a mail's links lead. Nobody can be invited without these. SMTP=log prints each mail instead.

## Upgrading
**Take a backup first, since you may not be able to go back.** An earlier version won't start on data that uses a feature it lacks: a lowered entry, a specimen, the time that a piece left a bench, or an invitation's sender. Afterwards, have people reload any page that they left open.

Data from earlier versions opens, and keeps these traces of them:
- An invitation from before senders were saved belongs to nobody. It still works if its sender is removed, until it expires a week after it was mailed. Withdraw it in People, or send it again to make it your own.
- A piece that left a bench before there were late hours takes none.
- Blocks from before there were specimens are under "No specimen".
- Entries that were dated before 2000 still count, and can be corrected.
- Names that would now be refused stay until they're changed. If two people were both named Curator, their hours are added together by name until one takes another.
