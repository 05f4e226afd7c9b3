# From Block to Bone

A board for a lab that prepares fossil whales. Researchers register numbered blocks of rock, and the curator assigns them. Preparators log hours, split pieces and propose joins, and the curator approves the joins, marks pieces finished, puts wrong hours right and groups the blocks into specimens. Hours can still be logged for seven days after a piece has left one's bench. The app draws each piece's ancestry, and shows which blocks still have open pieces, how much labor each bone took and what each animal has cost. NOTES.md has who may do what, and the rules.

    stet build
    ADMIN_EMAIL=you@example.com ADMIN_PASSWORD=… SMTP=log tmp/main

Open http://127.0.0.1:8080 and sign in. You're the first curator, so put in your name under your account, and invite the others from People. With SMTP=log, their links are printed and not mailed. Any curator can demote or disable another. To try it alone, register a block and assign it to yourself.

`stet test --scripts` runs the tests, which need Node 22.15, Python 3 and Chromium, and `stet prove` checks the proofs. Start reading at src/records.stet and src/rules.stet. The page is in site/.

## What's proved
**Every change.** These hold for every mutation, and are also checked each time anything is saved (src/rules.stet):
- A piece that has been split or joined never changes, and gains no history. A finished piece changes only by being reopened, and takes no notes until then.
- No piece is deleted or changes its parents. A new piece is a block, or takes the place of open pieces, and a piece that's split or joined leads to what it became.
- Only a curator assigns, sends back, finishes or reopens a piece. Only the preparator or curator who has it splits it or hands it in, and only they or a curator rename it. A label changes only when an open block's owner or a curator corrects its number.
- A proposal is for open pieces, one of which is on the proposer's bench. It's decided once and never reworded. Pieces are joined only as a curator has approved, and an approval joins all of them.
- Hours are logged in one's own name, by a preparator or curator who has the piece, or whose bench it left less than 168 hours ago. Such a late entry's day had begun somewhere when it left. That time is saved whenever a piece is reassigned, taken back or finished, only for the person who had it, and in no other way. So nobody logs on a piece that they never had.
- A piece that has been split or joined never gains an entry, not even a late one. No entry ever counts for more than it did.
- An entry keeps what was first logged, with its person, day, piece and method, and every correction. Only a curator lowers it, to below what it counts. A curator strikes it out, or its author does on their own bench, and it then never changes. Each correction is in its maker's own name.
- No new entry takes anyone over 24 hours for one day, going by what their entries count now.
- History is only added to. Each change to a piece raises its revision, and adds a line that fits the piece as it then is.
- Only a curator creates or renames a specimen, or moves a piece to another. No specimen is deleted. Each block that moves adds a line to the specimens' history, in the mover's name, with where it was and where it went. That history is only added to.

Those rules go by each person's rank, and a researcher's is proved to be below a preparator's, and that below a curator's.

**The whole record.** An empty lab starts out like this, and every mutation keeps it so (src/integrity.stet, src/lineage_proofs.stet, src/ties.stet). A new version also checks the links and the ties in the saved rows, and won't start if they're wrong.
- Parents and children name each other. So one piece is in another's ancestry just when the other is among what came from it.
- Every piece leads back to a block that's labeled with its field number, and on to a piece that's still open or finished.
- Every piece is in the same specimen as each block that it came from. So tied blocks are in the same specimen, or all in none.

**What the server sends.**
- A labor total is the sum of the entries in the piece's ancestry, each once, at what it counts now. It's never less than a parent's, or more than the whole lab has logged.
- That total is the one on a card, on a piece's screen, in the list of bones and in the spreadsheet's rows, and a piece's ledger adds up to it. No open piece is left off the board, and the list of bones has just the finished bones.
- The board's "Recently on your bench" has just the pieces on which that person can log late hours, and a piece's screen is told to offer logging just when it's one of those or is on their bench. The list's order and the deadlines that it shows are only tested.
- Each line of a ledger or a timesheet has what was first logged, what counts now, and a remark for each correction. That the remark has the right name and reason is only tested.
- Each block is listed once, with just the open pieces among itself and what came from it, and the hours logged on all of that. It's called complete just when none is open, and so never while an open piece has it in its ancestry.
- In the list of specimens, each one's hours are those of the entries on its pieces, once, at what they count now. With "No specimen" they add up to the lab's total, which is all that its entries count now.
- A specimen's screen has just its bones and open pieces, and their portions and its matrix hours add up to its hours, to the hundredth. No portion is negative or more than its piece's labor total, there, on the piece's screen or in the list of bones. How the hours are divided is only tested.
- A period's hours are those of the specimen's entries from its first day through its last.
- A search for a closed piece's whole label finds it, however many others match. The page's picker for a join likewise offers the piece, of those that it's sent, whose label was typed.
- A saved find spot can be read only through one function, which allows just curators and the person who registered the block. Only the list of a piece's sources and the mutation that sets a find spot use it.

**What it accepts.** Hours are refused for a day before 2000. Those that break no rule aren't refused, and are saved for the person, day and amount that were asked for. An entry, late or not, changes no piece or its history. A curator's lowering is taken on any piece just when it's below what the entry counts, and is saved with its amount and reason. Neither that nor a strike changes a piece or its history. A split isn't refused to the person who has the piece. An approval gives the new piece to nobody but a proposer who had one of its parts, and never joins pieces of two specimens. A move takes all the blocks that its form named and no others, and changes no piece, entry or piece's history.

**Where the proofs stop.** They're about the functions behind the routes, and the calls of those that return. They don't cover signing in, giving roles, turning a reply into JSON or CSV, or the rest of the page. They take Stet's store on trust. Apart from the links and the ties, they say nothing of rows that another version saved.

## What's only checked or tested
- The store checks on every change that labels are unique, and that no two specimens' names differ only in case or spacing.
- That hours are divided equally, with the leftover hundredths to the oldest, and which count as matrix, is tested against a plain version. So are a specimen's counts, whether it's complete, its hours by person, that every screen gives a piece the same portion, and which blocks a move's form or a join's card names. Its hours by method, its spreadsheet and the words of its history are tested on examples.
- How much of a total is shared is only tested, against a plain version. So are which entries a timesheet has, that no bone is listed twice, and everything on the page.
- In Chromium, that the drawing's labels are whole, that it opens with the piece's own box readable and a fragment's parent's too, and that each box can be reached by pointer and by keyboard (src/family.tests). Also that a curator's correction buttons are whole, as are those under "Recently on your bench", and that neither that list nor the specimens' screens scroll sideways.
- That no reply gives away a find spot or an email address, even by a refusal, and that visitors are refused (src/access.tests).
- That a piece goes only to someone who can work on it, that a join does go to a proposer who still has one of its pieces, and that a piece isn't finished while a proposal waits for it. The proved rules would let a curator's change break any of those.
- That no two members get names that differ only in case, spacing or invisible marks.
- That the other mutations accept what they should and save what was asked for, and the words of each refusal. Random days of assigning, logging on time and late, lowering, striking, splitting, joining, finishing and moving blocks are compared with a plain model (src/model.tests).
- That an assignment, a hand-in, a finish, a sending back or an approval is refused if a piece has changed since its screen showed it. Declining or withdrawing a proposal, correcting an entry, and changing someone's role, make no such check. Also races, lost replies, crashes and restarts (src/together.tests, src/moves.tests, src/late_hours.tests).
- A lab of 900 blocks on the built server (test/large_lab.py), and that every screen's queries answer for very deep families and very large proposals (test/extreme_labs.py).
- That data from before entries could be lowered still opens, and can be corrected (test/older_data.py), that data from before specimens opens with every block in none (test/before_specimens.py), and that data from before late hours keeps its figures (test/before_late_hours.py).
- That someone with 150,000 pieces on their bench can be demoted and disabled (test/flooded_bench.py).

## Ready-made parts
The page uses Stet's look, data tables, zoomable frame, dialogs, menus, toasts and MultiSelect. It leaves two that might seem to fit. extra/tree_view can't show a piece that has two parents. extra/sortable puts cards in order by dragging, but these cards have no order, and most moves between lanes need a form or someone else's say. "Recently on your bench" is cards like the rest of the board, and not a data table, since it has one order and the board's own search.

The zoomable frame enlarges at most 1,000 times. So a drawing opens at less than full size once it's about 2,000 boxes across on a phone, 5,000 across on a desktop, or 4,500 deep.

## Putting it online
Stet's pages are experimental.

For a hosting service, run `stet release --verify --target x86_64-linux-gnu` and then `stet deploy docker`, which adds a Dockerfile and out/backup. Ship everything in out/, and give it these settings. `stet doc DEPLOY BACKUPS` has the rest.
- HOST=0.0.0.0 serves other machines, and PORT is 8080 by default. HOSTS lists the names that people call it by, separated by commas, such as notes.example.com or a router's nas.lan or nas.fritz.box. The server refuses any other, apart from an address or a local name such as localhost.
- STET_BEHIND_PROXY=https says that a proxy in front of it handles TLS. With no proxy, as on a local network, set it to `none`. Passwords and cookies then travel unencrypted.
- DATA is the folder that it saves in, which has to be on a disk that lasts. After the first start, set DATA_THERE=1, so that it won't start empty if that disk is missing. Back it up with `out/backup --from FOLDER --to NEW_FOLDER`, and never with cp.
- ADMIN_EMAIL and ADMIN_PASSWORD add a curator. Use an address that's yours, since its mail can reset the password. If no curator can sign in, a new address adds another.
- SMTP is the mail relay's HOST:PORT, and SMTP_LOGIN is user:password@HOST if it needs a login. MAIL_FROM is the sender's address, and SITE_URL is where a mail's links lead. Nobody can be invited without these. SMTP=log prints each mail instead.

One move takes up to about 30,000 blocks, since a request holds 2 MB.

There's no quota on what a member adds, and nothing is deleted. Someone who floods the lab with notes or pieces can be disabled, but only a backup undoes a flood.

A version from before late hours won't start on data in which a piece has since left a bench. Nor will one from before specimens on data that has any, or one from before entries could be lowered once one has been. So take a backup before you upgrade.
