# From Block to Bone

A board for a lab that prepares fossil whales. Researchers register numbered blocks of rock, and the curator assigns them. Preparators log hours, split pieces and propose joins, and the curator approves the joins, marks pieces finished, puts wrong hours right and groups the blocks into specimens. Hours can still be logged for seven days after a piece has left one's bench. The app draws each piece's ancestry, and shows which blocks still have open pieces, how much labor each bone took and what each animal has cost. NOTES.md has who may do what, and the rules.

    stet build
    ADMIN_EMAIL=you@example.com ADMIN_PASSWORD=… SMTP=log tmp/main

Open http://127.0.0.1:8080 and sign in. You're the first curator, so put in your name under your account, and invite the others from People. With SMTP=log, their links are printed and not mailed. Any curator can demote or disable another. To try it alone, register a block and assign it to yourself.

`stet test --scripts` runs the tests, which need Node 22.15, Python 3 and Chromium, and `stet prove` checks the proofs. Start reading at src/records.stet and src/rules.stet. The page is in site/.

## What's proved
A *piece* is a block, a fragment or a join, and is *open* until it's split, joined or finished. An *entry* is one person's hours on a piece for a day. It *counts* for less once it's lowered, and for nothing once it's struck out. A *specimen* is one animal, and its hours are divided into *portions* among its bones and open pieces. What's left is *matrix*, the work on rock that held no fossil.

**Every change** keeps these rules, which are also checked each time anything is saved (src/rules.stet):
- A piece that has been split or joined never changes, and gains no history and no hours, not even late ones. A finished piece changes only by being reopened, and takes no notes until then.
- No piece is deleted or changes its parents. A new piece is a block, or takes the place of open pieces, and a piece that's split or joined leads to what it became.
- Only a curator assigns, sends back, finishes or reopens a piece. Only the preparator or curator who has it splits it or hands it in, and only they or a curator rename it. A label changes only when an open block's number is corrected, by a curator or whoever registered it.
- A proposal to join is for open pieces, one of which is on the proposer's bench. It's decided once and never reworded. Pieces are joined only as a curator has approved, and an approval joins all of them.
- Hours are logged under one's own account, by a preparator or curator who has the piece, or whose bench it left less than 168 hours ago. So nobody logs on a piece that they never had.
- Late hours are for a day that had begun, somewhere on earth, when the piece left that bench. It leaves just when it's reassigned, taken back or finished.
- An entry keeps what was first logged, with its person, day, piece and method, and every correction and who made it. It never counts for more than it did.
- Only a curator lowers an entry. A curator can strike it out, and so can its author while they have the piece. It then never changes.
- No new entry takes anyone over 24 hours for one day, going by what their entries count now.
- A piece's history is only added to, and each change to the piece adds a line.
- Only a curator creates or renames a specimen, or moves a piece to another. No specimen is deleted. Each block that moves adds a line to the specimens' history, with who moved it, where it was and where it went. That history is only added to.
- Only a curator is saved as an invitation's sender, and only in their own name. That every invitation is saved with its sender, and stops working when they're removed, is only tested.

**The whole record** starts out like this, and every change keeps it so (src/integrity.stet, src/lineage_proofs.stet, src/ties.stet). A new version also checks this of the saved data, and won't start if it's wrong.
- One piece is in another's ancestry just when the other is among what came from it.
- Every piece leads back to a block that's labeled with its field number, and on to a piece that's still open or finished.
- Every piece is in the same specimen as each block that it came from. So blocks that joins have tied together are in the same specimen, or all in none.

**What the server sends:**
- A labor total is the sum of the entries in the piece's ancestry, each once, at what it counts now. It's never less than a parent's, or more than the whole lab has logged.
- That total is the one on a card, on a piece's screen, in the list of bones and in its spreadsheet. The entries that are listed on the piece's screen add up to it.
- The board is sent every open piece, and the list of bones has just the finished bones. Which lane a piece goes in is only tested.
- "Recently on your bench" has just the pieces on which that person can log late hours. A piece's screen offers logging just when it's one of those or is on their bench. The list's order and its deadlines are only tested.
- Each entry that's listed, for a piece or a month, has what was first logged, what counts now, and a remark for each correction.
- Each block is listed once, with just the open pieces among itself and what came from it, and the hours logged on all of that. It's called complete just when none is open.
- In the list of specimens, each one's hours are those of the entries on its pieces, once, at what they count now. With "No specimen" they add up to all that the lab's entries count now.
- A specimen's screen has just its bones and open pieces, and their portions and its matrix add up to its hours, to the hundredth. No portion, on any screen, is negative or more than its piece's labor total. How the hours are divided, and which are matrix, is only tested.
- A specimen's total for a period is that of its entries from the first day through the last.
- A search for a closed piece's whole label finds it, however many others match. The picker for a join likewise offers the piece, of those that it's sent, whose label was typed. Finding a bone by its catalog number is only tested.
- A block's saved find spot can be read only for a curator or the person who registered the block.

**What it accepts:**
- Hours are refused for a day before 2000, or one that hasn't begun anywhere. Any others that keep the rules above are saved, for the person, day and amount that were asked for.
- A strike or a lowering is taken only if the entry counts just what the call says was shown. That a form sends the amount in its own heading is only tested.
- A curator can lower an entry on any piece, to any amount above 0 that's below what it counts. The amount and the reason are saved.
- Logging, lowering and striking out change no piece or its history.
- The person who has a piece can split it, as long as the new labels are free. That they always are is only tested.
- An approved join goes on nobody's bench but that of a proposer who had one of its parts. It never joins pieces of two specimens.
- A move takes all the blocks that its form named and no others, and changes no piece, entry or piece's history.

**Where the proofs stop.** They cover which pieces the server sends, and the figures above. The words beside those are only tested: people's names, a piece's status, and an entry's day, method and remarks. In particular, the proofs tell people apart by account, so they don't stop two from having names that look the same.

They don't cover signing in, giving roles, turning a reply into JSON or CSV, or any of the page but the picker's search. They don't promise that a call finishes, and they take Stet's store on trust. Of data that another version saved, they cover only what's under "The whole record".

## What's only checked or tested
- The store checks on every change that labels are unique, and that no two specimens' names differ only in case or spacing. It also checks that no new name for a person or a specimen has a control character, the blank Braille cell or an override of the text's direction (src/names.stet).
- That hours are divided equally, with the leftover hundredths to the oldest, and which count as matrix, is tested against a plain version. So are a specimen's counts, whether it's complete, its hours by person, that every screen gives a piece the same portion, and which blocks a move's form or a join's card names. Its hours by method, its spreadsheet and the words of its history are tested on examples.
- How much of a total is shared is only tested, against a plain version. So are which entries a timesheet has, that no bone is listed twice, and everything on the page.
- In Chromium, that the drawing's labels are whole, that it opens with the piece's own box readable and a fragment's parent's too, and that each box can be reached by pointer and by keyboard (src/family.tests). Also that a curator's correction buttons are whole, as are those under "Recently on your bench", and that neither that list nor the specimens' screens scroll sideways.
- That no reply gives away a find spot or an email address, even by a refusal, and that visitors are refused (src/access.tests).
- That a piece goes only to someone who can work on it, that a join does go to a proposer who still has one of its pieces, and that a piece isn't finished while a proposal waits for it. The proved rules would let a curator's change break any of those.
- That a split has a piece for each row of its form, and a proposal each piece that its form named, or else nothing is saved. Both forms are filled in at random in Chromium (src/bench.tests, src/review.tests).
- That disabling or demoting a curator withdraws just the invitations that they sent last and nobody has accepted. Random invitations and removals are compared with a plain model (src/invitations.tests), and 2,500 are withdrawn on the built server (test/flooded_invitations.py).
- That no two members get names that differ only in case, in the amount of space between words, or in the usual invisible marks. Letters that merely look alike aren't caught, so "Mona" with a Cyrillic o is taken beside Mona. Nor are the few other characters that a font may draw as blank, or digits and right-to-left letters that are put in another order by plain direction marks. Names that were saved before these checks stay as they are.
- That the other mutations accept what they should and save what was asked for, and the words of each refusal. Random days of assigning, logging on time and late, lowering, striking, splitting, joining, finishing and moving blocks are compared with a plain model (src/model.tests).
- That an assignment, a hand-in, a finish, a sending back or an approval is refused if a piece has changed since its screen showed it. Declining or withdrawing a proposal, and changing someone's role, make no such check. Also races, lost replies, crashes and restarts (src/together.tests, src/moves.tests, src/late_hours.tests).
- A lab of 900 blocks on the built server (test/large_lab.py), and that every screen's queries answer for very deep families and very large proposals (test/extreme_labs.py).
- That data from before entries could be lowered still opens, and can be corrected (test/before_lowering.py), that data from before specimens opens with every block in none (test/before_specimens.py), that data from before late hours keeps its figures (test/before_late_hours.py), and that so does data with names that would now be refused, which can be changed (test/before_plain_names.py).
- That someone with 150,000 pieces on their bench and 1,000 invitations out can be demoted and disabled (test/flooded_bench.py).

## Ready-made parts
The page uses Stet's look, data tables, zoomable frame, dialogs, menus, toasts and MultiSelect. It leaves two that might seem to fit. extra/tree_view can't show a piece that has two parents. extra/sortable puts cards in order by dragging, but these cards have no order, and most moves between lanes need a form or someone else's say. "Recently on your bench" is cards like the rest of the board, and not a data table, since it has one order and the board's own search.

The zoomable frame enlarges at most 1,000 times. So a drawing opens at less than full size once it's about 2,000 boxes across on a phone, 5,000 across on a desktop, or 4,500 deep.

## Putting it online
Stet's pages are experimental.

For a hosting service, run `stet release --verify --target x86_64-linux-gnu` and then `stet deploy docker`, which adds a Dockerfile and out/backup. Ship everything in out/, and give it these settings. `stet doc DEPLOY BACKUPS` has the rest.
- HOST=0.0.0.0 serves other machines, and PORT is 8080 by default. HOSTS lists the names that people call it by, separated by commas, such as notes.example.com or a router's nas.lan or nas.fritz.box. The server refuses any other, apart from an address or a local name such as localhost.
- STET_BEHIND_PROXY=https says that a proxy in front of it handles TLS. With no proxy, as on a local network, set it to `none`. Passwords and cookies then travel unencrypted.
- DATA is the folder that it saves in, which has to be on a disk that lasts. After the first start, set DATA_THERE=1, so that it won't start empty if that disk is missing. Back it up with `out/backup --from FOLDER --to NEW_FOLDER`, and never with cp.
- ADMIN_EMAIL and ADMIN_PASSWORD add a curator. Use an address that's yours, since its mail can reset the password. If no curator can sign in, a new address adds another.
- SMTP is the mail relay's HOST:PORT, and SMTP_LOGIN is user:password@HOST if it needs a login. MAIL_FROM is the sender's address, and SITE_URL is where a mail's links lead. Nobody can be invited without these. SMTP=log prints each mail instead.

One move takes up to about 30,000 blocks, since a request holds 2 MB.

Earlier versions didn't save who sent an invitation. So an invitation from before the upgrade belongs to nobody, and still works if its sender is removed, until it expires a week after it was mailed. Withdraw it in People, or send it again to make it your own.

There's no quota on what a member adds, and nothing is deleted. Someone who floods the lab with notes or pieces can be disabled, but only a backup undoes a flood.

A version that didn't save who sent an invitation won't start on data that has a sender saved. Nor will one from before late hours on data in which a piece has since left a bench, one from before specimens on data that has any, or one from before entries could be lowered once one has been. So take a backup before you upgrade.
