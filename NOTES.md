# Notes

## Rules that always hold
A *piece* is anything that can be worked on. A block is the first piece of its line. A piece is
*open* until it's split, joined or finished.

### Who may do what
Nobody joins by themselves, and a visitor sees nothing. Each role may also do all that the rows
before it may, and nothing from the rows after it.

| Role | May |
|-|-|
| Researcher | See every piece, hour, join and specimen. Register blocks, and correct the field records of their own. Add notes to open pieces. |
| Preparator | For the pieces on their own bench: log hours, strike out their own entries, rename, split, hand in, and propose joins. Withdraw their own proposals. Log late hours. |
| Curator | Assign pieces, approve or decline joins, and finish or reopen pieces. Rename any open piece, lower or strike out any entry on any piece, and correct any field record. Create and rename specimens, and move blocks between them. Invite people, give roles and disable accounts. |

- Only a curator and the person who registered a block can see exactly where it was found.
- Only a curator can see email addresses.
- A curator may work at the bench, and approve their own join. The record names who did each.
- Removing a curator, by disabling them or giving them another role, always succeeds, however many
  pieces or invitations they have.
- An invitation belongs to whoever sent it last. When that curator is removed, each one that hasn't
  been accepted is *void*: it stops working and leaves People, at once and for good. Its name and
  address are freed at once too, or in the next few seconds if there are over 1,000.

### Pieces
- A piece that has been split or joined never changes again, and accepts no further work, even from
  a screen that's out of date. It never gains an entry, not even a late one.
- No piece is ever deleted, and what it came from never changes.
- No fragment gets lost. Every piece leads back to numbered blocks, and a piece that's split or
  joined leads on to the pieces that it became.
- No two pieces have the same label.
- Only the person who has a piece on their bench splits it.
- A split has a piece for every row of its form, or isn't saved. A blank row is refused.
- A proposal has every piece that its form named, or isn't saved. Nothing is sent while the picker
  holds text, other than spaces, that hasn't been picked.
- Pieces are joined only when a curator approves a proposal to join just those pieces.
- A proposal is never reworded or deleted, and is decided only once.
- A piece's history is only ever added to, and each change to the piece adds a line.

### Hours
- Hours are logged in one's own name, by someone who is then a preparator or a curator, on an open
  piece that's on their bench or else late. Nobody logs them on a piece that they never had.
- *Late* hours are for a piece that last left one's bench less than 168 hours ago and isn't back on
  it, and for a day that had begun, somewhere on earth, when it left. A piece leaves a bench when
  it's reassigned, taken back for any reason or finished, and not when it's handed in. Late hours
  count as any others do. They change no piece or its history, and give no other right to the piece.
- An entry is never deleted, and keeps its person, day, piece and method. What was first logged, and
  each correction with its author and reason, stays on show for good.
- No entry ever counts for more than it did. A correction strikes it out, or lowers it to an amount
  above 0 and below what it counts now. A lowered entry can be lowered again or struck out. A
  struck one stays struck, and counts for 0.
- An entry is corrected only by someone who was shown what it counts. If that has changed since the
  form was opened, the correction is refused, with what it counts now.
- A correction isn't work. It leaves the piece and its history as they are.
- Every figure goes by what each entry counts now, and so does the limit of 24 hours that anyone
  logs for one day.
- A piece's labor total counts each entry in its ancestry once, even where pieces split and rejoin.
  It counts no other entry. So two bones from one block each count its hours in full.
- A block is complete only when nothing that came from it is still open.

### Specimens
A *specimen* is one animal. Approved joins *tie* blocks together, directly or through other blocks.
- A block is in one specimen at most, and its pieces follow it. The rest are under "No specimen".
- Tied blocks are always in the same specimen, or all in none. So they move together, and a join
  across two specimens isn't approved.
- A specimen is never deleted.
- A move changes no piece or its history. A specimen's history has each block that came or went,
  when and by whom, and is only ever added to.
- Every hour is accounted for once, to the hundredth. The specimens and "No specimen" add up to all
  that the lab's entries count now. Within each, the portions and matrix add up to its hours.
- No portion is more than that piece's labor total.

### Names of people and specimens
- No person is given another person's name, and no specimen another specimen's, or "No specimen".
  Case, invisible marks and the amount of space don't set two names apart. A space sets people
  apart, but not specimens: "Mo na" is free beside the person Mona, and taken beside the specimen.
- A new name has up to 100 characters, and has to show as something. It can't have a control
  character, even a tab, the blank Braille cell, or an override of the text's direction. Embeddings
  and isolates count as overrides (U+202A to U+202E, U+2066 to U+2069), but joiners and the plain
  direction marks don't. A name that's already saved may stay until it's changed.

## Other rules that people will notice

### People
- People choose their own names. A curator who's added by ADMIN_EMAIL is called Curator, or
  Curator 2 and so on if that's taken.
- Any curator can demote or disable another, but not themselves.
- Someone can be given pieces once they've accepted their invitation.
- When someone is disabled or made a researcher, the pieces that they're working on go back to be
  assigned, up to the oldest 10,000.

### Pieces
- A field number has up to 20 letters, digits, hyphens or dots, and is kept in capitals. It can be
  corrected only while the block is open. The rest of a field record can be corrected at any time,
  and doesn't keep its old words.
- A block that was registered by mistake can't be deleted. The curator finishes it as matrix.
- A split makes 2 to 50 pieces, which stay on the same bench. They're labeled WH-114/1, WH-114/2 and
  so on, and splitting one of those goes on with the next numbers.
- A proposal needs one piece from the proposer's bench. The others may be any open pieces, and work
  on them goes on while it waits. Two waiting proposals can't be for just the same pieces.
- A proposal lapses when one of its pieces is split, or goes into another join.
- An approved join makes a piece such as Join 3. That goes on the proposer's bench if one of its
  pieces is there at the approval, even one that's handed in. Otherwise it waits to be assigned.
- Neither a split nor a join can be undone, but pieces can be joined or split again.
- Assigning, handing in, sending back, finishing, reopening and approving a join are refused if a
  piece has changed since the screen showed it. Hours and notes don't count as changes to it.
- A piece that's handed in is still open. The curator finishes it, or sends it back with a reason.
  They can also finish a piece that wasn't handed in, but not one that a proposal is waiting for.
- A piece is finished as a bone, or as matrix if it held no fossil. Only bones are listed with their
  labor. A finished piece takes no notes, joins or work until it's reopened, apart from late hours.
  Bones may share a catalog number.
- A search for closed pieces shows first any whose label or catalog number, just as it was saved, is
  what was typed. Then it shows the newest 30 others that match. The picker for a join shows the
  piece with that label, and then the oldest 50 others that match.
- A drawing opens whole if it can be read that way, and otherwise at full size on the piece's own
  box, with a fragment's parent just above it. It goes back to that when the family grows or its
  frame changes size.

### Hours
- Hours are logged to a hundredth, for any day from 1 January 2000 that has begun somewhere on
  earth.
- "Recently on your bench" has the pieces on which someone can log late hours, latest first, with
  when their time runs out. The board's search narrows it, and it isn't shown when it's empty.
- A piece's hours are shared if they were logged before a side branch was split away, but only while
  that branch, or something that came from it, is open or is a finished bone. Matrix shares none.
- A block's hours to date include the work on all that came from it, so a join of two blocks counts
  toward both.

### Specimens
- Blocks can be moved several at a time, even once they're split, joined or finished. The form names
  all that are tied to them, and where each is. It's refused if that has changed since.
- A join across two specimens can be proposed, and its card warns of it. Approving a join between a
  specimen's pieces and pieces in none brings their blocks in, with all that are tied to them. The
  card names those first, and the approval is refused if they've changed since.
- Each piece's own hours are divided equally among the bones and open pieces that have them in their
  totals, which gives each its *portion*. Leftover hundredths go one each to those that were made
  first. If there are none, the hours count as matrix. Portions always cover all time.
- A specimen is complete when it has blocks, and nothing in it is open.
- A period includes its first and last day, and either may be blank. The last can't be before the
  first. Its hours and its spreadsheet go by the blocks that the specimen has now. The spreadsheet
  has the oldest day first, and includes the entries that were struck out.
- "No specimen" has the same screens as a specimen. Its history has the moves into and out of it.
