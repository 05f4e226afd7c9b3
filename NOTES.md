# Notes

## Open questions
- **May a wrong entry be struck out after its piece has been split or joined?** The brief says that
  such a piece accepts no further work. We take that strictly, so its hours are fixed, mistakes and
  all. The forms for splitting and approving a join say so. A slip of 20 hours for 2 then stays in
  every later total, and uses up that person's day. The alternative is to let a curator strike it.
- **Should two bones from one block divide the block's hours between them?** The brief counts each
  entry in a bone's ancestry once, so both bones count those hours in full, and the bones' totals
  add up to more than the lab worked. Each bone shows how much of its total is shared. That
  includes hours shared only with matrix, so a block's only bone can have all of its hours shared.
- **May a curator work at the bench?** We allow it, since a small lab has nobody to spare. A curator
  can then approve a join that they proposed. The record names who did each.
- **May a preparator strike out their own entry once the piece has left their bench?** The table
  below says only on their own bench, so they have to ask a curator. Earlier versions allowed it.
- **Should there be a limit on what one member can add?** There's none, and nothing is deleted. With
  a script, a researcher can bury a piece's screen in notes, and a preparator can stop the board
  from loading by splitting out 150,000 pieces. They can be disabled, but only a backup undoes it.
- **Who gets a join if its proposer no longer has any of its pieces?** The proposer still does, even
  though a curator had reassigned theirs. It could wait to be assigned instead.
- **Should there be an earliest day for hours?** There's none, so an entry dated 1027 counts toward
  totals, on a timesheet that nobody will open.
- **May people choose their own names?** They do, so someone can pass for another by using a letter
  from another alphabet. Two curators whom an early version both named Curator also have their hours
  added together by name, until one of them takes another. Only curators might set names instead.
- **Must catalog numbers be unique, and should a corrected field record keep its old words?** Two
  bones can share a number. Of a record's corrections, only a new field number is in the history.

## Rules that always hold
A *piece* is anything that can be worked on. A block is the first piece of its line. A piece is
*open* until it's split, joined or finished.

### Who may do what
Nobody joins by themselves, and a visitor sees nothing. Each role may also do all that the rows
before it may.

| Role | May |
|-|-|
| Researcher | See every piece, hour and join. Register blocks, and correct the field records of their own. Add notes to open pieces. |
| Preparator | For the pieces on their own bench: log hours, strike out their own entries, rename, split, hand in, and propose joins. Withdraw their own proposals. |
| Curator | Assign pieces, approve or decline joins, and finish or reopen pieces. Rename any open piece, strike out any entry on one, and correct any field record. Invite people, give roles and disable accounts. |

- Only a curator and the person who registered a block can see exactly where it was found.
- Only a curator can see email addresses.

### Pieces
- A piece that has been split or joined never changes again, and accepts no further work, even from
  a screen that's out of date.
- No piece is ever deleted, and what it came from never changes.
- No fragment gets lost. Every piece leads back to numbered blocks, and a piece that's split or
  joined leads on to the pieces that it became.
- No two pieces have the same label.
- Only a curator assigns a piece, finishes it or reopens it.
- Only the person who has a piece on their bench splits it.
- Pieces are joined only when a curator approves a proposal to join just those pieces.
- A proposal is never reworded or deleted, and is decided only once.
- A piece's history is only ever added to, and each change to the piece adds a line.

### Hours
- Hours are logged only on an open piece, by the person who has it, in their own name.
- An entry is never deleted or rewritten. A wrong one is struck out in the name of whoever does it,
  and stays on show.
- Nobody logs more than 24 hours for one day.
- A piece's labor total counts each entry in its ancestry once, even where pieces split and rejoin.
  It counts no other entry, and none that's struck out.
- A block is complete only when nothing that came from it is still open.

## Other rules that people will notice
- A field number has up to 20 letters, digits, hyphens or dots, and is kept in capitals. It can be
  corrected only while the block is open. The rest of a field record can be corrected at any time.
- A block that was registered by mistake can't be deleted. The curator finishes it as matrix.
- A split makes 2 to 50 pieces, which stay on the same bench. They're labeled WH-114/1, WH-114/2 and
  so on, and splitting one of those goes on with the next numbers.
- A proposal needs one piece from the proposer's bench. The others may be any open pieces, and work
  on them goes on while it waits. Two waiting proposals can't be for just the same pieces.
- An approved join makes a piece such as Join 3, on the proposer's bench. Neither a split nor a join
  can be undone, but pieces can be joined or split again.
- Assigning, handing in, sending back, finishing, reopening and approving a join are refused if a
  piece has changed since the screen showed it. Hours and notes don't count as changes to it.
- A proposal lapses when one of its pieces is split, or goes into another join.
- A piece that's handed in is still open. The curator finishes it, or sends it back with a reason.
  They can also finish a piece that wasn't handed in, but not one that a proposal is waiting for.
- A piece is finished as a bone, or as matrix if it held no fossil. Only bones are listed with their
  labor. A finished piece takes no work, notes or joins until it's reopened.
- Hours are logged to a hundredth, for any day that has begun somewhere on earth.
- A block's hours to date include the work on all that came from it, so a join of two blocks counts
  toward both.
- When someone is disabled or made a researcher, the pieces that they're working on go back to be
  assigned, up to the oldest 10,000. Their hours stay.
- Someone can be given pieces once they've accepted their invitation.
- A search for closed pieces shows any that has just that label or catalog number, and then the
  newest 30 others. The picker for a join shows the one with that label, and then the oldest 50.
- Nobody can take or be invited under a name that another member has, whatever its case, spacing
  and invisible marks, or under one that shows as nothing. A curator who's added by ADMIN_EMAIL is
  called Curator, or Curator 2 and so on if that's taken.
