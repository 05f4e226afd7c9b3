# Reviews

## 9 January 2027, at 672a890
Two bugs, both small. I found no way to count an hour twice, to work on a split or joined piece, or
to log on a piece that one never had.

### Bugs
**1. A member can take a name that shows just like another's, or as nothing.**
- *Input:* Mona and Karim both have hours on WH-30. Under Your account, Karim pastes a new name and
  saves it: (a) `Mona` and then U+2800, the blank Braille cell, (b) U+202E, the right-to-left
  override, and then `anoM`, or (c) U+2800 alone.
- *Right answer:* each is refused. NOTES.md says that nobody can take another member's name "whatever
  its case, spacing and invisible marks", or one "that shows as nothing". The ticket says that nobody
  logs hours in someone else's name.
- *What it did:* saved all three. In Chromium, (a) and (b) show every entry as Mona's, with two bars
  called "Mona" under the hours by person. With (a), the history says "assigned it to Mona" for both
  people. With (c), his entries and his bar have no name. Each entry is still saved under the right
  account, and the totals are right.
- Invitations take (a) and (c) too, as well as `Mona` and then U+0001. A specimen can likewise be
  called U+2800, or `Dorudon`, U+2800, `A` beside "Dorudon A".

**2. The board's search can miss a bone whose catalog number was typed with a space after it.**
- *Input:* finish WH-1 with the catalog number `CGM 12 `, as a paste or a phone's keyboard leaves it.
  Register and finish 30 more blocks as CGM 1200 to CGM 1229. Search the board for `CGM 12`, with or
  without the space.
- *Right answer:* WH-1, first. NOTES.md says that the search "shows any that has just that label or
  catalog number, and then the newest 30 others", and no screen shows the space.
- *What it did:* listed the 30 others and not WH-1, with nothing to say that there were more. A bone
  finished as `CGM 13`, with no space, came first among CGM 1300 to CGM 1329.

### For the owner to decide
I saw each of these. They follow NOTES.md, but could hurt someone.
- **A morning is still lost to a split or a join** (the open question in NOTES.md). Hala gives Karim's
  piece to Mona, who splits it, and his hours are refused. It can also happen with no reassignment:
  Mona proposes a join with a piece on his bench, and it's approved before he has logged.
- **A strike from an old screen can wipe out good hours for good.** One curator opens "Strike out
  20 h", and another lowers that entry to the right 2 h. The form still says 20 h, and strikes the 2.
  On a split piece they can't be logged again. Should a correction be refused if its entry has changed?
- **A late entry can be for any day back to 2000,** long before its author had the piece. So last
  year's date, typed by mistake, puts hours in the wrong period, and only a curator can strike them.
- **Someone who hands a piece in and is then made a researcher stays its holder.** When it was finished
  20 days later and he was restored, Karim could log for a day on which he'd been a researcher.
- **People's names can be very alike.** "AbdelRahman" is accepted beside "Abdel Rahman", though
  "DorudonA" is refused beside "Dorudon A". "Mona" with a Cyrillic o is accepted too, and so is an
  Arabic name that differs from another only by a tatweel.
- **Correcting a field record loses its old words,** and the history doesn't say who changed them.
- **There's no quota.** A researcher's script added 5,000 long notes to a piece in 9 s. Its history is
  then 10 MB at each visit, and can't be cut down.

### What I tried, and found nothing
- 4,000 random calls by four people on the built server, with four kills, against a model of my own:
  who may log, each person's recent list, totals, shared hours, portions and the hours' spreadsheets.
- Twenty late entries at once for one day, and two curators removing each other at once. Lost replies
  and a second press, across a restart and across the end of the seven days.
- A visitor and a disabled member on the spreadsheets, ids that don't exist, and formulas in cells.
- In Chromium: hours typed in English, German and Arabic; forms left open through a reassignment, a
  split, an outage, someone else's edit and a change of user; periods with Back; sorting; the join
  picker among 100 like labels; random clicks; and long names and links at 390, 768 and 1280 wide.
- A curator's board of 3,000 open pieces opened in 1.6 s, and the drawing of 834 fragments that were
  joined one at a time in 4.4 s.

## 9 January 2027, a second review, at 413d76a
The code is the same as above, so those two bugs are still open. This one looked at what that left:
the forms for splits and joins, accounts and mail, tables, the drawing's lines, and damaged data.
It found two more small bugs, both in Chromium on the built server, and no wrong total.

### Bugs
**1. "Split into 3 pieces" makes two, for good, if one piece's name is just a space.**
- *Input:* Mona presses Split on her block, and then Add a piece. She types `Jaw`, one space and
  `Rib` in the three rows, as she might for a scrap that she can't name yet, and presses "Split into
  3 pieces".
- *Right answer:* it's refused, with a message at Piece 2. That's what happens if the row is empty,
  and the server refuses those three names too. NOTES.md says that no fragment gets lost.
- *What it did:* closed the form with no message, and split the block into two: /1 Jaw and /2 Rib.
  The second fragment has no record, and the third has the label that would have been its. A split
  can't be undone.

**2. Enter on a label that the join's picker can't find sends the proposal without that piece.**
- *Input:* Mona has WH-1, WH-2 is open, and WH-3 is finished. In "Propose a join" on WH-1 she types
  `WH-2` and Enter, which adds it, and then `WH-3` and Enter. A mistyped label does the same.
- *Right answer:* the form stays open and nothing is sent. She has named three pieces, and a proposal
  is never reworded.
- *What it did:* showed "No matches", and at Enter closed the form and sent the curator a proposal
  to join just WH-1 and WH-2, with the suggested name and no reason. Nothing said that WH-3 was left
  out. She can withdraw it if she notices before it's approved. Pressing "Send to the curator" also
  drops a label that's typed and not yet picked, even an open piece's.

### For the owner to decide
I saw each of these. None breaks NOTES.md, but they could hurt someone.
- **Mending a typo in a finished bone's name or catalog number has side effects.** The only way is to
  reopen it and finish it again. The Finish form then starts blank, so unless the number is typed
  again, the bone loses it and a search for it finds nothing. The finished date becomes today. Its
  last holder gets seven new days: Mona logged 3 h for 15 March on a bone first finished on 1 March.
- **A wrong field number is permanent once the block is split, and shuts out the right block.** WH-114
  was registered as WH-141 and split. It couldn't be corrected, and the real WH-141 was refused.
- **A join that was approved by mistake ties two animals for good.** After it's split again, the two
  blocks still only move together, and each half's total has both blocks' hours.
- **"Make a researcher" empties a bench in one click, with no question.** Making Karim a preparator
  again gave back none of his 30 pieces. That menu also changes while it's open: once another curator
  had disabled him, the click that was meant for Disable enabled him again.
- **A disabled curator's invitations still work.** Eve invited a second address as a curator, and was
  disabled. She then used the link, and was a curator again. People does list the invitation.
- **A curator isn't told when the relay refuses an invitation's mail.** Only the server's log says so.
- **A click outside a form throws away what's typed,** such as a block's field notes, with no question.
- **In Blocks, a new search clears the ticks.** Find and tick WH-17, and then WH-41, and the move has
  only WH-41. Its form does show that.

### What I tried, and found nothing
- Accounts: odd and repeated addresses, a second invitation, used and outdated links, a demoted
  curator's open screens, Back after signing out, and ADMIN_EMAIL naming a member or a disabled curator.
- A mail relay that refuses, defers or hangs, with good mail among the bad and a kill while it hung.
- A data file that's cut short, emptied, missing, overwritten in part or replaced while in use, and a
  second server on the same data through a link. Each was refused, and none gave a wrong answer.
- 60 drawings from six random families, at 390 and 1280 wide, against a model of my own: every
  ancestor, line and figure was right, no boxes overlapped, and no line passed behind one.
- Approve, Finish and Send back left open through someone else's change; double clicks; searching and
  paging the tables; seven time zones; half-typed dates; and addresses that lead nowhere.
- A lab of 3,000 blocks and 99,000 entries, with 250 blocks joined one at a time in each whale. The
  slowest screen, Blocks, opened in 2.5 s, and the lab's total was right after a kill.
- `stet release` passes. I couldn't try its `--verify`, `stet deploy docker` or out/backup, since they
  need tools that weren't installed.
