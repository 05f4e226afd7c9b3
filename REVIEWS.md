# Reviews

## 9 January 2027, at 672a890
Two bugs, both small. I found no way to count an hour twice, to work on a split or joined piece, or
to log on a piece that one never had.

### Bugs
**1. A member can take a name that shows just like another's, or as nothing.**
- *Input:* Mona and Karim both have hours on WH-30. Under Your account, Karim pastes a new name and
  saves it: (a) `Mona` and then U+2800, the blank Braille cell, (b) U+202E, the right-to-left
  override, and then `anoM`, or (c) U+2800 alone.
- *Right answer:* each is refused. NOTES.md says that nobody can take another member's name "whatever
  its case, spacing and invisible marks", or one "that shows as nothing". The ticket says that nobody
  logs hours in someone else's name.
- *What it did:* saved all three. In Chromium, (a) and (b) show every entry as Mona's, with two bars
  called "Mona" under the hours by person. With (a), the history says "assigned it to Mona" for both
  people. With (c), his entries and his bar have no name. Each entry is still saved under the right
  account, and the totals are right.
- Invitations take (a) and (c) too, as well as `Mona` and then U+0001. A specimen can likewise be
  called U+2800, or `Dorudon`, U+2800, `A` beside "Dorudon A".

**2. The board's search can miss a bone whose catalog number was typed with a space after it.**
- *Input:* finish WH-1 with the catalog number `CGM 12 `, as a paste or a phone's keyboard leaves it.
  Register and finish 30 more blocks as CGM 1200 to CGM 1229. Search the board for `CGM 12`, with or
  without the space.
- *Right answer:* WH-1, first. NOTES.md says that the search "shows any that has just that label or
  catalog number, and then the newest 30 others", and no screen shows the space.
- *What it did:* listed the 30 others and not WH-1, with nothing to say that there were more. A bone
  finished as `CGM 13`, with no space, came first among CGM 1300 to CGM 1329.

### For the owner to decide
I saw each of these. They follow NOTES.md, but could hurt someone.
- **A morning is still lost to a split or a join** (the open question in NOTES.md). Hala gives Karim's
  piece to Mona, who splits it, and his hours are refused. It can also happen with no reassignment:
  Mona proposes a join with a piece on his bench, and it's approved before he has logged.
- **A strike from an old screen can wipe out good hours for good.** One curator opens "Strike out
  20 h", and another lowers that entry to the right 2 h. The form still says 20 h, and strikes the 2.
  On a split piece they can't be logged again. Should a correction be refused if its entry has changed?
- **A late entry can be for any day back to 2000,** long before its author had the piece. So last
  year's date, typed by mistake, puts hours in the wrong period, and only a curator can strike them.
- **Someone who hands a piece in and is then made a researcher stays its holder.** When it was finished
  20 days later and he was restored, Karim could log for a day on which he'd been a researcher.
- **People's names can be very alike.** "AbdelRahman" is accepted beside "Abdel Rahman", though
  "DorudonA" is refused beside "Dorudon A". "Mona" with a Cyrillic o is accepted too, and so is an
  Arabic name that differs from another only by a tatweel.
- **Correcting a field record loses its old words,** and the history doesn't say who changed them.
- **There's no quota.** A researcher's script added 5,000 long notes to a piece in 9 s. Its history is
  then 10 MB at each visit, and can't be cut down.

### What I tried, and found nothing
- 4,000 random calls by four people on the built server, with four kills, against a model of my own:
  who may log, each person's recent list, totals, shared hours, portions and the hours' spreadsheets.
- Twenty late entries at once for one day, and two curators removing each other at once. Lost replies
  and a second press, across a restart and across the end of the seven days.
- A visitor and a disabled member on the spreadsheets, ids that don't exist, and formulas in cells.
- In Chromium: hours typed in English, German and Arabic; forms left open through a reassignment, a
  split, an outage, someone else's edit and a change of user; periods with Back; sorting; the join
  picker among 100 like labels; random clicks; and long names and links at 390, 768 and 1280 wide.
- A curator's board of 3,000 open pieces opened in 1.6 s, and the drawing of 834 fragments that were
  joined one at a time in 4.4 s.
