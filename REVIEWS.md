# Reviews

## 2027-01-09, of commit c448058

I read the server and the page, and drove the built program in Chromium at phone width. I tried
slow and broken networks, two people editing or settling one piece, two masters demoting each
other, a stranger, a restart after a kill, bad photos, odd names, and a check of 400 pieces in one
tray. On 480 trays, 400 random searches by both roles all agreed with a separately written matcher.
No owner's details reached an apprentice through a search, a sign-out, Back, a demotion, live
updates or printed labels. I found no way to break a proved rule, and no wrong count. The three bugs
are all in the page, and none saves anything wrong.

### Bugs, worst first

**1. A slow save closes whichever piece is open by then, and its bolt count is lost.**
- Input: a car in reassembly has "Pump" (6 bolts) and "Sump" (14), and both can go back. With 4
  seconds of latency, Kofi opens Pump, and presses "All 6 are in", "Refit with every bolt in" and
  the dialog's Close. He opens Sump and taps bolt 9, so that it says "9 of 14 in".
- Right answer: Pump is saved, and Sump stays open with its count. Pump's save has nothing to do
  with it, and he didn't close it.
- What it did: when Pump's save finished, Sump's dialog closed by itself. Opened again, it said "0
  of 14 in". It also closes if he presses Refit with no signal, and the signal then comes back.
- It also closed a half-typed Edit of another piece. On the master's round, a slow "Pass it" closed
  the next piece while he was typing why he was sending that back. There the text is quoted in a
  notice, and has to be typed again.

**2. Closed jobs doesn't find a plate that's typed with other spacing or punctuation.**
- Input: book in "GR 4521-09" and close its job. In Closed jobs, search for "GR452109", "gr4521" or
  "gr-4521-09".
- Right answer: that job. NOTES.md says "Only a plate's letters and digits count, in either case",
  and both booking in and the store's search go by that.
- What it did: it listed no job, so a car that comes back seems never to have been here. "GR
  4521-09" and "4521 09" do find it.

**3. A piece's Edit form is refused over a cover that it doesn't show.**
- Input: during a teardown, Kofi edits a piece that's under "Sump", and adds "Starter" to "Covered
  by". Before he saves, Starter is deleted on another device. He presses Save.
- Right answer: the form saves what it shows, or shows Starter so that he can remove it.
- What it did: Starter vanished from the field, which then showed only Sump. Each Save was refused
  with "A piece that you chose is no longer in this car's record", with no such piece to remove.

### Gaps for the owner to decide
README.md or NOTES.md allows each of these. I tried them, and each could hurt someone.
- **A piece can be uncovered before it's marked.** During the teardown, Kofi took "Head gasket" out
  from under "Cylinder head". The master then marked the gasket, and Kofi refitted the head while
  the gasket was still in its tray, awaiting inspection. The history shows the correction.
- **A count that's lowered early hides a lost bolt.** Kofi uncovered the gasket, lowered the head
  from 10 bolts to 9, and covered the gasket again. With 9 in, the car was ready to sign off, with
  nothing left over. Only the history shows it.
- **One piece under two names.** With the gasket awaiting inspection, Kofi recorded "Cylinder head."
  and refitted that. "Cylinder head" followed by a blank braille character (U+2800) is accepted too,
  and looks just like the real one. The real head stays in its tray, which stops the sign-off.
- **An apprentice can rename a missing piece,** if it's unmarked and covers nothing. Kofi renamed a
  missing "Pump" to "Old clip", recorded a new "Pump" and refitted it. The master is then asked to
  settle a clip. The car can't be signed off meanwhile.
- **A replaced photo or note is gone for good.** Anyone can replace either, and the history doesn't
  keep the old one. A PNG that was cut to 40 bytes was accepted, and erased a good photo.
- **Photos keep what the camera wrote in them.** A location in one was served to an apprentice.
- **A tap beside a check's form discards its answers,** without asking, and they're never stored.
- **An apprentice can't find a tray by its owner,** though the ticket's search includes owners. This
  is the open question in NOTES.md.
