# Reviews

## 2027-01-09, of commit c448058

I read the server and the page, and drove the built program in Chromium at phone width. I tried
slow and broken networks, two people editing or settling one piece, two masters demoting each
other, a stranger, a restart after a kill, bad photos, odd names, and a check of 400 pieces in one
tray. On 480 trays, 400 random searches by both roles all agreed with a separately written matcher.
No owner's details reached an apprentice through a search, a sign-out, Back, a demotion, live
updates or printed labels. I found no way to break a proved rule, and no wrong count. The three bugs
are all in the page, and none saves anything wrong.

### Bugs, worst first

**1. A slow save closes whichever piece is open by then, and its bolt count is lost.**
- Input: a car in reassembly has "Pump" (6 bolts) and "Sump" (14), and both can go back. With 4
  seconds of latency, Kofi opens Pump, and presses "All 6 are in", "Refit with every bolt in" and
  the dialog's Close. He opens Sump and taps bolt 9, so that it says "9 of 14 in".
- Right answer: Pump is saved, and Sump stays open with its count. Pump's save has nothing to do
  with it, and he didn't close it.
- What it did: when Pump's save finished, Sump's dialog closed by itself. Opened again, it said "0
  of 14 in". It also closes if he presses Refit with no signal, and the signal then comes back.
- It also closed a half-typed Edit of another piece. On the master's round, a slow "Pass it" closed
  the next piece while he was typing why he was sending that back. There the text is quoted in a
  notice, and has to be typed again.

**2. Closed jobs doesn't find a plate that's typed with other spacing or punctuation.**
- Input: book in "GR 4521-09" and close its job. In Closed jobs, search for "GR452109", "gr4521" or
  "gr-4521-09".
- Right answer: that job. NOTES.md says "Only a plate's letters and digits count, in either case",
  and both booking in and the store's search go by that.
- What it did: it listed no job, so a car that comes back seems never to have been here. "GR
  4521-09" and "4521 09" do find it.

**3. A piece's Edit form is refused over a cover that it doesn't show.**
- Input: during a teardown, Kofi edits a piece that's under "Sump", and adds "Starter" to "Covered
  by". Before he saves, Starter is deleted on another device. He presses Save.
- Right answer: the form saves what it shows, or shows Starter so that he can remove it.
- What it did: Starter vanished from the field, which then showed only Sump. Each Save was refused
  with "A piece that you chose is no longer in this car's record", with no such piece to remove.

### Gaps for the owner to decide
README.md or NOTES.md allows each of these. I tried them, and each could hurt someone.
- **A piece can be uncovered before it's marked.** During the teardown, Kofi took "Head gasket" out
  from under "Cylinder head". The master then marked the gasket, and Kofi refitted the head while
  the gasket was still in its tray, awaiting inspection. The history shows the correction.
- **A count that's lowered early hides a lost bolt.** Kofi uncovered the gasket, lowered the head
  from 10 bolts to 9, and covered the gasket again. With 9 in, the car was ready to sign off, with
  nothing left over. Only the history shows it.
- **One piece under two names.** With the gasket awaiting inspection, Kofi recorded "Cylinder head."
  and refitted that. "Cylinder head" followed by a blank braille character (U+2800) is accepted too,
  and looks just like the real one. The real head stays in its tray, which stops the sign-off.
- **An apprentice can rename a missing piece,** if it's unmarked and covers nothing. Kofi renamed a
  missing "Pump" to "Old clip", recorded a new "Pump" and refitted it. The master is then asked to
  settle a clip. The car can't be signed off meanwhile.
- **A replaced photo or note is gone for good.** Anyone can replace either, and the history doesn't
  keep the old one. A PNG that was cut to 40 bytes was accepted, and erased a good photo.
- **Photos keep what the camera wrote in them.** A location in one was served to an apprentice.
- **A tap beside a check's form discards its answers,** without asking, and they're never stored.
- **An apprentice can't find a tray by its owner,** though the ticket's search includes owners. This
  is the open question in NOTES.md.

## 2027-01-09, a second look, of commit f181c79

I drove the built program in Chromium, where the first review hadn't been. I tried long names on
small phones and on printed labels, the map of a large car, Back and reload in half-filled forms,
double taps, odd ways to type a count, and saves on a slow or lost signal, including a check that's
sent again. I also tried invitations, a changed password, restarts with another ADMIN_EMAIL, files
that pose as photos, a second person signing in over an unsent save, and a store that's left open
as trays fall due. I couldn't try out/backup, which this copy of Stet can't make. I found no way to
break a proved rule, and nothing that's saved wrong. The three bugs are all in the page.

### Bugs, worst first

**1. A long piece name hides its bolt count, on the Trays tab and on the printed label.**
- Input: record "Power steering pump with its bracket and hoses" (14 bolts) and "Rocker cover with
  breather pipe and filler cap" (12) in tray B. In tray A, record "Exhaust manifold heat shield
  bracket, left" (2) and the same with "right" (3). Open Trays on a phone 390 pixels wide, and look
  at the labels as they print, at the width of A4.
- Right answer: each name with its count, since that's what should be in the tray. A name may have
  60 characters, and these have at most 46.
- What it did: the names stayed on one line, and pushed the counts off the card, with no way to
  scroll to them. On the phone the pump had no count, and the cover's "12" was cut to part of its
  "1". On the labels only the left bracket had a count. The trays' totals were right.
- Put back, Take off and the master's round cut names off too. At 360 pixels, both brackets read
  "Exhaust manifold heat shield brack" under "Can go back now". The tray's tag is drawn over a name
  as short as "Power steering pump bracket". With a tray called "Blue bucket", it also covers part
  of "2 bolts missing" and "Master to see". A piece's own dialog does show its name and count.

**2. On a phone, the map of an ordinary car is a strip that can't be read.**
- Input: record 30 pieces with nothing covering them, or 120 in 30 stacks of four. Open Map at 390
  pixels wide, and press Zoom in until it stops.
- Right answer: a map in which a piece can be found and read. A car may have 400 pieces, and the
  code puts a whole engine at about a third of that.
- What it did: the map was 12 pixels tall for the 30, and 29 for the 120, and zooming made it no
  taller. Fully zoomed, the 30 showed only as a thin blue line. With 130 pieces under up to two
  covers each, it was 43 pixels tall, and the names were under 5 pixels high at the most.
- At any size, "Connecting rod cap 1" and "Connecting rod cap 2" are both drawn as "Connecting rod
  cap…", though numbering like pieces is what the app advises.

**3. A piece opens by itself on the master's round.**
- Input: a refitted, marked "Pump" is all that a car has on the round. The master opens it there,
  and presses "Call off the inspection". The car and the dialog both go, and he stays on the round.
  Kofi then reports a loose bolt on that car.
- Right answer: the car comes back with its loose bolt, and nothing opens.
- What it did: Pump's dialog opened over the round, with no press, and offered "Mark for
  inspection" and "Take off again". Pump had nothing to do with the bolt.

### More gaps for the owner to decide
README.md and NOTES.md allow these, or don't say. I tried each.
- **"Needs a new part" keeps a lost piece from the master.** Kofi pressed it for a thermostat, so
  his check of its tray didn't ask whether it was there. The tray still listed it, and the car
  wasn't on the round. After "The part is here" and a refit, the car was ready to sign off.
- **A disabled master's invitations still work.** Yaw invited a new master, and was then disabled.
  The link still made that account a master. Whoever removes a master has to look in People for
  his invitations, and withdraw them.
- **A car's first plate, model and job can be lost.** Kofi changed all three. The history has the
  new ones, but "booked the car in" names none, so nothing says which car the record was for.
- **A tray's check vouches for pieces that came later.** After the master checked tray 1, Kofi moved
  a sump there from a tray that had never been checked. The store showed both pieces as "Checked by
  Master".
- **A retaken photo loses to the first.** Kofi chose a second photo while his first was still being
  sent. The first was kept, and he was told to send the second again.
- **Two phone numbers make one link.** An owner's "024 412 3456 / 020 811 2233" is a single link to
  call, with all twenty digits in it.
