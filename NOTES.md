# Notes

## Open questions
None.

## Rules that must always hold
One piece *covers* another if it had to come off first. A piece is *marked* if the master has asked
to inspect it. It's *done* when it's back on with all its bolts, and doesn't await inspection.

**Who may see and do what**
- A stranger sees nothing and changes nothing.
- People join only by a master's invitation, and only while whoever last sent it has stayed a master.
  Disabling or demoting him withdraws his waiting invitations in the same change, and restoring him
  brings none back. People who have joined stay. Neither a new link from "Forgot your password?" nor
  a change to the guest's role changes the sender. README.md covers those with no known sender.
- Apprentices see every car. They book cars in, record pieces, refit them, take them off again,
  report loose bolts, say where trays are kept and check them.
- The master can do all that too. Only he asks for, passes or calls off an inspection, clears a
  report of loose bolts, closes or reopens a job, and manages people and their names.
- Only the master sees or searches by a car owner's name and phone number, or can tell that they've
  been noted or changed.

**Putting a car back together**
- A piece goes back on only after everything it covered is back in place with all its bolts.
- Nobody covers a piece that still awaits inspection, not even the master. He passes it, or takes his
  mark off, first.
- Whatever is under a refitted piece stays done. To change it or mark it, take the covering piece off
  first.
- A piece is inspected once it's on with all its bolts, and its pass stands only while it stays so.
- No piece has more bolts put in than came out.
- No piece covers itself, even through others, so there's always an order that works.
- A car is signed off only when every piece is done, no bolt is left over and nothing is missing.

**Keeping the record honest**
- After the teardown, only the master changes a bolt count. During it, an apprentice may raise any,
  and lower that of a piece that isn't marked and covers nothing. A check never changes one.
- No apprentice can get round an inspection by correcting or deleting a piece. He renames one only if
  it isn't marked and covers nothing. He deletes such a piece, or takes it out from under another,
  only during the teardown. Anyone can add to what covers a piece.
- What a check finds missing stays so until the master settles it, even if a later check finds it, or
  its piece is moved, taken off, sent back or given a new part. Until then it isn't recorded as put
  back, and nobody deletes its piece or changes that piece's bolt count.
- No change gives a piece the name of another piece of the same job.
- A check is saved whole or not at all.
- A closed job's record, with its owner and photos, doesn't change until the master reopens it.
- Closing a job and reopening it neither finishes its teardown nor undoes a finished one.
- Every change to a car is in its history, under the name of whoever made it, and the history is
  never rewritten.
- A car has one open job at a time.

**On the screen and on paper**
- A search of the store changes no record. It lists no tray that the whole store leaves out, and none
  twice.
- A late save never closes or clears anything that was opened after it was pressed.
- No list or label hides a piece's name or bolt count. From 360 pixels wide, and on A4, each name,
  count, badge and tray tag shows whole, with none over another and no sideways scrolling.

## Other rules
These are the ones that neither SPEC.md nor README.md gives.

**Names and plates**
- Names of trays, pieces and places ignore case, extra spaces and invisible marks. Trays belong to
  one car. A piece's name is shown as typed.
- A piece's name that's taken is refused at the name, with the other piece's tray and a suggestion to
  number pieces that are alike.
- Only a plate's letters and digits count, in either case. A plate with neither is refused when it's
  entered.

**Jobs and pieces**
- If someone else has just changed the car, whoever finishes its teardown is told so, and has to
  press again. More pieces can still be recorded afterward.
- A form isn't saved while a cover's name is typed in it but not chosen from the list.
- A piece can't be deleted while others are recorded under it.
- A piece can go on with some of its bolts. The bolts that are left over are those that a refitted
  piece lacks and that aren't missing, and any that are reported loose. A new bolt counts as the old
  one.
- Anyone can say that a piece needs a new part, and that the part is here.
- A piece that the master sends back returns to its tray, with his reason, and stays marked.
- A piece has one photo. An upload is refused if another photo of that piece arrives first.
- The history's lines about an owner say what was changed, and not to what.
- The master can close a job unfinished.
- A bolt that's found after a job is closed is reported once the master reopens it. The closed job's
  screen tells an apprentice to take the bolt to the master, and tells the master to reopen the job.
- Closed jobs lists a job if each word that's typed is in its plate, vehicle, job or closing date. It
  also lists one if the letters and digits of all that's typed, in either case, are together within
  those of its plate. Text with neither matches no plate in that way.
- A car has at most 400 pieces and 50 open reports of loose bolts. A piece has at most 99 bolts.

**The map**
- From 360 pixels wide, any piece can be brought into view, read whole in type of at least 12
  pixels, and pressed. The map's window is at least 300 pixels tall, and at most 80% of a screen
  that has room for more.
- It opens at a size that can be read, at the first piece in the order that isn't done. It scrolls
  both ways, and its buttons zoom. On paper it's whole, at up to the page's width.

**Saves that finish late**
- A late save goes through and gives its usual notice. It closes only the dialog that it was pressed
  in, if that has stayed open and no other form is open in it. If a check's form has been closed,
  the word about extra bolts comes as a notice that stays until it's dismissed.
- An open form stays, with what's typed, even if a change leaves it nothing to do, as when its piece
  has passed or its job is closed. Sending it is then refused. On the round, an open piece stays
  open even if its car leaves the round.
- A dialog does go if what it's about is no longer recorded, such as a deleted piece. So does the
  bolt counter of a piece that can't take bolts any more.
- A count on the screen starts again if its piece's bolts change, unless that's by a save which was
  pressed on the same page before the counter was opened.

**Trays and the store**
- A tray's place has up to 40 characters, and a blank clears it. It shows on the Trays tab, in the
  trays to fetch and with an opened piece.
- A tray with no piece recorded in it forgets its place and its last check. A piece that's back on
  is still recorded in its tray.
- The store lists each tray of an open job that has a piece which isn't on with all its bolts.
- Its places are in alphabetical order, with no place last. Under each, the oldest job comes first,
  and the heading is spelled as its first tray has it.
- A tray is due from seven days after its last check, or after its car was booked in if it has had
  none. A day is 24 hours, by the server's clock.
- The store's search looks at a car's plate and vehicle, a tray's place, and the name of each of its
  pieces that isn't on with all its bolts, even a missing one. The master's also looks at the owner's
  name and phone number. It looks at nothing else, such as a tray's name or the job.
- What's typed is looked for whole, anywhere within one of those. A phone number is compared as a
  plate is, and a search with no letter or digit matches neither. The rest are compared as names are.
- If a search lists no tray, the screen says "No tray matches" and offers to clear it, which leaves
  "Only trays that are due" as it is.
- A search stays through a check, and its list follows other people's changes. It may be an owner's
  name, so it's kept out of the address and off the device, and a reload clears it.

**Checks, and what's missing**
- A tray can be checked during the teardown or after it. The checker counts from 0 to 99 bolts for
  each piece that isn't on with all its bolts. He says whether the piece is there, unless it's on the
  car or needs a new part. Every answer starts blank and is needed, and the form doesn't show the
  counts that it expects.
- A count is compared with the piece's bolts that aren't in. A shortfall is missing, and so is a
  piece that isn't there. A later check can add to that, but never counts it twice.
- A check's extra bolts become one report of loose bolts, and he's told to take them to the master.
  They make up for no other piece's shortfall. The check is refused if there are over 99 of them, or
  if the car has 50 open reports.
- A check is refused if, since its form was opened, a piece has joined or left the tray, or one of
  its pieces has had a change to its bolt count, its bolts in, its being on, its need of a new part
  or what's missing of it. That holds even if the change was undone. Nothing else spoils it, so if
  two people count the same extra bolts, there are two reports for the master to clear.
- A check is one line of the car's history, with each piece's figures. A piece's own history has its
  settlements, and not its tray's checks.
- What's missing is left out of a tray's contents and the trays to fetch. It shows on the car's
  screen, its card and the master's round. Where it's one figure, each missing piece and each missing
  bolt counts as one. The round's badge counts a piece once.
- The master settles the piece, any number of its missing bolts, or both, and says why. They then
  count as in the tray. It's refused if it settles nothing, or if what's missing of that piece has
  changed since he looked.
