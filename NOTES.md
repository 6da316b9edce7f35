# Notes

## Open questions
None.

## Rules that must always hold
One piece *covers* another if it had to come off first. A piece is *done* when it's back on with
all its bolts, and doesn't await inspection.

**Who may see and do what**
- A stranger sees nothing and changes nothing. People join only when a master invites them.
- Nobody joins by an invitation whose known sender has since been disabled or demoted.
- Apprentices see every car. They book cars in, record pieces, refit them, take them off again,
  report loose bolts, say where trays are kept and check them.
- The master can do all that too. Only he marks and passes inspections, accounts for loose bolts,
  settles what's missing, closes or reopens a job, and manages people.
- Only the master sees a car owner's name and phone number, or that they've been noted or changed.

**Putting a car back together**
- A piece goes back on only after everything it covered is back in place with all its bolts.
- Nobody covers a piece that still awaits inspection, not even the master. He passes it, or takes his
  mark off, first.
- Whatever is under a refitted piece stays done. To change it, take the covering piece off first.
- Only the master can pass an inspection, ask for one or call one off.
- A piece is inspected once it's on with all its bolts, and its pass stands only while it stays so.
- No piece has more bolts put in than came out.
- Nothing that's missing is recorded as put back, so no car is signed off while anything is
  missing.
- No piece covers itself, even through others, so there's always an order that works.

**Keeping the record honest**
- Once the teardown is finished, only the master can change a bolt count, loosen the order or
  delete a piece.
- No apprentice lowers the bolt count of a piece that's marked or covers another.
- No apprentice can get round an inspection by correcting or deleting a piece.
- No change gives a piece the name of another piece of the same job.
- Only the master can clear a report of loose bolts.
- Only the master lessens what's missing.
- Nobody deletes a piece or changes its bolt count while anything of it is missing.
- A check is saved whole or not at all, and changes no piece's bolt count.
- A car is signed off only when every piece is done and no bolt is left over.
- A closed job's record, with its owner and photos, doesn't change until the master reopens it.
- Closing a job and reopening it neither finishes its teardown nor undoes a finished one.
- Every change to a car is in its history, under the name of whoever made it, and the history is
  never rewritten.
- A car has one open job at a time.

**Searching the store**
- A search changes no record.
- A search lists no tray that the whole store leaves out, and none twice.

**On the screen and on paper**
- A late save never closes or clears anything that was opened after it was pressed.
- No list or label hides a piece's name or bolt count. From 360 pixels wide, and on A4, each name,
  count, badge and tray tag shows whole, with none over another and no sideways scrolling.

## Other rules
- Nothing is refitted until someone finishes the teardown, which needs at least one piece and can't
  be undone. More pieces can still be recorded afterward. If someone else has just changed the car,
  the finisher is told so, and has to press again.
- During the teardown, an apprentice may delete a piece or take it out from under another, unless
  it's marked or something is recorded under it. Anyone can add to what covers a piece.
- During the teardown, anyone may raise a bolt count, or lower that of a piece that isn't marked and
  has nothing recorded under it.
- Only the master renames a piece that's marked or has something recorded under it.
- Pieces' names are compared as trays' names are, and shown as typed. One that's taken is refused at
  the name, with the other piece's tray and a suggestion to number pieces that are alike.
- Pieces that were already saved with one name keep it, and can be worked on and corrected.
- A form isn't saved while a cover's name is typed in it but not chosen from the list.
- A half-filled piece form needn't survive a reload, a move to another tab or the teardown's end.
- A piece can't be deleted while it's on the car or others are recorded under it.
- A piece can go on with some of its bolts. Its count only goes up, so to lower it, take it off.
- The bolts that are left over are those that a refitted piece lacks and that aren't missing, and
  any that are reported loose. A new bolt counts as the old one.
- A piece that needs a new part can't be refitted until someone says that the part is here.
- A piece that the master sends back returns to its tray, with his reason, and stays marked.
- A piece that's already covered can't be marked until what covers it comes off.
- If the master changes a passed piece's bolt count, it has to be passed again.
- Where there's a choice, the order puts back first what came off last.
- Trays belong to one car, and their names ignore case, extra spaces and invisible marks.
- Only a plate's letters and digits count, in either case. A plate with neither is refused when it's
  entered. One that's already saved stays, and all such plates count as one.
- A job with no pieces can't be signed off, and no screen calls it ready. Any that's already signed
  off stays so.
- The master can close a job unfinished. A job reopens at the stage at which it was last closed. One
  that was closed before the app recorded that stage reopens at reassembly.
- Closed jobs lists a job if each word that's typed is in its plate, vehicle, job or closing date. It
  also lists one if the letters and digits of all that's typed, in either case, are together within
  those of its plate. Text with neither matches no plate in that way.
- An apprentice's search never looks at an owner.
- A bolt that's found after a job is closed is reported once the master reopens it. The closed job's
  screen tells an apprentice to take the bolt to the master, and tells the master to reopen the job.
- A piece has one photo, which anyone can replace while the job is open. An upload is refused if
  another photo of that piece arrives first.
- Photos have no quota, and keep whatever the camera wrote in them, such as where they were taken.
- Only the master sees the history's lines about a car's owner. They say what was changed, and not to
  what.
- Only the master changes people's names, and the history shows the current name.
- An invitation belongs to whoever last sent it. A link that someone asks for again by "Forgot your
  password?", or a change to their role, doesn't change that.
- Disabling a master, or making him an apprentice, withdraws his invitations that haven't been
  accepted, in the same change. People who have joined stay, and restoring him brings none back.
- A car has at most 400 pieces and 50 open reports of loose bolts. A piece has at most 99 bolts.

**The map**
- From 360 pixels wide, any piece can be brought into view, read whole in type of at least 12
  pixels, and pressed. The map's window is at least 300 pixels tall, and at most 80% of a screen
  that has room for more.
- It opens at a size that can be read, at the first piece in the order that isn't done. It scrolls
  both ways, and its buttons zoom. On paper it's whole, at up to the page's width.

**Saves that finish late**
- A late save goes through and gives its usual notice. It closes only the dialog that it was pressed
  in, if that has stayed open and no other form is open in it. If a check's form has been closed,
  the word about extra bolts comes as a notice that stays until it's dismissed.
- An open form stays, with what's typed, even if a change leaves it nothing to do, as when its piece
  has passed or its job is closed. Sending it is then refused. On the round, an open piece stays
  open even if its car leaves the round.
- A dialog does go if what it's about is no longer recorded, such as a deleted piece. So does the
  bolt counter of a piece that can't take bolts any more.
- A count on the screen starts again if its piece's bolts change, unless that's by a save which was
  pressed on the same page before the counter was opened.

**Trays and the store**
- Anyone sets, changes or clears an open job's tray's place, in up to 40 characters. A blank clears
  it. It shows on the Trays tab, in the trays to fetch and with an opened piece.
- A tray with no piece recorded in it forgets its place and its last check. A piece that's back on
  is still recorded in its tray.
- The store lists each tray of an open job that has a piece which isn't on with all its bolts.
- Its places are in alphabetical order, with no place last, and are compared as trays' names are.
  Under each, the oldest job comes first, and the heading is spelled as its first tray has it.
- A tray is due from seven days after its last check, or after its car was booked in if it has had
  none. A day is 24 hours, by the server's clock.
- The store's search looks at a car's plate and vehicle, a tray's place, and the name of each of its
  pieces that isn't on with all its bolts, even a missing one. The master's also looks at the owner's
  name and phone number. It looks at nothing else, such as a tray's name or the job.
- What's typed is looked for whole, anywhere within one of those. For a plate or a phone number only
  letters and digits count, in either case, and a search with neither matches none. The rest are
  compared as trays' names are. A search that looks blank lists every tray.
- Found trays keep their headings, order and rows, and a heading with none is left out. With "Only
  trays that are due" on, a tray has to be both due and found. If a search lists none, the screen
  says "No tray matches" and offers to clear it, which leaves that switch as it is.
- A search stays through a check, and its list follows other people's changes. It may be an owner's
  name, so it's kept out of the address and off the device, and needn't survive a reload.

**Checks**
- Anyone checks a tray of an open job, at either stage. He counts from 0 to 99 bolts for each piece
  that isn't on with all its bolts. He says whether the piece is there, unless it's on the car or
  needs a new part. Every answer starts blank and is needed, and the form doesn't show the counts
  that it expects.
- A count is compared with the piece's bolts that aren't in. A shortfall is missing, and so is a
  piece that isn't there. A later check can add to that, but never lessens it or counts it twice,
  even if it finds what was missing.
- A check's extra bolts become one report of loose bolts, and he's told to take them to the master.
  They make up for no other piece's shortfall. The check is refused if there are over 99 of them, or
  if the car has 50 open reports.
- A check is refused if, since its form was opened, a piece has joined or left the tray, or one of
  its pieces has had a change to its bolt count, its bolts in, its being on, its need of a new part
  or what's missing of it. That holds even if the change was undone. A new name, note, cover, photo,
  inspection or place doesn't matter.
- Another person's check of the same tray spoils an open form only if it added to what's missing.
  So if two people count the same extra bolts, there are two reports for the master to clear.
- A check is one line of the car's history, with each piece's figures. A piece's own history has its
  settlements, and not its tray's checks.

**What's missing**
- A missing piece can't be refitted, and isn't shown as able to go back. A piece with missing bolts
  goes on with its other bolts only.
- A tray's contents, and the trays to fetch, leave out whatever is missing.
- What's missing stays with its piece when that's moved, taken off, sent back or given a new part.
- It shows on the car's screen, its card and the master's round. Where it's one figure, each missing
  piece and each missing bolt counts as one. The round's badge counts a piece once.
- The master settles the piece, any number of its missing bolts, or both, and says why. They then
  count as in the tray. It's refused if it settles nothing, or if what's missing of that piece has
  changed since he looked.
