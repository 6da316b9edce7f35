# Notes

## Rules that must always hold
One piece *covers* another if it had to come off first. A piece is *done* when it's back on with
all its bolts, and doesn't await inspection.

**Who may see and do what**
- A stranger sees nothing and changes nothing. People join only when a master invites them.
- Apprentices see every car. They book cars in, record pieces, refit them, take them off again, and
  report loose bolts.
- The master can do all that too. Only he marks and passes inspections, accounts for loose bolts,
  closes or reopens a job, and manages people.
- Only the master sees a car owner's name and phone number, or that they've been noted or changed.

**Putting a car back together**
- A piece goes back on only after everything it covered is back in place with all its bolts.
- Nobody covers a piece that still awaits inspection, not even the master. He passes it, or takes his
  mark off, first.
- Whatever is under a refitted piece stays done. To change it, take the covering piece off first.
- Only the master can pass an inspection, ask for one or call one off.
- A piece is inspected once it's on with all its bolts, and its pass stands only while it stays so.
- No piece has more bolts put in than came out.
- No piece covers itself, even through others, so there's always an order that works.

**Keeping the record honest**
- Once the teardown is finished, only the master can change a bolt count, loosen the order or
  delete a piece.
- No apprentice lowers the bolt count of a piece that's marked or covers another.
- No apprentice can get round an inspection by correcting or deleting a piece.
- No change gives a piece the name of another piece of the same job.
- Only the master can clear a report of loose bolts.
- A car is signed off only when every piece is done and no bolt is left over.
- A closed job's record, with its owner and photos, doesn't change until the master reopens it.
- Closing a job and reopening it neither finishes its teardown nor undoes a finished one.
- Every change to a car is in its history, under the name of whoever made it, and the history is
  never rewritten.
- A car has one open job at a time.

## Other rules
- Nothing is refitted until someone finishes the teardown, which needs at least one piece and can't
  be undone. More pieces can still be recorded afterward. If someone else has just changed the car,
  the finisher is told so, and has to press again.
- During the teardown, an apprentice may delete a piece or take it out from under another, unless
  it's marked or something is recorded under it. Anyone can add to what covers a piece.
- During the teardown, anyone may raise a bolt count, or lower that of a piece that isn't marked and
  has nothing recorded under it.
- Only the master renames a piece that's marked or has something recorded under it.
- Pieces' names are compared as trays' names are, and shown as typed. One that's taken is refused at
  the name, with the other piece's tray and a suggestion to number pieces that are alike.
- Pieces that were already saved with one name keep it, and can be worked on and corrected.
- A form isn't saved while a cover's name is typed in it but not chosen from the list.
- A half-filled piece form needn't survive a reload, a move to another tab or the teardown's end.
- A piece can't be deleted while it's on the car or others are recorded under it.
- A piece can go on with some of its bolts. Its count only goes up, so to lower it, take it off.
- The bolts that are left over are those that a refitted piece lacks, and any that are reported
  loose. A new bolt counts as the old one.
- A piece that needs a new part can't be refitted until someone says that the part is here.
- A piece that the master sends back returns to its tray, with his reason, and stays marked.
- A piece that's already covered can't be marked until what covers it comes off.
- If the master changes a passed piece's bolt count, it has to be passed again.
- Where there's a choice, the order puts back first what came off last.
- Trays belong to one car, and their names ignore case, extra spaces and invisible marks.
- Only a plate's letters and digits count, in either case. A plate with neither is refused when it's
  entered. One that's already saved stays, and all such plates count as one.
- A job with no pieces can't be signed off, and no screen calls it ready. Any that's already signed
  off stays so.
- The master can close a job unfinished. A job reopens at the stage at which it was last closed. One
  that was closed before the app recorded that stage reopens at reassembly.
- A bolt that's found after a job is closed is reported once the master reopens it. The closed job's
  screen tells an apprentice to take the bolt to the master, and tells the master to reopen the job.
- A piece has one photo, which anyone can replace while the job is open. An upload is refused if
  another photo of that piece arrives first.
- Photos have no quota, and keep whatever the camera wrote in them, such as where they were taken.
- Only the master sees the history's lines about a car's owner. They say what was changed, and not to
  what.
- Only the master changes people's names, and the history shows the current name.
- A car has at most 400 pieces and 50 open reports of loose bolts. A piece has at most 99 bolts.
