# Notes

## Open questions about the spec
- **May the master cover a piece that awaits inspection?** The spec only forbids apprentices. Here
  nobody may: he passes it, or takes his mark off, first. Both go in the car's history.
- **When is a piece inspected?** Here it's once the piece is back on with all its bolts, since
  that's what would be hidden. So a pass is lost if the piece comes off again.
- **What are "bolts left over"?** Here they're both the bolts that a refitted piece still lacks,
  and loose bolts that someone finds and can't place.
- **What if a bolt is lost, or was miscounted?** A new bolt counts as the old one. Only the master
  can change a count after the teardown, or else anyone could make a leftover bolt disappear.

## Rules that must always hold
One piece *covers* another if it had to come off first. A piece is *done* when it's back on with
all its bolts, and doesn't await inspection.

**Who may see and do what**
- A stranger sees nothing and changes nothing. People join only when a master invites them.
- Apprentices see every car. They book cars in, record pieces, refit them, take them off again, and
  report loose bolts.
- The master can do all that too. Only he marks and passes inspections, accounts for loose bolts,
  closes or reopens a job, and manages people.
- Only the master sees a car owner's name and phone number.

**Putting a car back together**
- A piece goes back on only after everything it covered is back in place with all its bolts.
- Nobody covers a piece that still awaits inspection.
- Whatever is under a refitted piece stays done. To change it, take the covering piece off first.
- Only the master can pass an inspection, ask for one or call one off.
- A pass stands only while the piece is on with all its bolts.
- No piece has more bolts put in than came out.
- No piece covers itself, even through others, so there's always an order that works.

**Keeping the record honest**
- Once the teardown is finished, only the master can change a bolt count, loosen the order or
  delete a piece.
- No apprentice can get round an inspection by correcting or deleting a piece.
- Only the master can clear a report of loose bolts.
- A car is signed off only when every piece is done and no bolt is left over.
- A closed job's record doesn't change until the master reopens it.
- Every change to a car is in its history, under the name of whoever made it, and the history is
  never rewritten.
- A car has one open job at a time.
