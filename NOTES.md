# Notes

## Rules that must always hold

1. Every cell belongs to exactly one stand, and every stand is connected.
2. A boundary that I drew survives a combination made without seeing it. Ground that I separated is
   only in one stand again after someone who had seen my split has drawn it as one.
3. Recorded work stays on exactly its original cells. No strike, restore or redrawing erases a
   record or moves it.
4. Tablets that have synced show the same stands under the same names, and no two stands on a map
   share a name.
5. Once my tablet has confirmed an edit, no crash or lost message loses it or makes it happen twice.
6. My edit gives me just the shapes that I drew, and leaves the other stands on my map alone,
   except that it can take the `@` off a given name. A naming draws no boundary, and changes no
   stand's cells or treated area.
7. A strike stands until someone who had seen it restores the record, however tablets sync or crash.
8. In a ledger, the stands' treated, planted and thinned figures add up to those "In all", which no
   split or combination changes.
9. A stand only bears a given name that someone gave to exactly its cells, and that name has an `@`
   just while another stand on the map has it too.

## Other rules that a user would notice

### Scripts

- Cells are connected by their sides, and not by their corners.
- The survey is a full rectangle, and the crew and the survey can't change during a run.
- A split or a record of work ignores marked cells that are outside its stand, and work is refused
  if no marked cell is inside. A mark that's off the map can't be read.
- A date is a real day of the Gregorian calendar, from 0000-01-01 to 9999-12-31. It can be in the
  future, and has no effect on the order of `show`'s lines.
- A strike or a restore names its record just as it was confirmed. Any other word, such as `ann01`
  or `Ridge`, is refused when its line is reached, as an unknown stand is.
- A refused edit stops the script. A line that can't be read stops it before anything is played.
- `improvise` makes no marked work, dates, strikes or namings.
- The speed that README.md gives is enough.

### Combinations that compete

- Where a combination meets a boundary that it didn't see, the two sides stay in different stands,
  even if they could be joined the long way round, and the rest of the combination still happens.
- Borders are joined one at a time, the longest first, each between two patches that lie under
  different drawings. So ground that borders both sides of a boundary joins the side with the
  longest single border, and can follow one of 3 cells and leave two of 2. Of borders that are
  equally long, the first on the map is joined first. That goes by the first two cells that face
  each other across it, reading along each row in turn.
- Combinations that overlap add up: A+B and B+C, made apart, give one stand. But if a forester's
  split separated A from C, only one of the two happens, and the report says so. If they share
  several stands, each stand goes its own way, so it may be that neither happens in full. The lines
  of the first survey aren't protected in this way.

### Names

- If several drawings have just the same ground as a stand that has no given name, it takes the name
  of the last in the history that all tablets agree on. So a sync can rename a stand that hasn't
  changed.
- A name without `@` that's made of entries' names always means the same ground. One with `@` can
  mean other ground on a tablet that holds other entries. A stand only answers to its name as it's
  shown, so `ann1+bo1` doesn't choose `ann1+bo1@a1`, and `Oak@a1` is unknown once its `@` has gone.
- Any name that no other stand on the forester's map has can be given, even one from the survey or
  one that was given before. If a surveyed `B` then comes back beside a given `B@a1`, plain `B`
  chooses the surveyed stand. If only given names clash, the refusal of the plain name lists their
  stands in the map's order.

### Reports

- A stand's ancestors are all the shapes that any of its cells has been in, including those of
  combinations that fell short. A piece doesn't descend from a stand whose ground it doesn't have.
- The report's last lines name each combination that a stand's border runs through, unless someone
  who saw the combination has redrawn that ground. For each two of its stands that face each other,
  they name a split that keeps those apart, though there may be others.

### Faults

- Messages still in flight when a sync ends can arrive in a later sync that has both their tablets.
- A crash can tear the write that's under way, but flash never loses an earlier one. Nothing is kept
  between runs.
