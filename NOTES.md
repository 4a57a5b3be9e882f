# Notes

## Open questions about the spec

None.

## Rules that must always hold

1. Every cell belongs to exactly one stand, and every stand is connected.
2. A boundary that I drew survives a combination made without seeing it. Ground that I separated is
   only in one stand again after someone who had seen my split has drawn it as one.
3. Recorded work stays on exactly its original cells, however the stands change afterward.
4. Tablets that have synced show the same stands under the same names, and no two stands on a map
   share a name.
5. Once my tablet has confirmed an edit, no crash or lost message loses it or makes it happen twice.
6. My edit gives me just the shapes that I drew, and leaves the other stands on my map alone,
   except that it can take the `@` off a given name.
7. A strike stands until someone who had seen it restores the record, however tablets sync or crash.
8. No strike, restore or redrawing erases a record or moves it off its cells.
9. In a ledger, the stands' treated, planted and thinned figures add up to those "In all", which no
   split or combination changes.
10. A stand only bears a given name that someone gave to exactly its cells.
11. A naming draws no boundary, and changes no stand's cells or treated area.
12. A given name has an `@` just while another stand on that map has the name too.

## Other rules that a user would notice

- Cells are connected by their sides, and not by their corners.
- The survey is a full rectangle, and the crew and the survey can't change during a run.
- Areas are counted in cells.
- The whole map is worked out again after every entry, and the speed that README.md gives is enough.
- A split or a record of work ignores marked cells that are outside its stand. A mark that's off the
  map can't be read.
- Work covers the marked cells of a stand as the forester sees it, or all of it if there are no
  marks. It's refused if no marked cell is inside. A cell that's treated twice counts once.
- A date is a real day of the Gregorian calendar, from 0000-01-01 to 9999-12-31. It can be in the
  future, and has no effect on the order of `show`'s lines.
- A restore lifts every strike of its record that its author had seen, and no other. A record is
  struck while any strike of it is unlifted. It then gives no treated area and no mark, and is in no
  ledger, but `show` still lists it.
- A strike or a restore names its record just as it was confirmed. Any other word, such as `ann01`
  or `Ridge`, is refused when its line is reached, as an unknown stand is.
- A ledger counts the period's unstruck records by the stands on the map now. Undated records are
  only counted when there's no period.
- A script without marked work, dates, strikes, ledgers or namings prints what it did before there
  were any, for every seed. So `improvise` makes none of them.
- A stand's ancestors are all the shapes that any of its cells has been in, including those of
  combinations that fell short. A piece doesn't descend from a stand whose ground it doesn't have.
- Where a combination meets a boundary that it didn't see, the two sides stay in different stands,
  even if they could be joined the long way round, and the rest of the combination still happens.
  Ground that borders both sides joins the one that it shares the longer border with.
- Borders aren't added up. They're joined one at a time, the longest first, each between two patches
  that lie under different drawings. So ground can follow one border of 3 cells and leave two of 2.
- Combinations that overlap add up: A+B and B+C, made apart, give one stand. But if a forester's
  split separated A from C, only one of the two happens, and the report says so. If they share
  several stands, each stand goes its own way, so it may be that neither happens in full. The lines
  of the first survey aren't protected in this way.
- If borders are equally long, the one that comes first on the map is joined first. That goes by the
  first two cells that face each other across it, reading along each row in turn.
- The report's last lines name each combination that a stand's border runs through, unless someone
  who saw the combination has redrawn that ground. For each two of its stands that face each other,
  they name a split that keeps those apart, though there may be others.
- If several drawings have just the same ground as a stand that has no given name, it takes the name
  of the last in the history that all tablets agree on. So a sync can rename a stand that hasn't
  changed.
- A given name goes with the ground. A naming counts until someone who had seen it draws exactly its
  cells as one shape, and a stand goes by the last naming of exactly its cells that still counts.
- A naming is refused while another stand on the forester's map has that name, with or without `@`.
  Any other name is free, even one from the survey or one that was given before.
- While several stands have one given name, each adds its first cell, as in `Oak@a1`. An edit that
  asks for plain `Oak` is refused, with a list of them in the map's order. Once the `@` has gone,
  `Oak@a1` is an unknown stand.
- A surveyed stand that has no given name keeps its survey name, even if another stand was given it.
  The other has the `@`, and the bare name chooses the surveyed stand.
- A name without `@` that's made of entries' names always means the same ground. One with `@` can
  mean other ground on a tablet that holds other entries, and so can any name that has been given.
- A refused edit stops the script. A line that can't be read stops it before anything is played.
- Messages still in flight when a sync ends can arrive in a later sync that has both their tablets.
- A crash can tear the write that's under way, but flash never loses an earlier one. Nothing is kept
  between runs.
