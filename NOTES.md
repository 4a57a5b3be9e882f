# Notes

## Open questions about the spec

- **What is left of a combination that meets a boundary it didn't see?** The spec only says that the
  boundary survives. Here the two sides stay in different stands, even where they could be joined the
  long way round, and the rest of the combination still happens. Ground that borders both sides joins
  the one that it shares the longer border with.
- **Should borders be added up?** Here they're joined one at a time, the longest first, each between
  two patches that lie under different drawings. So where several drawings overlap, ground can follow
  one border of 3 cells and leave two of 2 (src/merge.tests has such a map). Moving it afterward
  could let an edit change stands that it didn't touch, against rule 6.
- **Do two combinations that overlap add up?** Here A+B and B+C, made apart, give one stand. But if
  a forester's split separated A from C, nobody has chosen to undo that, so only one of the two
  happens, and the report says so. If they share several stands, each stand goes its own way, so it
  may be that neither happens in full. The lines of the first survey aren't protected in this way.
  The alternative is to join them all, since both foresters had seen the split.
- **How large are an estate and its history?** The spec doesn't say. Here the whole map is worked out
  again after every entry, even a planting, and README.md has the times. A tablet that keeps years of
  entries on a large estate would need to update only the ground that changed.
- **How large is a cell?** The spec doesn't say, so areas are counted in cells.

## Rules that must always hold

1. Every cell belongs to exactly one stand, and every stand is connected.
2. A boundary that I drew survives a combination made without seeing it. Ground that I separated is
   only in one stand again after someone who had seen my split has drawn it as one.
3. Recorded work stays on exactly its original cells, however the stands change afterward.
4. Tablets that have synced show the same stands under the same names, and no two stands on a map
   share a name.
5. Once my tablet has confirmed an edit, no crash or lost message loses it or makes it happen twice.
6. My edit gives me just the shapes that I drew, and leaves the other stands on my map alone.

## Other rules that a user would notice

- Cells are connected by their sides, and not by their corners.
- The survey is a full rectangle, and the crew and the survey can't change during a run.
- A split ignores marked cells that are outside its stand.
- Work covers a whole stand as the forester sees it. A cell that's treated twice counts once.
- A stand's ancestors are all the shapes that any of its cells has been in, including those of
  combinations that fell short. A piece doesn't descend from a stand whose ground it doesn't have.
- If borders are equally long, the one that comes first on the map is joined first. That goes by the
  first two cells that face each other across it, reading along each row in turn.
- The report's last lines name each combination that a stand's border runs through, unless someone
  who saw the combination has redrawn that ground. For each two of its stands that face each other,
  they name a split that keeps those apart, though there may be others.
- If several drawings have just the same ground as a stand, it takes the name of the last in the
  history that all tablets agree on. So a sync can rename a stand that hasn't changed.
- A name without `@` always means the same ground. One with `@` can mean other ground on a tablet
  that holds other entries.
- A refused edit stops the script. A line that can't be read stops it before anything is played.
- Messages still in flight when a sync ends can arrive in a later sync that has both their tablets.
- A crash can tear the write that's under way, but flash never loses an earlier one. Nothing is kept
  between runs.
