# Notes

## Open questions about the spec

- **What is left of a combination that meets a boundary it didn't see?** The spec only says that the
  boundary survives. Here the two sides stay in different stands, even where they could be joined the
  long way round, and the rest of the combination still happens. Ground that borders both sides joins
  the one that it shares the longer border with.
- **Do two combinations that overlap add up?** Here A+B and B+C, made apart, give one stand. But if
  a forester's split separated A from C, nobody has chosen to undo that, so only one of the two
  happens, and the report says so. The lines of the first survey aren't protected in this way.
- **How large is a cell?** The spec doesn't say, so areas are counted in cells.

## Rules that must always hold

1. Every cell belongs to exactly one stand, and every stand is connected.
2. A boundary that I drew survives a combination made without seeing it. Ground that I separated is
   only in one stand again after someone who had seen my split has drawn it as one.
3. Recorded work stays on exactly its original cells, however the stands change afterward.
4. Tablets that have synced show the same stands under the same names, and no two stands on a map
   share a name.
5. Once my tablet has confirmed an edit, no crash or lost message loses it or makes it happen twice.
6. My edit gives me just the shapes that I drew, and leaves the other stands on my map alone.
