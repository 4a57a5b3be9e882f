# Reviews

## 2027-01-07, at 805b469

One bug, of speed. I found no wrong map, name or figure, no lost entry and no panic.

### Bug: eight edits on 90,300 cells take four minutes

Ann cuts a stand into 300 columns and combines them again. She cuts it into 300 rows, and combines
those into two halves. After a sync she combines the halves, while bo combines one of them with the
stand next door. This prints the script:

```python
n = 300
def col(x): return (col(x // 26 - 1) if x >= 26 else "") + chr(97 + x % 26)
print("tablets ann bo")
for _ in range(n): print("row " + "A " * n + "B")
print("ann: split A", *[f"{col(i)}1:{col(i)}{n}" for i in range(0, n, 2)])
print("ann: combine", *[f"ann1{col(i)}" for i in range(n)])
print("ann: split ann2", *[f"a{i}:{col(n - 1)}{i}" for i in range(1, n, 2)])
print("ann: combine", *[f"ann3{col(i)}" for i in range(n // 2)])
print("ann: combine", *[f"ann3{col(i)}" for i in range(n // 2, n)])
print("sync\nann: combine ann4 ann5\nbo: combine ann5 B\nsync\nann: ledger")
```

**The right answer** is the ledger within a few seconds. README.md says that "a few edits on a
million cells take a few seconds, even if they cut out thousands of pieces". Its slow cases need a
million stands, or 10,000 pieces in one combination. Here no edit has over 300 pieces, and the two
competing combinations have two stands each.

**The program** printed the right ledger after 250 seconds. Without bo's edit it takes 0.2 seconds.

- With 200 strips each way on 1,000 by 1,000 cells, it took 139 seconds, or 2.5 without bo's edit.
- The wait comes again with each later edit. With `n = 100` the script takes 1.2 seconds, and with
  20 plantings after the last sync it takes 24.

### For the owner to decide

NOTES.md describes each of these, and the program does as it says. They could still hurt a forester.

1. **A sync can move a name to other ground without a word.** On `row A B`, play
   `ann: name A Oak`, `bo: name B Oak`, `sync`, `ann: plant Oak`. Ann's planting is recorded on B,
   which she never called Oak, and is confirmed as `ann planted Oak (1 cell)`. Only a map or a
   ledger would tell her. If both had planted Oak before the sync, the ledger lists both as
   "planted Oak". Should a sync report the clash, or should both stands get an `@`?
2. **A combination can fall short with no note, once its author has trimmed it.** On `row A A B B`,
   play `ann: split A a1`, `bo: combine A B`, `bo: split bo1 d1`, `sync`, `bo: show`. Bo's stand
   bo2a is now two stands. Without his split, the report's last line would say why.
3. **Undoing a combination doesn't bring a name back.** On
   `row A B`, play `ann: name A Oak`, `bo: combine A B`, `sync`, `ann: split bo1 a1`. Oak vanishes
   at the sync, and when ann cuts the same ground out again it's ann2a. This follows the ticket.
4. **Two combinations can conflict over a boundary that both foresters had seen.** On `row A A A`,
   play `ann: split A b1`, `sync`, `ann: combine ann1a ann1b`, `bo: combine ann1b ann1c`, `sync`.
   Bo's combination is undone, and `show` says so. On `row A B C`, the same two combinations both
   happen. The spec only protects a boundary from a combination made without seeing it.

### What I tried

- 4,245 random seasons of 45 steps through the built program, with every radio fault and crashes
  during edits, against a checker written for this review. It covered boundaries, connected stands,
  needless borders, clashing names, strikes, treated areas, `show`'s rows of work and namings,
  ledger totals, agreement after a sync, and edits leaving other stands alone. All passed.
- Odd dates, periods, cells, names and counts, a tablet called `for`, CRLF, control characters and
  bad UTF-8. An empty script, a folder, a link, a script given twice, the program's output piped
  back in, and a full disk. Each was played properly or refused with a message.
- Seasons of 2,000 steps on 10,000 cells took 15 to 26 seconds with 2 to 20 tablets, against
  README.md's ten. 100 tablets, and 5,000 entries under `repeat 99`, took under ten seconds each.
  1,000 plantings of 90,000 cells and a faulty sync took 28 seconds and 3.8 GB.
