# Reviews

## 2027-01-07, at bde7d5d

A second look at the same code. One bug, of speed, which may be the one in the review below, reached
with a small map and plain edits. I found no wrong map, name or figure, no lost entry and no panic.

### Bug: 399 plain edits on 10,100 cells take ten minutes

Ann makes one straight cut through a stand and combines the two pieces again, 198 times, each along
a different line. Then she halves it. After a sync she combines the halves, while bo combines one of
them with the stand next door. This prints the script:

```python
n = 100
def col(x): return (col(x // 26 - 1) if x >= 26 else "") + chr(97 + x % 26)
far = f"{col(n - 1)}{n}"
print("tablets ann bo")
for _ in range(n): print("row " + "A " * n + "B")
for i in range(1, n):
    for corner in f"{col(i - 1)}{n}", f"{col(n - 1)}{i}":
        print(f"ann: split @a1 a1:{corner}\nann: combine @a1 @{far}")
print(f"ann: split @a1 a1:{col(n - 1)}{n // 2}\nsync")
print(f"ann: combine @a1 @{far}\nbo: combine @{far} B\nsync\nann: ledger")
```

**The right answer** is the ledger within seconds. README.md says that "a season of 2,000 steps on
10,000 cells takes about ten seconds". This one is a fifth as long, no edit has more than two pieces
or stands, and no map has more than three stands. None of README.md's slow cases is like it.

**The program** printed the right ledger after 607 seconds. Without bo's edit it takes 28, which is
also slower than README.md says. With 50 cuts each way, the times are 37 and 8 seconds.

### For the owner to decide

README.md or NOTES.md describes each of these, and the program does as it says.

1. **Settling a clash of names doesn't give the name back, but unrelated work does.** On
   `row A B C`, play `ann: name A Oak`, `bo: name B Oak`, `sync`, `bo: name Oak Elm`, `sync`. Ann's
   is now the only Oak, yet it stays `Oak@a1`, and `ann: plant Oak` is refused. If cy thins C before
   that last sync, it's Oak and the planting is accepted. The ticket says that the stand bears its
   name on every tablet that holds the edit. Should it get the name as soon as that's free?
2. **A sync can leave a day's work partly unrecorded.** On `row A A B B`, play `bo: split A a1`,
   `ann: combine A B`, `sync`, `ann: plant @a1 a1:d1`. Ann marked the four cells that she had
   combined, and one is recorded. The only sign is `planted bo1a (1 cell)`. This follows the ledger's
   ticket. Should the confirmation say how many marked cells were ignored?
3. **Crossed strips are slow well short of README.md's million stands, and stay slow.** On 1,000 by
   1,000 cells, crossing 100 strips with 100 takes 9 seconds, and 300 with 300 takes 21. Five
   plantings after that bring it to 118 seconds.

### What I tried

- 2,000 random scripts against builds from before each of the last two tickets, with faults,
  crashes and `improvise`. All printed just what they did then. The 19 cases that were given with
  the spec and the tickets still pass.
- 2,000 random seasons of 40 steps, with ragged splits, against a checker that rebuilds the drawings
  from the printed pictures. It covered the picture's borders and numbers, each stand's ancestors,
  the ground of names without `@`, and the notes on combinations that fell short. The final stands
  were the same with the crew in reverse order, and with the namings and work taken out. The whole
  report was the same with radio faults and a crash after every step. All passed.
- Extreme seeds and counts, malformed cells and half-written lines, the first and last dates through
  a crash and a sync, swapped names, competing strikes, and a closed input or output.
- Every mix of the four faults at 0 and 99 on a small season: 16 seconds at worst. Maps of one row
  or one column of a million cells, a million surveyed stands, four million cells through crashes,
  and 10,000 records with 3,000 strikes: under ten seconds each. Twenty tablets that each cut a
  million cells once took 20 seconds and 3.9 GB.

## 2027-01-07, at 805b469

One bug, of speed. I found no wrong map, name or figure, no lost entry and no panic.

### Bug: eight edits on 90,300 cells take four minutes

Ann cuts a stand into 300 columns and combines them again. She cuts it into 300 rows, and combines
those into two halves. After a sync she combines the halves, while bo combines one of them with the
stand next door. This prints the script:

```python
n = 300
def col(x): return (col(x // 26 - 1) if x >= 26 else "") + chr(97 + x % 26)
print("tablets ann bo")
for _ in range(n): print("row " + "A " * n + "B")
print("ann: split A", *[f"{col(i)}1:{col(i)}{n}" for i in range(0, n, 2)])
print("ann: combine", *[f"ann1{col(i)}" for i in range(n)])
print("ann: split ann2", *[f"a{i}:{col(n - 1)}{i}" for i in range(1, n, 2)])
print("ann: combine", *[f"ann3{col(i)}" for i in range(n // 2)])
print("ann: combine", *[f"ann3{col(i)}" for i in range(n // 2, n)])
print("sync\nann: combine ann4 ann5\nbo: combine ann5 B\nsync\nann: ledger")
```

**The right answer** is the ledger within a few seconds. README.md says that "a few edits on a
million cells take a few seconds, even if they cut out thousands of pieces". Its slow cases need a
million stands, or 10,000 pieces in one combination. Here no edit has over 300 pieces, and the two
competing combinations have two stands each.

**The program** printed the right ledger after 250 seconds. Without bo's edit it takes 0.2 seconds.

- With 200 strips each way on 1,000 by 1,000 cells, it took 139 seconds, or 2.5 without bo's edit.
- The wait comes again with each later edit. With `n = 100` the script takes 1.2 seconds, and with
  20 plantings after the last sync it takes 24.

### For the owner to decide

NOTES.md describes each of these, and the program does as it says. They could still hurt a forester.

1. **A sync can move a name to other ground without a word.** On `row A B`, play
   `ann: name A Oak`, `bo: name B Oak`, `sync`, `ann: plant Oak`. Ann's planting is recorded on B,
   which she never called Oak, and is confirmed as `ann planted Oak (1 cell)`. Only a map or a
   ledger would tell her. If both had planted Oak before the sync, the ledger lists both as
   "planted Oak". Should a sync report the clash, or should both stands get an `@`?
2. **A combination can fall short with no note, once its author has trimmed it.** On `row A A B B`,
   play `ann: split A a1`, `bo: combine A B`, `bo: split bo1 d1`, `sync`, `bo: show`. Bo's stand
   bo2a is now two stands. Without his split, the report's last line would say why.
3. **Undoing a combination doesn't bring a name back.** On
   `row A B`, play `ann: name A Oak`, `bo: combine A B`, `sync`, `ann: split bo1 a1`. Oak vanishes
   at the sync, and when ann cuts the same ground out again it's ann2a. This follows the ticket.
4. **Two combinations can conflict over a boundary that both foresters had seen.** On `row A A A`,
   play `ann: split A b1`, `sync`, `ann: combine ann1a ann1b`, `bo: combine ann1b ann1c`, `sync`.
   Bo's combination is undone, and `show` says so. On `row A B C`, the same two combinations both
   happen. The spec only protects a boundary from a combination made without seeing it.

### What I tried

- 4,245 random seasons of 45 steps through the built program, with every radio fault and crashes
  during edits, against a checker written for this review. It covered boundaries, connected stands,
  needless borders, clashing names, strikes, treated areas, `show`'s rows of work and namings,
  ledger totals, agreement after a sync, and edits leaving other stands alone. All passed.
- Odd dates, periods, cells, names and counts, a tablet called `for`, CRLF, control characters and
  bad UTF-8. An empty script, a folder, a link, a script given twice, the program's output piped
  back in, and a full disk. Each was played properly or refused with a message.
- Seasons of 2,000 steps on 10,000 cells took 15 to 26 seconds with 2 to 20 tablets, against
  README.md's ten. 100 tablets, and 5,000 entries under `repeat 99`, took under ten seconds each.
  1,000 plantings of 90,000 cells and a faulty sync took 28 seconds and 3.8 GB.
