# Reviews

## 2027-01-08, at 6c11192
One bug was found. It loses notices, but only in a store that one of the first builds wrote.

### Bug: `rebuild --from` destroys acknowledged notices, and exits with 0
It needs a store in format 1 or 2 that has had no change or `rebuild` since. `old` is the program as
built at 82b8e39 (9dc4826 does the same), and `crew` is today's.

```sh
old ship init; old ship join deck ann; old ship send deck one
mkdir backup; cp ship/head ship/journal backup
old ship mark ann 1; old ship send deck two; old ship send deck three
rm ship/head
printf X | dd of=ship/journal bs=1 seek=70 conv=notrunc   # one byte of the `mark ann 1`
crew ship rebuild --from backup
```

**The right answer** is to exit with 3 and change no file, since the journal is damaged beyond the
backup's part (README.md's "Backups and recovery", and rule 9 in NOTES.md). None of README.md's limits
applies: the journal isn't cut and still has `two` and `three` whole, the backup is the store's own,
and no older head or other copy's journal was put in. Without the bad byte, it does refuse.

**What it did:** it printed `indexed 1 message` and exited with 0. `two` and `three` were gone from the
journal, which had their only copy, and the next send printed `sent 2`.

Any of the 20 bytes of that `mark` will do, and so will a garbled head in place of a missing one. It
refused rightly with `threshold 5`, `leave deck bo` or `send deck hi` in the mark's place, and in
formats 3 and 4.

### For the owner to decide
README.md gives these limits. Each was tried, and exits with 0 and no warning. Are they acceptable?
1. **`rebuild --from` keeps nothing of what it replaces.** Given the wrong folder as STORE, it writes
   over any small file there that's called `journal` or `checkpoint`, such as a diary. With another
   copy's head and that copy's backup, a sound journal's `two` became the copy's `TWO`. So it did with
   no head, a zeroed journal and that backup.
2. **A lost or old head, with a cut journal, loses the last notices.** With 20 bytes cut, the store
   came back without `two`, and gave its number to the next message. If the head is old, a backup
   that does have `two` is refused as not this store's. Removing the head first recovers everything,
   but neither the report nor README.md suggests that for an old head.
3. **A format 1 or 2 store believes an older head.** The `rebuild` that README.md advises for such
   stores then cuts off the later notices for good.

And these are about input:

4. **A batch whose lines end in CR alone is read as one line.** `send deck Fresh linen\ralert deck
   Muster now\r` sends one ordinary message and no alert. `join deck cy\rsend deck Drill at ten\r`
   brings in people called `send`, `deck`, `Drill`, `at` and `ten`. Should it be refused?
5. **A batch that's cut short is committed.** If its last line stops at `rename ann an`, with no
   newline, ann becomes `an`. Should the last line need its newline?
6. **Two people's names can look the same,** since names are compared exactly: `zoë` with one code
   point or two, or `ann` with a zero-width space after it. `who` then shows both as waiting, and
   nothing tells them apart. Should such a `join` or `rename` be refused?

### What else was tried, with no fault found
- 200 random histories of 250 steps through the built program, against a new model. They mixed every
  command with batches, reused names, switches of method, rebuilds and five sizes of run.
- 9,000 recoveries of stores from all six formats, with the journal changed, zeroed, cut or removed,
  the head lost, garbled or old, and backups from any point. One of them led to the bug.
- 90 seconds of three writers, two readers and two rebuilders at once, with 539 kills. No acknowledged
  notice was lost, and no reader saw a gap or a repeat.
- A store, or its files, replaced during a batch; stores and backups reached through links or inside
  one another; closed and full streams; the program piped into itself; odd names, texts and numbers.
- A 210 MB message, 100,000 groups, 200,000 renames, a million leavings, 50,000 alerts to 2,000 people,
  32 million pointers and 10,000 runs. Nothing took over 4 seconds.

Power cuts weren't tried.
