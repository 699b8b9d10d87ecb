# Reviews

## 2027-01-08, at 6c11192
One bug was found. It loses notices, but only in a store that one of the first builds wrote.

### Bug: `rebuild --from` destroys acknowledged notices, and exits with 0
It needs a store in format 1 or 2 that has had no change or `rebuild` since. `old` is the program as
built at 82b8e39 (9dc4826 does the same), and `crew` is today's.

```sh
old ship init; old ship join deck ann; old ship send deck one
mkdir backup; cp ship/head ship/journal backup
old ship mark ann 1; old ship send deck two; old ship send deck three
rm ship/head
printf X | dd of=ship/journal bs=1 seek=70 conv=notrunc   # one byte of the `mark ann 1`
crew ship rebuild --from backup
```

**The right answer** is to exit with 3 and change no file, since the journal is damaged beyond the
backup's part (README.md's "Backups and recovery", and rule 9 in NOTES.md). None of README.md's limits
applies: the journal isn't cut and still has `two` and `three` whole, the backup is the store's own,
and no older head or other copy's journal was put in. Without the bad byte, it does refuse.

**What it did:** it printed `indexed 1 message` and exited with 0. `two` and `three` were gone from the
journal, which had their only copy, and the next send printed `sent 2`.

Any of the 20 bytes of that `mark` will do, and so will a garbled head in place of a missing one. It
refused rightly with `threshold 5`, `leave deck bo` or `send deck hi` in the mark's place, and in
formats 3 and 4.

### For the owner to decide
README.md gives these limits. Each was tried, and exits with 0 and no warning. Are they acceptable?
1. **`rebuild --from` keeps nothing of what it replaces.** Given the wrong folder as STORE, it writes
   over any small file there that's called `journal` or `checkpoint`, such as a diary. With another
   copy's head and that copy's backup, a sound journal's `two` became the copy's `TWO`. So it did with
   no head, a zeroed journal and that backup.
2. **A lost or old head, with a cut journal, loses the last notices.** With 20 bytes cut, the store
   came back without `two`, and gave its number to the next message. If the head is old, a backup
   that does have `two` is refused as not this store's. Removing the head first recovers everything,
   but neither the report nor README.md suggests that for an old head.
3. **A format 1 or 2 store believes an older head.** The `rebuild` that README.md advises for such
   stores then cuts off the later notices for good.

And these are about input:

4. **A batch whose lines end in CR alone is read as one line.** `send deck Fresh linen\ralert deck
   Muster now\r` sends one ordinary message and no alert. `join deck cy\rsend deck Drill at ten\r`
   brings in people called `send`, `deck`, `Drill`, `at` and `ten`. Should it be refused?
5. **A batch that's cut short is committed.** If its last line stops at `rename ann an`, with no
   newline, ann becomes `an`. Should the last line need its newline?
6. **Two people's names can look the same,** since names are compared exactly: `zoë` with one code
   point or two, or `ann` with a zero-width space after it. `who` then shows both as waiting, and
   nothing tells them apart. Should such a `join` or `rename` be refused?

### What else was tried, with no fault found
- 200 random histories of 250 steps through the built program, against a new model. They mixed every
  command with batches, reused names, switches of method, rebuilds and five sizes of run.
- 9,000 recoveries of stores from all six formats, with the journal changed, zeroed, cut or removed,
  the head lost, garbled or old, and backups from any point. One of them led to the bug.
- 90 seconds of three writers, two readers and two rebuilders at once, with 539 kills. No acknowledged
  notice was lost, and no reader saw a gap or a repeat.
- A store, or its files, replaced during a batch; stores and backups reached through links or inside
  one another; closed and full streams; the program piped into itself; odd names, texts and numbers.
- A 210 MB message, 100,000 groups, 200,000 renames, a million leavings, 50,000 alerts to 2,000 people,
  32 million pointers and 10,000 runs. Nothing took over 4 seconds.

Power cuts weren't tried.

## 2027-01-08, a second review, at 803ec90
Four more bugs were found. The first three lose acknowledged notices in today's format, though each
needs a lost or old head as well as a damaged journal. The fourth is a false alarm. The code hasn't
changed since the first review, so its bug is still open too.

Each example starts afresh from this store:

```sh
crew ship init; crew ship join deck ann; crew ship send deck one
mkdir backup; cp ship/head ship/journal backup
crew ship send deck two; crew ship send deck three
```

### Bug 1: with a lost head and one byte added, `rebuild --from` destroys the later notices
```sh
rm ship/head; sed -i s/one/once/ ship/journal
crew ship rebuild --from backup
```

**The right answer** is to give back all three notices, or else to exit with 3 and change no file
(rule 9 in NOTES.md). The edit is in the backup's part, which README.md says is replaced "whatever it
now holds". No limit applies, since the journal isn't cut and the backup is the store's own.

**What it did:** it printed `indexed 1 message` and exited with 0. `two` and `three` were gone from the
journal, and the next send printed `sent 2`. A garbled head does the same, while with a sound head it
refuses. A store with 2,000 crew, 20,000 backed-up notices and a checkpoint lost all 150 later ones.

### Bug 2: with an old head and one byte dropped, notices are hidden and a send destroys them
```sh
cp backup/head ship; sed -i s/two/to/ ship/journal
crew ship inbox ann; crew ship send deck new
```

**The right answer** is that both exit with 3 (rules 7 and 8), as they do if the byte is changed rather
than dropped. README.md excuses a journal that has "lost its last marks to a cut or to heavy damage",
but this one has lost one byte of a text, and still has `three` and every mark whole.

**What it did:** the inbox showed only `one`, and exited with 0. The send printed `sent 2`, and erased
the later notices. `rebuild --from backup` erases them too, and `rebuild` reports nothing wrong. An
added byte does the same. The large store again lost all 150.

### Bug 3: with a lost head and two bad bytes, `rebuild --from` destroys the last commit
```sh
rm ship/head
for at in 154 200; do printf X | dd of=ship/journal bs=1 seek=$at conv=notrunc; done
crew ship rebuild --from backup
```

One byte is in the size of `three`'s frame, and the other is in the last mark.

**The right answer** is to exit with 3 and change no file, since the journal is damaged beyond the
backup's part. It does so with byte 154 alone. The journal has its full length, and `three`'s text.

**What it did:** it printed `indexed 2 messages`, exited with 0 and erased `three`. A garbled head does
the same. In the large store, two flipped bits cost a whole batch of 1,000 notices.

### Bug 4: a slow reader calls a sound journal damaged
```sh
# This holds the reader for two seconds, just after it has opened the journal.
strace -o /dev/null -e inject=openat2:delay_exit=2s:when=4 crew ship inbox ann &
sleep 1; crew ship send deck four; crew ship rebuild --from backup; crew ship send deck five
```

**The right answer** is a page, since no file was ever damaged and commands can run at the same time.

**What it did:** the reader exited with 3, saying `ship/journal is damaged`. Nothing was lost, and a
second try worked.

### For the owner to decide
These go on from the first review's list. Each was tried.

7. **Damage can go unnoticed until it's in the backup too.** With a bad byte in a `join` from before
   the checkpoint, `inbox`, `who` and `send` all succeed, and no page will ever show it. Once the next
   backup had been copied over the last, both kinds of rebuild exited with 3. Should README.md say to
   run `rebuild` before a backup, and to keep the earlier ones?
8. **One bad byte after the backup can stop the store, though every notice is whole.** With byte 140
   changed, which is in the mark after `two`, `inbox`, `send` and both rebuilds exit with 3. The only
   way on that README.md gives is to go back to the backup. Should `rebuild` mend a mark?
9. **Going back to a backup reuses numbers that people still hold.** Alert 4 was `Drill at ten`, and
   ann's page gave position 4. After going back, a new alert 4 was `Gas leak`. `inbox ann --after 4`
   skipped it, and her late `confirm ann 4` counted for it. Should README.md warn of that?
10. **README.md's table promises a refusal that an old head doesn't get.** It says that `rebuild --from`
    refuses if the head is "lost or old" and the journal ends in whole changes with no mark. With a
    head one commit old and the last mark zeroed, it erased that notice and exited with 0. With no head
    it refused. A limit further down allows the loss. Which is meant?
11. **A head or checkpoint that can't be read, as with a bad sector, stops `rebuild --from`.** It exits
    with 3 and says `ship/head: the system reported an error`. Removing the file recovers everything,
    but nothing suggests that. Should such a file count as damaged?

### What else was tried, with no fault found
The first three covered batches and both rebuilds, on sound, torn and damaged stores. The second and
third covered a reader too.
- Power cuts, simulated from traces of the built program: 885 states of the disk, with unsynced writes
  lost, torn, zeroed or garbled, and unsynced renames undone. No real power was cut.
- 9,120 runs with a disk error, a full disk, an interrupted call or a kill at each system call on a
  file, and 260 sends under a limit on file size. Each exit code told the truth, and no change was
  half made.
- 3,494 runs that paused a command at a system call while others ran. Only bug 4 came of them.
- 3,750 stores with bytes of the journal changed, added or dropped, which led to bugs 1 to 3. Nothing
  was lost while the head was sound, or when just one byte was changed in place.
- Every Unicode character in a text, on the command line and in a CRLF batch; texts that look like
  options; odd, long and non-UTF-8 paths; slow non-blocking pipes.
- 300,000 stays over 3,000 runs, 100 MB of `0xff` after the journal, and 100,000 cabin alerts among
  40,000 people, which made a 171 MB checkpoint. Nothing took over 5 seconds.
