# Crew inboxes and channels

A message store for a ship's crew. Each notice is written once. A small group's members each get a
pointer to it, while a large group is read from its own log. An inbox merges the two, and has just
what was sent while its owner belonged.

## Running it
`stet build` writes the program to tmp/main. Put that on your PATH as `crew`.

```console
$ crew ship init --threshold 2
$ crew ship join cabins ann bo
cabins: 2 members, by inboxes
$ crew ship join all ann bo cy
all: 3 members, by log
$ crew ship send cabins,all 'Drill at ten'
sent 1
$ printf 'leave all ann\nsend all Welcome to Lisbon\nsend cabins Fresh linen\n' | crew ship batch
all: 2 members, by inboxes
sent 2
sent 3
$ crew ship inbox ann --limit 1
1 cabins,all Drill at ten
position 1, 2 unread, more
$ crew ship inbox ann --after 1
3 cabins Fresh linen
position 3, 2 unread, end
$ crew ship mark ann 3
ann: read through 3
$ crew ship unread ann
0
```

| `crew STORE …` | What it does |
|-|-|
| `init [--threshold N] [--run-size N]` | Makes a store. By default a group of up to 32 is small, and a run has 8,192 messages. |
| `join GROUP PERSON...`, `leave GROUP PERSON...` | Changes a group. Joining creates it if it's new. |
| `rename OLD NEW` | Gives a person another name, which nobody else may have. |
| `send GROUP[,GROUP...] TEXT` | Sends a message, and prints its number. |
| `alert GROUP[,GROUP...] TEXT` | Sends a message that each recipient has to confirm. Pages show `!` after its number. |
| `confirm PERSON NUMBER` | Records that a recipient has seen an alert. It doesn't mark it as read. |
| `close NUMBER` | Excuses everyone who's still waiting, and prints the alert's tally. |
| `who NUMBER` | Lists any message's recipients, with where each stands, and then its tally. |
| `alerts [PERSON]` | Lists the alerts that wait on anyone, or on one person, oldest first. |
| `inbox PERSON [--after N] [--limit N]` | Prints a page, by default 20 messages from the saved position, and then the position to resume from. |
| `mark PERSON POSITION` | Saves how far a person has read. |
| `unread PERSON` | Counts their messages after that. |
| `threshold N` | Sets the size of the largest small group. |
| `groups [PERSON]` | Lists groups, with their sizes and methods. |
| `batch` | Reads `join`, `leave`, `rename`, `send`, `alert`, `confirm`, `close`, `mark` and `threshold` lines, and makes all of them or none. A message's text is the rest of its line. Lines end in LF or CRLF, and one with any other CR is refused. |
| `rebuild` | Checks the whole journal, and makes the index again from it. It also brings an older head up to date, if nothing follows the journal's last mark. It never skips a notice. |
| `rebuild --from BACKUP` | Mends a damaged journal or head from a backup, keeps the later changes, and rebuilds. |

A name has no spaces, commas or control characters. A page keeps each message on one line, with the
escapes `\\`, `\n`, `\t` and `\u{1b}`. Commands can run at the same time: writers take turns, and
readers wait for nobody.

A script should write `send -- GROUPS TEXT`, or else a text that's just `-h` or `--help` prints the
help, exits with 0 and isn't sent. The same goes for `alert`. A name that starts with a dash needs
`--` before it too.

The exit code is 1 if the store refuses, 2 for a mistake in the command, and 3 for a damaged file or
a failing disk. None of those makes a change. After 4, a change may have been made.

## Alerts
```console
$ crew ship alert cabins,all 'Muster at noon'
sent 4, 3 waiting
$ crew ship confirm ann 4
ann: confirmed 4
$ crew ship leave all cy
all: 1 member, by inboxes
$ crew ship who 4
ann confirmed
bo waiting
cy excused
4: 1 confirmed, 1 waiting, 1 excused
$ crew ship alerts bo
4 (1 waiting) cabins,all Muster at noon
$ crew ship close 4
4: 1 confirmed, 0 waiting, 2 excused
```

A recipient is `waiting` until they confirm, or are `excused` by a close or by signing off. An
excused person can still confirm. For an ordinary message, `who` says `read` or `unread`, by each
person's saved position.

Someone signs off when a `leave` puts them in no group, even partway through a batch, and joining
again doesn't undo it. **So to move someone out of their only group, join the new one first.**

These times are for 2,000 crew, 200,000 messages and 1,000 alerts to everyone, 99% confirmed, over a
voyage that replaces 4,000 people (test/drills.py). The store takes 100 MB.

| Command | Time |
|-|-|
| A send, a page, a confirmation, `who` or `alerts PERSON` | 5 to 7 ms |
| `alerts` | 8 to 10 ms, and 18 ms with 1,000 more that nobody has confirmed |
| `rebuild` | 0.3 s, and 0.6 s with `--from` |

Every command loads the checkpoint, where each alert takes up to two bits for everyone who has ever
had one. That's 1.4 MB here. With 100,000 alerts to cabins of four, it's 19 MB, and `who` takes 60 ms.

## Renaming
```console
$ crew ship rename bo Bo
Bo: renamed from bo
```

They're still the same person, with their groups, inbox, saved position and alerts, and every list
shows them by the new name. The old name is then unknown, so **a `join` that still uses it brings in
a new person.** Someone who has signed off keeps their name until they're renamed.

The index files each person under a key that never changes (src/names.stet), so a rename rewrites no
run, and takes as long as a send. With all of the 6,000 people above renamed, each command takes 1 or
2 ms longer. Renaming the same person again and again only adds to the journal.

## The files
| File | What it holds |
|-|-|
| `journal` | Every change, with the only copy of each message, and after each commit a mark that says which head it went with. |
| `head` | How much of the journal counts, with a fingerprint of that part. Saving it commits a change. |
| `run-NNNNNN` | The inbox pointers and group logs for one stretch of messages. It never changes. |
| `checkpoint` | Changed names, memberships past and present, saved positions, where everyone stands on each alert, and the run that's still filling. |

Everything has a checksum. `rebuild` replaces a damaged run or checkpoint, but a damaged journal or
head needs `rebuild --from`. A switch of method moves nothing: it only decides where later pointers go.

The files are also tied to each other, so one from another store, or from a copy that has gone its
own way, counts as damaged. The checkpoint and the changes after it have to add up to the head's
fingerprint, the journal's last mark has to match the head, the checkpoint has each run's seal, and
the index has each message's checksum. These catch accidents, and not forgery.

A store from before there were fingerprints still opens. Its index isn't trusted, so each command
replays the whole journal (0.4 s for a million messages) until the first change or `rebuild`
replaces the index. Don't go back to an earlier build once this one has written to a store: it would
report the new checkpoint, and any alert or rename in the journal, as damaged.

With 2,000 crew and a million messages (test/voyage.py), the store takes 131 MB, and a send or a
page takes under 10 ms. Counting unread messages visits their pointers, so a page takes 30 ms for
someone with 260,000 unread. A batch and a rebuild keep their work in memory, which is 130 MB for
that rebuild, and about 9 bytes for each pointer if the threshold is high.

## Backups and recovery
To back up a store, even one that's in use, copy its head and then its journal to a folder.

`rebuild --from BACKUP` puts the backup's committed changes in place of that part of the journal,
whatever it now holds. It gives back the store as it was before the damage, or else changes no file:
it exits with 1 if BACKUP holds no store, and with 3 if a commit beyond the backup's part is damaged,
or if the backup is damaged, is another store's or has changes that this one never committed. A byte
that's added or dropped moves every later commit, and those then count as damaged. It only reads the
backup, takes its turn like any writer, and needs room for a second copy of the journal. If it's
interrupted, run it again.

It also refuses when the files leave it in doubt. Keep a copy of the store before you overrule it.

| When | To go on |
|-|-|
| The checkpoint shows changes that neither the journal nor the backup has, or a run does when the head and the checkpoint are both lost. | To accept their loss, remove the checkpoint and the runs. |
| The head is lost or garbled, and the journal has anything beyond the last commit that would be kept and its mark, even what looks like an interrupted write. | To accept its loss, cut the journal to the size that the report gives. |
| A later mark shows that the head is old, and there's likewise anything to drop. A plain `rebuild` refuses this too. | The same. |
| The head is old, and the backup goes further than the journal's last mark that's in its place. | Remove the head. |
| The head is another copy's, or the journal is and goes further than the backup. | Remove that file. |

**It can only go by the files that survive,** so in these cases it doesn't refuse:
- If the head is lost, and the journal was cut at the end of a commit or is now no longer than the
  backup's, the last changes may leave no trace. Unless the index shows them, the store comes back
  without them.
- An old head is believed if no later mark can be recognized, and no checkpoint is newer. "What's
  checked at run time" says when that is.
- If the head is lost, and from where a backup differs there's no checkpoint, no mark and no change
  that's sound and in its place, a backup that has gone its own way or further can be taken for the
  store's own.
- The head says which copy a store is. With another copy's head and that copy's backup, the store's
  own journal is replaced, unless it's longer or the checkpoint sides with it.

To go back to a backup instead, and lose what came after it, restore its head and journal, and run
`rebuild`.

## What's proved
src/history.stet says what each person should see, from nothing but the list of changes. The index (the
runs and the checkpoint) is proved to agree with it after any changes, for any size of run:
- A page has the first messages after its starting position that went to the person's groups while
  they belonged: each once, in order, and no others. It says whether there are more.
- Resuming from a page's position misses nothing and repeats nothing, whatever changes come between.
- The unread count is the number of the person's messages after the furthest position they marked.
- No join, leave or new threshold, and so no switch of method, changes an inbox or an unread count.
  Nor does a confirmation or a close.
- `who` finds just the people whose inboxes have the message, each once, sorted by name.
- A recipient is confirmed only by their own confirmation of that alert. It waits on them until they
  confirm, they sign off or it's closed, and never again. A confirmation is never undone.
- `alerts` finds just the alerts that wait on anyone, or on that person, oldest first.
- All of that follows a person through their renames: under a new name they have the same groups,
  inbox, unread count and standing on each alert. The old name is unknown, and whoever joins by it
  starts afresh.
- A page or a count is refused only for a name that nobody has, or a position that hasn't come yet.

These are proved of each change:
- A message is put in the members' inboxes for a group that's no larger than the threshold, in the
  group's log for a larger one, and nowhere else. The threshold stays until it's set again.
- A change is refused only for an unknown person or group, a new name that someone else has, a
  position that hasn't come yet, a number that isn't an alert's, or a confirmation from someone who
  isn't a recipient. A refused change alters nothing.
- No two people have the same name. A rename changes nothing but names, and so no group's size or
  method.

**All of those proofs are about the index in memory,** and about messages' numbers and not their
text. They don't cover reading a command, passing it to the index or printing the answer. They take
on trust that the files give back what was saved, and that opening a store replays the right changes.
Those jobs are only tested, and a damaged file or a failing disk can still stop any command.

For the files, what's proved is what gets written, and in which order. That this is enough to survive
a crash or a power cut is only tested.
- A writer gives the journal and the index the same changes, and never a refused one.
- A commit writes and syncs the journal, then saves the head, and only then adds its mark. Cutting off
  an interrupted write leaves the head's mark in place. No save skips its syncs.
- A change or a batch is only acknowledged after a commit has succeeded.
- A reader syncs a folder after it has read the head. That's meant to stop a power cut from taking
  back what it has seen.
- A run's file is split into parts, and the one that a person's key leads to has all of their
  pointers. Fetching that part is only tested.
- The checkpoint is saved after the runs, and not at all if saving one of them failed.
- `rebuild --from` saves nothing until its checks have passed, and nothing if they refuse. It
  replaces the journal last. That those are the right checks is only tested.

## What's checked at run time
Checksums, seals and the fingerprint are checked on whatever a command reads. So damage to an old
message shows when a page has it, or at a `rebuild`.

Every command compares the head with the journal's last mark. A change is only acknowledged once its
mark is on the disk, and no later write removes it.

**A sound head is believed unless the journal has the mark of a later commit.** An interrupted write
never leaves one, so after a crash or a power cut alone, the store goes on with no help. A whole mark
counts even if added or dropped bytes have moved it, by up to 1 MiB. A damaged one counts if it ends
the journal and has just one bad byte, or if sound changes lead to it from a whole mark and four of
its 17 bytes are left, in their places or in a row. There are two limits:
- **An earlier build's store isn't protected until its first change or `rebuild`,** since it may have
  no mark. Until then, an older head or another copy's journal can go unnoticed and cost acknowledged
  changes. Run `rebuild` once on each such store.
- If an older head is put back, and every later mark is cut off or too damaged to count, those commits
  look like an interrupted write. Unless a newer checkpoint shows them, inboxes leave them out and the
  next change erases them. Two bad bytes can't do that, but three can if the head is one commit old:
  two in the last mark and one before it. If an interrupted write follows that mark, one in each place
  is enough.

## What's only tested
- Saving and loading the files, replaying the journal and fetching the right text. These are
  compared with a plain model, on generated histories and on the million messages.
- The counts in tallies and in `alerts`, and the `!` on a page, which are compared with the model too.
- That `groups PERSON` picks out that person's groups, and that an emptied group still exists.
- That stores which earlier builds wrote still read the same. src/samples has one for each format.
- That a change is all or nothing under kills, power cuts and failing disks, and that commands can
  run at once.
- That a changed byte, a cut, an older head or a mix of two copies' files is reported, or else does
  no harm, and that a wrong head is still reported wherever a write was interrupted.
- That a few bytes changed, added or dropped in the journal cost no change, with a lost or older head,
  within the limits above.
- That `rebuild --from` gives back exactly the store or refuses, and that a second run finishes an
  interrupted one.
- That reading stays quick for someone who's in many groups, or often comes and goes (test/stays.py).
- Reading the command line and batches, the defaults, and what's printed.
