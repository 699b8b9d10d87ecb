# Crew inboxes and channels

`crew` is a command that keeps a ship's notices in a folder, which is called a store. You send a
message to groups of people, and each person's inbox has just what was sent to their groups while
they belonged. An alert is a message that each recipient has to confirm.

Each message is written once. The members of a small group each get a pointer to it in their inbox,
while a large group has one log that they all read. An inbox looks the same by either method.

## Running it
`stet build` writes the program to tmp/main. Put that on your PATH as `crew`, and try this in an empty
folder. It makes the store `ship`, in which a group of up to two is small.

```console
$ crew ship init --threshold 2
$ crew ship join cabins ann bo
cabins: 2 members, by inboxes
$ crew ship join all ann bo cy
all: 3 members, by log
$ crew ship send cabins,all 'Drill at ten'
sent 1
$ printf 'leave all ann\nsend all Welcome to Lisbon\nsend cabins Fresh linen\n' | crew ship batch
all: 2 members, by inboxes
sent 2
sent 3
$ crew ship inbox ann --limit 1
1 cabins,all Drill at ten
position 1, 2 unread, more
$ crew ship inbox ann --after 1
3 cabins Fresh linen
position 3, 2 unread, end
$ crew ship mark ann 3
ann: read through 3
$ crew ship unread ann
0
```

A page ends with the position to resume from, which is the number of its last message. Messages stay
unread until `mark` saves a position. [Commands](#commands) lists the rest.

A store has four kinds of file:
- The **journal** has every change, with the only copy of each message.
- The **head** says how much of the journal counts, so saving the head is what commits a change.
  After each commit the journal gets a **mark**, which is 17 bytes that say which head it went with.
  That has nothing to do with the `mark` command.
- A **run**, such as `run-000000`, has the pointers and logs for one stretch of messages.
- The **checkpoint** has the names, memberships, saved positions and alerts, and the run that's still
  filling. It and the runs are the **index**, which can be made again from the journal.

## What's proved
src/history.stet says what each person should see, from nothing but the list of changes. `stet prove`
shows that the index agrees with it after any changes:
- A page has the first messages after its starting position that went to the person's groups while
  they belonged: each once, in order, and no others. It says whether there are more.
- Resuming from a page's position misses nothing and repeats nothing, whatever changes come between.
- The unread count is the number of the person's messages after the furthest position they marked.
- A message goes to the members' inboxes for a group that's no larger than the threshold, to the
  group's log for a larger one, and nowhere else. The threshold stays until it's set again.
- No join, leave or new threshold, and so no switch of method, changes an inbox or an unread count.
  Nor does confirming or closing an alert.
- `who` finds just the people whose inboxes have the message, each once, sorted by name.
- A recipient is confirmed only by their own confirmation of that alert, which is never undone. It
  waits on them until they confirm, they leave their last group or it's closed, and never again.
- `alerts` finds just the alerts that wait on anyone, or on that person, oldest first.
- No two people have the same name, and a rename changes nothing but names. The old name is then
  unknown, and whoever joins by it starts afresh.
- A page, a count or a change is refused only for an unknown person or group, a new name that someone
  else has, a position that hasn't come yet, a number that isn't an alert's, or a confirmation from
  someone who isn't a recipient. A refused change alters nothing.

**Those proofs are about the index in memory,** and about messages' numbers and not their text. They
take on trust that the files give back what was saved, and that opening a store replays the right
changes. For the files, what's proved is what gets written, and in which order:
- A writer gives the journal and the index the same changes, and never a refused one.
- A commit writes and syncs the journal, then saves the head, and only then adds its mark. Cutting off
  an interrupted write leaves the head's mark in place. No save skips its syncs.
- A change or a batch is only acknowledged after a commit has succeeded.
- A reader syncs a folder after it has read the head. That's meant to stop a power cut from taking
  back what it has seen.
- A run's file is split into parts, and the one that's chosen for a person has all of their pointers.
- The checkpoint is saved after the runs, and not at all if saving one of them failed.
- Mending a store from a backup saves nothing unless its checks pass, and replaces the journal last.

## What's only tested
`stet test --thorough --scripts` tries these, and nothing proves them:
- Command lines and batches are read correctly, and the right answers are printed. That includes the
  counts of recipients, which messages a page shows as alerts, and the list of groups.
- The files give back the right pointers and texts, as a plain model does on the same history.
- A change is all or nothing under kills, power cuts and failing disks, and commands can run at once.
- A damaged file, an old head or a mix of two copies' files is reported, or else does no harm. Mending
  from a backup gives back exactly the store, or refuses. Both have [limits](#backups-and-recovery).
- Stores that earlier builds wrote still read the same. src/samples has one for each format.
- Reading stays quick on a large ship, and for someone who's in many groups or often comes and goes.

## Commands
| `crew STORE …` | What it does |
|-|-|
| `init [--threshold N] [--run-size N]` | Makes a store. By default a group of up to 32 is small, and a run has 8,192 messages. |
| `join GROUP PERSON...`, `leave GROUP PERSON...` | Changes a group. Joining creates it if it's new. |
| `rename OLD NEW` | Gives a person another name, which nobody else may have. |
| `send GROUP[,GROUP...] TEXT` | Sends a message, and prints its number. |
| `alert GROUP[,GROUP...] TEXT` | Sends a message that each recipient has to confirm. Pages show `!` after its number. |
| `confirm PERSON NUMBER` | Records that a recipient has seen an alert. It doesn't mark it as read. |
| `close NUMBER` | Excuses everyone who's still waiting, and prints the alert's tally. |
| `who NUMBER` | Lists any message's recipients, with where each stands, and then its tally. |
| `alerts [PERSON]` | Lists the alerts that wait on anyone, or on one person, oldest first. |
| `inbox PERSON [--after N] [--limit N]` | Prints a page, by default 20 messages from the saved position, and then the position to resume from. |
| `mark PERSON POSITION` | Saves how far a person has read. |
| `unread PERSON` | Counts their messages after that. |
| `threshold N` | Sets the size of the largest small group. |
| `groups [PERSON]` | Lists groups, with their sizes and methods. |
| `batch` | Makes the changes on standard input: all of them, or none. |
| `rebuild [--from BACKUP]` | Checks and mends a store. See [Backups and recovery](#backups-and-recovery). |

The exit code is 1 if the store refuses, 2 for a mistake in the command, and 3 for a damaged file or
a failing disk. None of those makes a change. After 4, a change may have been made. Commands can run
at the same time: writers take turns, and readers wait for nobody.

A page keeps each message on one line, with the escapes `\\`, `\n`, `\t` and `\u{1b}`.

A script should write `send -- GROUPS TEXT`, or else a text that's just `-h` or `--help` prints the
help, exits with 0 and isn't sent. The same goes for `alert`. A name that starts with a dash needs
`--` before it too.

### Batches
Each line is a `join`, `leave`, `rename`, `send`, `alert`, `confirm`, `close`, `mark` or `threshold`,
and a message's text is the rest of its line. Lines end in LF or CRLF, and any other CR is refused.
The last line needs no newline, so **a batch that's cut short is committed if its last line is still
valid.**

### Alerts
```console
$ crew ship alert cabins,all 'Muster at noon'
sent 4, 3 waiting
$ crew ship confirm ann 4
ann: confirmed 4
$ crew ship leave all cy
all: 1 member, by inboxes
$ crew ship who 4
ann confirmed
bo waiting
cy excused
4: 1 confirmed, 1 waiting, 1 excused
$ crew ship alerts bo
4 (1 waiting) cabins,all Muster at noon
$ crew ship close 4
4: 1 confirmed, 0 waiting, 2 excused
```

A recipient is `waiting` until they confirm, or are `excused` by a close or by signing off. An
excused person can still confirm. For an ordinary message, `who` says `read` or `unread`, by each
person's saved position.

Someone signs off when a `leave` puts them in no group, even partway through a batch, and joining
again doesn't undo it. **So to move someone out of their only group, join the new one first.**

### Names
A name has no spaces, commas or control characters. Names are compared exactly, so **names that look
alike can be different people,** such as `Ann` and `ann`, or `zoë` with its `ë` as one code point or two.

```console
$ crew ship rename bo Bo
Bo: renamed from bo
```

They're still the same person, with their groups, inbox, saved position and alerts, and every list
shows and sorts them by the new name. The old name is then free, so **a `join` that still uses it
brings in a new person.** Someone who has signed off keeps their name until they're renamed.

## Backups and recovery
To back up a store, even one that's in use, copy its head and then its journal to a folder.

Checksums cover every file and tie the files to each other, so one from another store, or from a copy
that has gone its own way, counts as damaged. They catch accidents, and not forgery. A command only
checks what it reads, so damage can go unnoticed. **Run `rebuild` before a backup, and keep the earlier
backups.**

A crash or a power cut alone needs no recovery. Otherwise there are three ways:
- **`rebuild`** checks the whole journal, and makes the index again. It also brings an old head up to
  date, if nothing follows the journal's last mark. It never skips a notice.
- **`rebuild --from BACKUP`** also mends a damaged journal or head. It puts the backup's committed
  changes in place of that part of the journal, whatever it now holds, and keeps the later ones. It
  only reads the backup, takes its turn like any writer, and needs room for a second journal. If it's
  interrupted, run it again. If it stops at a head or checkpoint that can't be read, remove that file.
  **It keeps nothing of what it replaces, even in a wrong folder.**
- **To go back to a backup,** and lose what came after it, restore its head and journal, and run
  `rebuild`. New messages then reuse numbers that people may still hold, so an old position can skip
  one, and a late confirmation can count for another alert.

### When recovery refuses
A refusal changes no file. `rebuild --from` exits with 1 if BACKUP holds no store, and with 3 if the
backup is damaged, is another store's or has changes that this one never committed.

It also exits with 3 if a commit beyond the backup's part is damaged, or was moved by an added or
dropped byte. Even one bad byte in a mark there can stop the store, though every notice is whole.

Lastly, it refuses when the files leave it in doubt. Keep a copy of the store before you overrule it.

| When | To go on |
|-|-|
| The checkpoint shows changes that neither the journal nor the backup has, or a run does when the head and the checkpoint are both lost. | To accept their loss, remove the checkpoint and the runs. |
| The head is lost or garbled, or a later mark shows that it's old, and the journal has anything beyond the mark of the last commit that would be kept, even an interrupted write. With an old head, a plain `rebuild` refuses this too. | To accept its loss, cut the journal to the size that the report gives. |
| The head is old, and the backup goes further than the journal's last mark that's in its place. | Remove the head. |
| The head is another copy's, or the journal is and goes further than the backup. | Remove that file. |

There's one false alarm. A slow reader that `rebuild --from` overtakes may call a sound journal
damaged, and a second try works.

### When a loss goes unnoticed
A sound head is believed unless the journal has the mark of a later commit, or the checkpoint is
newer. A whole mark counts even if it has moved, by up to 1 MiB. A damaged one counts if it ends the
journal and has just one bad byte, or if sound changes lead to it from a whole mark and four of its
bytes are left, in their places or in a row.

The program can only go by the files that survive, so it gives no warning in these cases:
- **The head is old, and every later mark is cut off or too damaged to count.** The later commits then
  look like an interrupted write. Unless the checkpoint shows them, inboxes leave them out, and the
  next change or `rebuild --from` erases them. Two bad bytes can't do that, but three can if the head
  is one commit old: two in the last mark and one before it. If an interrupted write follows that
  mark, one in each place is enough.
- **The head is lost, and the journal was cut** at the end of a commit, or is no longer than the
  backup's. Unless the index shows the last changes, the store may come back without them.
- **The head is lost, and the backup has gone its own way or further.** It can be taken for the store's
  own if, from where they differ, there's no checkpoint, no mark and no sound change in its place.
- **The head and the backup are both another copy's.** The store's own journal is then replaced, unless
  it's longer or the checkpoint sides with it.
- **An earlier build wrote the store, and left no mark.** Until its first change or `rebuild`, an old
  head or another copy's journal can cost acknowledged changes, and each command may replay the whole
  journal. So run `rebuild` once on each such store. Don't go back to the earlier build afterward,
  since it would report the new files as damaged.

## Speed and size
With 2,000 crew and a million messages (test/voyage.py), the store takes 131 MB, and a send or a page
takes under 10 ms. A page takes 30 ms for someone with 260,000 unread. A batch and a rebuild keep
their work in memory, which is 130 MB for that rebuild, and about 9 bytes for each pointer if the
threshold is high.

With 200,000 messages and 1,000 alerts to all 2,000 crew (test/drills.py), a confirmation, a rename,
`who` or `alerts` takes 5 to 10 ms. `rebuild` takes 0.3 s, or 0.6 s with `--from`.

Every command loads the checkpoint, where each alert takes up to two bits for everyone who has ever
had one. That's 1.4 MB there. With 100,000 alerts to cabins of four, it's 19 MB, and `who` takes 60 ms.
