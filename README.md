# Crew inboxes and channels

A message store for a ship's crew. Each notice is written once. A small group's members each get a
pointer to it, while a large group is read from its own log. An inbox merges the two, and has just
what was sent while its owner belonged.

## Running it
`stet build` writes the program to tmp/main. Put that on your PATH as `crew`.

```console
$ crew ship init --threshold 2
$ crew ship join cabins ann bo
cabins: 2 members, by inboxes
$ crew ship join all ann bo cy
all: 3 members, by log
$ crew ship send cabins,all 'Drill at ten'
sent 1
$ printf 'leave all ann\nsend all Welcome to Lisbon\nsend cabins Fresh linen\n' | crew ship batch
all: 2 members, by inboxes
sent 2
sent 3
$ crew ship inbox ann --limit 1
1 cabins,all Drill at ten
position 1, 2 unread, more
$ crew ship inbox ann --after 1
3 cabins Fresh linen
position 3, 2 unread, end
$ crew ship mark ann 3
ann: read through 3
$ crew ship unread ann
0
```

| `crew STORE …` | What it does |
|-|-|
| `init [--threshold N] [--run-size N]` | Makes a store. By default a group of up to 32 is small, and a run has 8,192 messages. |
| `join GROUP PERSON...`, `leave GROUP PERSON...` | Changes a group. Joining creates it if it's new. |
| `send GROUP[,GROUP...] TEXT` | Sends a message, and prints its number. |
| `inbox PERSON [--after N] [--limit N]` | Prints a page, by default 20 messages from the saved position, and then the position to resume from. |
| `mark PERSON POSITION` | Saves how far a person has read. |
| `unread PERSON` | Counts their messages after that. |
| `threshold N` | Sets the size of the largest small group. |
| `groups [PERSON]` | Lists groups, with their sizes and methods. |
| `batch` | Reads `join`, `leave`, `send`, `mark` and `threshold` lines, and makes all of them or none. A message's text is the rest of its line. |
| `rebuild` | Checks the whole journal, and makes the index again from it. |

A name has no spaces, commas or control characters. A page keeps each message on one line, with the
escapes `\\`, `\n`, `\t` and `\u{1b}`. Commands can run at the same time: writers take turns, and
readers wait for nobody.

The exit code is 1 if the store refuses, 2 for a mistake in the command, and 3 for a damaged file or
a failing disk. None of those makes a change. After 4, a change may have been made.

## The files
| File | What it holds |
|-|-|
| `journal` | Every change, with the only copy of each message. It only grows. |
| `head` | How much of the journal counts. Saving it commits a change. |
| `run-NNNNNN` | The inbox pointers and group logs for one stretch of messages. It never changes. |
| `checkpoint` | Memberships past and present, saved positions, and the run that's still filling. |

Everything has a checksum. `rebuild` replaces a damaged run or checkpoint, but a damaged journal or
head needs a backup. A switch of method moves nothing: it only decides where later pointers go.

With 2,000 crew and a million messages (test/voyage.py), the store takes 110 MB, and a send or a
page takes under 10 ms. Counting unread messages visits their pointers, so a page takes 30 ms for
someone with 260,000 unread. A batch and a rebuild keep their work in memory, which is 120 MB for
that rebuild.

## What's proved
These are about the engine in memory, and one run at a time.
- A message reaches just the people who are then in one of its groups, and no later change alters
  who it reaches.
- A run's inbox lists just the messages that reach that person, each once and in order.
- A message is put in the inboxes of its groups that are no larger than the threshold, in the logs
  of the others, and nowhere else.
- Joining, leaving and setting the threshold change no inbox and nobody's saved position.
- Of the messages that a page is cut from, each is on the page or beyond its position, never both.
- A change is refused only for an unknown name or a position that hasn't come yet, and then it
  changes nothing.

It's also proved that a commit writes and syncs the journal before it saves the head, and that a
change or a batch only gets its receipt after a commit has succeeded.

## What's only tested
- Joining runs into pages and unread counts, fetching the right text, and saving and loading the
  files. These are compared with a plain model, on generated histories and on the million messages.
- That a change is all or nothing under kills, power cuts and failing disks, and that commands can
  run at once.
- That a changed byte or a cut in any file is reported, or else does no harm. Checksums are checked
  at run time, on whatever a command reads.
- Reading the command line and batches, and what's printed.
