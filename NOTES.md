# Notes

## Open questions
SPEC.md is a short brief. These are the choices that its owner may want to change.

- **Where does "small" end?** A group of up to 32 members is small. The store's threshold can be
  changed at any time.
- **What does "read" mean?** Each person has one saved position, and all of their messages up to it
  are read. There's no flag on each message, and looking at a page marks nothing.
- **Does someone who has left keep their old messages?** Yes: they were sent while that person
  belonged. Nothing is ever deleted.
- **Should an older head be reported even if the journal has no end mark?** It has none after a
  change that was interrupted, or in an earlier build's store, until the next change. An older head
  that's put back just then looks like a crash before a commit, unless the checkpoint is newer: the
  store reads as it did at that head, and the next change writes over the later ones. Keeping every
  commit's mark would close this for new changes, but earlier builds couldn't read the journal.
- **Should there be a way to get past one damaged message?** A send doesn't read the older part of the
  journal, so it succeeds even if that's damaged. A page with the damaged message fails, and so does
  `rebuild`. The only remedy is a backup, which loses whatever was sent since. `rebuild` could
  instead replace the message with a note that it's lost.
- **Does a rebuild have to fit in little memory?** It holds every pointer until it ends. With a
  threshold of 2,000, 100,000 messages to 2,000 people take 1.7 GB, so a store that was filled a
  message at a time can outgrow its machine's means to rebuild it. It could save each run as it fills.

## Rules that must always hold
1. I see every message that was sent to one of my groups while I belonged to it, and no other.
2. I see each message once, in the order of sending, even if it went to several of my groups.
3. A group's size decides how it's delivered to: a small one by pointers in its members' inboxes,
   and a large one by its own log.
4. Nobody's joining or leaving, and no switch of method, changes my inbox or my unread count.
5. If I resume from the position that a page gave me, I miss nothing and see nothing twice. My
   unread count is the number of my messages after my saved position.
6. A change that was acknowledged survives a crash or a power cut, and any other is made completely
   or not at all.
7. A damaged file, or one from another store or copy, is reported. It never shows me a wrong inbox.

## Other rules
- Only `join` brings in a new person or group. Any other command refuses a name that it doesn't know.
- Joining a group that you're in, or leaving one that you aren't in, succeeds and changes nothing.
- A group that has emptied still exists. A message to it gets a number, and reaches nobody.
- Names are compared exactly, so `Ann` and `ann` are two people. A person and a group may share one.
- A message's text has to be UTF-8, and not blank. A group that's named twice in a send counts once.
- In a batch, blanks before a message's text are dropped. A byte-order mark is a mistake in line 1.
- A page shows all the groups that a message went to, including those that the reader wasn't in.
- Marking an earlier position than the saved one changes nothing. A position beyond the latest
  message is refused, by `mark` and by `inbox --after`.
- Sending the same text again makes a new message, so look at an inbox before you retry after exit
  code 4 or a crash.
- If a change is stored but the index can't be saved, the command warns and exits with 0.
- A checkpoint that's ahead of both the head and any end mark is reported as a damaged journal, since
  changes may have been lost. `rebuild` accepts the loss.
- `rebuild` gives a journal an end mark if it has none, unless there may be messages beyond the head.
- `init` needs a folder that's new, or has nothing but hidden files.
