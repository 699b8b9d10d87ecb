# Notes

## Rules that must always hold
1. I see every message that was sent to one of my groups while I belonged to it, and no other, even
   after I've left. I see each once, in the order of sending, even if it went to several of my groups.
2. A group's size decides how it's delivered to: a small one by pointers in its members' inboxes,
   and a large one by its own log.
3. No joining, leaving, switch of method, confirmation or close changes my inbox or my unread count.
4. If I resume from the position that a page gave me, I miss nothing and see nothing twice. My
   unread count is the number of my messages after my one saved position.
5. `who` names exactly the people whose inboxes have the message, each once, whatever the delivery
   method, and whoever has come or gone since.
6. I'm shown as confirmed only by my own confirmation of that alert. It waits on me until I confirm,
   I sign off or it's closed, and never again after that.
7. No two people ever have the same name at the same time.
8. Under a new name I'm the same person, with the same groups, inbox, saved position and standing on
   each alert, so no group's size or method changes. Whoever takes my old name gets none of those.
9. A change that was acknowledged survives a crash or a power cut, one that's refused changes nothing,
   and any other is made completely or not at all. After a crash or a power cut alone, the store
   still opens and takes changes with no help from me.
10. A file that's damaged, or from another store or copy, is reported, and never shows me a wrong
    inbox. No such file, and no lost or old head, silently hides or destroys an acknowledged change,
    even together or after an interrupted write. README.md gives the limits, where the surviving files
    can't show a loss.
11. `rebuild --from` gives back exactly the store as it was before the damage, or else refuses and
    changes nothing, within the same limits.
12. A batch never runs two of my lines together because they end in CR.

## Other rules
- No number is printed with thousands commas.
- Only `join` brings in a new person or group. Any other command refuses a name that it doesn't know,
  apart from the NEW of a `rename`.
- Every command refuses an unknown person with "nobody is called NAME".
- `rename` exits with 2 if either word isn't a valid name, and otherwise with 1 if OLD is unknown or
  someone else is called NEW. Renaming someone to their own name succeeds and changes nothing.
- A rename alters no message's text and no group's name.
- Joining a group that you're in, or leaving one that you aren't in, succeeds and changes nothing.
- A group that has emptied still exists. A message to it gets a number, and reaches nobody.
- A person and a group may share a name.
- A message's text has to be UTF-8, and not blank. A group that's named twice in a send counts once.
- In a batch, blanks before a message's text are dropped. So is one byte-order mark at the very start
  of the input.
- A stray CR in a batch exits with 2, even on a line that's otherwise blank or at the very end of the
  input. A text on the command line may have a CR.
- A page shows all the groups that a message went to, including those that the reader wasn't in.
- Marking an earlier position than the saved one changes nothing. A position beyond the latest
  message is refused, by `mark` and by `inbox --after`.
- A message's NUMBER is written in digits alone. However many there are, one that's beyond the latest
  message exits with 1.
- Someone who has signed off is still known, so they can confirm, and `alerts` accepts their name.
- Sending the same text again makes a new message, so look at an inbox before you retry after exit
  code 4 or a crash.
- If a change is stored but the index can't be saved, the command warns and exits with 0.
- A checkpoint that's ahead of a sound head and journal is reported, since changes have been lost.
  The report says that `rebuild` accepts the loss.
- If the head's mark is missing and there's no later one, `rebuild` adds it, and cuts off whatever lay
  beyond the head.
- The first change to a journal that has no mark checks all of it, so it fails if any is damaged.
- `init` needs a folder that's new, or has nothing but hidden files.
- A backup's committed changes include those that its journal has marked beyond its head. If those
  don't add up, as when a write overtook the copy, `rebuild --from` uses just what the head counts.
- A store with the same settings and changes will do as a backup, however they were batched, if no
  earlier build wrote to either.
- `rebuild --from` exits with 1 if STORE has no head, journal or checkpoint, and with 4 if the disk
  fails once it has begun to save.
