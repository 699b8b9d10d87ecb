// What the command prints. Each result is one or more whole lines.
import ./alerts { Alerts }
import ./frames { Damaged }
import ./journal { OldHead }
import ./mailroom { Change, Mailroom, Message, Reader, Refusal }
import ./recovery
import ./roster { Roster }
import ./store { IndexAhead, OpenAlert, Reading }

// Acknowledges a change, given the mailroom just after it.
pub fn receipt(room: Mailroom, change: Change) -> Text {
  match change {
    :join(group, _) | :leave(group, _) => group_line(room.roster, group)
    :send(_) => "sent {room.roster.latest}\n"
    :set_threshold(threshold) => "threshold {threshold}\n"
    :mark_read(person, _) => "{person}: read through {room.position_of(person)}\n"
    :alert(_) =>
      "sent {room.roster.latest}, {room.alerts.tally(room.roster.latest).waiting} waiting\n"
    :confirm(person, number) => "{person}: confirmed {number}\n"
    :close(number) => tally_line(room.alerts, number)
    :rename(from, to) => "{to}: renamed from {from}\n"
  }
}

fn group_line(roster: Roster, group: Str) -> Text {
  "{group}: {counted(roster.size_of(group), "member")}, by {roster.method(group).name}\n"
}

pub fn indexed(message_count: Size) -> Text { "indexed {counted(message_count, "message")}\n" }

// `with_noun` would add thousands commas, which no other number has.
fn counted(count: Size, noun: Str) -> Text {
  if count == 1 { "1 {noun}" } else { "{count} {noun}s" }
}

// A line for every group, or for each of one person's.
pub fn groups(room: Mailroom, person: Str?) -> Text {
  var text = ""
  for group in room.groups_of(person) { text.add(group_line(room.roster, group)) }
  text
}

// A line for each message, and then one that says where to resume.
pub fn page(reading: Reading) -> Text {
  var text = ""
  for at, message in reading.messages {
    number = reading.page.numbers[at]
    flag = if reading.alerts.has(number) { "!" } else { "" }
    text.add("{number}{flag} {groups_and_text(message)}\n")
  }

  ending = if reading.page.has_more { "more" } else { "end" }
  text + "position {reading.page.position}, {reading.unread} unread, {ending}\n"
}

// A line for each recipient of an ordinary message, and then its tally.
pub fn readers(number: Size, recipients: [Reader]) -> Text {
  var text = ""
  for reader in recipients {
    text.add("{reader.person} {if reader.has_read { "read" } else { "unread" }}\n")
  }

  read_count = recipients.count(reader => reader.has_read)
  text + "{number}: {read_count} read, {recipients.size - read_count} unread\n"
}

// The same for an alert.
pub fn standings(room: Mailroom, number: Size) -> Text {
  var text = ""
  for recipient in room.standings(number) {
    text.add("{recipient.person} {recipient.standing.name}\n")
  }

  text + tally_line(room.alerts, number)
}

fn tally_line(all: Alerts, number: Size) -> Text {
  tally = all.tally(number)
  "{number}: {tally.confirmed} confirmed, {tally.waiting} waiting, {tally.excused} excused\n"
}

pub fn open_alerts(listed: [OpenAlert]) -> Text {
  var text = ""
  for alert in listed {
    text.add("{alert.number} ({alert.waiting} waiting) {groups_and_text(alert.message)}\n")
  }

  text
}

fn groups_and_text(message: Message) -> Text { "{message.groups.join(",")} {escape(message.text)}" }

// Keeps a message on one line, so that it can't pass for another or send codes to a terminal.
fn escape(text: Str) -> Text {
  var escaped = ""
  for c in text.chars {
    match c {
      '\\' => escaped.add(`\\`)
      '\n' => escaped.add(`\n`)
      '\t' => escaped.add(`\t`)
      _ if c.is_unsafe_to_print() => escaped.add("\\u\{{Int(c).hex(1)}}")
      else => escaped.push_char(c)
    }
  }

  escaped
}

expect escape("é\\n\n\t\u{1b}[2J") == `é\\n\n\t\u{1b}[2J`

pub fn damage(damaged: Damaged) -> Text {
  remedy = match damaged.kind {
    :checkpoint | :run => "the rebuild command makes it again"
    :journal | :head => "rebuild --from BACKUP mends it from a backup"
  }

  "{damaged.path} is damaged: {remedy}"
}

pub fn old_head(head: OldHead) -> Text {
  "{head.path} is older than the journal: the rebuild command brings it up to date"
}

pub fn index_ahead(ahead: IndexAhead) -> Text {
  "{ahead.path} is ahead of the head and the journal: the rebuild command accepts the loss of later changes"
}

pub fn damaged_backup(path: Str) -> Text { "{path} is damaged: give rebuild --from another backup" }

pub fn not_recovered(reason: recovery.Refusal) -> Text {
  match reason {
    :foreign_backup => "the backup doesn't go with this store, or has changes that it never committed: give rebuild --from a backup of the damaged store"
    :damaged_beyond => "the journal is damaged beyond the backup's part, or the backup doesn't go with it: give rebuild --from a later backup of this store, or to accept the loss of what came after a backup, restore its head and journal and run rebuild"
    :unclear_end(size) => "the head is lost or old, and the journal is damaged or unfinished after {size} bytes: to accept the loss of the rest, cut it there and run this command again"
    :index_ahead => "the index is ahead of the journal and the backup: a plain rebuild accepts the loss of later changes, and for a damaged store so does removing the checkpoint and the runs"
  }
}

pub fn refusal(reason: Refusal) -> Text {
  match reason {
    :unknown_group(group) => "there's no group called {group}"
    :unknown_person(person) => "nobody is called {person}"
    :not_sent_yet(number) => "message {number} hasn't been sent yet"
    :unknown_message(number) => "there's no message {number}"
    :not_an_alert(number) => "{number} isn't an alert"
    :not_a_recipient(person, number) => "alert {number} didn't go to {person}"
    :name_taken(name) => "someone else is called {name}"
  }
}
