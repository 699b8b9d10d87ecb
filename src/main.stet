// crew STORE COMMAND
//
// Reads the command line, asks the store, and prints the answer or says what went wrong.
import cli
import io
import system
import ./backup
import ./frames
import ./journal
import ./mailroom { Change, Refusal }
import ./page
import ./recovery
import ./report
import ./store { Store, Writer }
import ./syntax

// No file is saved in a way that a power cut could undo or tear.
claim before io.save(_, _, is_durable) { is_durable }
claim before io.save_with(_, is_durable) { is_durable }

const default_threshold = 32
const default_run_size = 8192

// Keeps a crew's notices in the folder STORE, and gives each person an inbox.
data Options { folder: cli.File, command: Command }

type Command =
  | init(Init)  // make a new store
  | join(group: Text, people: People)  // add people to a group, and create it if it's new
  | leave(group: Text, people: People)  // take people out of a group
  | rename(old: Text, new: Text)  // give a person another name
  | send(groups: Text, text: cli.AnyText)  // send a message to groups, as in deck,galley
  | alert(groups: Text, text: cli.AnyText)  // send a message that each recipient has to confirm
  | confirm(person: Text, number: Text)  // record that a person has seen an alert
  | close(number: Text)  // excuse everyone who has yet to confirm an alert
  | inbox(person: Text, Paging)  // print a page of a person's messages
  | unread(person: Text)  // count a person's unread messages
  | mark(person: Text, position: Size)  // mark a person's messages as read, up to a position
  | threshold(members: Size)  // set the size of the largest group that counts as small
  | groups(person: Text?)  // list all groups, or one person's, with their sizes and methods
  | who(number: Text)  // list a message's recipients, and whether each has read or confirmed it
  | alerts(person: Text?)  // list the alerts that wait on anyone, or on one person
  | batch  // make the changes on standard input, one on each line: all of them, or none
  | rebuild(Rebuild)  // check the whole journal, and make the index again from it

type People = List<Text> where it.size > 0

data Init {
  threshold: Size = default_threshold,  // the size of the largest group that counts as small
  run_size: journal.RunSize = default_run_size,  // the number of messages in each run's file
}

data Paging {
  after: Size?,            // the position to resume from, instead of the person's saved one
  limit: page.Limit = 20,  // the most messages to print
}

data Rebuild {
  from: cli.File?,  // first mend the journal and the head from the backup in this folder
}

Rebuild is cli.Cli { from as "--from BACKUP" }
Options is cli.Cli { folder as "STORE", command as "COMMAND" }

// Returns what to print.
fn run(folder: Path, command: Command) -> Text {
  match command {
    :init(init) => {
      journal.create(folder, journal.Settings {
        threshold: init.threshold,
        run_size: init.run_size,
      })

      ""
    }
    :join(group, people) => write(folder, :join(syntax.name(group), syntax.names(people)))
    :leave(group, people) => write(folder, :leave(syntax.name(group), syntax.names(people)))
    :rename(from, to) => write(folder, :rename(syntax.name(from), syntax.name(to)))
    :send(groups, text) =>
      write(folder, :send(syntax.message(groups, system.raw_name_bytes(text.text()))))
    :alert(groups, text) =>
      write(folder, :alert(syntax.message(groups, system.raw_name_bytes(text.text()))))
    :confirm(person, number) => write(folder, :confirm(person, syntax.message_number(number)))
    :close(number) => write(folder, :close(syntax.message_number(number)))
    :inbox(person, paging) =>
      report.page(Store.open(folder).read_page(person, paging.after, paging.limit))
    :unread(person) => "{Store.open(folder).count_unread(person)}\n"
    :mark(person, position) => write(folder, :mark_read(person, position))
    :threshold(members) => write(folder, :set_threshold(members))
    :groups(person) => report.groups(Store.open(folder).room(), person)
    :who(number) => list_recipients(folder, syntax.message_number(number))
    :alerts(person) => report.open_alerts(Store.open(folder).open_alerts(person))
    :batch => write_batch(folder, io.read_stdin())
    :rebuild(Rebuild { from: none }) => report.indexed(recovery.rebuild(folder))
    :rebuild(Rebuild { from: some(from) }) =>
      report.indexed(recovery.rebuild_from(folder, from.path()))
  }
}

fn write(folder: Path, change: Change) -> Text {
  // Nothing is acknowledged unless it has been committed.
  claim if succeeds { journal.Turn.commit returned _ }

  var writer = Writer.open(folder)
  writer.apply(change)
  receipt = report.receipt(writer.room(), change)
  writer.commit()
  receipt
}

data BadLine { number: Int, exit: Exit, message: Text }

// The input is read beforehand, so that a slow sender doesn't hold up other writers.
fn write_batch(folder: Path, input: [u8]) -> Text {
  claim if succeeds { journal.Turn.commit returned _ }
  claim journal.Turn.commit.calls.size <= 1

  var writer = Writer.open(folder), receipts = ""
  for at, line in syntax.without_byte_order_mark(input).lines() {
    parsed = syntax.change(line) catch mistake {
      fail BadLine { number: at + 1, exit: Exit.of_mistake(mistake), message: mistake.message }
    }

    change = parsed else continue
    writer.apply(change) catch reason {
      fail BadLine { number: at + 1, exit: :refused, message: report.refusal(reason) }
    }

    receipts.add(report.receipt(writer.room(), change))
  }

  writer.commit()
  receipts
}

fn list_recipients(folder: Path, number: Size) -> Text {
  opened = Store.open(folder)
  if opened.room().alerts.has(number) { return report.standings(opened.room(), number) }
  report.readers(number, opened.readers(number))
}

table Exit     | code: u8 {
  refused      | 1
  misused      | 2
  store_failed | 3
  // The only failure after which a change may have been made.
  unconfirmed  | 4
}

// A huge number is well formed, so it's refused like any other that isn't a message's.
fn Exit.of_mistake(mistake: syntax.Mistake) -> Exit {
  if mistake == :huge_number { :refused } else { :misused }
}

fn stop(exit: Exit, message: Str) -> u8 {
  io.report(exit.code, "crew: {system.unquoted_line(message)}")
}

fn main() -> u8 {
  options = cli.read<Options>("crew") catch e { return cli.report(e) }
  output = run(options.folder.path(), options.command) catch e {
    return match e {
      Refusal(reason) => stop(:refused, report.refusal(reason))
      BadLine(line) => stop(line.exit, "line {line.number}: {line.message}")
      syntax.Mistake(mistake) => stop(Exit.of_mistake(mistake), mistake.message)
      journal.FolderProblem(:no_store) =>
        stop(:refused, "there's no store in {options.folder.text()}")
      journal.FolderProblem(:not_empty) => stop(:refused, "{options.folder.text()} isn't empty")
      frames.Damaged(damage) => stop(:store_failed, report.damage(damage))
      journal.OldHead(head) => stop(:store_failed, report.old_head(head))
      store.IndexAhead(ahead) => stop(:store_failed, report.index_ahead(ahead))
      backup.Problem(:no_store(folder)) => stop(:refused, "there's no store in {folder}")
      backup.Problem(:damaged(path)) => stop(:store_failed, report.damaged_backup(path))
      recovery.Refusal(reason) => stop(:store_failed, report.not_recovered(reason))
      io.Error(failure) => stop(:store_failed, failure.unquoted())
      journal.Unconfirmed(failure) =>
        stop(:unconfirmed, "the change may or may not be stored: {failure.cause.unquoted()}")
    }
  }

  io.write_stdout(output) catch e {
    return stop(
      :unconfirmed,
      "the command was carried out, but its output was lost: {e.unquoted()}",
    )
  }

  0
}
