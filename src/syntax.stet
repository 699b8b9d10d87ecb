// How names, messages and the lines of a batch are written by the people who use the command.
import ./mailroom { Change, Message }

pub const name_rule = "a name can't be empty, or have a space, a comma or a control character"

// Output separates names with spaces and commas, so no name has one.
pub fn is_name(text: Str) -> Bool {
  not text.is_empty()
    and text.chars.all(c => not (c == ',' or c.is_space() or c.is_unsafe_to_print()))
}

pub table Mistake | message: Str {
  bad_name        | name_rule
  not_utf8        | "the text isn't UTF-8"
  no_text         | "a message can't be blank"
  bad_line        | "expected join GROUP PERSON..., leave GROUP PERSON..., rename OLD NEW, send GROUPS TEXT, alert GROUPS TEXT, confirm PERSON NUMBER, close NUMBER, mark PERSON POSITION or threshold MEMBERS"
  stray_cr        | "a CR can only come directly before a newline"
  bad_number      | "expected a whole number that isn't negative"
  huge_number     | "no message has so large a number"
}

pub fn name(word: Str) -> Text {
  if not is_name(word) { fail Mistake.bad_name }
  word
}

pub fn names(words: [Str]) -> List<Text> { words.map(word => name(word)) }

// `groups` has commas between its names.
pub fn message(groups: Str, typed: [u8]) -> Message {
  text = typed.utf8() else fail Mistake.not_utf8
  if text.is_blank() { fail Mistake.no_text }
  Message { groups: Set.of(names(groups.split(',').list())).keys(), text }
}

// Some editors put one at the start of a file.
pub fn without_byte_order_mark(input: [u8]) -> [u8] { input.strip_prefix("\u{feff}") else input }

// Reads a line of a batch, or returns none if it's blank. A message's text is the rest of its line,
// after the blanks that follow its groups.
pub fn change(line: [u8]) -> Change? {
  if line.has('\r') { fail Mistake.stray_cr }  // It may have been meant to end a line.
  text = line.utf8() else fail Mistake.not_utf8
  (verb, rest) = first_word(text)
  if verb is "send" | "alert" {
    (groups, body) = first_word(rest)
    sent = message(groups, body)
    return if verb == "send" { :send(sent) } else { :alert(sent) }
  }

  words = rest.words().list()
  match (verb, words.size) {
    ("", _) => none
    ("join", 2..) => :join(name(words[0]), names(words[1..]))
    ("leave", 2..) => :leave(name(words[0]), names(words[1..]))
    ("rename", 2) => :rename(name(words[0]), name(words[1]))
    ("mark", 2) => :mark_read(name(words[0]), number(words[1]))
    ("threshold", 1) => :set_threshold(number(words[0]))
    ("confirm", 2) => :confirm(name(words[0]), message_number(words[1]))
    ("close", 1) => :close(message_number(words[0]))
    else => fail Mistake.bad_line
  }
}

const blanks = ascii_set(" \t")

fn first_word(text: Str) -> (Str, Str) {
  trimmed = text.trim_start()
  end = trimmed.find_in(blanks) else trimmed.size
  (trimmed[..end], trimmed[end..].trim_start())
}

fn number(word: Str) -> Size {
  digits = word.parse_digits(10) else fail Mistake.bad_number
  Size.of(digits) else fail Mistake.bad_number
}

pub fn message_number(word: Str) -> Size {
  if word.is_empty() or not word.bytes.all(byte => byte.is_digit()) { fail Mistake.bad_number }
  number(word) catch _ { fail Mistake.huge_number }
}

expect is_name("zoë") and not is_name(each("", "a b", "a,b", "a\nb", "a\u{a0}b"))
expect message("deck,all,deck", "Drill") == Message { groups: ["deck", "all"], text: "Drill" }
expect message("deck,", "Drill") fails :bad_name
expect message("deck", " ") fails :no_text
expect message("deck", [0xff]) fails :not_utf8
expect change(" join  deck\tann bo ") == :join("deck", ["ann", "bo"])
expect change("send deck it's  10 ") == :send(Message { groups: ["deck"], text: "it's  10 " })
expect change(" ") is none
expect change(each("join deck", "mark ann", "inbox ann", "threshold 1 2")) fails :bad_line
expect change(each("mark ann -1", "threshold 99999999999999999999")) fails :bad_number

test "no line makes the parser panic" (verb: Bool, line: Text) {
  _ = change(if verb { "send {line}" } else { line }) catch _ { none }
}
