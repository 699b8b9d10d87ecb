// How names and messages are written by the people who use the command.
import ./mailroom { Message }

pub const name_rule = "a name can't be empty, or have a space, a comma or a control character"

// Output separates names with spaces and commas, so no name has one.
pub fn is_name(text: Str) -> Bool {
  not text.is_empty()
    and text.chars.all(c => not (c == ',' or c.is_space() or c.is_unsafe_to_print()))
}

pub table Mistake | message: Str {
  bad_name        | name_rule
  not_utf8        | "the text isn't UTF-8"
  no_text         | "a message can't be blank"
}

pub fn name(word: Str) -> Text {
  if not is_name(word) { fail Mistake.bad_name }
  word
}

pub fn names(words: [Str]) -> List<Text> { words.map(word => name(word)) }

// `groups` has commas between its names.
pub fn message(groups: Str, typed: [u8]) -> Message {
  text = typed.utf8() else fail Mistake.not_utf8
  if text.is_blank() { fail Mistake.no_text }
  Message { groups: Set.of(names(groups.split(',').list())).keys(), text }
}

expect is_name("zoë") and not is_name(each("", "a b", "a,b", "a\nb", "a\u{a0}b"))
expect message("deck,all,deck", "Drill") == Message { groups: ["deck", "all"], text: "Drill" }
expect message("deck,", "Drill") fails :bad_name
expect message("deck", " ") fails :no_text
expect message("deck", [0xff]) fails :not_utf8
