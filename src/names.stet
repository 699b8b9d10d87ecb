// What people are called. The index files each person under a key that never changes, so a rename
// has nothing to move, even in the runs that are already saved.
//
// Every name has a key of its own, whether or not anyone has that name. At first it's the name
// itself, which is how stores from before there were renames have it. A rename swaps two names'
// keys: the new name gets the person's, and the old one gets a key with nothing filed under it, for
// whoever joins by that name next. So a key may spell someone else's name, and is never shown.
//
// Both are text, so the code tells them apart by what it calls them: `key` or `k` is a key, and
// `person` or `name` is a name.
import bytes { Bytes }

// It only lists the names that aren't their own keys.
pub type Names { key_by_name: Map<Text, Text> = Map(), name_by_key: Map<Text, Text> = Map() }
  claim every name, key in @key_by_name { @name_by_key.get(key) == name and @name_by_key.has(name) }
  claim every key, name in @name_by_key { @key_by_name.get(name) == key and @key_by_name.has(key) }

pub Names is Bytes

pub fn Names.new() -> Names {
  claim every name: Text { result.key_of(name) == name }

  Names {}
}

pub fn Names.key_of(self, name: Str) -> Str { @key_by_name.get(name) else name }

pub fn Names.name_of(self, key: Str) -> Str { @name_by_key.get(key) else key }

// So no two people are shown under one name, and no two names lead to one person.
pub proof fn names_are_unique(names: Names) {
  claim every name: Text { names.name_of(names.key_of(name)) == name }
  claim every key: Text { names.key_of(names.name_of(key)) == key }
}

// The names that these keys have now, in order.
pub fn Names.sorted(self, keys: Set<Text>) -> List<Text> {
  claim every name: Text { result.has(name) == keys.has(@key_of(name)) }
  claim every i in 1..result.size { result[i - 1] < result[i] }

  var found = Set<Text>()
  for key in keys {
    invariant every name: Text {
      found.has(name) == (keys.has(@key_of(name)) and not _rest.has(@key_of(name)))
    }

    found.add(@name_of(key))
  }

  found.keys().sorted()
}

pub fn Names.swap(edit self, first: Str, second: Str) {
  claim @key_of(first) == (old self).key_of(second) and @key_of(second) == (old self).key_of(first)
  claim every name: Text {
    name == first or name == second or @key_of(name) == (old self).key_of(name)
  }

  if first == second { return }
  first_key: Text = @key_of(first)
  second_key: Text = @key_of(second)
  link(edit @key_by_name, first, second_key)
  link(edit @key_by_name, second, first_key)
  link(edit @name_by_key, first_key, second)
  link(edit @name_by_key, second_key, first)
}

fn link(edit links: Map<Text, Text>, from: Str, to: Str) {
  if from == to { links.swap_remove(from) } else { links[from] = to }
}

test "a key follows its person, and the name that they give up gets an unused one" {
  var names = Names.new()
  names.swap("anne", "ann")
  names.swap("ann", "Ann")
  expect names.key_of("Ann") == "anne" and names.name_of("anne") == "Ann"
  expect names.key_of("anne") == "ann" and names.key_of("ann") == "Ann"
  expect names.key_of("bo") == "bo" and names.name_of("bo") == "bo"
}

test "after any swaps, each name's key leads back to it" (swaps: List<(u8, u8)>) {
  var names = Names.new()
  for (first, second) in swaps { names.swap("p{first % 5}", "p{second % 5}") }
  for number in 0..=5 {
    expect names.name_of(names.key_of("p{number}")) == "p{number}"
  }
}
