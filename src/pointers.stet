// Lists of pointers to messages. A pointer is a message's number, and every list here rises, so it
// is in the order of sending and has no repeats.
import bytes { Bytes }

pub spec fn is_rising(numbers: [Size]) -> Bool {
  every i in 1..numbers.size { numbers[i - 1] < numbers[i] }
}

// Merges two lists. A number that is in both comes out once.
pub fn merge(left: [Size], right: [Size]) -> List<Size> {
  proved require is_rising(left) and is_rising(right)
  claim is_rising(result)
  claim every number: Size {
    result.has(number) == (left.has(number) or right.has(number))
  }

  var merged = List<Size>(), i = 0, j = 0
  while i < left.size or j < right.size {
    invariant every done in merged {
      (i == left.size or done < left[i]) and (j == right.size or done < right[j])
    }

    invariant every number: Size {
      merged.has(number) == (left[..i].has(number) or right[..j].has(number))
    }

    is_left_first = j == right.size or (i < left.size and left[i] <= right[j])
    next = if is_left_first { left[i] } else { right[j] }
    merged.push(next)
    if is_left_first { i += 1 }
    if j < right.size and right[j] == next { j += 1 }
  }

  merged
}

// Returns the numbers that are above `after`, up to and including `through`.
pub fn between(numbers: [Size], after: Size, through: Size) -> [Size] {
  proved require is_rising(numbers)
  claim is_rising(result)
  claim every number: Size {
    result.has(number) == (numbers.has(number) and after < number <= through)
  }

  if through <= after { return numbers[..0] }
  start = numbers.partition_point(number => number <= after)
  end = numbers.partition_point(number => number <= through)
  numbers[start..end]
}

// A list of pointers for each group's name or person's key. None is above `newest`.
pub type Lists { by_name: Map<Text, List<Size>> = Map(), pub readonly newest: Size = 0 }
  claim every _, numbers in @by_name { is_rising(numbers) }
  claim every _, numbers in @by_name {
    every number in numbers { number <= @newest }
  }

pub Lists is Bytes { is_saved = true }

pub fn Lists.new() -> Lists {
  claim result.newest == 0
  claim every name: Text, number: Size { not result.holds(name, number) }

  Lists {}
}

pub spec fn Lists.holds(self, name: Str, number: Size) -> Bool {
  @by_name.get(name) is some(numbers) and numbers.has(number)
}

pub fn Lists.get(self, name: Str) -> [Size] {
  claim is_rising(result)
  claim every number: Size { result.has(number) == @holds(name, number) }

  if @by_name.get(name) is some(numbers) { numbers } else { [] }
}

// Adds a pointer to the newest message, unless the list already has it.
pub fn Lists.add(edit self, name: Str, number: Size) {
  proved require number >= @newest
  claim @newest == number
  claim every other: Text, held: Size {
    @holds(other, held) == ((old self).holds(other, held) or (other == name and held == number))
  }

  @newest = number
  edit numbers = @by_name.get_or_insert(name, [])
  if numbers.last() != number { numbers.push(number) }
}

pub fn Lists.pointer_count(self) -> Int {
  var count = 0
  for _, numbers in @by_name { count += numbers.size }
  count
}

// Deals the lists out to `count` parts. `choose` gives the index of the part for a name.
pub fn Lists.split(self, count: Size, choose: fn(Str) -> Size) -> List<Lists> {
  claim result.size == count
  claim every at, part in result {
    every name: Text, number: Size {
      part.holds(name, number) == (@holds(name, number) and choose(name) == at)
    }
  }

  var parts = List.filled(count, Lists { newest: @newest })
  for name, numbers in @by_name {
    invariant every at, part in parts {
      every other: Text {
        part.by_name.get(other)
          == if not _rest.has(other) and @by_name.has(other) and choose(other) == at {
            @by_name.get(other)
          } else {
            none
          }
      }
    }

    parts[choose(name)].by_name[name] = numbers
  }

  parts
}

expect merge([1, 3, 4], [2, 3, 9]) == [1, 2, 3, 4, 9]
expect merge([], [2]) == [2]
expect between([2, 4, 6, 8], after: 2, through: 6) == [4, 6]
expect between([2, 4], after: 4, through: 2).is_empty()

test "a message is added to a list once" {
  var lists = Lists.new()
  for (name, number) in [("ann", 1), ("ann", 1), ("bo", 1), ("ann", 3)] {
    lists.add(name, Size(number))
  }

  expect lists.get("ann") == [1, 3] and lists.get("bo") == [1] and lists.get("cy").is_empty()
}
