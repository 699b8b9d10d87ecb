// Lists of pointers to messages. A pointer is a message's number, and every list here rises, so it
// is in the order of sending and has no repeats.
import bytes { Bytes }

pub spec fn is_rising(numbers: [Size]) -> Bool {
  every i in 1..numbers.size { numbers[i - 1] < numbers[i] }
}

// Merges two lists. A number that is in both comes out once.
pub fn merge(left: [Size], right: [Size]) -> List<Size> {
  proved require is_rising(left) and is_rising(right)
  claim is_rising(result)
  claim every number: Size {
    result.has(number) == (left.has(number) or right.has(number))
  }

  var merged = List<Size>(), i = 0, j = 0
  while i < left.size or j < right.size {
    invariant every done in merged {
      (i == left.size or done < left[i]) and (j == right.size or done < right[j])
    }

    invariant every number: Size {
      merged.has(number) == (left[..i].has(number) or right[..j].has(number))
    }

    is_left_first = j == right.size or (i < left.size and left[i] <= right[j])
    next = if is_left_first { left[i] } else { right[j] }
    merged.push(next)
    if is_left_first { i += 1 }
    if j < right.size and right[j] == next { j += 1 }
  }

  merged
}

// Returns the numbers that are above `after`, up to and including `through`.
pub fn between(numbers: [Size], after: Size, through: Size) -> [Size] {
  proved require is_rising(numbers)
  claim is_rising(result)
  claim every number: Size {
    result.has(number) == (numbers.has(number) and after < number <= through)
  }

  if through <= after { return numbers[..0] }
  start = numbers.partition_point(number => number <= after)
  end = numbers.partition_point(number => number <= through)
  numbers[start..end]
}

// A list of pointers for each owner, which is a group's name or a person's key. None is above
// `newest`.
pub type Lists { by_owner: Map<Text, List<Size>> = Map(), pub readonly newest: Size = 0 }
  claim every _, numbers in @by_owner { is_rising(numbers) }
  claim every _, numbers in @by_owner {
    every number in numbers { number <= @newest }
  }

pub Lists is Bytes {
  is_saved = true
  by_owner as "by_name"
}

pub fn Lists.new() -> Lists {
  claim result.newest == 0
  claim every owner: Text, number: Size { not result.holds(owner, number) }

  Lists {}
}

pub spec fn Lists.holds(self, owner: Str, number: Size) -> Bool {
  @by_owner.get(owner) is some(numbers) and numbers.has(number)
}

pub fn Lists.get(self, owner: Str) -> [Size] {
  claim is_rising(result)
  claim every number: Size { result.has(number) == @holds(owner, number) }

  if @by_owner.get(owner) is some(numbers) { numbers } else { [] }
}

// Adds a pointer to the newest message, unless the list already has it.
pub fn Lists.add(edit self, owner: Str, number: Size) {
  proved require number >= @newest
  claim @newest == number
  claim every other: Text, held: Size {
    @holds(other, held) == ((old self).holds(other, held) or (other == owner and held == number))
  }

  @newest = number
  edit numbers = @by_owner.get_or_insert(owner, [])
  if numbers.last() != number { numbers.push(number) }
}

pub fn Lists.pointer_count(self) -> Int {
  var count = 0
  for _, numbers in @by_owner { count += numbers.size }
  count
}

// Deals the lists out to `count` parts. `choose` gives the index of the part for an owner.
pub fn Lists.split(self, count: Size, choose: fn(Str) -> Size) -> List<Lists> {
  claim result.size == count
  claim every at, part in result {
    every owner: Text, number: Size {
      part.holds(owner, number) == (@holds(owner, number) and choose(owner) == at)
    }
  }

  var parts = List.filled(count, Lists { newest: @newest })
  for owner, numbers in @by_owner {
    invariant every at, part in parts {
      every other: Text {
        part.by_owner.get(other)
          == if not _rest.has(other) and @by_owner.has(other) and choose(other) == at {
            @by_owner.get(other)
          } else {
            none
          }
      }
    }

    parts[choose(owner)].by_owner[owner] = numbers
  }

  parts
}

expect merge([1, 3, 4], [2, 3, 9]) == [1, 2, 3, 4, 9]
expect merge([], [2]) == [2]
expect between([2, 4, 6, 8], after: 2, through: 6) == [4, 6]
expect between([2, 4], after: 4, through: 2).is_empty()

test "a message is added to a list once" {
  var lists = Lists.new()
  for (owner, number) in [("ann", 1), ("ann", 1), ("bo", 1), ("ann", 3)] {
    lists.add(owner, Size(number))
  }

  expect lists.get("ann") == [1, 3] and lists.get("bo") == [1] and lists.get("cy").is_empty()
}
