// Small helpers for lists that are used as sets.

pub fn are_distinct<T: Equal>(items: [T]) -> Bool {
  claim result == every later in 0..items.size {
    every earlier in 0..later { items[earlier] != items[later] }
  }

  for at, item in items {
    if items[..at].has(item) { return false }
  }

  true
}

// Puts the item in the list or takes it out. Doing either twice is the same as doing it once.
pub fn include<T: Equal + Copy + Owned>(edit items: List<T>, item: T, is_included: Bool) {
  if is_included { items.push_unique(item) } else { items.retain(other => other != item) }
}

expect are_distinct([1, 2, 3]) and not are_distinct([1, 2, 1])

test "an item is included once, however often it's asked for" {
  var items: List<Int> = [1]
  include(edit items, 2, true)
  include(edit items, 2, true)
  expect items == [1, 2]
  include(edit items, 1, false)
  include(edit items, 1, false)
  expect items == [2]
}
