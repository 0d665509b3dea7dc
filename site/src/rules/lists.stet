// Small helpers for lists that are used as sets.

pub fn are_distinct<T: Equal>(items: [T]) -> Bool {
  claim result == every later in 0..items.size {
    every earlier in 0..later { items[earlier] != items[later] }
  }

  for at, item in items {
    if items[..at].has(item) { return false }
  }

  true
}

// Puts the item in the list or takes it out. Doing either twice is the same as doing it once.
pub fn include<T: Equal + Copy + Owned>(edit items: List<T>, item: T, is_included: Bool) {
  if is_included { items.push_unique(item) } else { items.retain(other => other != item) }
}

// `after` has the moved items in their new order, and every other where it was.
pub spec fn is_rearranged<T: Equal + Copy + Owned>(before: [T], moved: [T], after: [T]) -> Bool {
  after.filter(item => moved.has(item)) == moved
    and if before.all_distinct(item => item) {
      every at, item in before { moved.has(item) or after.get(at) == item }
    }
}

// The moved items fill the positions that they had between them, and any that had none go last.
pub fn rearranged<T: Equal + Copy + Owned>(before: [T], moved: [T]) -> List<T> {
  claim is_rearranged(before, moved, result)

  // No position is left empty, unless `before` names an item twice.
  prove if before.all_distinct(it => it) { before.count(it => moved.has(it)) <= moved.size } by {
    pigeonhole(before.filter(it => moved.has(it)), it => it, moved)
  }

  var after = List<T>(), next = 0
  for done, item in before {
    invariant 0 <= next <= moved.size and after.filter(it => moved.has(it)) == moved[..next]
    invariant if before.count(it => moved.has(it)) <= moved.size {
      after.size == done
        and next == before[..done].count(it => moved.has(it))
        and every at in 0..done { moved.has(before[at]) or after[at] == before[at] }
    }

    if not moved.has(item) {
      after.push(item)
    } else if next < moved.size {
      after.push(moved[next])
      next += 1
    }
  }

  after + moved[next..]
}

// Makes the changes that turned `before` into `after` on a list that has changed meanwhile.
pub fn merged<T: Equal + Copy + Owned>(before: [T], after: [T], latest: [T]) -> List<T> {
  claim every item: T {
    result.has(item)
      == if after.has(item) == before.has(item) { latest.has(item) } else { after.has(item) }
  }

  // A song's keys are tried in order, so a change to the order alone has to be kept too.
  claim if latest == before { result == after }
  claim if after == before { result == latest }

  if latest == before { return after.list() }
  kept = latest.filter(item => after.has(item) or not before.has(item))
  kept + after.filter(item => not before.has(item) and not latest.has(item))
}

// The same for a single value. If both changed it, `after` wins.
pub fn merged_value<T: Equal + Copy + Owned>(before: T, after: T, latest: T) -> T {
  if after == before { latest } else { after }
}

expect rearranged([1, 2, 3, 4], [5, 4, 2]) == [1, 5, 3, 4, 2]
expect merged([1, 2], [2, 1], [1, 2]) == [2, 1]
expect merged([1, 2, 3], [1, 3, 4, 6], [1, 2, 5, 6]) == [1, 5, 6, 4]
expect are_distinct([1, 2, 3]) and not are_distinct([1, 2, 1])

test "an item is included once, however often it's asked for" {
  var items: List<Int> = [1]
  include(edit items, 2, true)
  include(edit items, 2, true)
  expect items == [1, 2]
  include(edit items, 1, false)
  include(edit items, 1, false)
  expect items == [2]
}
