// Where the school is kept in the browser, along with the latest one that couldn't be read.
//
// Both are saved in `:unsent`, which outlasts a crash. Earlier versions of the page saved them in
// `:local`, the old area, where they stay until the next change. Nothing is written as the page
// opens, since after a crash the newest school hasn't been put back yet.
import fnv
import json
import storage
import ./rules/school { School }
import ./sample

const school_key = "mariachi-school"

// Before a slot saves over a text that it can't read, it copies that here.
const set_aside_key = "mariachi-school.unread"

// What the browser holds, whether or not it can be read.
type Texts { school: Text?, set_aside: Text?, old_school: Text?, old_set_aside: Text? }

fn Texts.read() -> Texts {
  Texts {
    school: Storage.get(:unsent, school_key),
    set_aside: Storage.get(:unsent, set_aside_key),
    old_school: read_old(school_key),
    old_set_aside: read_old(set_aside_key),
  }
}

// A crash can bring back a text that was removed from the old area, so the new one notes its hash.
fn removal_key(text: Str) -> Text { "{school_key}.removed.{fnv.hash_32(text)}" }

fn read_old(key: Str) -> Text? {
  text = try Storage.get(:local, key)
  if Storage.get(:unsent, removal_key(text)) is none { text } else { none }
}

fn remove_old(key: Str) {
  text = Storage.get(:local, key) else return
  _ = Storage.set(:local, key, none)
  _ = Storage.set(:unsent, removal_key(text), "yes")
}

fn decoded(text: Text?) -> School? { json.try_decode<School>(try text) }

// It's used as a slot is.
pub helper saved_school(on.outside_change) {
  var texts = Texts.read()
  live old_text = @texts.old_school
  live old_school = decoded(@old_text)

  // The old copy never stands in for a newer one, even one that can't be read.
  live unmoved: School? = if @texts.school is none { @old_school } else { none }

  live slot = storage.slot(
    school_key,
    @unmoved else sample.build(),
    area: :unsent,
    on.outside_change: on.outside_change(),
  )

  live other_tabs = storage.watch(school_key, on.outside_change: read_again())

  // A text that can't be read, and is still where a school is saved.
  live damaged: Text? = if @slot.is_unreadable {
    @texts.school
  } else if @old_school is none {
    @old_text
  } else {
    none
  }

  pub live value = @slot.value

  // Each save empties the old area, so what's there came after what the new one has set aside.
  pub live unreadable: Text? = @damaged else @texts.old_set_aside else @texts.set_aside
  pub live is_sample_standing_in = @damaged is not none and @slot.found is none

  pub fn change<R: Owned, E>(make_change: pure fn(edit School) -> R fails E) -> R fails E {
    read_again()

    // An empty slot would save its default, even after a change that does nothing.
    if @slot.found is none {
      var tried = copy @value
      answer = make_change(edit tried)
      if tried == @value { return answer }
    }

    to_keep = @unreadable
    answer = @slot.change(make_change)
    leave_old_area(to_keep)
    answer
  }

  pub fn set(school: School) {
    read_again()
    to_keep = @unreadable
    @slot.set(school)
    leave_old_area(to_keep)
  }

  pub fn read_again() {
    @slot.read_again()
    known = @old_text
    @texts = Texts.read()
    if @slot.found is none and @old_text != known { on.outside_change() }
  }

  // Earlier unreadable texts go too, or they'd be offered next.
  pub fn discard_unreadable() {
    if @unmoved is none { remove_old(school_key) }
    remove_old(set_aside_key)
    _ = Storage.set(:unsent, set_aside_key, none)
    if @slot.is_unreadable {
      open = @slot.found
      _ = Storage.set(:unsent, school_key, none)
      if open is some(school) { @slot.set(school) }
    }

    read_again()
  }

  // Removes nothing until the new area has what takes its place.
  fn leave_old_area(to_keep: Text?) {
    @texts = Texts.read()
    if @slot.has_failed or @texts.school is none { return }
    if @old_school is not none { remove_old(school_key) }
    if to_keep is none
        or to_keep == @texts.set_aside
        or Storage.set(:unsent, set_aside_key, to_keep) {
      remove_old(school_key)
      remove_old(set_aside_key)
    }

    @texts = Texts.read()
  }
}
