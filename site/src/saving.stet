// Where the school is kept in the browser.
//
// It's saved in `:unsent`, which outlasts a crash. Earlier versions of the page saved it in
// `:local`, and there it stays until its next change. Nothing is written as the page opens, since
// after a crash the newest school hasn't been put back yet.
import json
import storage
import ./rules/school { School }
import ./sample

const school_key = "mariachi-school"

// What the browser holds, whether or not it can be read.
type Texts { school: Text?, old_school: Text? }

fn Texts.read() -> Texts {
  Texts { school: Storage.get(:unsent, school_key), old_school: Storage.get(:local, school_key) }
}

fn decoded(text: Text?) -> School? { json.try_decode<School>(try text) }

// It's used as a slot is.
pub helper saved_school(on.outside_change) {
  var texts = Texts.read()
  live old_text = @texts.old_school
  live old_school = decoded(@old_text)

  // The old copy never stands in for a newer one, even one that can't be read.
  live unmoved: School? = if @texts.school is none { @old_school } else { none }

  live slot = storage.slot(
    school_key,
    @unmoved else sample.build(),
    area: :unsent,
    on.outside_change: on.outside_change(),
  )

  live other_tabs = storage.watch(school_key, on.outside_change: read_again())

  pub live value = @slot.value

  pub live is_unreadable =
    @slot.is_unreadable or (@slot.found is none and @old_text is not none and @old_school is none)

  pub fn change<R: Owned, E>(make_change: pure fn(edit School) -> R fails E) -> R fails E {
    answer = @slot.change(make_change)
    leave_old_area()
    answer
  }

  pub fn set(school: School) {
    @slot.set(school)
    leave_old_area()
  }

  pub fn read_again() {
    @slot.read_again()
    known = @old_text
    @texts = Texts.read()
    if @slot.found is none and @old_text != known { on.outside_change() }
  }

  fn leave_old_area() {
    if @slot.has_failed { return }
    if @old_school is not none { _ = Storage.set(:local, school_key, none) }
    @texts = Texts.read()
  }
}
