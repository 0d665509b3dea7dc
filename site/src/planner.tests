import json
import test_tabs { BrowserTab, css }
import ./page { open, place, store, stored, take_off }
import ./rules/fixtures { song }
import ./rules/seating

with test_tabs

// A tab that's frozen, or in the back/forward cache, isn't told of what another one saves.
fn change_unheard(tab: BrowserTab, make_change: fn(edit School)) {
  var made = stored(tab)
  make_change(edit made)
  tab.hide()
  store(tab, made, is_heard: false)
  tab.show()
}

fn add_song_unheard(tab: BrowserTab) {
  change_unheard(tab, made => _ = made.save_song(song(0, [:guitar])))
}

test "Undo spares a song that was added while its tab was asleep" {
  tab = open()
  place(tab, "Singer", "Sofía")
  add_song_unheard(tab)
  tab.click("Undo the last change")
  expect stored(tab).songs.size == 6
}

type Step = take_someone_off | undo | redo

fn take_step(tab: BrowserTab, step: Step) {
  match step {
    :take_someone_off => take_off(tab, :trumpet, "Diego")
    :undo => tab.press_in("Your school", "ctrl+z")
    :redo => tab.press_in("Your school", "ctrl+shift+z")
  }
}

test "no step erases a change that its tab didn't hear of, and nor does undoing it" {
  tab = open()
  place(tab, "Singer", "Sofía")
  place(tab, "Vihuela", "Paola")
  take_step(tab, :undo)
  add_song_unheard(tab)
  for step in [each(Step.all), :undo, :undo, :redo] {
    take_step(tab, step)
    expect stored(tab).songs.size == 6
  }
}

test "taking one student off a chair spares another whom the tab didn't hear of" {
  tab = open()
  paola = Placement { student: seating.StudentId(9), role: :vihuela }
  change_unheard(tab, made => made.place(InvitationId(10), paola))
  take_off(tab, :vihuela, "Mateo")
  expect stored(tab).invitations[0].placements.filter(it => it.role == :vihuela) == [paola]
}

test "a saved file has the changes that the tab didn't hear of" {
  tab = open()
  add_song_unheard(tab)
  tab.click("Your school")
  tab.click("Save to a file")
  expect tab.downloads().map(it => it.text()) == [json.encode(stored(tab))]
}

test "changes that couldn't be saved stay on the page, and can be undone one at a time" {
  tab = open()
  tab.set_storage_full(true)
  place(tab, "Singer", "Sofía")
  place(tab, "Vihuela", "Paola")
  expect tab.count(css(".chip")) == 6
  take_step(tab, :undo)
  expect tab.count(css(".chip")) == 5
}
