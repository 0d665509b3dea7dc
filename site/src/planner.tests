import json
import test_tabs { BrowserTab, css }
import ./escuelita { open, place }
import ./rules/fixtures { song }

with test_tabs

fn stored(tab: BrowserTab) -> School {
  json.decode<School>(tab.stored(:local, "mariachi-school") else "")
}

// A tab that's frozen, or in the back/forward cache, isn't told of what another one saves.
fn add_song_unheard(tab: BrowserTab) {
  var made = stored(tab)
  made.save_song(song(0, [:guitar]))
  tab.hide()
  tab.store(:local, "mariachi-school", json.encode(made), is_heard: false)
  tab.show()
}

test "Undo spares a song that was added while its tab was asleep" {
  tab = open()
  place(tab, "Singer", "Sofía")
  add_song_unheard(tab)
  tab.click("Undo the last change")
  expect stored(tab).songs.size == 6
}

type Step = take_someone_off | undo | redo

fn take_step(tab: BrowserTab, step: Step) {
  match step {
    :take_someone_off => tab.click(css("[data-role=trumpet] .chip-remove"))
    :undo => tab.press_in("Your school", "ctrl+z")
    :redo => tab.press_in("Your school", "ctrl+shift+z")
  }
}

test "no step erases a change that its tab didn't hear of, and nor does undoing it" {
  tab = open()
  place(tab, "Singer", "Sofía")
  place(tab, "Vihuela", "Paola")
  take_step(tab, :undo)
  add_song_unheard(tab)
  for step in [each(Step.all), :undo, :undo, :redo] {
    take_step(tab, step)
    expect stored(tab).songs.size == 6
  }
}

test "changes that couldn't be saved stay on the page, and can be undone one at a time" {
  tab = open()
  tab.set_storage_full(true)
  place(tab, "Singer", "Sofía")
  place(tab, "Vihuela", "Paola")
  expect tab.count(css(".chip")) == 6
  take_step(tab, :undo)
  expect tab.count(css(".chip")) == 5
}
