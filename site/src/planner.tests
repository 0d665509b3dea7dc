import json
import test_tabs { BrowserTab, css }
import ./escuelita { open, place }
import ./rules/fixtures { song }

with test_tabs

fn stored(tab: BrowserTab) -> School {
  json.decode<School>(tab.stored(:local, "mariachi-school") else "")
}

// A tab that's frozen, or in the back/forward cache, isn't told of what another one saves.
fn add_song_unheard(tab: BrowserTab) {
  var made = stored(tab)
  made.save_song(song(0, [:guitar]))
  tab.hide()
  tab.store(:local, "mariachi-school", json.encode(made), is_heard: false)
  tab.show()
}

test "Undo spares a song that was added while its tab was asleep" {
  tab = open()
  place(tab, "Singer", "Sofía")
  add_song_unheard(tab)
  tab.click("Undo the last change")
  expect stored(tab).songs.size == 6
}
