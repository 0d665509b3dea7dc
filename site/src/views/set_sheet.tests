import test_tabs { css }
import ../escuelita { open, open_with, place, playable }
import ../rules/music { SongId }

with test_tabs

test "the sheet has each song's key, singer, players and running time" {
  tab = open()
  place(tab, "Singer", "Sofía")
  tab.click("Set sheet")
  expect tab.texts(css(".set-sheet tbody tr")) == [
    "Uno Trumpet 1: Diego · Guitar: Mateo G (Sol) Sofía 1:40 1:40",
    "Cuatro Guitar: Mateo G (Sol) Instrumental 1:01 2:41",
    "Dos Trumpet 1: Diego G (Sol) Diego 2:10 4:51",
  ]
  expect tab.count(css(".sheet-note")) == 0
}

test "the sheet follows the running order, and names a request that isn't met" {
  tab = open()
  tab.press_in(css(".running-order li:last-child button:not(.song)"), "space")
  tab.press("up")
  tab.press("space")
  expect playable(tab) == ["Dos", "Cuatro"]
  tab.reload()
  tab.click("Set sheet")
  expect tab.texts(css("td.sheet-song b")) == ["Dos", "Cuatro"]
  expect tab.texts(css(".sheet-note")) == ["Requested, but not playable: Uno"]
}

test "a move that's given up changes nothing" {
  tab = open()
  tab.press_in(css(".running-order li:last-child button:not(.song)"), "space")
  tab.press("up")
  tab.press("escape")
  expect playable(tab) == ["Cuatro", "Dos"] and tab.is_disabled("Undo the last change")
}

test "a song keeps its place in the running order while it isn't playable" {
  var made = escuelita.build()
  made.reorder(made.invitations[0].id, [1, 4, 2].map(id => SongId(id)))
  tab = open_with(made)
  tab.press_in(css(".running-order li:last-child button:not(.song)"), "space")
  tab.press("up")
  tab.press("space")
  place(tab, "Singer", "Sofía")
  expect playable(tab) == ["Uno", "Dos", "Cuatro"]
}
