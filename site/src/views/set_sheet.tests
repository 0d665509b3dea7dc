import test_tabs { css }
import ../escuelita
import ../page { move_up, open, open_with, place, playable }
import ../rules/fixtures { entry, invite }
import ../rules/programs { Program }

with test_tabs

test "the sheet has each song's key, singer, players and running time" {
  tab = open()
  place(tab, "Singer", "Sofía")
  tab.click("Set sheet")
  expect tab.texts(css(".set-sheet tbody tr")) == [
    "Uno Trumpet 1: Diego · Guitar: Mateo G (Sol) Sofía 1:40 1:40",
    "Cuatro Guitar: Mateo G (Sol) Instrumental 1:01 2:41",
    "Dos Trumpet 1: Diego G (Sol) Diego 2:10 4:51",
  ]
  expect tab.count(css(".sheet-note")) == 0
}

test "the sheet follows the running order, and names a request that isn't met" {
  tab = open()
  move_up(tab, "Dos")
  expect playable(tab) == ["Dos", "Cuatro"]
  tab.reload()
  tab.click("Set sheet")
  expect tab.texts(css("td.sheet-song b")) == ["Dos", "Cuatro"]
  expect tab.texts(css(".sheet-note")) == ["Requested, but not playable: Uno"]
}

test "with a program, the sheet lists the songs that count, and names the rest underneath" {
  var made = escuelita.build()
  id = invite(edit made, [6, 7, 8], requests: [1, 2, 5], start: 0)
  entries = [entry(4, key: :a), entry(1, singer: 6), entry(2)]
  made.set_program(id, Program { entries: entries.list(), pause: 10 })
  tab = open_with(made)
  tab.click("Set sheet")
  expect tab.texts(css(".set-sheet hgroup p"))
    == ["Host 3 · Saturday 12:00 am · 10 min · 10 sec between songs"]
  expect tab.texts(css(".set-sheet tbody tr")) == [
    "Cuatro Guitar: Mateo A (La) Instrumental 1:01 1:01",
    "Dos Trumpet 1: Diego G (Sol) Diego 2:10 3:21",
  ]
  expect tab.texts(css(".sheet-note")) == [
    "Song to fix: Uno · Trumpet 1: Diego is singing, and the trumpets overlap the vocal.",
    "Requested, but not playable: Cinco",
  ]
}

test "the sheet of an empty program names each request that it lacks" {
  var made = escuelita.build()
  made.set_program(made.invitations[0].id, Program {})
  tab = open_with(made)
  tab.click("Set sheet")
  expect tab.is_visible("The program has nothing to play yet.")
  expect tab.texts(css(".sheet-note"))
    == ["Requested, but not playable: Uno", "Requested, but not in the program: Cuatro"]
}
