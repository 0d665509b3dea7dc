import test_tabs { css }
import ../escuelita
import ../page { open, open_invitation, open_with, playable }
import ../rules/fixtures { entry, invite, retitled, school_of, song, student }
import ../rules/programs { Entry, Program }

with test_tabs

test "each card has its set's length and the requests that it meets" {
  tab = open()
  expect tab.texts(css(".invitation .music")) == ["3:11 of 4 min", "1:01 of 3 min"]
  expect tab.texts(css(".invitation .requests")) == ["1 of 2 requests", "0 of 1 request"]
  expect tab.texts(css(".verdict")) == ["1 request not playable", "1 request not playable"]
  expect tab.attribute(css(".invitation[aria-current] .meter span"), "style") == "width: 79%;"
}

test "each card names its most pressing problem, and shows all of its figures" {
  var made = escuelita.build()
  for it in copy made.invitations { made.remove_invitation(it.id) }
  invite(edit made, [6, 7], requests: [2, 4], start: 500, minutes: 3)
  invite(edit made, [6, 7], requests: [1, 3, 4], start: 400, minutes: 9)
  invite(edit made, [7], start: 300, minutes: 2)
  invite(edit made, [], requests: [4], start: 200, minutes: 1)
  invite(edit made, [7, 9], requests: [1], start: 100, minutes: 5)
  invite(edit made, [7], requests: [4], start: 104, minutes: 1)
  tab = open_with(made)
  expect tab.texts(css(".invitation .figures")) == [
    "1:01 of 5 min 0 of 1 request",
    "1:01 of 1 min 1 of 1 request",
    "0:00 of 1 min 0 of 1 request",
    "1:01 of 2 min No requests",
    "3:11 of 9 min 1 of 3 requests",
    "3:11 of 3 min 2 of 2 requests",
  ]
  expect tab.texts(css(".verdict")) == [
    "Double-booked",
    "Double-booked",
    "No group yet",
    "0:59 short",
    "2 requests not playable",
    "Ready to play",
  ]
}

test "with a program, a card has the program's figures and its first problem" {
  var made = escuelita.build()
  for it in copy made.invitations { made.remove_invitation(it.id) }
  all: List<Entry> = [entry(4), entry(1), entry(2)]
  rows: List<(List<Int>, List<Int>, List<Entry>)> = [
    ([], [4], all),
    ([6, 7], [1, 2], [entry(4), entry(1), entry(2, singer: 8)]),
    ([6, 7], [1, 2], [entry(4)]),
    ([6, 7], [2, 4], []),
    ([6, 7], [2], [entry(2)]),
    ([6, 7, 8], [1], all),
  ]
  for at, (students, requests, entries) in rows {
    id = invite(edit made, students, requests: requests, start: 100 * at, minutes: 5)
    made.set_program(id, Program { entries, pause: 5 })
  }

  tab = open_with(made)
  expect tab.texts(css(".invitation .figures")) == [
    "0:00 of 5 min 0 of 1 request",
    "1:01 of 5 min 0 of 2 requests",
    "1:01 of 5 min 0 of 2 requests",
    "0:00 of 5 min 0 of 2 requests",
    "2:10 of 5 min 1 of 1 request",
    "5:01 of 5 min 1 of 1 request",
  ]
  expect tab.texts(css(".verdict")) == [
    "No group yet",
    "2 songs to fix",
    "1 request not playable",
    "2 requests not in the program",
    "2:50 short",
    "Ready to play",
  ]
}

test "the playable list and whom Fill the gaps places go by everything playable" {
  var made = escuelita.build()
  made.set_program(made.invitations[0].id, Program {})
  tab = open_with(made)
  expect tab.texts(css(".playable .total")) == ["2 songs · 3:11 · 0:49 short"]
  tab.click("Fill the gaps")
  expect tab.texts(css(".playable .total")) == ["3 songs · 4:51"]
  expect tab.texts(css(".invitation .music"))[0] == "0:00 of 4 min"
  tab.click("Fill the gaps")
  expect tab.is_visible("This group knows enough songs. Add more to its program.")
}

test "the playable list has each song once, with its key" {
  tab = open()
  expect playable(tab) == ["Cuatro", "Dos"]
  expect tab.texts(css(".playable .key")) == ["G Sol", "G Sol"]
  expect tab.texts(css(".playable .length")) == ["1:01", "2:10"]
  expect tab.texts(css(".playable .total")) == ["2 songs · 3:11 · 0:49 short"]
  expect tab.count(css(".playable .request")) == 1
}

test "every other song says what it needs, and requests are set apart" {
  tab = open()
  expect tab.texts(css(".unmet .naming")) == ["Uno Request Needs Trumpet 1 in G"]
  expect tab.texts(css(".others .naming")) == ["Tres Needs Guitar in D", "Cinco Needs Vocal in A"]
  expect tab.count(css(".unmet .pips span")) == 3 and tab.count(css(".unmet .hollow")) == 1
}

test "the open invitation outlasts a reload, and an unknown one opens the first" {
  tab = open()
  open_invitation(tab, "Plaza")
  tab.reload()
  expect playable(tab) == ["Cuatro"]
  tab.visit("/?group=999")
  expect playable(tab) == ["Cuatro", "Dos"]
}

test "the songs that are nearest to playable come first" {
  tab = open()
  open_invitation(tab, "Plaza")
  expect tab.texts(css(".others .naming"))
    == ["Uno Needs Trumpet 1 in G", "Cinco Needs Vocal in A", "Dos Needs Vocal and Trumpet 1 in G"]
}

test "a request for El Rey is met by whichever of its entries the set has" {
  also_knows = each(1, 3)
  var made = school_of(
    [song(1, [:guitar]), song(2, [:guitar]), song(3, [:guitar])],
    [student(4, [:guitar], knows: [(1, :guitar, :g), (2, :guitar, :g), (also_knows, :guitar, :g)])],
  )
  invite(edit made, [4], requests: [3], minutes: 3)
  tab = open_with(retitled(retitled(made, "Song 2", "El Rey"), "Song 3", "El Rey"))
  expect tab.texts(css(".playable .naming")) == ["El Rey Request Son", "Song 1 Son"]
  expect tab.texts(css(".invitation .requests")) == ["1 of 1 request"]
  expect tab.texts(css(".verdict")) == ["Ready to play"] and tab.count(css(".unmet")) == 0
}
