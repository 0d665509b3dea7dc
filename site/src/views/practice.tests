import test_tabs { css }
import ../escuelita
import ../page { choose_song, open, open_invitation, open_with, playable, take_off }
import ../rules/fixtures { invite, school_of, song, student }
import ../rules/school { School }

with test_tabs

const learn_tres = "Mark learned: Paola, Vihuela in D, Tres"

test "the lessons are ranked by the music that they unlock" {
  tab = open()
  expect tab.texts(css(".best-lesson")) == [
    "Paola could learn Vihuela in D for Tres That one part unlocks the most music: 3:20, for 1 group.",
  ]
  tab.click(css(".best-lesson"))
  expect tab.texts(css(".gain")) == ["+3:20 meets 1 request", "+2:50"]
  expect tab.texts(css(".lesson"))
    == ["Paola could learn Vihuela in D", "Sofía could learn the vocal"]
  expect tab.texts(css(".unlocked")) == ["Tres Group 2", "Cinco Group 2"]
}

test "a part that serves two groups counts for both, unless requests are put first" {
  var made = escuelita.build()
  invite(edit made, [7, 8], start: 900)
  tab = open_with(made, address: "/?screen=practice")
  expect tab.texts(css(".gain")) == ["+5:40", "+3:20 meets 1 request"]
  tab.click("Most requests")
  expect tab.texts(css(".unlock h2")) == ["Tres", "Cinco"]
  tab.click("Most music")
  expect tab.texts(css(".unlocked")) == ["Cinco Group 2 Group 3", "Tres Group 2"]
}

test "a lesson for two groups, of which one asked, has the same figures wherever it's shown" {
  var made = escuelita.build()
  invite(edit made, [7, 8], requests: [5], start: 900)
  tab = open_with(made)
  expect tab.texts(css(".best-lesson small"))
    == ["That one part unlocks the most music: 5:40, for 2 groups."]
  tab.click(css(".best-lesson"))
  expect tab.texts(css(".gain")) == ["+5:40 meets 1 request", "+3:20 meets 1 request"]
  expect tab.texts(css(".unlock:first-child .tag:has(svg)")) == ["Group 3"]
  tab.click("Mark learned: Sofía, the vocal, Cinco")
  expect tab.is_visible("Cinco is now playable for 2 more groups.")
  tab.click("Weekend")
  expect tab.texts(css(".invitation .music"))
    == ["3:11 of 4 min", "3:51 of 3 min", "3:51 of 10 min"]
}

test "the stage offers only the lessons for its own song" {
  tab = open()
  open_invitation(tab, "Plaza")
  choose_song(tab, "Cinco")
  expect tab.texts(css(".remedies .lesson")) == ["Sofía could learn the vocal"]
}

test "marking a part learned adds what was promised, and can be undone" {
  tab = open()
  open_invitation(tab, "Plaza")
  choose_song(tab, "Tres")
  tab.click(learn_tres)
  expect tab.is_visible("Tres is now playable for 1 more group.")
  expect tab.texts(css(".invitation .music")) == ["3:11 of 4 min", "4:21 of 3 min"]
  expect tab.texts(css(".performer")) == ["Sofía Rests", "Paola Vihuela", "Mateo Guitar"]
  tab.click("Undo")
  expect playable(tab) == ["Cuatro"]
}

test "a lesson for another group isn't offered on this one's stage" {
  tab = open()
  choose_song(tab, "Tres")
  expect not tab.is_visible(learn_tres)
}

test "a message's Undo goes once there's been another change" {
  tab = open()
  open_invitation(tab, "Plaza")
  choose_song(tab, "Tres")
  tab.click(learn_tres)
  expect tab.count(css(".toast")) == 1
  take_off(tab, :singer, "Sofía")
  expect tab.count(css(".toast")) == 0
}

test "with no lessons, the screen says so" {
  tab = open_with(School(), address: "/?screen=practice")
  expect tab.is_visible(
    "Learning one part wouldn’t unlock any song yet. Place more students, or add more songs."
  )
}

test "a double click marks one part, and not the one that takes its place" {
  tab = open(address: "/?screen=practice")

  // Asking for a box moves the test to a real browser, where the second click lands on the next
  // row.
  first = tab.bounding_box(learn_tres)
  tab.double_click(learn_tres)
  expect tab.texts(css(".unlock h2")) == ["Cinco"]
  expect tab.bounding_box("Mark learned: Sofía, the vocal, Cinco").x == first.x
}

test "students who would unlock a song for the same group share a row" {
  students = [2, 3, 4, 5, 6].map(id => student(id, [:guitar]))
  var made = school_of([song(1, [:guitar])], students)
  invite(edit made, [2, 3, 4, 5])
  invite(edit made, [6], start: 900)
  tab = open_with(made, address: "/?screen=practice")
  expect tab.texts(css(".unlocked")) == ["Song 1 Group 1", "Song 1 Group 2"]
  expect tab.count(css(".lesson")) == 4
  tab.click("Show 1 more")
  expect tab.count(css(".lesson")) == 5
}
