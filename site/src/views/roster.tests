import test_tabs { css, open_tab, role }
import ../page { choose_song, on_sheet, open, open_with, place, playable, press }
import ../rules/school { School }

with test_tabs

const roster = "/?screen=students"

test "the roster counts a part once, however many keys it's known in" {
  tab = open(address: roster)
  expect tab.texts(css("tbody .record")) == ["Diego", "Mateo", "Paola", "Sofía"]
  expect tab.texts(css("tbody td:nth-child(2)"))
    == ["Singer, Trumpet", "Vihuela, Guitar", "Vihuela", "Singer"]
  expect tab.texts(css("tbody td:nth-child(3)")) == ["G", "", "", "G, A"]
  expect tab.texts(css("tbody td:nth-child(4)")) == ["5", "5", "0", "1"]
  expect tab.texts(css("tbody .group-tags")) == ["Group 1", "Group 1 Group 2", "Group 2", "Group 2"]
}

test "a singer who can manage a new key gains the songs in it" {
  tab = open(address: roster)
  tab.click("Edit Diego")
  tab.click(role(:checkbox, "A"))
  tab.click("Save")
  tab.click("Weekend")
  expect playable(tab) == ["Cuatro", "Dos", "Cinco"]
}

test "unticking a key moves a song to the key that's left" {
  tab = open(address: roster)
  tab.click("Edit Mateo")
  expect tab.is_checked("Uno: Guitar in G") and not tab.is_checked("Uno: Guitar in A")
  tab.click("Cuatro: Guitar in G")
  tab.click("Save")
  tab.click("Weekend")
  expect tab.texts(css(".playable .key")) == ["A La", "G Sol"]
}

test "a new trumpeter in the wrong key doesn't help" {
  tab = open(address: roster)
  tab.click(role(:button, "New student"))
  tab.type("Name", "Renata")
  tab.click(role(:checkbox, "Trumpet"))
  tab.click("Uno: Trumpet 1 in A")
  tab.click("Save")
  tab.click("Weekend")
  place(tab, "Trumpet", "Renata")
  expect playable(tab) == ["Cuatro", "Dos"]
  choose_song(tab, "Uno")
  expect tab.texts(css(".lesson")) == ["Renata could learn Trumpet 1 in G Already knows it in A"]
}

test "a student needs a name of their own and a role, and a singer needs a key" {
  tab = open(address: roster)
  tab.click(role(:button, "New student"))
  for (name, message) in [
    (" ", "Give the student a name."),
    ("DIEGO", "There’s already a DIEGO. Add an initial to tell them apart."),
    ("Diego R.", "Choose an instrument, or Singer."),
  ] {
    tab.type("Name", name)
    tab.click("Save")
    expect tab.texts(css(".problem")) == [message]
  }

  tab.click(role(:checkbox, "Singer"))
  tab.click("Save")
  expect tab.texts(css(".problem")) == ["Choose at least one key that they can sing in."]
}

test "a removed student leaves every group" {
  tab = open(address: roster)
  tab.click("Edit Mateo")
  tab.click("Remove")
  tab.click("Weekend")
  expect tab.texts(css(".invitation .music")) == ["2:10 of 4 min", "0:00 of 3 min"]
}

test "saving a form keeps a part that another tab marked meanwhile" {
  first = open(address: roster)
  first.click("Edit Paola")
  first.type("Name", "Paola Ríos")
  second = open_tab("/?screen=practice")
  second.click("Mark learned: Paola, Vihuela in D, Tres")
  first.click("Save")
  first.click("Edit Paola Ríos")
  expect first.is_checked("Tres: Vihuela in D")
}

test "an empty roster says what to do" {
  expect open_with(School(), address: roster)
    .is_visible("There are no students yet. Add your first one.")
}

test "a student can't be entered again with an extra space" {
  tab = open_tab(roster)
  tab.click(role(:button, "New student"))
  tab.type("Name", "Ana  Reyes")
  tab.click(role(:checkbox, "Trumpet"))
  tab.click("Save")
  expect tab.count(css(".problem")) == 1 and tab.count(css(".record", text: "Ana Reyes")) == 1
}

test "a name that's drawn like another student's is refused, and one with an accent isn't" {
  (name, problems) = each(
    ("Ana\u{a0}Reyes", 1),
    ("Ana \u{200b}Reyes\u{200e}", 1),
    ("Ana Re\u{ad}yes", 1),
    ("ANA\u{2003} REYES", 1),
    ("Aná Reyes", 0),
    ("Ana Reyes B.", 0),
  )
  tab = open_tab(roster)
  tab.click("Edit Beto Salazar")
  tab.type("Name", name)
  tab.click("Save")
  expect tab.count(css(".problem")) == problems
}

test "a part that was ticked for a song that has gone isn't known in a later song" {
  first = open(address: roster)
  first.click(role(:button, "New student"))
  first.type("Name", "Renata")
  first.click(role(:checkbox, "Trumpet"))
  first.click("Dos: Trumpet 1 in G")
  second = open_tab("/?screen=songs")
  second.click("Your school")
  second.click("Start an empty school")
  second.click("Replace")
  first.click("Save")
  second.click(role(:button, "New song"))
  second.type("Title", "Seis")
  second.click(role(:checkbox, "G"))
  second.click("Save")
  expect first.texts(css("tbody td:nth-child(4)")) == ["0"]
}

test "two Marías are named in full, however the name was typed, and a Maria isn't" {
  (typed, ana, lupe) = each(
    ("Mari\u{301}a Reyes", "Mari\u{301}a Reyes", "María Ortega"),
    ("maría Reyes", "maría Reyes", "María Ortega"),
    ("María\u{a0}Reyes", "María Reyes", "María Ortega"),
    ("Maria Reyes", "Maria", "María"),
  )
  tab = open_tab(roster)
  for (was, name) in [("Lupe Ortega", "María Ortega"), ("Ana Reyes", typed)] {
    press(tab, "Edit {was}")
    tab.type("Name", name)
    tab.click("Save")
  }

  press(tab, "Weekend")
  expect on_sheet(tab, ".players")[0].starts_with("Violin 1: {ana} · Violin 2: {lupe} · ")
  expect tab.texts(css(".performer strong"))[..2] == [ana, lupe]
  expect tab.texts(css("[data-role=violin] .chip > span:first-child")) == [ana, lupe]
}
