import json
import test_tabs { css, open_blank_tab, open_tab, role }
import ../escuelita
import ../page { open, open_text, playable }

with test_tabs

test "the saved file has the whole school" {
  tab = open()
  tab.click("Your school")
  tab.click("Save to a file")
  expect tab.downloads().map(it => it.text()) == [json.encode(escuelita.build())]
}

test "opening a file replaces the school, until it's undone" {
  tab = open_tab("/")
  open_text(tab, json.encode(escuelita.build()))
  expect tab.is_visible("Opened a school of 4 students.") and playable(tab) == ["Cuatro", "Dos"]
  tab.click("Undo")
  expect tab.count(css(".invitation")) == 4
}

test "a file that isn't a school, or that breaks its rules, changes nothing" {
  saved = json.encode(escuelita.build())
  tab = open()
  open_text(
    tab,
    each(
      "",
      "\{}",
      saved.replace(`"id":2,`, `"id":1,`),
      saved.replace(`"requests":[3]`, `"requests":[77]`),
      saved.replace(`"next_id":12`, `"next_id":9223372036854775807`),
    ),
  )
  expect tab.is_visible("That file isn’t a school that this page saved. Nothing was changed.")
  expect playable(tab) == ["Cuatro", "Dos"]
}

test "a teacher's own school isn't replaced without asking" {
  tab = open()
  tab.click("Your school")
  tab.click("Open the sample school")
  expect tab.is_visible("Replace your school?")
  tab.click("Cancel")
  expect playable(tab) == ["Cuatro", "Dos"]
}

test "an empty school stays empty after a reload, and the sample can be brought back" {
  tab = open()
  tab.click("Your school")
  tab.click("Start an empty school")
  tab.click("Replace")
  tab.reload()
  expect tab.is_visible("There are no invitations yet")
  tab.click("Your school")
  tab.click("Open the sample school")
  expect tab.count(css(".invitation")) == 4
}

test "the page says so when what it saved can't be read" {
  tab = open_blank_tab()
  tab.store(:local, "mariachi-school", "damaged")
  tab.visit("/")
  expect tab.is_visible(
    "The school that this browser had saved can’t be read, so this is the sample one."
  )
}

test "the students' screen doesn't pass off the sample as a school that can't be read" {
  tab = open_blank_tab()
  tab.store(:local, "mariachi-school", "damaged")
  tab.visit("/?screen=students")
  expect tab.count(role(:alert)) == 1
}

test "a file either is refused, or can take more records" {
  next_id = each(12, Int(2).pow(53) + 1, Int(2).pow(62), Int.max_value() - 1, Int.max_value())
  tab = open_tab("/")
  open_text(tab, json.encode(escuelita.build()).replace(`"next_id":12`, "\"next_id\":{next_id}"))

  // The menu stays open after a refusal, and covers the button.
  tab.press("escape")
  before = tab.count(css(".invitation"))
  for host in ["Serenade", "Kermés"] {
    tab.click(role(:button, "New invitation"))
    tab.type("Host", host)
    tab.click("Save")
  }

  expect tab.count(css(".invitation")) == before + 2
}
