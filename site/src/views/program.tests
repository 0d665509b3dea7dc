import test_tabs { BrowserTab, css, open_tab }
import ../escuelita { card, open, open_invitation, place, playable, press, program, set_pause }

with test_tabs

// The wedding's program has Cuatro and Dos.
fn planned() -> BrowserTab {
  tab = open()
  press(tab, "Start a program")
  press(tab, "Add Dos")
  tab
}

fn says_why(tab: BrowserTab, why: Str) -> Bool {
  press(tab, "Fill the time")
  tab.is_visible("Nothing was added. {why}")
}

test "a program starts with the playable requests, and songs don't join it by themselves" {
  tab = open()
  expect tab.count(css(".add")) == 0
  press(tab, "Start a program")
  expect program(tab) == ["Cuatro"]
  expect tab.texts(css(".program .total")) == ["1 song · 1:01 · 2:59 short"]
  place(tab, "Singer", "Sofía")
  expect program(tab) == ["Cuatro"] and playable(tab) == ["Uno", "Cuatro", "Dos"]
  expect card(tab) == ["1:01 of 4 min", "1 of 2 requests", "1 request not in the program"]
  open_invitation(tab, "Plaza")
  expect program(tab).is_empty() and tab.is_visible("Start a program")
}

test "a song that's taken out is marked until it's added back, at the end" {
  tab = planned()
  expect tab.attribute("Dos is in the program", "aria-disabled") == "true"
  press(tab, "Take out Cuatro")
  expect tab.texts(css(".playable .naming")) == ["Cuatro Request Left out Son", "Dos Son"]
  press(tab, "Add Cuatro")
  expect program(tab) == ["Dos", "Cuatro"] and tab.count(css(".left-out")) == 0
}

test "a program is put in order by itself, and the playable list keeps its own" {
  tab = planned()
  tab.press_in(css(".program-order > li:last-child > button"), "space")
  tab.press("up")
  tab.press("space")
  tab.reload()
  expect program(tab) == ["Dos", "Cuatro"] and playable(tab) == ["Cuatro", "Dos"]
}

test "a pause that's refused says so, and the field goes back" {
  tab = planned()
  set_pause(tab, "120")
  set_pause(tab, each("121", "", "x"))
  expect tab.is_visible("A pause has to be a whole number of seconds, from 0 to 120.")
  expect tab.value("Pause between songs") == "120" and card(tab)[0] == "5:11 of 4 min"
}

test "a fill says what it added, or why it added nothing" {
  tab = open()
  press(tab, "Start a program")
  press(tab, "Fill the time")
  expect tab.is_visible("Added 1 song to the program.") and program(tab) == ["Cuatro", "Dos"]
  expect says_why(tab, "The program already has every playable song.")
  press(tab, "Take out Dos")
  expect says_why(tab, "You left out every other playable song.")
  tab.click(css("[data-role=guitar] .chip-remove"))
  tab.click(css("[data-role=trumpet] .chip-remove"))
  expect says_why(tab, "This group can’t play anything yet.")
}

test "a fill says when the time is already filled" {
  tab = open()
  place(tab, "Singer", "Sofía")
  press(tab, "Start a program")
  set_pause(tab, "120")
  expect says_why(tab, "The time is already filled, and the program has every playable request.")
  press(tab, "Add Dos")
  press(tab, "Take out Uno")
  expect says_why(
    tab,
    "The time is already filled, and you left out the playable requests that are missing.",
  )
}

test "each change is one Undo" {
  tab = planned()
  set_pause(tab, "9")
  press(tab, "Take out Cuatro")
  press(tab, "Remove the program")
  for length in ["3:11", "2:10", "3:20", "3:11", "1:01"] {
    expect card(tab)[0] == "{length} of 4 min"
    press(tab, "Undo the last change")
  }

  expect tab.is_visible("Start a program") and tab.is_disabled("Undo the last change")
}

test "two tabs keep each other's changes to a program" {
  first = planned()
  second = open_tab("/")
  set_pause(first, "9")
  press(second, "Take out Cuatro")
  press(first, "Add Cuatro")
  expect program(second) == ["Dos", "Cuatro"] and card(second)[0] == "3:20 of 4 min"
}

test "the keyboard keeps its place when a button has done its job" {
  tab = open()
  tab.press_in("Start a program", "enter")
  expect tab.is_focused(css(".program"))
  tab.press_in("Add Dos", "enter")
  expect tab.is_focused("Dos is in the program")
  tab.press_in("Take out Cuatro", "enter")
  expect program(tab) == ["Dos"] and tab.count(css(".program:focus-within")) == 1
}
