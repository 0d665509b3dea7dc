import test_tabs { css, open_tab, role }
import ../page { open, open_invitation, open_with, playable }
import ../rules/school { School }

with test_tabs

test "a new invitation takes its place in the weekend, and opens" {
  tab = open()
  tab.click(role(:button, "New invitation"))
  tab.type("Host", " Serenade ")
  tab.type("Day", "Friday")
  tab.type("Starts at", "21:30")
  tab.click(role(:checkbox, "Dos"))
  tab.click("Save")
  expect tab.texts(css(".invitation"))[0]
    == "Friday 9:30 pm Serenade 0:00 of 20 min 0 of 1 request No group yet"
  expect tab.texts(css(".stage h2")) == ["Mariachi for Serenade"]
  expect tab.texts(css(".unmet .title")) == ["Dos"]
}

test "changing an invitation keeps its group" {
  tab = open()
  tab.click("Edit invitation")
  expect tab.value("Starts at") == "10:00" and tab.value("Minutes of music") == "4"
  tab.click(role(:checkbox, "Uno"))
  tab.click("Save")
  expect playable(tab) == ["Cuatro", "Dos"]
  expect tab.texts(css(".verdict"))[0] == "0:49 short"
}

test "a group that was named after its host keeps that name when the host's is corrected" {
  tab = open()
  for (button, host) in [("New invitation", "The Garsia wedding"), ("Edit invitation", "García")] {
    tab.click(role(:button, button))
    tab.type("Host", host)
    tab.click("Save")
  }

  expect tab.texts(css(".stage hgroup"))
    == ["Mariachi for The Garsia wedding García · Saturday 12:00 pm"]
}

test "an invitation needs a host, a time and a length" {
  tab = open()
  tab.click("Edit invitation")
  for (field, wrong, right, message) in [
    ("Host", "  ", "Wedding", "Say who the host is."),
    ("Starts at", "", "10:00", "Give the time that the music starts."),
    ("Minutes of music", "0", "4", "The music has to last from 1 to 1440 minutes."),
  ] {
    tab.type(field, wrong)
    tab.click("Save")
    expect tab.texts(css(".problem")) == [message]
    tab.type(field, right)
  }

  tab.click("Save")
  expect tab.count(css("dialog")) == 0 and tab.is_disabled("Undo the last change")
}

test "Escape asks before it throws away a half-filled form" {
  tab = open()
  tab.click(role(:button, "New invitation"))
  tab.type("Host", "Serenade")
  tab.press("escape")
  tab.click("Keep editing")
  expect tab.value("Host") == "Serenade"
  tab.press("escape")
  tab.click("Discard")
  expect tab.count(css("dialog")) == 0 and tab.count(css(".invitation")) == 2
}

test "a removed invitation comes back with its group" {
  tab = open()
  tab.click("Edit invitation")
  tab.click("Remove")
  expect tab.texts(css(".host")) == ["Plaza"]
  tab.click("Undo")
  expect tab.texts(css(".host")) == ["Wedding", "Plaza"] and playable(tab) == ["Cuatro", "Dos"]
}

test "an empty weekend says what to do" {
  expect open_with(School()).is_visible("There are no invitations yet")
}

test "a half-filled form stays open when another tab adds an earlier invitation" {
  tab = open()
  tab.click("Edit invitation")
  tab.type("Host", "The García wedding")
  other = open_tab("/")
  other.click(role(:button, "New invitation"))
  other.type("Host", "Serenade")
  other.type("Day", "Friday")
  other.click("Save")
  expect tab.count(css("dialog")) == 1
  tab.click("Save")
  expect tab.texts(css(".host")) == ["Serenade", "The García wedding", "Plaza"]
}

test "Back asks before it throws away a half-filled form" {
  tab = open(address: "/?screen=songs")
  tab.click("Weekend")
  tab.click(role(:button, "New invitation"))
  tab.type("Host", "Serenade")
  tab.back()
  expect tab.is_visible("Discard your changes?")
  tab.click("Keep editing")
  expect tab.value("Host") == "Serenade"
  tab.back()
  tab.click("Discard")
  expect tab.address() == "/?screen=songs" and tab.count(css("dialog")) == 0
}

test "a form that's discarded closes, even if Back stays on its screen" {
  tab = open()
  open_invitation(tab, "Plaza")
  tab.click("Edit invitation")
  tab.type("Host", "Serenade")
  tab.back()
  tab.click("Discard")
  expect tab.count(css("dialog")) == 0 and tab.texts(css(".stage h2")) == ["Group 1"]
}
