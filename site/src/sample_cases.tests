// Plans for the sample school that cross several screens. Each opens on Marisol’s quinceañera.
import test_tabs { BrowserTab, css, open_tab, role }
import ./page {
  add_for_lupe, card, gaps_message, move_up, on_sheet, open_invitation, place, playable, press,
  program, set_pause, take_off,
}

with test_tabs

const marisol = "Marisol’s quinceañera"
const elena = "Doña Elena’s birthday"
const mexico_lindo = "México Lindo y Querido"

fn request(tab: BrowserTab, title: Str) {
  press(tab, "Edit invitation")
  tab.click(role(:checkbox, title))
  tab.click("Save")
}

// Opens the host's invitation, and types each text in the field that it follows.
fn edit_invitation(tab: BrowserTab, host: Str, fields: [(Str, Str)]) {
  open_invitation(tab, host)
  press(tab, "Edit invitation")
  for (field, text) in fields { tab.type(field, text) }
  tab.click("Save")
}

// README.md walks through this one, so change the two together.
test "one lesson makes a group ready, and its program is then filled to the second" {
  tab = open_tab("/")
  expect card(tab) == ["29:30 of 30 min", "3 of 4 requests", "1 request not playable"]
  press(tab, "One part away")
  press(tab, "Mark learned: Renata Mora, Trumpet 2 in G, El Son de la Negra")
  press(tab, "Weekend")
  expect card(tab) == ["32:35 of 30 min", "4 of 4 requests", "Ready to play"]
  press(tab, "Start a program")
  expect program(tab) == [mexico_lindo, "Las Mañanitas", "El Son de la Negra", "Sabor a Mí"]
  press(tab, "Fill the time")
  expect card(tab) == ["30:00 of 30 min", "4 of 4 requests", "Ready to play"]
  expect playable(tab).filter(it => not program(tab).has(it)) == ["El Rey"]
  expect on_sheet(tab, "td.sheet-song b") == program(tab)
}

test "a request brings its song forward until there's been a move, and a new song goes last" {
  tab = open_tab("/")
  request(tab, "El Rey")
  expect playable(tab)[3] == "El Rey"
  press(tab, "Undo the last change")
  move_up(tab, "Si Nos Dejan")
  request(tab, "El Rey")
  expect playable(tab)[6] == "El Rey"
  expect add_for_lupe(tab, "Bésame Mucho").is_empty()
  expect playable(tab)[9..] == ["Jarabe Tapatío", "Bésame Mucho"]
  expect card(tab)[..2] == ["32:30 of 30 min", "4 of 5 requests"]
}

test "a song to fix can be moved past another, and is played there once it's mended" {
  tab = open_tab("/")
  press(tab, "Start a program")
  take_off(tab, :singer, "Sofía Herrera")
  expect card(tab) == ["3:05 of 30 min", "1 of 4 requests", "2 songs to fix"]
  move_up(tab, "Sabor a Mí in the program", rows: 2)
  place(tab, "Singer", "Sofía Herrera")
  expect on_sheet(tab, "td.sheet-song b") == ["Sabor a Mí", mexico_lindo, "Las Mañanitas"]
  expect on_sheet(tab, "tbody td:last-child") == ["3:15", "6:25", "9:30"]
}

test "a lesson makes a song playable, but doesn't mend it while another singer is chosen" {
  tab = open_tab("/")
  press(tab, "Start a program")
  tab.type("Singer for {mexico_lindo}", "Sofía")
  take_off(tab, :singer, "Sofía Herrera")
  tab.click(css(".program .title", text: mexico_lindo))
  expect not playable(tab).has(mexico_lindo)
  press(tab, "Mark learned: Lupe Ortega, the vocal, {mexico_lindo}")
  expect playable(tab).has(mexico_lindo)
  expect card(tab) == ["3:05 of 30 min", "1 of 4 requests", "2 songs to fix"]
  tab.type("Singer for {mexico_lindo}", "Any")
  expect tab.texts(css(".program .naming small"))[0] == "Lupe sings"
  expect card(tab) == ["6:15 of 30 min", "2 of 4 requests", "1 song to fix"]
}

test "a double-booked group can be told that it meets its requests and fills its time" {
  tab = open_tab("/")
  edit_invitation(tab, elena, [("Day", "Saturday"), ("Starts at", "16:00")])
  expect card(tab)[2] == "Double-booked"
  expect gaps_message(tab) == ["This group already meets its requests and fills its time."]
}

test "filling the gaps can mend a program, and so double-book those already in the group" {
  tab = open_tab("/")
  open_invitation(tab, "Casa del Sol senior home")
  for button in ["Edit invitation", "Remove"] { press(tab, button) }
  edit_invitation(tab, elena, [
    ("Day", "Saturday"), ("Starts at", "16:10"), ("Minutes of music", "5"),
  ])
  edit_invitation(tab, marisol, [("Minutes of music", "10")])
  for button in ["Start a program", "Fill the time"] { press(tab, button) }
  take_off(tab, :singer, "Sofía Herrera")
  expect card(tab)[0] == "5:35 of 10 min" and tab.texts(css(".verdict"))[1] == "Ready to play"

  press(tab, "Fill the gaps")
  expect tab.is_visible("Placed Sofía Herrera as a singer.") and card(tab)[0] == "12:00 of 10 min"
  expect tab.texts(css(".verdict"))[..2] == ["Double-booked", "Double-booked"]
  expect tab.texts(css(".clashes li")) == ["Beto Salazar", "Lupe Ortega", "Mateo Luna"].map(
    name => "{name} is also with Sol de la Mañana on Saturday 4:10 pm."
  )
}

test "titles are told apart by their letters, digits and sharps alone" {
  tab = open_tab("/")
  cases: List<(List<Text>, Text)> = [
    (["Popurrí 1-2"], "Popurrí 12"),
    (["Popurrí 1", "Popurrí #1"], "Popurrí ♯1"),
    (["🎺"], "?"),
  ]
  for (saved, refused) in cases {
    for title in saved { expect add_for_lupe(tab, title).is_empty() }
    expect add_for_lupe(tab, refused) == [
      "The songbook already has {saved[saved.size - 1]}. Change that entry, or use another title.",
    ]
  }

  expect card(tab)[0] == "41:30 of 30 min"
}

test "opening the school that's already open leaves nothing to undo" {
  tab = open_tab("/")
  for button in ["Your school", "Open the sample school"] { press(tab, button) }
  expect tab.is_visible("That’s the school that’s already open.")
  expect tab.is_disabled("Undo the last change")
}

test "Undo goes back 100 changes, and no further" {
  set_time_limit(5m)
  tab = open_tab("/")
  press(tab, "Start a program")
  for pause in 1..=101 { set_pause(tab, "{pause}") }
  expect card(tab)[0] == "12:52 of 30 min"
  for _ in 0..100 { tab.click("Undo the last change") }
  expect tab.value("Pause between songs") == "1" and card(tab)[0] == "9:32 of 30 min"
  expect tab.is_disabled("Undo the last change")
}
