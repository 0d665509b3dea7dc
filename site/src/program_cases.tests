// Programs for the sample school, as the teacher worked them out on paper.
import test_tabs { BrowserTab, css, open_blank_tab, open_tab, wait }
import ./page {
  card, offered, on_sheet, open_invitation, open_text, open_with, place, playable, press, program,
  set_pause, take_off,
}
import ./rules/fixtures { invite, school_of, song, student }
import ./rules/music { MusicKey, Part }

with test_tabs

const elena = "Doña Elena’s birthday"
const ready: List<Text> = ["15:00 of 15 min", "2 of 2 requests", "Ready to play"]

const five: List<Text> = [
  "Las Mañanitas", "De Colores", "Las Golondrinas", "Volver, Volver", "Sabor a Mí",
]

fn started() -> BrowserTab {
  tab = open_tab("/")
  open_invitation(tab, elena)
  press(tab, "Start a program")
  tab
}

fn filled() -> BrowserTab {
  tab = started()
  press(tab, "Fill the time")
  tab
}

fn delete(tab: BrowserTab, screen: Str, name: Str) {
  press(tab, screen)
  press(tab, "Edit {name}")
  press(tab, "Remove")
  press(tab, "Weekend")
  open_invitation(tab, elena)
}

test "a program is filled to the second, undone in one step, and kept" {
  tab = started()
  expect program(tab) == five[..2]
  expect card(tab) == ["5:35 of 15 min", "2 of 2 requests", "9:25 short"]
  press(tab, "Fill the time")
  expect program(tab) == five and card(tab) == ready and playable(tab).size == 6
  expect on_sheet(tab, "td.sheet-song b") == five
  press(tab, "Undo the last change")
  expect card(tab)[0] == "5:35 of 15 min"
  press(tab, "Redo")
  tab.reload()
  expect card(tab) == ready

  press(tab, "Your school")
  press(tab, "Save to a file")
  other = open_tab("/", browser: "another")
  open_text(other, tab.downloads()[0].text())
  open_invitation(other, elena)
  expect program(other) == five and card(other) == ready
}

test "a fill skips what was taken out, even a request" {
  tab = filled()
  press(tab, "Take out Las Golondrinas")
  expect card(tab) == ["11:50 of 15 min", "2 of 2 requests", "3:10 short"]
  press(tab, "Fill the time")
  expect program(tab).last() == "Cielito Lindo"
  expect card(tab) == ["15:10 of 15 min", "2 of 2 requests", "Ready to play"]
  press(tab, "Take out De Colores")
  press(tab, "Fill the time")
  expect tab.is_visible("Nothing was added. You left out every other playable song.")
  expect card(tab) == ["12:40 of 15 min", "1 of 2 requests", "1 request not in the program"]
  press(tab, "Add De Colores")
  expect program(tab).last() == "De Colores"
  expect card(tab) == ["15:10 of 15 min", "2 of 2 requests", "Ready to play"]
}

test "a pause counts between songs, in the fill and on the sheet" {
  tab = started()
  set_pause(tab, "60")
  expect card(tab)[0] == "6:35 of 15 min"
  press(tab, "Fill the time")
  expect program(tab)[2..] == ["Las Golondrinas", "Sabor a Mí"]
  expect on_sheet(tab, "tbody td:last-child") == ["3:05", "6:35", "10:45", "15:00"]
  for refused in ["121", "-1", "1.5"] {
    set_pause(tab, refused)
    expect card(tab) == ready and tab.value("Pause between songs") == "60"
  }
}

test "a tie goes to the earlier song, and one singer can be given every vocal" {
  tab = open_tab("/")
  press(tab, "Edit invitation")
  tab.type("Minutes of music", "18")
  for button in ["Save", "Start a program", "Fill the time"] { press(tab, button) }
  expect program(tab) == [
    "México Lindo y Querido",
    "Las Mañanitas",
    "Sabor a Mí",
    "De Colores",
    "Cielito Lindo",
    "Si Nos Dejan",
  ]
  expect card(tab) == ["18:00 of 18 min", "3 of 4 requests", "1 request not playable"]
  press(tab, "Add El Rey")
  expect card(tab)[0] == "20:35 of 18 min"
  expect offered(tab, "Singer", "El Rey") == ["Any", "Lupe", "Sofía"]
  expect offered(tab, "Singer", "Las Mañanitas") == ["Any", "Lupe", "Diego", "Sofía"]
  for title in program(tab) { tab.type("Singer for {title}", "Sofía") }
  expect tab.texts(css(".vocals li")) == ["Sofía 7", "Lupe 0", "Diego 0"]
}

test "a trumpeter who is chosen to sing needs another on the trumpet" {
  tab = filled()
  place(tab, "Singer", "Diego Vargas")
  place(tab, "Trumpet", "Diego Vargas")
  tab.click(css(".program .title", text: "Volver, Volver"))
  tab.type("Singer for Volver, Volver", "Lupe")
  expect tab.texts(css(".performer")).filter(it => it.contains("Trumpet")).sorted()
    == ["Diego Trumpet 1", "Tomás Trumpet 1"]
  tab.type("Singer for Volver, Volver", "Diego")
  expect tab.texts(css(".performer")).filter(it => it.contains("Diego")) == ["Diego Vocal"]
  expect on_sheet(tab, "tbody tr")[3]
    == "Volver, Volver Violin 1: Camila · Trumpet 1: Tomás · Vihuela: Mateo · Guitarrón: Beto G (Sol) Diego 3:00 11:45"

  take_off(tab, :trumpet, "Tomás Ibarra")
  expect card(tab) == ["12:00 of 15 min", "2 of 2 requests", "1 song to fix"]
  expect playable(tab).has("Volver, Volver") and on_sheet(tab, "tbody tr").size == 4
  expect on_sheet(tab, ".sheet-note") == [
    "Song to fix: Volver, Volver · Trumpet 1: Diego Vargas is singing, and the trumpets overlap the vocal.",
  ]
  if each(true, false) {
    place(tab, "Trumpet", "Tomás Ibarra")
  } else {
    tab.type("Singer for Volver, Volver", "Any")
  }

  expect card(tab) == ready and program(tab) == five
}

test "each choice narrows the other, and deleting a student or a song mends the program" {
  tab = filled()
  place(tab, "Vihuela", "Paola Ríos")
  place(tab, "Guitarrón", "Itzel Campos")
  expect offered(tab, "Singer", "De Colores") == ["Any", "Lupe", "Valeria"]
  expect offered(tab, "Key", "De Colores") == ["Any", "G", "D"]
  tab.type("Key for De Colores", "G")
  expect offered(tab, "Singer", "De Colores") == ["Any", "Lupe"]
  tab.type("Key for De Colores", "Any")
  tab.type("Singer for De Colores", "Valeria")
  expect tab.texts(css(".program .song"))[1] == "De Colores Request Valeria sings D Re 2:30"
  expect offered(tab, "Key", "De Colores") == ["Any", "D"]

  take_off(tab, :guitarron, "Itzel Campos")
  expect card(tab) == ["12:30 of 15 min", "1 of 2 requests", "1 song to fix"]
  delete(tab, "Students", "Valeria Fuentes")
  expect tab.texts(css(".program .song"))[1] == "De Colores Request Lupe sings G Sol 2:30"
  expect tab.texts(css(".to-fix .title")) == ["Sabor a Mí"]
  expect card(tab) == ["11:45 of 15 min", "2 of 2 requests", "1 song to fix"]
  delete(tab, "Songbook", "Sabor a Mí")
  expect card(tab) == ["11:45 of 15 min", "2 of 2 requests", "3:15 short"]
}

test "a program that runs four seconds over double-books its singer" {
  tab = filled()
  open_invitation(tab, "Parish kermés")
  press(tab, "Edit invitation")
  tab.type("Starts at", "08:15")
  press(tab, "Save")
  place(tab, "Singer", "Lupe Ortega")
  expect tab.texts(css(".verdict"))[2..] == ["Ready to play", "0:05 short"]
  open_invitation(tab, elena)
  set_pause(tab, "1")
  expect card(tab)[0] == "15:04 of 15 min"
  expect tab.texts(css(".verdict"))[2..] == ["Double-booked", "Double-booked"]
  press(tab, "Remove the program")
  expect card(tab)[0] == "18:20 of 15 min"
  expect tab.texts(css(".verdict"))[2..] == ["Ready to play", "0:05 short"]
}

// test/fill_speed.py times this in a real browser.
test "an hour is filled exactly from 200 songs" {
  songs = List.filled_by(200, at => song(at + 1, [:guitar], seconds: 101 + at))
  knows = songs.map(it => (Int(it.id), Part.guitar, MusicKey.g))
  var made = school_of(songs, [student(201, [:guitar], knows: knows)])
  invite(edit made, [201], minutes: 60)
  tab = open_with(made)
  press(tab, "Start a program")
  expect program(tab).is_empty() and card(tab)[0] == "0:00 of 60 min"
  press(tab, "Fill the time")
  expect program(tab) == List.filled_by(30, at => "Song {at + 1}") + ["Song 35"]
  expect card(tab) == ["60:00 of 60 min", "No requests", "Ready to play"]
}

test "a program fits a phone, where a finger can plan it" {
  tab = open_blank_tab()
  tab.add_touch_screen()
  tab.resize(360, 740)
  tab.visit("/?group=31")
  for button in ["Start a program", "Add Sabor a Mí", "Take out Las Mañanitas"] {
    wait(1s)
    tab.tap(button)
  }

  width = tab.bounding_box("Singer for De Colores").width
  tab.tap("Move Sabor a Mí in the program")
  expect tab.bounding_box("Singer for De Colores").width == width
  tab.tap("Move De Colores in the program")
  expect program(tab) == ["Sabor a Mí", "De Colores"]
  tab.type("Singer for Sabor a Mí", "Valeria")
  take_off(tab, :singer, "Valeria Fuentes")
  expect tab.count(css(".why")) == 1
  expect not tab.overflows_horizontally(css("html"))
    and not tab.overflows_horizontally(css(".program"))
}

test "a song is dragged to its place with the mouse" {
  tab = filled()
  tab.resize(1360, 1100)
  tab.drag("Move Sabor a Mí in the program", "Move Las Mañanitas in the program")
  expect program(tab) == [five[4]] + five[..4]
}

test "clicking and typing at random around a program breaks nothing" {
  set_time_limit(120s)
  filled().run_random_steps(60)
}
