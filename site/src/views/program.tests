import test_tabs { BrowserTab, css, open_tab }
import ../rules/fixtures { entry, retitled }
import ../rules/students { Placement, Skill }
import ../escuelita
import ../page {
  card, move_up, offered, open, open_invitation, open_with, place, playable, press, program,
  set_pause, take_off,
}

with test_tabs

// The wedding's program has Cuatro and Dos.
fn planned() -> BrowserTab {
  tab = open()
  press(tab, "Start a program")
  press(tab, "Add Dos")
  tab
}

fn says_why(tab: BrowserTab, why: Str) -> Bool {
  press(tab, "Fill the time")
  tab.is_visible("Nothing was added. {why}")
}

test "a program starts with the playable requests, and songs don't join it by themselves" {
  tab = open()
  expect tab.count(css(".add")) == 0
  press(tab, "Start a program")
  expect program(tab) == ["Cuatro"]
  expect tab.texts(css(".program .total")) == ["1 song · 1:01 · 2:59 short"]
  place(tab, "Singer", "Sofía")
  expect program(tab) == ["Cuatro"] and playable(tab) == ["Uno", "Cuatro", "Dos"]
  expect card(tab) == ["1:01 of 4 min", "1 of 2 requests", "1 request not in the program"]
  open_invitation(tab, "Plaza")
  expect program(tab).is_empty() and tab.is_visible("Start a program")
}

test "a song that's taken out is marked until it's added back, at the end" {
  tab = planned()
  expect tab.attribute("Dos is in the program", "aria-disabled") == "true"
  press(tab, "Take out Cuatro")
  expect tab.texts(css(".playable .naming")) == ["Cuatro Request Left out Son", "Dos Son"]
  press(tab, "Add Cuatro")
  expect program(tab) == ["Dos", "Cuatro"] and tab.count(css(".left-out")) == 0
}

test "a program is put in order by itself, and the playable list keeps its own" {
  tab = planned()
  move_up(tab, "Dos in the program")
  tab.reload()
  expect program(tab) == ["Dos", "Cuatro"] and playable(tab) == ["Cuatro", "Dos"]
}

test "a pause that's refused says so, and the field goes back" {
  tab = planned()
  set_pause(tab, "120")
  set_pause(tab, each("121", "", "x"))
  expect tab.is_visible("A pause has to be a whole number of seconds, from 0 to 120.")
  expect tab.value("Pause between songs") == "120" and card(tab)[0] == "5:11 of 4 min"
}

test "a fill says what it added, or why it added nothing" {
  tab = open()
  press(tab, "Start a program")
  press(tab, "Fill the time")
  expect tab.is_visible("Added 1 song to the program.") and program(tab) == ["Cuatro", "Dos"]
  expect says_why(tab, "The program already has every playable song.")
  press(tab, "Take out Dos")
  expect says_why(tab, "You left out every other playable song.")
  take_off(tab, :guitar, "Mateo")
  take_off(tab, :trumpet, "Diego")
  expect says_why(tab, "This group can’t play anything yet.")
}

test "a fill says when the time is already filled" {
  tab = open()
  place(tab, "Singer", "Sofía")
  press(tab, "Start a program")
  set_pause(tab, "120")
  expect says_why(tab, "The time is already filled, and the program has every playable request.")
  press(tab, "Add Dos")
  press(tab, "Take out Uno")
  expect says_why(
    tab,
    "The time is already filled, and you left out the playable requests that are missing.",
  )
}

test "an instrumental has no singer to choose, and each singer's songs are counted" {
  tab = planned()
  place(tab, "Singer", "Sofía")
  expect tab.texts(css(".program .naming small")) == ["Instrumental", "Diego sings"]
  expect offered(tab, "Singer", "Dos") == ["Any", "Diego"]
    and offered(tab, "Singer", "Cuatro").is_empty()
  expect tab.texts(css(".vocals li")) == ["Diego 1", "Sofía 0"]
}

test "a chosen key is the program's and the stage's, but not the playable list's or the songbook's" {
  tab = planned()
  tab.type("Key for Cuatro", "A")
  expect tab.texts(css(".program .key")) == ["A La", "G Sol"]
  expect tab.texts(css(".now")) == ["Cuatro is planned in A La"]
  expect tab.texts(css(".playable .key")) == ["G Sol", "G Sol"]
  press(tab, "Undo the last change")
  expect tab.value("Key for Cuatro") == ""
  press(tab, "Redo")
  expect tab.value("Key for Cuatro") == "a"
  tab.visit("/?screen=songs")
  expect tab.count(css(".standing", text: "A La")) == 0 and tab.count(css(".standing.plays")) == 3
}

test "a song to fix says why, in its row and on the stage" {
  (planned, why) = each(
    (entry(1, singer: 9), "Vocal: Paola isn’t placed as a singer."),
    (entry(2, singer: 8), "Vocal: Sofía hasn’t learned it."),
    (entry(5, singer: 6), "Vocal: Diego knows it, but can’t sing in A."),
    (entry(1, singer: 6), "Trumpet 1: Diego is singing, and the trumpets overlap the vocal."),
    (entry(2, singer: 6, second: 9), "Second voice: Paola isn’t placed as a singer."),
    (entry(2, second: 8), "Second voice: Sofía hasn’t learned it."),
    (entry(2, second: 6), "Vocal: Nobody else placed as a singer has learned it."),
    (entry(1, second: 6), "Trumpet 1: Diego is singing, and the trumpets overlap the vocal."),
    (
      entry(5, singer: 8, second: 6),
      "Vocal: Sofía hasn’t learned it. Second voice: Diego knows it, but can’t sing in A.",
    ),
    (entry(3), "Guitar: Mateo is already playing Vihuela."),
    (
      entry(1, key: :a),
      "Trumpet 1: Diego knows it in G, but not in A. Guitar: Mateo knows it in G, but not in A.",
    ),
  )
  var made = escuelita.build()
  id = made.invitations[0].id
  made.place(id, Placement { student: StudentId(8), role: :singer })
  made.set_program(id, Program { entries: [planned] })
  tab = open_with(made)
  expect tab.texts(css(".why")) == [why] and tab.texts(css(".gaps li")).join(" ") == why
  expect tab.has_text(css(".now"), "is a song to fix") and card(tab)[2] == "1 song to fix"
  expect tab.texts(css(".vocals li")) == ["Diego 0", "Sofía 0"]
}

test "a choice that stops working is still shown, but isn't offered" {
  tab = planned()
  tab.type("Singer for Dos", "Diego")
  tab.type("Key for Dos", "G")
  take_off(tab, :trumpet, "Diego")
  expect tab.value("Singer for Dos") == "6" and tab.value("Key for Dos") == "g"
  expect offered(tab, "Singer", "Dos") == ["Any"] and offered(tab, "Key", "Dos") == ["Any"]
  place(tab, "Trumpet", "Diego")
  expect tab.value("Singer for Dos") == "6" and tab.value("Key for Dos") == "g"
  expect tab.count(css(".why")) == 0
}

test "a student is only said to complete a song to fix if they'd mend it as it's chosen" {
  var made = escuelita.build()
  made.set_program(made.invitations[0].id, Program { entries: [entry(1, singer: 6)] })
  tab = open_with(made)
  expect tab.count(css(".offer")) == 0
  tab.type("Singer for Uno", "Any")
  expect tab.texts(css(".offer")) == ["Sofía is free, and would complete it as a singer"]
}

test "a title that a file has twice in one program says so" {
  var made = escuelita.build()
  made.set_program(made.invitations[0].id, Program { entries: [entry(4), entry(2)] })
  tab = open_with(retitled(made, "Dos", "CUATRO"))
  expect tab.texts(css(".why")) == [words.repeat_warning] and card(tab)[0] == "1:01 of 4 min"
  press(tab, "Take out CUATRO")
  expect program(tab) == ["Cuatro"] and tab.count(css(".why, .left-out")) == 0
}

test "each change is one Undo" {
  tab = planned()
  set_pause(tab, "9")
  press(tab, "Take out Cuatro")
  press(tab, "Remove the program")
  for length in ["3:11", "2:10", "3:20", "3:11", "1:01"] {
    expect card(tab)[0] == "{length} of 4 min"
    press(tab, "Undo the last change")
  }

  expect tab.is_visible("Start a program") and tab.is_disabled("Undo the last change")
}

test "two tabs keep each other's changes to a program" {
  first = planned()
  second = open_tab("/")
  set_pause(first, "9")
  press(second, "Take out Cuatro")
  press(first, "Add Cuatro")
  expect program(second) == ["Dos", "Cuatro"] and card(second)[0] == "3:20 of 4 min"
}

test "the keyboard keeps its place when a button has done its job" {
  tab = open()
  tab.press_in("Start a program", "enter")
  expect tab.is_focused(css(".program"))
  tab.press_in("Add Dos", "enter")
  expect tab.is_focused("Dos is in the program")
  tab.press_in("Take out Cuatro", "enter")
  expect program(tab) == ["Dos"] and tab.count(css(".program:focus-within")) == 1
}

// The wedding's program has only Dos, which both Diego and Sofía can sing.
fn with_two_singers() -> BrowserTab {
  var made = escuelita.build()
  id = made.invitations[0].id
  made.place(id, Placement { student: StudentId(8), role: :singer })
  made.teach(StudentId(8), Skill(SongId(2), :voice, :g))
  made.set_program(id, Program { entries: [entry(2)] })
  open_with(made)
}

test "a second voice is chosen by keyboard, next after the singer" {
  tab = with_two_singers()
  expect tab.value("Second voice for Dos") == ""
  expect offered(tab, "Second voice", "Dos") == ["None", "Diego", "Sofía"]
  tab.press_in("Singer for Dos", "tab")
  expect tab.is_focused("Second voice for Dos")
  tab.press("down")
  expect tab.texts(css(".program .naming small")) == ["Sofía and Diego sing"]
  expect tab.is_focused("Second voice for Dos")
    and offered(tab, "Singer", "Dos") == ["Any", "Sofía"]
}

test "a duet whose only lead has gone is a song to fix, and doesn't become a solo" {
  tab = with_two_singers()
  tab.type("Second voice for Dos", "Diego")
  take_off(tab, :singer, "Sofía")
  expect tab.texts(css(".why")) == ["Vocal: Nobody else is placed as a singer."]
  expect tab.value("Second voice for Dos") == "6"
    and offered(tab, "Second voice", "Dos") == ["None"]
  expect tab.texts(css(".vocals li")) == ["Diego 0"]
}

test "a tab that's behind can't give one student both voices" {
  tab = with_two_singers()
  saved = tab.stored(:unsent, "mariachi-school") else panic("it was saved")
  tab.store(
    :unsent,
    "mariachi-school",
    saved.replace(`"choice":{}`, `"choice":{"singer":6}`),
    is_heard: false,
  )
  tab.type("Second voice for Dos", "Diego")
  expect tab.value("Singer for Dos") == "6" and tab.value("Second voice for Dos") == ""
  expect tab.texts(css(".program .naming small")) == ["Diego sings"]
}
