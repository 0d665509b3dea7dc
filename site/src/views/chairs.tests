import test_tabs { css, open_tab }
import ../escuelita
import ../page {
  card, choose_song, gaps_message, open, open_invitation, open_with, place, playable, press,
  take_off,
}
import ../rules/fixtures { entry, invite, school_of, song, student }
import ../rules/invitations { Booking, Minutes }
import ../rules/programs { Program }
import ../rules/school { School }

with test_tabs

test "naming a second singer frees the trumpeter, as the list of candidates said" {
  tab = open()
  tab.type("Singer", "sofia")
  expect tab.texts(css(".candidate small")) == ["+1 song"]
  place(tab, "Singer", "Sofía")
  expect playable(tab) == ["Uno", "Cuatro", "Dos"]
  expect tab.texts(css(".performer")) == ["Diego Trumpet 1", "Sofía Vocal", "Mateo Guitar"]
  expect tab.texts(css(".verdict"))[0] == "Ready to play"
  tab.reload()
  expect tab.texts(css(".invitation .music"))[0] == "4:51 of 4 min"
}

test "taking a student off one instrument leaves them on the other" {
  tab = open()
  take_off(tab, :guitar, "Mateo")
  expect playable(tab) == ["Dos"]
  expect tab.count(css("[data-role=vihuela] .chip")) == 1
}

test "a double booking is warned of before it's made, and on both cards afterward" {
  var made = escuelita.build()
  plaza = copy made.invitations[1]
  made.save_invitation(plaza.id, plaza.group_name, Booking { ..plaza.booking, start: 603 })
  made.remove_student(made.students[1].id)
  tab = open_with(made)
  expect tab.count(css(".clashes li")) == 0
  tab.type("Singer", "S")
  expect tab.texts(css(".candidate small")) == ["Busy with Group 2"]
  place(tab, "Singer", "Sofía")
  expect tab.texts(css(".clashes li")) == ["Sofía is also with Group 2 on Saturday 10:03 am."]
  expect tab.texts(css(".verdict")) == ["Double-booked", "Double-booked"]
}

test "a placement can be undone and redone, by button or by key" {
  tab = open()
  expect tab.is_disabled("Undo the last change")
  place(tab, "Singer", "Sofía")
  tab.click("Undo the last change")
  expect playable(tab) == ["Cuatro", "Dos"]
  tab.press_in("Redo", "ctrl+shift+z")
  expect playable(tab).size == 3 and tab.is_disabled("Redo")
  tab.press_in("Undo the last change", "ctrl+z")
  expect playable(tab).size == 2
}

test "two tabs keep each other's changes, and Undo can't erase them" {
  first = open()
  second = open_tab("/")
  place(first, "Singer", "Sofía")
  place(second, "Vihuela", "Paola")
  expect first.count(css(".chip")) == 6 and second.count(css(".chip")) == 6
  expect first.is_disabled("Undo the last change")
}

test "filling the gaps adds only who is needed, and a second time adds nobody" {
  tab = open()
  tab.click("Fill the gaps")
  expect tab.is_visible("Placed Sofía as a singer.")
  expect tab.texts(css(".verdict"))[0] == "Ready to play"
  tab.click("Fill the gaps")
  expect tab.is_visible("This group already meets its requests and fills its time.")
  tab.click("Undo")
  expect playable(tab) == ["Cuatro", "Dos"]
}

test "filling the gaps says so when nobody can" {
  var made = escuelita.build()
  made.remove_student(made.students[2].id)
  tab = open_with(made)
  tab.click("Fill the gaps")
  expect tab.is_visible("The students who are free at that time can’t add any more songs.")
}

test "a set that's short isn't said to fill its time, though it has no requests" {
  var made = escuelita.build()
  invite(edit made, [6, 7, 8, 9], start: 0, minutes: 60)
  tab = open_with(made)
  tab.click("Fill the gaps")
  expect tab.is_visible("The students who are free at that time can’t add any more songs.")
}

test "the stage offers a free student who would complete its song" {
  tab = open()
  choose_song(tab, "Uno")
  expect tab.texts(css(".offer")) == ["Sofía is free, and would complete it as a singer"]
  tab.click("Place Sofía as a singer")
  expect tab.texts(css(".now")) == ["Uno is playable in G Sol"]
  expect tab.count(css(".offer")) == 0
}

// The guitarist's song lasts three minutes. The free student knows the second, and nobody the
// third.
fn soloist(requests: List<Int>, minutes: Minutes, has_free_student: Bool = true) -> School {
  var made = school_of(
    [song(1, [:guitar]), song(2, [:vihuela]), song(3, [:violin_1])],
    [
      student(4, [:guitar], knows: [(1, :guitar, :g)]),
      student(5, [:vihuela], knows: [(2, :vihuela, :g)]),
    ],
  )
  invite(edit made, [4], requests: requests, minutes: minutes)
  if not has_free_student { invite(edit made, [5]) }
  made
}

test "a full set that lacks a request isn't told that nobody could add a song" {
  tab = open_with(soloist([3], 3))
  tab.click("Fill the gaps")
  expect tab.is_visible("The students who are free at that time can’t meet any more requests.")
  tab.type("Vihuela", "S")
  expect tab.texts(css(".candidate small")) == ["+1 song"]
}

test "whatever filling the gaps says is true" {
  (request, minutes, has_free_student) = (each(1..=3), each(3, 9), each(true, false))
  tab = open_with(soloist([request], minutes, has_free_student: has_free_student))
  tab.click("Fill the gaps")
  says = tab.texts(css(".toast")).join(" ")
  if says.contains("Placed") { expect playable(tab).size == 2 }
  if says.contains("already meets") { expect request == 1 and minutes == 3 }
  if says.contains("any more songs") { expect not has_free_student }
  if says.contains("any more requests") { expect request == 3 or not has_free_student }
  expect ["Placed", "already meets", "any more"].any(it => says.contains(it))
}

const all_is_well = "This group already meets its requests and fills its time."
const add_more = "This group knows enough songs. Add more to its program."

test "a program that's short or lacks a request isn't told that all is well" {
  tab = open_tab("/")
  open_invitation(tab, "Doña Elena’s birthday")
  expect gaps_message(tab) == [all_is_well]
  press(tab, "Start a program")
  expect card(tab)[2] == "9:25 short" and gaps_message(tab) == [add_more]
  press(tab, "Fill the time")
  expect gaps_message(tab) == [all_is_well]
  press(tab, "Take out De Colores")
  press(tab, "Fill the time")
  expect card(tab) == ["15:50 of 15 min", "1 of 2 requests", "1 request not in the program"]
  expect gaps_message(tab) == [add_more]
}

test "a program with songs to fix is told how many" {
  tab = open_tab("/")
  open_invitation(tab, "Doña Elena’s birthday")
  place(tab, "Singer", "Sofía Herrera")
  press(tab, "Start a program")
  press(tab, "Fill the time")
  tab.type("Second voice for De Colores", "Sofía")
  take_off(tab, :singer, "Sofía Herrera")
  expect card(tab) == ["12:30 of 15 min", "1 of 2 requests", "1 song to fix"]
  expect gaps_message(tab) == ["The program still has 1 song to fix."]

  press(tab, "Undo the last change")
  tab.type("Singer for Las Mañanitas", "Sofía")
  take_off(tab, :singer, "Sofía Herrera")
  expect gaps_message(tab) == ["The program still has 2 songs to fix."]
}

test "what a group can't play is told before what its program lacks" {
  (request, minutes, says) = each(
    (1, 9, "The students who are free at that time can’t add any more songs."),
    (3, 3, "The students who are free at that time can’t meet any more requests."),
  )
  var made = soloist([request], minutes, has_free_student: false)
  made.set_program(made.invitations[0].id, Program { entries: [entry(3)] })
  expect gaps_message(open_with(made)) == [says]
}
