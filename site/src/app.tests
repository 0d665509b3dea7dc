import random
import test_tabs { css, open_tab, role }
import ./escuelita
import ./page { open, open_with }
import ./rules/fixtures { entry, invite, school_of, song, student }
import ./rules/music { MusicKey, Part, Role }
import ./rules/programs { Program }
import ./rules/school { School }

with test_tabs

test "a first visit shows the sample school's weekend" {
  tab = open_tab("/")
  expect tab.texts(css(".invitation .when"))
    == ["Saturday 4:00 pm", "Saturday 4:15 pm", "Sunday 8:00 am", "Sunday 1:00 pm"]
  expect tab.texts(css(".best-lesson b")) == ["Lupe Ortega", "Amor Eterno"]
}

test "an address that names no screen leads back to the weekend" {
  tab = open(address: each("/nowhere", "/?screen=nothing", "/?group=x"))
  expect tab.is_visible("This weekend")
}

test "every screen gives the key that the group shares, and not the song's usual one" {
  var made = school_of(
    [song(1, [:guitar], keys: [:g, :a])],
    [student(2, [:guitar], knows: [(1, :guitar, :a)])],
  )
  invite(edit made, [2])
  tab = open_with(made)
  expect tab.texts(css(".playable .key")) == ["A La"]
  expect tab.texts(css(".now")) == ["Song 1 is playable in A La"]
  tab.click("Set sheet")
  expect tab.texts(css(".set-sheet tbody tr"))
    == ["Song 1 Guitar: Student A (La) Instrumental 3:00 3:00"]
  tab.visit("/?screen=songs")
  expect tab.texts(css(".standing")) == ["A La"]
}

test "every screen names each student who is double-booked, and nobody else" {
  var made = escuelita.build()
  invite(edit made, [7, 8], start: 662)
  tab = open_with(made, address: "/?group=11")
  clashes: List<Text> = [
    "Mateo is also with Group 3 on Saturday 11:02 am.",
    "Sofía is also with Group 3 on Saturday 11:02 am.",
  ]
  expect tab.texts(css(".clashes li")) == clashes
  tab.click("Set sheet")
  expect tab.texts(css(".sheet-note.danger")) == clashes
  tab.visit("/?screen=students")
  expect tab.texts(css("tbody .group-tags")) == [
    "Group 1",
    "Group 1 Group 2 Group 3 Double-booked",
    "Group 2",
    "Group 2 Group 3 Double-booked",
  ]
}

test "every screen counts a program that runs into the next booking" {
  var made = escuelita.build()
  invite(edit made, [6], start: 604)
  invite(edit made, [8], start: 605)
  made.set_program(made.invitations[0].id, Program {
    entries: [4, 2, 1].map(id => entry(id)),
    pause: 50,
  })

  tab = open_with(made)
  expect tab.texts(css(".verdict.danger")) == ["Double-booked", "Double-booked"]
  expect tab.texts(css(".clashes li")) == ["Diego is also with Group 3 on Saturday 10:04 am."]

  // The program ends at 10:04:01, but Sofía would mend Uno.
  tab.type("Singer", "S")
  expect tab.texts(css(".candidate small")) == ["Busy with Group 4"]
  tab.visit("/?screen=students")
  expect tab.texts(css("tbody .group-tags"))
    == ["Group 1 Group 3 Double-booked", "Group 1 Group 2", "Group 2", "Group 4 Group 2"]
}

test "every screen fits a phone" {
  tab = open_tab("/")
  tab.resize(360, 740)
  for screen in Screen.all {
    tab.visit("/?screen={screen.name}")
    expect not tab.overflows_horizontally(css("html"))
  }
}

test "clicking and typing at random breaks nothing" {
  set_time_limit(120s)
  tab = open(address: "/?screen={each(Screen.weekend, Screen.students, Screen.songs).name}")
  tab.run_random_steps(80)
}

// Sixty students who each know about half of eighty songs, in eight groups of twelve.
fn large_school() -> School {
  var rng = random.new(1)
  keys: List<MusicKey> = [:g, :a, :d]
  songs = List.filled_by(80, at => song(at + 1, Part.all, keys: keys, overlaps: at % 2 == 0))
  students = List.filled_by(60, at => {
    roles: List<Role> = [Role.all[at % 6], Role.all[(at + 1) % 6]]
    knows = songs.flat_map(
      it => music.parts_for(roles, it.parts)
        .filter(_ => rng.below(2) == 0)
        .map(part => (Int(it.id), part, keys[rng.below(5) / 2]))
    )
    student(at + 81, roles, knows: knows, sings_in: keys[..2])
  })

  var made = school_of(songs, students)
  for at in 0..8 {
    invite(
      edit made,
      List.filled_by(12, n => 81 + (at * 7 + n) % 60),
      requests: [1, 2, 3],
      start: 100 * at,
      minutes: 200,
    )
  }

  made
}

test "a large school can be planned" {
  set_time_limit(120s)
  tab = open_with(large_school())
  before = tab.count(css(".playable .title"))
  tab.click("Fill the gaps")
  expect tab.count(css(".playable .title")) > before
}

test "saving a form that wasn't touched changes nothing" {
  (address, button) = each(
    ("/?group=30", "Edit invitation"),
    ("/?screen=songs", "Edit El Rey"),
    ("/?screen=songs", "Edit Sabor a Mí"),
    ("/?screen=students", "Edit Sofía Herrera"),
  )
  tab = open_tab(address)
  tab.click(button)
  tab.click("Save")
  expect tab.count(css("dialog")) == 0 and tab.is_disabled("Undo the last change")
}

test "every screen says so when the saved school can't be read" {
  tab = open(address: "/?screen={each(Screen.all).name}")
  expect tab.count(role(:alert)) == 0
  tab.store(:unsent, "mariachi-school", "damaged")
  tab.reload()
  expect tab.texts(role(:alert))
    == ["The school that this browser had saved can’t be read, so this is the sample one."]
}
