import test_tabs { css, open_tab }
import ../escuelita
import ../page { choose_song, open, open_invitation, open_with }
import ../rules/fixtures { entry, invite, school_of, song, student }
import ../rules/music { Part }
import ../rules/programs { Program }

with test_tabs

test "the stage opens on the first song of the set" {
  tab = open()
  expect tab.texts(css(".now")) == ["Cuatro is playable in G Sol"]
  expect tab.texts(css(".performer")) == ["Diego Rests", "Mateo Guitar"]
}

test "a trumpeter sings a song whose trumpets rest for the vocal" {
  tab = open()
  choose_song(tab, "Dos")
  expect tab.texts(css(".performer")) == ["Diego Trumpet 1 + Vocal", "Mateo Rests"]
  expect tab.count(css(".musician[data-holding=trumpet] .note")) == 1
}

test "a trumpeter can't cover an overlapping vocal" {
  tab = open()
  choose_song(tab, "Uno")
  expect tab.texts(css(".now")) == ["Uno isn’t playable yet. It’s nearest in G Sol"]
  expect tab.texts(css(".performer")) == ["Missing Trumpet 1", "Diego Vocal", "Mateo Guitar"]
  expect tab.texts(css(".gaps li"))
    == ["Trumpet 1: Diego is singing, and the trumpets overlap the vocal."]
}

test "a student who doubles holds one instrument, and the other is drawn empty" {
  tab = open()
  choose_song(tab, "Tres")
  expect tab.texts(css(".gaps li")) == ["Guitar: Mateo is already playing Vihuela."]
  expect tab.attribute(css(".musician.missing"), "data-holding") == "guitar"
  expect tab.count(css(".musician[data-holding=vihuela]")) == 1
}

test "the other reasons for a gap are told" {
  tab = open()
  choose_song(tab, "Cinco")
  expect tab.texts(css(".gaps li")) == ["Vocal: Diego knows it, but can’t sing in A."]
  open_invitation(tab, "Plaza")
  choose_song(tab, "Dos")
  expect tab.texts(css(".gaps li")) == [
    "Vocal: Nobody placed as a singer has learned it.",
    "Trumpet 1: Nobody is placed on trumpet.",
  ]
}

test "a part that's known in another key says which, and many gaps are counted" {
  var made = school_of(
    [song(1, [:vihuela, :guitar], keys: [:g, :a]), song(2, Part.all[..5])],
    [
      student(3, [:vihuela], knows: [(1, :vihuela, :g)]),
      student(4, [:guitar], knows: [(1, :guitar, :a)]),
    ],
  )
  invite(edit made, [3, 4])
  tab = open_with(made)
  expect tab.texts(css(".others small")) == ["Needs Guitar in G", "Needs 5 parts in G"]
  choose_song(tab, "Song 1")
  expect tab.texts(css(".gaps li")) == ["Guitar: Student 4 knows it in A, but not in G."]
}

test "a row names three gaps and counts four, while the stage gives every reason" {
  (count, needs) = each((3, "Needs Vocal, Violin 1 and Violin 2 in G"), (4, "Needs 4 parts in G"))
  var made = school_of([song(1, Part.all[..count])], [])
  made.set_program(invite(edit made, []), Program { entries: [entry(1)] })
  tab = open_with(made)
  reasons = tab.texts(css(".gaps li"))
  expect tab.texts(css(".others small")) == [needs] and reasons.size == count
  expect tab.texts(css(".why")) == [if count == 3 { reasons.join(" ") } else { "{needs}." }]
  expect tab.count(css(".gaps.many")) == if count == 3 { 0 } else { 1 }
}

test "a group with nobody in it says what to do" {
  var made = escuelita.build()
  invite(edit made, [], start: 0)
  tab = open_with(made)
  expect tab.is_visible("Place students below, or pick a song to see whom it needs.")
  choose_song(tab, "Tres")
  expect tab.texts(css(".performer")) == ["Missing Vihuela", "Missing Guitar"]
}

test "a crowded stage leaves off those who rest, and keeps every empty part" {
  tab = open_tab("/")
  open_invitation(tab, "Casa del Sol senior home")
  expect tab.texts(css(".performer.resting")) == ["Iker Rests"]
  choose_song(tab, "Guadalajara")
  expect tab.count(css(".performer")) == 8 and tab.count(css(".performer.wanted")) == 8
}

test "students who share a first name are told apart" {
  var made = escuelita.build()
  made.save_student(Student { ..made.students[0], name: "Mateo Luna" })
  made.save_student(Student { ..made.students[1], name: "Mateo Ríos" })
  expect open_with(made).texts(css(".performer strong")) == ["Mateo Luna", "Mateo Ríos"]
}
