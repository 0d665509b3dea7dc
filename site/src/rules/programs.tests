import json
import ./fixtures { entry, invite, school_of, song, student }
import ./invitations { Booking }
import ./school { School }

const planned = Program {
  entries: [entry(2, singer: 4, key: :a), entry(1, singer: 5, key: :a)],
  pause: 30,
  left_out: [SongId(3)],
}

// Two invitations have the same program, and a third has none.
fn with_programs() -> School {
  var made = school_of([1, 2, 3].map(id => song(id, [:voice, :guitar], keys: [:g, :a])), [
    student(4, [:singer]),
    student(5, [:singer, :guitar]),
  ])
  for _ in 0..2 { made.set_program(invite(edit made, [4, 5]), planned) }
  invite(edit made, [4])
  made
}

fn both_have(made: School, program: Program) -> Bool {
  made.invitations.map(it => it.program) == [some(program), some(program), none]
}

test "deleting a song takes it out of every program, without marking it as left out" {
  var made = with_programs()
  made.remove_song(SongId(2))
  expect both_have(made, Program { ..planned, entries: [entry(1, singer: 5, key: :a)] })
  made.remove_song(SongId(3))
  expect both_have(made, Program { entries: [entry(1, singer: 5, key: :a)], pause: 30 })
}

test "deleting a student, a key or a vocal resets just that choice" {
  var made = with_programs()
  var left = entry(2, key: :a)
  match each("student", "key", "vocal") {
    "student" => made.remove_student(StudentId(4))
    "vocal" => made.save_song(Song { ..made.songs[1], parts: [:guitar] })
    else => {
      made.save_song(Song { ..made.songs[1], keys: [:g, :d] })
      left = entry(2, singer: 4)
    }
  }

  expect both_have(made, Program { ..planned, entries: [left, planned.entries[1]] })
}

test "other changes to a song, a singer or a booking keep the program" {
  var made = with_programs()
  made.save_song(Song { ..made.songs[1], title: "El Rey", keys: [:a] })
  made.save_student(Student { ..made.students[1], roles: [:guitar] })
  first = copy made.invitations[0]
  made.save_invitation(first.id, "Los Otros", Booking { ..first.booking, minutes: 1 })
  expect both_have(made, planned)
}

test "a program that names something that has gone isn't saved" {
  var made = with_programs()
  gone = each(entry(9), entry(1, singer: 9), entry(1, key: :d), entry(1, second: 9))
  made.set_program(made.invitations[0].id, Program { entries: [gone] })
  expect made == with_programs()
}

test "a program reads back as it was saved, and a damaged one is refused" {
  saved = json.encode(with_programs())
  expect School.from_file(saved) == with_programs()
  (sound, damaged) = each(
    (`"pause":30`, `"pause":121`),
    (`"song":2`, `"song":1`),
    (`"song":2`, `"song":9`),
    (`"singer":4`, `"singer":9`),
    (`"key":"a"`, `"key":"d"`),
    (`"left_out":[3]`, `"left_out":[9]`),
  )
  expect School.from_file(saved.replace(sound, damaged)) is none
}

test "a school that was saved before there were programs opens with none" {
  saved = `{"students":[],"songs":[],"invitations":[{"id":1,"group_name":"Sol","booking":`
    + `{"host":"Elena","day":"sunday","start":480,"minutes":15,"requests":[]},`
    + `"placements":[],"order":[]}],"next_id":2}`
  opened = School.from_file(saved) else panic("it can be read")
  expect opened.invitations[0].program is none and json.encode(opened) == saved
}

const duet = Program { entries: [entry(2, singer: 4, key: :a, second: 5)] }

fn with_duets() -> School {
  var made = with_programs()
  for at in 0..2 { made.set_program(made.invitations[at].id, duet) }
  made
}

test "deleting either voice of a duet, or its key, keeps the other choices" {
  var made = with_duets()
  (gone, left) = each((4, entry(2, key: :a, second: 5)), (5, entry(2, singer: 4, key: :a)))
  made.remove_student(StudentId(gone))
  expect both_have(made, Program { entries: [left] })

  made = with_duets()
  made.save_song(Song { ..made.songs[1], keys: [:g] })
  expect both_have(made, Program { entries: [entry(2, singer: 4, second: 5)] })
}

test "a duet that's made an instrumental loses both voices" {
  var made = with_duets()
  made.save_song(Song { ..made.songs[1], parts: [:guitar] })
  expect both_have(made, Program { entries: [entry(2, key: :a)] })
}

test "a duet reads back as it was saved, unless its second voice is missing or is the lead" {
  saved = json.encode(with_duets())
  expect both_have(with_duets(), duet) and School.from_file(saved) == with_duets()
  damaged = each(`"second_voice":9`, `"second_voice":4`)
  expect School.from_file(saved.replace(`"second_voice":5`, damaged)) is none
}

test "a program that was saved before there were duets opens with none" {
  saved = `{"entries":[{"song":2,"choice":{"singer":4,"key":"a"}},`
    + `{"song":1,"choice":{"singer":5,"key":"a"}}],"pause":30,"left_out":[3]}`
  today = json.encode(with_programs())
  expect today.contains(saved) and School.from_file(today) == with_programs()
}
