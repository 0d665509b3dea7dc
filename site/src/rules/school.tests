import ./fixtures { duo, invite, retitled, school_of, small_world, song }
import ./performances { set_for }
import ./running_order

test "a student who gives up an instrument is taken off just that one" {
  var made = duo()
  made.save_student(Student { ..made.students[0], roles: [:vihuela] })
  expect made.invitations[0].placements.map(it => (Int(it.student), it.role.name))
    == [(3, "vihuela"), (4, "guitar")]
  expect set_for(made, made.invitations[0]).seconds == 20
}

test "nobody is placed twice, or on an instrument that they don't play" {
  var made = duo()
  made.place(InvitationId(5), Placement { student: StudentId(4), role: :guitar })
  made.place(InvitationId(5), Placement { student: StudentId(4), role: :trumpet })
  made.place(InvitationId(5), Placement { student: StudentId(99), role: :guitar })
  expect made == duo()
}

test "removing a song or a student leaves no trace of them" {
  var made = duo()
  made.remove_song(SongId(2))
  made.remove_student(StudentId(4))
  expect made.invitations[0].booking.requests.is_empty()
  expect made.students.map(it => it.skills.size) == [1]
  expect not made.invitations[0].has(StudentId(4))
}

test "removing a song keeps the rest of the running order" {
  var made = duo()
  running_order.reorder(edit made, InvitationId(5), [SongId(1), SongId(2)])
  made.remove_song(SongId(2))
  expect made.invitations[0].order == [SongId(1)]
}

test "a change that names something that has gone does nothing" {
  var made = duo()
  made.teach(StudentId(99), Skill(SongId(1), :guitar, :g))
  made.place(InvitationId(99), Placement { student: StudentId(4), role: :guitar }, is_placed: false)
  running_order.reorder(edit made, InvitationId(99), [SongId(1)])
  made.remove_song(SongId(99))
  made.remove_student(StudentId(99))
  made.remove_invitation(InvitationId(99))
  expect made == duo()
}

test "a school reads back as it was saved" (seed: u32) {
  (songs, students) = small_world(seed)
  var made = school_of(songs, students)
  invite(edit made, [4, 5], requests: [3, 1])
  expect json.decode<School>(json.encode(made)) == made
}

test "a file that lists a song twice isn't read" {
  saved = json.encode(duo())
  expect json.try_decode<School>(saved.replace(`"id":2`, `"id":1`)) is none
  expect json.try_decode<School>(saved.replace(`"requests":[2]`, `"requests":[2,2]`)) is none
}

test "a title that's in the songbook is refused, however it's typed" {
  var made = school_of([Song { ..song(1, [:guitar]), title: "Sabor a Mí" }, song(2, [:guitar])], [])
  before = copy made
  title = each(
    "Sabor a Mí",
    "SABOR A MÍ",
    "sabor a mi",
    "Sabor a Mi\u{301}",
    " Sabor  a Mí\u{a0}",
    "Sabor\u{a0}a Mí",
  )
  expect made.save_song(Song { ..song(each(unsaved_id, 2), [:voice]), title }) is none
  expect made == before
}

test "a song can keep or respell its own title, and a longer title is another song" {
  var made = school_of([Song { ..song(1, [:guitar]), title: "El Rey" }], [])
  expect made.save_song(Song { ..made.songs[0], title: "El rey" }) == SongId(1)
  expect made.save_song(Song { ..song(unsaved_id, [:guitar]), title: "El Rey 2" }) == SongId(2)
}

test "a title that a file has three times is reported once" {
  made = school_of([1, 2, 3, 4].map(id => song(id, [:guitar])), [])
  expect made.repeated_songs().is_empty()
  repeated = retitled(retitled(made, "Song 2", "Song 1"), "Song 4", "Song 1")
  expect repeated.repeated_songs().map(it => it.title) == ["Song 1"]
}
