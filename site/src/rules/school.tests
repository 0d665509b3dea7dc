import random
import ./fixtures { invite, retitled, school_of, small_world, song, student }

fn duo() -> School {
  var made = school_of(
    [song(1, [:guitar], seconds: 100), song(2, [:vihuela], seconds: 20)],
    [
      student(3, [:guitar, :vihuela], knows: [(1, :guitar, :g), (2, :vihuela, :g)]),
      student(4, [:guitar]),
    ],
  )
  invite(edit made, [3, 4], requests: [2])
  made
}

test "a set opens with the requests, until the teacher chooses an order" {
  var made = duo()
  expect made.set_for(made.invitations[0]).numbers.map(it => Int(it.song.id)) == [2, 1]
  made.reorder(InvitationId(5), [SongId(1), SongId(2)])
  expect made.set_for(made.invitations[0]).numbers.map(it => Int(it.song.id)) == [1, 2]
}

test "a student who gives up an instrument is taken off just that one" {
  var made = duo()
  made.save_student(Student { ..made.students[0], roles: [:vihuela] })
  expect made.invitations[0].placements.map(it => (Int(it.student), it.role.name))
    == [(3, "vihuela"), (4, "guitar")]
  expect made.set_for(made.invitations[0]).seconds == 20
}

test "nobody is placed twice, or on an instrument that they don't play" {
  var made = duo()
  made.place(InvitationId(5), Placement { student: StudentId(4), role: :guitar })
  made.place(InvitationId(5), Placement { student: StudentId(4), role: :trumpet })
  made.place(InvitationId(5), Placement { student: StudentId(99), role: :guitar })
  expect made == duo()
}

test "removing a song or a student leaves no trace of them" {
  var made = duo()
  made.remove_song(SongId(2))
  made.remove_student(StudentId(4))
  expect made.invitations[0].booking.requests.is_empty()
  expect made.students.map(it => it.skills.size) == [1]
  expect not made.invitations[0].has(StudentId(4))
}

test "removing a song keeps the rest of the running order" {
  var made = duo()
  made.reorder(InvitationId(5), [SongId(1), SongId(2)])
  made.remove_song(SongId(2))
  expect made.invitations[0].order == [SongId(1)]
}

test "a change that names something that has gone does nothing" {
  var made = duo()
  made.teach(StudentId(99), Skill(SongId(1), :guitar, :g))
  made.place(InvitationId(99), Placement { student: StudentId(4), role: :guitar }, is_placed: false)
  made.reorder(InvitationId(99), [SongId(1)])
  made.remove_song(SongId(99))
  made.remove_student(StudentId(99))
  made.remove_invitation(InvitationId(99))
  expect made == duo()
}

test "a student clashes only with another group that plays at the same time" {
  var made = duo()
  invite(edit made, [3], start: 609)
  invite(edit made, [3, 4], start: 610)
  expect made.clashes(made.invitations[0], StudentId(3)).map(it => it.group_name) == ["Group 2"]
  expect made.clashes(made.invitations[0], StudentId(4)).is_empty()
}

test "a school reads back as it was saved" (seed: u32) {
  (songs, students) = small_world(seed)
  var made = school_of(songs, students)
  invite(edit made, [4, 5], requests: [3, 1])
  expect json.decode<School>(json.encode(made)) == made
}

test "a file that lists a song twice isn't read" {
  saved = json.encode(duo())
  expect json.try_decode<School>(saved.replace(`"id":2`, `"id":1`)) is none
  expect json.try_decode<School>(saved.replace(`"requests":[2]`, `"requests":[2,2]`)) is none
}

test "a title that's in the songbook is refused, however it's typed" {
  var made = school_of([Song { ..song(1, [:guitar]), title: "Sabor a Mí" }, song(2, [:guitar])], [])
  before = copy made
  title = each(
    "Sabor a Mí",
    "SABOR A MÍ",
    "sabor a mi",
    "Sabor a Mi\u{301}",
    " Sabor  a Mí\u{a0}",
    "Sabor\u{a0}a Mí",
  )
  expect made.save_song(Song { ..song(each(unsaved_id, 2), [:voice]), title }) is none
  expect made == before
}

test "a song can keep or respell its own title, and a longer title is another song" {
  var made = school_of([Song { ..song(1, [:guitar]), title: "El Rey" }], [])
  expect made.save_song(Song { ..made.songs[0], title: "El rey" }) == SongId(1)
  expect made.save_song(Song { ..song(unsaved_id, [:guitar]), title: "El Rey 2" }) == SongId(2)
}

test "a title that a file has three times is reported once" {
  made = school_of([1, 2, 3, 4].map(id => song(id, [:guitar])), [])
  expect made.repeated_songs().is_empty()
  repeated = retitled(retitled(made, "Song 2", "Song 1"), "Song 4", "Song 1")
  expect repeated.repeated_songs().map(it => it.title) == ["Song 1"]
}

// A guitarist knows some of eight entries, of which some share a title, and some are requested. The
// saved order names any of them, even twice, and may name a song that isn't in the book.
fn drawn_songbook(edit rng: random.Rng) -> School {
  songs = List.filled_by(8, at => song(at + 1, [:guitar], seconds: 100 + rng.below(3)))
  ids = songs.map(it => Int(it.id))
  knows = ids.filter(_ => rng.below(3) > 0).map(id => (id, music.Part.guitar, music.MusicKey.g))
  var made = school_of(songs, [student(9, [:guitar], knows: knows)])
  var requests = ids.filter(_ => rng.below(5) == 0)
  rng.shuffle(edit requests)
  invite(edit made, [9], requests: requests)
  for _ in 0..rng.below(4) {
    made = retitled(made, "Song {1 + rng.below(8)}", "Song {1 + rng.below(8)}")
  }

  order = List.filled_by(rng.below(4), _ => 1 + rng.below(9))
  School.from_file(json.encode(made).replace(`"order":[]`, `"order":` + json.encode(order)))
    else panic("any order can be read")
}

fn listed(made: School) -> List<Song> {
  made.set_for(made.invitations[0]).numbers.map(it => it.song)
}

// The playable list, once the guitarist has learned every entry of each title that it lacks.
fn listed_once_learned(take made: School) -> List<Song> {
  for it in sets.not_among(made.songs, listed(made)) {
    made.teach(StudentId(9), Skill(it.id, :guitar, :g))
  }

  listed(made)
}

test "a move gives the order that was asked for, and every other song comes back where it would have" (
  seed: u32,
) {
  var rng = random.new(seed)
  for _ in 0..10 {
    var made = drawn_songbook(edit rng)
    for _ in 0..2 {
      unmoved = listed_once_learned(made)
      var order = listed(made)
      rng.shuffle(edit order)
      made.reorder(InvitationId(10), order.map(it => it.id))
      expect listed(made) == order
      for at, it in listed_once_learned(made) { expect order.has(it) or it == unmoved[at] }
    }
  }
}

// This sorts just the playable titles, each from where the songbook first has a playable entry.
fn model_listed(made: School) -> List<Song> {
  invitation = made.invitations[0]
  known = made.songs.filter(it => made.students[0].can_perform(it.id, :guitar, :g))
  var longest = List<Song>()
  for it in known {
    entries = known.filter(other => other.title == it.title)
    longest.push_unique(entries.min_by(other => -other.seconds) else panic("it's one of them"))
  }

  asked = made.songs_with(invitation.booking.requests).map(it => it.title)
  longest.sorted_by(
    it => (
      invitation.order.find(it.id) else invitation.order.size,
      invitation.booking.requests.find(it.id) else invitation.booking.requests.size,
      if asked.has(it.title) { Int(it.id) } else { Int.max_value() },
    )
  )
}

test "the playable list has the saved order, then the requests, and then the songbook's" (
  seed: u32,
) {
  var rng = random.new(seed)
  for _ in 0..10 {
    made = drawn_songbook(edit rng)
    expect listed(made) == model_listed(made)
  }
}

test "a move saves a longer entry beside a shorter one, unless only the longer is playable" {
  (known, saved) = each(
    ([2, 3].list(), [1, 4, 3, 2]),
    ([1, 2, 3].list(), [1, 4, 3, 2]),
    ([1, 2, 3, 4].list(), [1, 4, 3, 2]),
    ([2, 3, 4].list(), [1, 3, 2, 4]),
  )
  var made = school_of([1, 2, 3, 4].map(id => song(id, [:guitar], seconds: 100 + id)), [
    student(5, [:guitar], knows: known.map(id => (id, music.Part.guitar, music.MusicKey.g))),
  ])
  id = invite(edit made, [5])
  made = retitled(made, "Song 4", "Song 1")
  made.reorder(id, [SongId(3), SongId(2)])
  expect made.invitations[0].order.map(it => Int(it)) == saved
}

test "a tab that's behind doesn't move a song that has gone, or is no longer playable" {
  var made = school_of([1, 2, 3, 4].map(id => song(id, [:guitar])), [
    student(5, [:guitar], knows: [(2, :guitar, :g), (3, :guitar, :g)]),
  ])
  id = invite(edit made, [5])
  made.reorder(id, [9, 4, 3, 2, 1].map(it => SongId(it)))
  expect made.invitations[0].order.map(it => Int(it)) == [1, 3, 2, 4]
}
