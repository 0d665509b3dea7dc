import ./fixtures { entry, invite, retitled, school_of, song, student }
import ./invitations { Booking }
import ./students { Placement, Skill }

const first = InvitationId(6)

// The guitarist can play all but the fourth song. The host asks for the fourth, third and first.
fn soloist() -> School {
  var made = school_of(
    [1, 2, 3, 4].map(id => song(id, [:voice, :guitar], keys: [:g, :a], seconds: 100 * id)),
    [
      student(
        5,
        [:singer, :guitar],
        knows: [1, 2, 3].flat_map(id => [(id, music.Part.guitar, MusicKey.g), (id, :voice, :g)]),
        sings_in: [:g],
      ),
    ],
  )
  invite(edit made, [5], requests: [4, 3, 1])
  made
}

fn after(take made: School, steps: [Step]) -> Program? {
  for step in steps { take_step(edit made, first, step) }
  made.invitations[0].program
}

test "a program starts with the playable requests, in running order" {
  var made = soloist()
  expect after(made, [:start]) == Program { entries: [entry(3), entry(1)] }
  made.reorder(first, [2, 1, 3].map(id => SongId(id)))
  expect after(made, [:start]) == Program { entries: [entry(1), entry(3)] }
}

test "only a playable song that the program lacks is added" {
  steps: List<Step> = [4, 2, 1, 2, 9].map(id => Step.add(SongId(id)))
  expect after(soloist(), [Step.start] + steps)?.entries == [entry(3), entry(1), entry(2)]
}

test "a song that's taken out is left out, until it's added back with no choices" {
  steps: List<Step> = [:start, :choose_key(SongId(3), :g), :take_out(SongId(3))]
  expect after(soloist(), steps) == Program { entries: [entry(1)], left_out: [SongId(3)] }
  expect after(soloist(), steps + [:add(SongId(3))]) == Program { entries: [entry(1), entry(3)] }
  expect after(soloist(), steps + [:remove, :start]) == after(soloist(), [:start])
}

test "each choice leaves the other, and moves with its song" {
  steps: List<Step> = [
    :start,
    :choose_singer(SongId(3), StudentId(5)),
    :choose_key(SongId(3), :g),
    :reorder([SongId(1), SongId(3)]),
  ]
  expect after(soloist(), steps)?.entries == [entry(1), entry(3, singer: 5, key: :g)]
  expect after(soloist(), steps + [:choose_singer(SongId(3), none)])?.entries
    == [entry(1), entry(3, key: :g)]
}

test "a fill adds the missing requests first, even to a program that's long enough" {
  var made = soloist()
  made.reorder(first, [2, 1, 3].map(id => SongId(id)))
  made.set_program(first, Program {})
  expect after(made, [:fill_time])?.entries == [entry(1), entry(3), entry(2)]
  made.save_invitation(first, "Sol", Booking { ..made.invitations[0].booking, minutes: 1 })
  expect after(made, [:add(SongId(2)), :fill_time])?.entries == [entry(2), entry(1), entry(3)]
}

test "a fill keeps a song to fix, and makes up its time" {
  var made = soloist()
  made.save_invitation(first, "Sol", Booking { ..made.invitations[0].booking, minutes: 5 })
  expect after(made, [:start, :fill_time]) == after(made, [:start])
  expect after(made, [:start, :choose_key(SongId(3), :a), :fill_time])?.entries
    == [entry(3, key: :a), entry(1), entry(2)]
}

test "a step that another tab has made pointless does nothing" {
  planned: List<Step> = [:start, :set_pause(9)]
  late: Step = each(
    Step.start,
    :take_out(SongId(2)),
    :reorder([3, 2, 1].map(id => SongId(id))),
    :choose_singer(SongId(1), StudentId(99)),
    :choose_key(SongId(1), :d),
    :choose_key(SongId(2), :g),
  )
  expect after(soloist(), planned + [late]) == after(soloist(), planned)
  if late != :start { expect after(soloist(), [late]) is none }
}

test "a title that the songbook has twice is in a program once, and is left out as one" {
  var made = retitled(soloist(), "Song 4", "SONG 3")
  take_step(edit made, first, :start)

  // The longer entry now takes the other's place in the playable list.
  for part in made.songs[3].parts.list() { made.teach(StudentId(5), Skill(SongId(4), part, :g)) }
  expect after(made, [:add(SongId(4))])?.entries == [entry(3), entry(1)]
  expect after(made, [:fill_time])?.entries == [entry(3), entry(1), entry(2)]
  expect after(made, [:take_out(SongId(3)), :fill_time])?.entries == [entry(1), entry(2)]
  expect after(made, [:take_out(SongId(3)), :add(SongId(4))])
    == Program { entries: [entry(1), entry(4)] }
}
