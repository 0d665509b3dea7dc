import ./fixtures { entry, invite, retitled, school_of, small_world, song, student }
import ./performances
import ./programs { Program }
import ./standings { Standing }

fn guitarists() -> School {
  students = [2, 3, 4].map(id => student(id, [:guitar], knows: [(1, :guitar, :g)]))
  school_of([song(1, [:guitar])], students)
}

test "a student who is busy then is passed over, and so is one who already has a group" {
  var made = guitarists()
  invite(edit made, [2], start: 605)
  invite(edit made, [3], start: 900)
  invite(edit made, [], start: 600)
  expect suggest(made, made.invitations[2]).map(it => Int(it.student)) == [4]
  expect reinforcements(made, made.invitations[2], made.songs[0]).map(it => Int(it.student))
    == [4, 3]
}

test "a student whose other group is still playing its program is passed over" {
  var made = guitarists()
  earlier = invite(edit made, [2, 3, 4], start: 598, minutes: 1)
  invite(edit made, [], start: 600)
  expect suggest(made, made.invitations[1]).size == 1
  made.set_program(earlier, Program { entries: [entry(1)] })
  expect suggest(made, made.invitations[1]).is_empty()
  expect reinforcements(made, made.invitations[1], made.songs[0]).is_empty()
}

test "nobody is suggested who would mend a song, and so be late for another group" {
  var made = guitarists()
  made.set_program(invite(edit made, [], start: 600, minutes: 1), Program { entries: [entry(1)] })
  invite(edit made, [2, 3], start: 602)
  invite(edit made, [4], start: 603)
  expect suggest(made, made.invitations[0]).map(it => Int(it.student)) == [4]
  expect reinforcements(made, made.invitations[0], made.songs[0]).map(it => Int(it.student)) == [4]
}

test "nor is anyone who would be late once several have mended a song together" {
  var made = school_of(
    [song(1, [:guitar, :vihuela])],
    [
      student(2, [:guitar], knows: [(1, :guitar, :g)]),
      student(3, [:vihuela], knows: [(1, :vihuela, :g)]),
      student(4, [:vihuela], knows: [(1, :vihuela, :g)]),
    ],
  )
  made.set_program(invite(edit made, [], start: 600, minutes: 1), Program { entries: [entry(1)] })
  invite(edit made, [3], start: 602)
  invite(edit made, [4], start: 603)
  expect suggest(made, made.invitations[0]).map(it => Int(it.student)) == [2, 4]
}

test "a group that needs nobody is given nobody" {
  var made = guitarists()
  invite(edit made, [2], requests: [1])
  expect suggest(made, made.invitations[0]).is_empty()
  expect reinforcements(made, made.invitations[0], made.songs[0]).is_empty()
}

test "nobody is brought in for a second entry of a song that the group already plays" {
  var made = school_of(
    [song(1, [:guitar]), song(2, [:vihuela])],
    [
      student(3, [:guitar], knows: [(1, :guitar, :g)]),
      student(4, [:vihuela], knows: [(2, :vihuela, :g)]),
    ],
  )
  invite(edit made, [3])
  added = suggest(made, made.invitations[0])
  expect added.map(it => Int(it.student)) == [4]
  repeated = retitled(made, "Song 2", "Song 1")
  expect suggest(repeated, made.invitations[0]).is_empty()
  expect performances.playable_count(repeated, made.invitations[0].placements + added) == 1
}

fn shortfall(made: School, added: [Placement]) -> (Int, Int) {
  invitation = made.invitations[0]
  standing = Standing(made, Invitation { ..invitation, placements: invitation.placements + added })
  (standing.missing_from_set.size, standing.seconds_short)
}

test "a suggestion does as well as the whole school would, and has nobody to spare" (
  seed: u32,
  repeats_a_title: Bool,
) {
  (songs, students) = small_world(seed)
  var made = school_of(songs, students)
  invite(edit made, [4], requests: [2], minutes: 3)
  if repeats_a_title { made = retitled(made, "Song 3", "Song 1") }
  everyone = students[1..].flat_map(it => it.roles.map(role => Placement { student: it.id, role }))
  suggested = suggest(made, made.invitations[0])
  expect shortfall(made, suggested) == shortfall(made, everyone)
  for spared in suggested {
    expect shortfall(made, suggested.filter(it => it != spared)) != shortfall(made, suggested)
  }
}
