import ./fixtures { entry, invite, retitled, school_of, song, student }
import ./programs { Program }

fn soloist() -> School {
  school_of(
    [song(1, [:guitar], seconds: 120), song(2, [:vihuela])],
    [student(3, [:guitar], knows: [(1, :guitar, :g)])],
  )
}

fn first_standing(made: School) -> Standing { Standing(made, made.invitations[0]) }

test "a group with just enough music and every request is ready" {
  var made = soloist()
  invite(edit made, [3], requests: [1], minutes: 2)
  expect first_standing(made).is_ready()
}

test "a request that isn't playable holds a group back" {
  var made = soloist()
  invite(edit made, [3], requests: [2, 1], minutes: 1)
  standing = first_standing(made)
  expect standing.missing_from_set.map(it => it.title) == ["Song 2"]
  expect standing.requests_met() == 1 and standing.seconds_short == 0 and not standing.is_ready()
}

test "a short set holds a group back" {
  var made = soloist()
  invite(edit made, [3], minutes: 3)
  expect first_standing(made).seconds_short == 60 and not first_standing(made).is_ready()
}

test "a student who is in two places at once holds a group back" {
  var made = soloist()
  invite(edit made, [3], minutes: 2)
  invite(edit made, [3], start: 601)
  standing = first_standing(made)
  expect standing.clashes.map(it => (it.student.name, it.other.group_name))
    == [("Student 3", "Group 2")]
  expect not standing.is_ready()
}

test "a song to fix holds a group back, and adds no time or pause" {
  var made = soloist()
  id = invite(edit made, [3], requests: [1], minutes: 2)
  made.set_program(id, Program { entries: [entry(2), entry(1)], pause: 30 })
  standing = first_standing(made)
  expect standing.concert.seconds == 120
    and standing.missing_from_concert.is_empty()
    and not standing.is_ready()
  expect standing.concert.to_fix.map(it => it.song.title) == ["Song 2"]
}

test "a title that a file has twice in one program is counted once" {
  var made = school_of(
    [song(1, [:guitar], seconds: 100), song(2, [:guitar], seconds: 200)],
    [student(3, [:guitar], knows: [(1, :guitar, :g), (2, :guitar, :g)])],
  )
  id = invite(edit made, [3], requests: [2], minutes: 1)
  made.set_program(id, Program { entries: [entry(1), entry(2)] })
  standing = first_standing(retitled(made, "Song 2", "song 1"))
  expect standing.concert.seconds == 100 and standing.requests_met() == 1
  expect standing.concert.to_fix.map(it => it.song.title) == ["song 1"]
}

test "a group is busy until its booking or its program ends, to the second" {
  var made = school_of(
    [song(1, [:guitar], seconds: 100), song(2, [:guitar], seconds: 70), song(3, [:vihuela])],
    [student(4, [:guitar], knows: [(1, :guitar, :g), (2, :guitar, :g)])],
  )
  (minutes, pause, clash_count) = each((1, 10, 0), (1, 11, 1), (3, 0, 0), (4, 0, 1))
  id = invite(edit made, [4], start: 600, minutes: minutes)
  invite(edit made, [4], start: 603)
  made.set_program(id, Program { entries: [entry(1), entry(3), entry(2)], pause })
  expect made.invitations.all(it => Standing(made, it).clashes.size == clash_count)
}
