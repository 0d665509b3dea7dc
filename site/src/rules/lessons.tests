import ./fixtures { invite, retitled, school_of, small_world, song, student }
import ./music { MusicKey }
import ./standings { Standing }

fn summary(made: School) -> List<Text> {
  ranked(made).map(
    it => "{it.student.name}, {it.song.title} {it.skill.part.name}: {it.seconds}s, {it.requests} asked"
  )
}

test "a short song for two groups is more music than a longer one for one" {
  var made = school_of(
    [
      song(1, [:vihuela], seconds: 200),
      song(2, [:guitar], seconds: 150),
      song(3, [:guitar, :vihuela]),
    ],
    [student(4, [:guitar]), student(5, [:vihuela])],
  )
  invite(edit made, [4, 5], requests: [1])
  invite(edit made, [4], start: 700)
  expect summary(made)
    == ["Student 4, Song 2 guitar: 300s, 0 asked", "Student 5, Song 1 vihuela: 200s, 1 asked"]
}

test "a double-booked student's lesson counts for both groups, and a free student has none" {
  var made = school_of([song(1, [:guitar])], [student(2, [:guitar]), student(3, [:guitar])])
  invite(edit made, [2], start: 600)
  invite(edit made, [2], start: 600)
  expect summary(made) == ["Student 2, Song 1 guitar: 360s, 0 asked"]
}

test "a vocal counts once however many keys it suits, and never outside the singer's keys" {
  var made = school_of(
    [song(1, [:voice], keys: [:g, :a])],
    [student(2, [:singer], sings_in: [:g, :a]), student(3, [:singer], sings_in: [:d])],
  )
  invite(edit made, [2, 3])
  expect summary(made) == ["Student 2, Song 1 voice: 180s, 0 asked"]
}

test "among equals, someone who knows the part in another key comes first" {
  var made = school_of(
    [song(1, [:violin_1, :guitar], keys: [:g, :a])],
    [
      student(2, [:guitar]),
      student(3, [:guitar], knows: [(1, :guitar, :a)]),
      student(4, [:violin], knows: [(1, :violin_1, :g)]),
    ],
  )
  invite(edit made, [2, 3, 4])
  expect ranked(made).map(it => Int(it.student.id)) == [3, 4, 2]
}

test "a tie goes to a request, even over a change of key" {
  var made = school_of(
    [song(1, [:guitar, :violin_1], keys: [:g, :a]), song(2, [:vihuela])],
    [
      student(3, [:guitar], knows: [(1, :guitar, :a)]),
      student(4, [:vihuela]),
      student(5, [:violin], knows: [(1, :violin_1, :g)]),
    ],
  )
  invite(edit made, [3, 4, 5], requests: [2])
  expect ranked(made).map(it => (Int(it.student.id), it.requests, it.is_change_of_key()))
    == [(4, 1, false), (3, 0, true), (5, 0, true)]
}

test "a second entry for a song that the group already plays is no new music" {
  var made = school_of(
    [song(1, [:guitar]), song(2, [:guitar])],
    [student(3, [:guitar], knows: [(1, :guitar, :g)])],
  )
  invite(edit made, [3])
  expect summary(made) == ["Student 3, Song 2 guitar: 180s, 0 asked"]
  expect summary(retitled(made, "Song 2", "Song 1")).is_empty()
}

// The model really teaches the part, and measures the sets again.
fn gain(made: School, who: StudentId, skill: Skill) -> (Int, Int, List<InvitationId>) {
  var taught = copy made
  taught.teach(who, skill)
  var seconds = 0, requests = 0, groups = List<InvitationId>()
  for it in made.weekend() {
    (before, after) = (Standing(made, it), Standing(taught, it))
    requests += before.missing_from_set.size - after.missing_from_set.size

    // A longer entry for a song that the group already plays isn't new music.
    if after.set.numbers.size == before.set.numbers.size { continue }
    seconds += after.set.seconds - before.set.seconds
    groups.push(it.id)
  }

  (seconds, requests, groups)
}

test "the lessons are just the parts that would add music, with just what they would add" (
  seed: u32,
  repeats_a_title: Bool,
) {
  (songs, students) = small_world(seed)
  var made = school_of(songs, students)
  invite(edit made, [4, 5, 6], requests: [1])
  invite(edit made, [5, 6, 7], requests: [1, 2], start: 700)
  if repeats_a_title { made = retitled(made, "Song 2", "Song 1") }
  lessons = ranked(made)
  (who, tune) = (students[Int(seed) % 4].id, songs[Int(seed) / 4 % 3])
  for part in tune.parts {
    for key in [MusicKey.g, :a] {
      skill = Skill(tune.id, part, key)
      listed = lessons.filter(it => it.student.id == who and it.skill == skill)
      real = gain(made, who, skill)
      expect listed.map(it => (it.seconds, it.requests, it.groups))
        == if real.0 > 0 or real.1 > 0 { [real] } else { [] }
    }
  }
}
