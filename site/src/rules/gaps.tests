import ./fixtures { group_of, small_world, song, student }
import ./students { Student }

fn reasons(students: [Student], tune: Song) -> List<(Part, Reason)> {
  nearest(group_of(students), tune).gaps.map(gap => (gap.duty.part_to_know(), gap.reason))
}

test "an empty chair is told apart from a part that hasn't been learned" {
  expect reasons([student(1, [:guitar])], song(1, [:vihuela, :guitar]))
    == [(:vihuela, :nobody_placed), (:guitar, :not_learned)]
}

test "the key with the fewest gaps is explained" {
  tune = song(1, [:violin_1, :vihuela, :guitar], keys: [:g, :a])
  students = [
    student(1, [:violin], knows: [(1, :violin_1, :g)]),
    student(2, [:vihuela], knows: [(1, :vihuela, :a)]),
    student(3, [:guitar], knows: [(1, :guitar, :a)]),
  ]
  expect nearest(group_of(students), tune).lineup.key == :a
  expect reasons(students, tune) == [(:violin_1, :other_keys("Student 1", [:g]))]
}

test "a singer who knows the vocal may not reach the key" {
  singer = student(1, [:singer], knows: [(1, :voice, :g)], sings_in: [:d])
  expect reasons([singer], song(1, [:voice])) == [(:voice, :out_of_range("Student 1"))]
}

test "of two keys that are each a part short, the singer's is explained" {
  singer = student(1, [:singer], knows: [(1, :voice, :g)], sings_in: [:a])
  guitarist = student(2, [:guitar], knows: [(1, :guitar, :g)])
  expect reasons([singer, guitarist], song(1, [:voice, :guitar], keys: [:g, :a]))
    == [(:guitar, :other_keys("Student 2", [:g]))]
}

test "a trumpeter who is singing leaves the trumpet empty" {
  both =
    student(1, [:singer, :trumpet], knows: [(1, :voice, :g), (1, :trumpet_1, :g)], sings_in: [:g])
  expect reasons([both], song(1, [:trumpet_1, :voice], overlaps: true))
    == [(:trumpet_1, :busy("Student 1", :voice))]
}

test "no choice of parts leaves fewer gaps" (seed: u32) {
  (songs, students) = small_world(seed)
  (tune, group) = (songs[0], group_of(students))
  var fewest = tune.parts.size
  for choice in 1..Int(2).pow(tune.parts.size) {
    parts = tune.parts.filter(part => (choice >> (tune.parts.find(part) else 0)) & 1 == 1)
    if lineups.find(group, Song { ..tune, parts }) is not none {
      fewest = min(fewest, tune.parts.size - parts.size)
    }
  }

  expect nearest(group, tune).gaps.size == fewest
}

fn singer(id: Int, sings_in: List<MusicKey> = [:g]) -> Student {
  student(
    id,
    [:singer, :trumpet],
    knows: [(1, :voice, :g), (1, :trumpet_1, :g)],
    sings_in: sings_in,
  )
}

// Student 2 is the second voice, and anyone may lead.
fn duet_reasons(students: [Student], tune: Song) -> List<(Text, Reason)> {
  tried = nearest(group_of(students), tune, choice: Choice { second_voice: StudentId(2) })
  tried.gaps.map(gap => (gap.duty.label(), gap.reason))
}

test "a second voice who can't sing is a gap of its own" {
  (second, reason) = each(
    (student(2, [:trumpet]), Reason.nobody_placed),
    (student(2, [:singer]), Reason.not_learned),
    (singer(2, sings_in: [:a]), Reason.out_of_range("Student 2")),
  )
  expect duet_reasons([singer(1), second], song(1, [:voice])) == [("Second voice", reason)]
}

test "a second voice doesn't stand in for the lead, or for an overlapping trumpet" {
  expect duet_reasons([singer(2)], song(1, [:voice, :trumpet_1], overlaps: true))
    == [("Vocal", :nobody_placed), ("Trumpet 1", :busy("Student 2", :voice))]
}

test "of two keys that each leave a duet a part short, the one that both can sing is explained" {
  guitarist = student(3, [:guitar], knows: [(1, :guitar, :g)])
  students = [singer(1, sings_in: [:g, :a]), singer(2, sings_in: [:a]), guitarist]
  expect duet_reasons(students, song(1, [:voice, :guitar], keys: [:g, :a]))
    == [("Guitar", :other_keys("Student 3", [:g]))]
}

test "a duet has gaps just when it can't be cast, and nobody on its stage has both voices" (
  seed: u32,
) {
  (songs, students) = small_world(seed)
  (tune, group) = (songs[0], group_of(students))
  if not tune.parts.has(:voice) { return }
  for singer_id in students.map(it => some(it.id)) + [none] {
    for second in students {
      choice = Choice { singer: singer_id, second_voice: second.id }
      tried = nearest(group, tune, choice: choice)
      expect tried.gaps.is_empty() == (choices.cast(group, tune, choice) is not none)
      expect are_distinct(tried.lineup.singers())
      expect tried.lineup.singers().size
          + tried.gaps.count(gap => gap.duty.part_to_know() == :voice)
        == 2
    }
  }
}
