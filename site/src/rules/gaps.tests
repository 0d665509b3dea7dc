import ./fixtures { group_of, small_world, song, student }
import ./students { Student }

fn reasons(students: [Student], tune: Song) -> List<(Part, Reason)> {
  nearest(group_of(students), tune).gaps.map(gap => (gap.part, gap.reason))
}

test "an empty chair is told apart from a part that hasn't been learned" {
  expect reasons([student(1, [:guitar])], song(1, [:vihuela, :guitar]))
    == [(:vihuela, :nobody_placed), (:guitar, :not_learned)]
}

test "the key with the fewest gaps is explained" {
  tune = song(1, [:violin_1, :vihuela, :guitar], keys: [:g, :a])
  students = [
    student(1, [:violin], knows: [(1, :violin_1, :g)]),
    student(2, [:vihuela], knows: [(1, :vihuela, :a)]),
    student(3, [:guitar], knows: [(1, :guitar, :a)]),
  ]
  expect nearest(group_of(students), tune).lineup.key == :a
  expect reasons(students, tune) == [(:violin_1, :other_keys("Student 1", [:g]))]
}

test "a singer who knows the vocal may not reach the key" {
  singer = student(1, [:singer], knows: [(1, :voice, :g)], sings_in: [:d])
  expect reasons([singer], song(1, [:voice])) == [(:voice, :out_of_range("Student 1"))]
}

test "of two keys that are each a part short, the singer's is explained" {
  singer = student(1, [:singer], knows: [(1, :voice, :g)], sings_in: [:a])
  guitarist = student(2, [:guitar], knows: [(1, :guitar, :g)])
  expect reasons([singer, guitarist], song(1, [:voice, :guitar], keys: [:g, :a]))
    == [(:guitar, :other_keys("Student 2", [:g]))]
}

test "a trumpeter who is singing leaves the trumpet empty" {
  both =
    student(1, [:singer, :trumpet], knows: [(1, :voice, :g), (1, :trumpet_1, :g)], sings_in: [:g])
  expect reasons([both], song(1, [:trumpet_1, :voice], overlaps: true))
    == [(:trumpet_1, :busy("Student 1", :voice))]
}

test "no choice of parts leaves fewer gaps" (seed: u32) {
  (songs, students) = small_world(seed)
  (tune, group) = (songs[0], group_of(students))
  var fewest = tune.parts.size
  for choice in 1..Int(2).pow(tune.parts.size) {
    parts = tune.parts.filter(part => (choice >> (tune.parts.find(part) else 0)) & 1 == 1)
    if lineups.find(group, Song { ..tune, parts }) is not none {
      fewest = min(fewest, tune.parts.size - parts.size)
    }
  }

  expect nearest(group, tune).gaps.size == fewest
}
