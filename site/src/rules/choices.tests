import ./fixtures { group_of, seat, small_world, song, student }

const tune = song(1, [:voice, :trumpet_1], keys: [:g, :a], overlaps: true)

// The first sings only in G. The second sings in both keys, and the third only in A.
fn trio() -> List<Member> {
  both = [(1, music.Part.trumpet_1, MusicKey.g), (1, :trumpet_1, :a), (1, :voice, :g)]
  group_of([
    student(1, [:singer, :trumpet], knows: [both[0], both[2]], sings_in: [:g]),
    student(2, [:singer, :trumpet], knows: both.list(), sings_in: [:g, :a]),
    student(3, [:singer], knows: [both[2]], sings_in: [:a]),
  ])
}

fn sung_by(id: Int) -> Choice { Choice { singer: StudentId(id) } }

test "players move between parts to free the chosen singer" {
  (singer, trumpeter) = each((1, 2), (2, 1))
  expect cast(trio(), tune, sung_by(singer))?.lineup
    == Lineup { key: :g, seats: [seat(:voice, singer), seat(:trumpet_1, trumpeter)] }
}

test "with only a singer chosen, the song is in the first key that works" {
  expect cast(trio(), tune, sung_by(3))?.lineup.key == :a
  expect cast(trio(), tune, Choice { ..sung_by(3), key: :g }) is none
}

test "what's offered depends on the other choice, and not on its own" {
  expect singers_for(trio(), tune, sung_by(1)).map(it => Int(it.id)) == [1, 2, 3]

  // The second can sing in A, but nobody else could then play the trumpet.
  expect singers_for(trio(), tune, Choice { key: :a }).map(it => Int(it.id)) == [3]
  expect keys_for(trio(), tune, Choice { key: :a }) == [:g, :a]
  expect keys_for(trio(), tune, sung_by(2)) == [:g]
}

test "an instrumental offers keys, but no singer" {
  fanfare = Song { ..tune, parts: [:trumpet_1] }
  expect singers_for(trio(), fanfare, Choice {}).is_empty()
  expect keys_for(trio(), fanfare, Choice {}) == [:g, :a]
}

test "with nothing chosen, a song is cast just as the playable list has it" (seed: u32) {
  (songs, students) = small_world(seed)
  group = group_of(students)
  expect songs.filter_map(it => cast(group, it, Choice {})) == sets.build(group, songs, []).numbers
}

test "a choice works just when the song would, with no other singer or key" (seed: u32) {
  (songs, students) = small_world(seed)
  group = group_of(students)
  for it in songs.filter(it => it.parts.has(:voice)) {
    for key in it.keys {
      for chosen in students {
        alone = group.filter(member => member.role != :singer or member.student == chosen)
        works = lineups.find(alone, Song { ..it, keys: [key] }) is not none
        expect singers_for(group, it, Choice { key }).has(chosen) == works
        expect keys_for(group, it, Choice { singer: chosen.id }).has(key) == works
      }
    }
  }
}
