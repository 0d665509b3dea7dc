import ./fixtures { group_of, seat, small_world, song, student }

const tune = song(1, [:voice, :trumpet_1], keys: [:g, :a], overlaps: true)

// The first sings only in G. The second sings in both keys, and the third only in A.
fn trio() -> List<Member> {
  both = [(1, music.Part.trumpet_1, MusicKey.g), (1, :trumpet_1, :a), (1, :voice, :g)]
  group_of([
    student(1, [:singer, :trumpet], knows: [both[0], both[2]], sings_in: [:g]),
    student(2, [:singer, :trumpet], knows: both.list(), sings_in: [:g, :a]),
    student(3, [:singer], knows: [both[2]], sings_in: [:a]),
  ])
}

fn sung_by(id: Int) -> Choice { Choice { singer: StudentId(id) } }

test "players move between parts to free the chosen singer" {
  (singer, trumpeter) = each((1, 2), (2, 1))
  expect cast(trio(), tune, sung_by(singer))?.lineup
    == Lineup { key: :g, seats: [seat(:voice, singer), seat(:trumpet_1, trumpeter)] }
}

test "with only a singer chosen, the song is in the first key that works" {
  expect cast(trio(), tune, sung_by(3))?.lineup.key == :a
  expect cast(trio(), tune, Choice { ..sung_by(3), key: :g }) is none
}

test "what's offered depends on the other choice, and not on its own" {
  expect singers_for(trio(), tune, sung_by(1)).map(it => Int(it.id)) == [1, 2, 3]

  // The second can sing in A, but nobody else could then play the trumpet.
  expect singers_for(trio(), tune, Choice { key: :a }).map(it => Int(it.id)) == [3]
  expect keys_for(trio(), tune, Choice { key: :a }) == [:g, :a]
  expect keys_for(trio(), tune, sung_by(2)) == [:g]
}

test "an instrumental offers keys, but no singer" {
  fanfare = Song { ..tune, parts: [:trumpet_1] }
  expect singers_for(trio(), fanfare, Choice {}).is_empty()
  expect keys_for(trio(), fanfare, Choice {}) == [:g, :a]
}

test "with nothing chosen, a song is cast just as the playable list has it" (seed: u32) {
  (songs, students) = small_world(seed)
  group = group_of(students)
  expect songs.filter_map(it => cast(group, it, Choice {})) == sets.build(group, songs, []).numbers
}

test "a choice works just when the song would, with no other singer or key" (seed: u32) {
  (songs, students) = small_world(seed)
  group = group_of(students)
  for it in songs.filter(it => it.parts.has(:voice)) {
    for key in it.keys {
      for chosen in students {
        alone = group.filter(member => member.role != :singer or member.student == chosen)
        works = lineups.find(alone, Song { ..it, keys: [key] }) is not none
        expect singers_for(group, it, Choice { key }).has(chosen) == works
        expect keys_for(group, it, Choice { singer: chosen.id }).has(key) == works
      }
    }
  }
}

fn duet(lead: Int?, second: Int) -> Choice {
  Choice { singer: lead.map(it => StudentId(it)), second_voice: StudentId(second) }
}

test "someone else leads a duet, in a key that both can manage" {
  ballad = Song { ..tune, trumpets_overlap_voice: false }
  expect cast(trio(), ballad, duet(none, 1))?.lineup.singers() == [2, 1].map(id => StudentId(id))
  expect cast(trio(), ballad, duet(2, 3))?.lineup.key == :a
  expect cast(trio(), ballad, duet(1, 3)) is none and cast(trio(), ballad, duet(2, 2)) is none
}

test "each voice narrows the other, and neither is offered for both" {
  ballad = Song { ..tune, trumpets_overlap_voice: false }
  expect second_voices_for(trio(), ballad, sung_by(2)).map(it => Int(it.id)) == [1, 3]
  expect second_voices_for(trio(), ballad, sung_by(1)).map(it => Int(it.id)) == [2]
  expect singers_for(trio(), ballad, duet(none, 2)).map(it => Int(it.id)) == [1, 3]
  expect keys_for(trio(), ballad, duet(2, 1)) == [:g]
}

test "a song that one singer knows, or an instrumental, offers no second voice" {
  ballad = Song { ..tune, trumpets_overlap_voice: false }
  expect second_voices_for(trio().filter(it => Int(it.student.id) == 2), ballad, Choice {})
    .is_empty()
  expect second_voices_for(trio(), Song { ..tune, parts: [:trumpet_1] }, Choice {}).is_empty()
}

test "a second voice neither plays nor doubles a trumpet that overlaps the vocal" {
  expect second_voices_for(trio(), tune, Choice {}).is_empty()
  group = trio() + group_of([student(4, [:singer], knows: [(1, :voice, :g)], sings_in: [:g])])
  (second, trumpeter) = each((1, 2), (2, 1))
  expect cast(group, tune, duet(4, second))?.lineup.seats
    == [seat(:voice, 4), seat(:trumpet_1, trumpeter)]
}

// Only the lead is left as a singer, and the second voice is off a trumpet that overlaps the vocal.
fn model_band(group: [Member], piece: Song, lead: Student?, second: Student?) -> List<Member> {
  group.filter(it => match it.role {
    :singer => it.student != second and (lead is none or it.student == lead)
    :trumpet => it.student != second or not piece.trumpets_overlap_voice
    else => true
  })
}

test "a solo or a duet is cast as the playable list would cast the rest of the group" (seed: u32) {
  (songs, students) = small_world(seed)
  (piece, group) = (songs[0], group_of(students))
  if not piece.parts.has(:voice) { return }
  anyone = students.map(it => some(it)) + [none]
  for lead in anyone {
    for second in anyone {
      keys = piece.keys.filter(key => if second is some(it) {
        it.roles.has(:singer) and it.can_perform(piece.id, :voice, key)
      } else {
        true
      })

      band = model_band(group, piece, lead, second)
      solo = if keys.is_empty() {
        none
      } else {
        copy sets.build(band, [Song { ..piece, keys }], []).numbers.first()?.lineup
      }

      expect cast(group, piece, Choice { singer: lead?.id, second_voice: second?.id })?.lineup
        == solo.map(it => Lineup { ..it, second_voice: second?.id })
    }
  }
}
