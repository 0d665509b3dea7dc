import ./fixtures { group_of, seat, small_world, song, student }
import ./music { Part }
import ./students { Student }

test "a song is played in the key that everyone shares" {
  tune = song(1, [:voice, :guitar], keys: [:d, :g, :a])
  guitarist = student(1, [:guitar], knows: [(1, :guitar, :d), (1, :guitar, :a)])
  singer = student(2, [:singer], knows: [(1, :voice, :g)], sings_in: [:g, :a])
  expect find(group_of([guitarist, singer]), tune)
    == Lineup { key: :a, seats: [seat(:voice, 2), seat(:guitar, 1)] }
}

test "of two shared keys, the one that the song lists first is played" {
  keys: List<MusicKey> = each([MusicKey.d, :g, :a], [MusicKey.d, :a, :g])
  guitarist = student(1, [:guitar], knows: [(1, :guitar, :g), (1, :guitar, :a)])
  expect find(group_of([guitarist]), song(1, [:guitar], keys: keys))?.key == keys[1]
}

test "knowing every part isn't enough if the keys differ" {
  tune = song(1, [:violin_1, :guitar], keys: [:g, :a])
  violinist = student(1, [:violin], knows: [(1, :violin_1, :g)])
  guitarist = student(2, [:guitar], knows: [(1, :guitar, :a)])
  expect find(group_of([violinist, guitarist]), tune) is none
}

test "a singer needs both the vocal and the key" {
  tune = song(1, [:voice])
  expect find(group_of([student(1, [:singer], sings_in: [:g])]), tune) is none
  expect find(group_of([student(1, [:singer], knows: [(1, :voice, :g)], sings_in: [:a])]), tune)
    is none
}

test "a student only counts on the instrument that they're placed on" {
  doubler = student(1, [:guitar, :vihuela], knows: [(1, :vihuela, :g)])
  expect find([Member { student: doubler, role: :guitar }], song(1, [:vihuela])) is none
  expect find([Member { student: doubler, role: :vihuela }], song(1, [:vihuela])) is not none
}

// This is written from the brief alone. It tries every way to hand out the parts.
fn model_can_play(students: [Student], tune: Song) -> Bool {
  for key in tune.keys {
    for way in 0..students.size.pow(tune.parts.size) {
      chosen = List.filled_by(
        tune.parts.size,
        at => (tune.parts[at], students[way / students.size.pow(at) % students.size]),
      )
      if chosen.all(((part, who)) => model_knows(who, tune, part, key))
          and students.all(
            who => model_can_do(chosen.filter(it => it.1.id == who.id).map(it => it.0), tune)
          ) {
        return true
      }
    }
  }

  false
}

fn model_knows(who: Student, tune: Song, part: Part, key: MusicKey) -> Bool {
  learned = who.skills.filter(skill => skill.song == tune.id and skill.part == part)
  if not who.roles.has(part.role) { return false }
  if part == :voice { return not learned.is_empty() and who.voice_keys.has(key) }
  learned.any(skill => skill.key == key)
}

fn model_can_do(parts: [Part], tune: Song) -> Bool {
  blows = parts.has(:trumpet_1) or parts.has(:trumpet_2)
  parts.count(part => part != :voice) <= 1
    and not (parts.has(:voice) and blows and tune.trumpets_overlap_voice)
}

test "the search agrees with trying every lineup" (seed: u32) {
  (songs, students) = small_world(seed)
  tune = songs[0]
  expect (find(group_of(students), tune) is not none) == model_can_play(students, tune)
}
