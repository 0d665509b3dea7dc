// Playing a song with the singer, the second voice and the key that the teacher chose.
import ./lineups {
  Choice, Lineup, can_take, has_everyone, is_lineup, is_playable, leave_free, leaves_free,
}
import ./music { MusicKey, Song }
import ./seating { Seat, StudentId }
import ./sets { Number }
import ./students { Member, Student }

// The lineup keeps the rules, in the chosen key, and nobody but the chosen singer leads. A second
// voice can sing in that key too, and is free to.
pub spec fn is_lineup_as(
  group: [Member],
  song: Song,
  choice: Choice,
  key: MusicKey,
  seats: [Seat],
) -> Bool {
  is_lineup(group, song, key, seats)
    and (choice.key is none or choice.key == key)
    and every seat in seats {
      if seat.part == :voice { choice.singer is none or choice.singer == seat.student }
    }
    and leave_free(song, seats, choice.second_voice)
    and if choice.second_voice is some(student) {
      can_take(group, song, key, Seat { part: :voice, student })
    }
}

pub spec fn works_in(group: [Member], song: Song, choice: Choice, key: MusicKey) -> Bool {
  any seats: List<Seat> { is_lineup_as(group, song, choice, key, seats) }
}

pub spec fn is_playable_as(group: [Member], song: Song, choice: Choice) -> Bool {
  opaque
  any key: MusicKey { works_in(group, song, choice, key) }
}

// Choosing never makes a song playable, and choosing nothing loses none.
pub proof fn choices_only_narrow(group: [Member], song: Song, choice: Choice) {
  claim if is_playable_as(group, song, choice) { is_playable(group, song) }
  claim is_playable_as(group, song, Choice {}) == is_playable(group, song)
}

// The lineup is as chosen, in the first of the song's keys that works.
spec fn is_settled(group: [Member], song: Song, choice: Choice, lineup: Lineup) -> Bool {
  is_lineup_as(group, song, choice, lineup.key, lineup.seats)
    and lineup.second_voice == choice.second_voice
    and any at in 0..song.keys.size {
      song.keys[at] == lineup.key
        and every earlier in 0..at { not works_in(group, song, choice, song.keys[earlier]) }
    }
}

pub spec fn is_cast_as(group: [Member], choice: Choice, number: Number) -> Bool {
  opaque
  is_settled(group, number.song, choice, number.lineup)
    and has_everyone(group, number.song, number.lineup)
}

// What must never happen to a duet, said without the helpers that choices are written in.
pub proof fn a_duet_can_be_sung(
  group: [Member],
  choice: Choice,
  number: Number,
  second: StudentId,
) {
  require is_cast_as(group, choice, number) and number.lineup.second_voice == second

  spec song = number.song
  spec seats = number.lineup.seats

  // Nobody is given a second voice unasked, or left to sing one alone.
  claim choice.second_voice == second
  claim seats.count(seat => seat.part == :voice) == 1
  claim every seat in seats { seat.part != :voice or seat.student != second }

  // They aren't asked for a song that they don't know, or a key that they can't reach.
  claim any member in group {
    member.student.id == second
      and member.role == :singer
      and member.student.voice_keys.has(number.lineup.key)
      and any skill in member.student.skills { skill.song == song.id and skill.part == :voice }
  }

  // They don't sing with a trumpet at their lips.
  claim every seat in seats {
    not (seat.student == second and seat.part.role == :trumpet and song.trumpets_overlap_voice)
  }
}

// With no second voice, the singer and the key are all that decide whether a song counts.
pub proof fn a_solo_needs_nothing_more(group: [Member], song: Song, choice: Choice) {
  require choice.second_voice is none
  claim every key: MusicKey {
    every seats: List<Seat> {
      is_lineup_as(group, song, choice, key, seats)
        == (is_lineup(group, song, key, seats)
          and (if choice.key is some(chosen) { key == chosen })
          and if choice.singer is some(student) {
            every seat in seats { seat.part != :voice or seat.student == student }
          })
    }
  }
}

// With nothing chosen, this is the number that the playable list has.
pub fn cast(group: [Member], song: Song, choice: Choice) -> Number? {
  claim (result is not none) == is_playable_as(group, song, choice)
  claim if result is some(number) { number.song == song and is_cast_as(group, choice, number) }

  lineup = try find(group, song, choice)
  Number { song, lineup: lineups.with_everyone(group, song, lineup) }
}

pub fn find(group: [Member], song: Song, choice: Choice) -> Lineup? {
  claim (result is not none) == is_playable_as(group, song, choice)
  claim if result is some(lineup) { is_settled(group, song, choice, lineup) }

  for key in song.keys {
    if seats_in(group, song, choice, key) is some(seats) {
      return Lineup { key, seats, second_voice: choice.second_voice }
    }
  }

  none
}

fn seats_in(group: [Member], song: Song, choice: Choice, key: MusicKey) -> List<Seat>? {
  proved require song.keys.has(key)
  claim (result is not none) == works_in(group, song, choice, key)
  claim if result is some(seats) { is_lineup_as(group, song, choice, key, seats) }

  if choice.key is not none and choice.key != key { return none }
  if choice.second_voice is some(second) and not lineups.can_sing(group, song, key, second) {
    return none
  }

  seats =
    try seating.fill(song.parts, offers(group, song, choice, key), song.trumpets_overlap_voice)
  proof seating.parts_are_not_doubled(seats, song.parts, :voice)
  prove is_lineup_as(group, song, choice, key, seats)
  seats
}

// The seats that could be taken in this key, with the chosen singer leading and the second voice
// left free to sing.
pub fn offers(group: [Member], song: Song, choice: Choice, key: MusicKey) -> List<Seat> {
  lineups.offers(group, song, key)
    .filter(seat => seat.part != :voice or choice.singer is none or choice.singer == seat.student)
    .filter(seat => leaves_free(song, seat, choice.second_voice))
}

// The singers that the group could perform the song with, given the other choices.
pub fn singers_for(group: [Member], song: Song, choice: Choice) -> List<Student> {
  claim every id: StudentId {
    (any student in result { student.id == id })
      == (song.parts.has(:voice) and is_playable_as(group, song, Choice { ..choice, singer: id }))
  }

  if not song.parts.has(:voice) { return [] }
  singers(group).filter(it => find(group, song, Choice { ..choice, singer: it.id }) is not none)
}

// The second voices that the group could perform the song with, given the other choices.
pub fn second_voices_for(group: [Member], song: Song, choice: Choice) -> List<Student> {
  claim every id: StudentId {
    (any student in result { student.id == id })
      == is_playable_as(group, song, Choice { ..choice, second_voice: id })
  }

  singers(group)
    .filter(it => find(group, song, Choice { ..choice, second_voice: it.id }) is not none)
}

// The keys that the group could perform the song in, given the other choices.
pub fn keys_for(group: [Member], song: Song, choice: Choice) -> List<MusicKey> {
  claim every key: MusicKey {
    result.has(key) == is_playable_as(group, song, Choice { ..choice, key })
  }

  song.keys.filter(key => find(group, song, Choice { ..choice, key }) is not none)
}

pub fn singers(group: [Member]) -> List<Student> {
  claim every student: Student {
    result.has(student) == group.has(Member { student, role: :singer })
  }

  group.filter(it => it.role == :singer).map(it => it.student)
}
