// When a group can play a song. `is_lineup` is the rule, and the rest is proved against it.
import ./music { MusicKey, Part, Song }
import ./seating { Seat, StudentId }
import ./students { Member }

// One thing to be done in a song. Only a duet has a second voice, so that isn't among its parts.
pub type Duty = part(Part) | second_voice

// The part that a student has to know for it.
pub fn Duty.part_to_know(self) -> Part {
  match self {
    :part(part) => part
    :second_voice => :voice
  }
}

pub fn Duty.label(self) -> Text {
  match self {
    :part(part) => part.label
    :second_voice => "Second voice"
  }
}

// Who takes each part of a song, and the key that they all share. In a duet, the vocal's seat is
// the lead's.
pub data Lineup { key: MusicKey, seats: List<Seat>, second_voice: StudentId? = none }

// The lead comes first.
pub fn Lineup.singers(self) -> List<StudentId> {
  claim every student: StudentId {
    result.has(student) == (@seats.has(Seat { part: :voice, student }) or @second_voice == student)
  }

  claim if @second_voice is some(student) { result.last() == student }

  var found = @seats.filter(seat => seat.part == :voice).map(seat => seat.student)
  if @second_voice is some(student) { found.push(student) }
  found
}

pub fn Lineup.covers(self, duty: Duty) -> Bool {
  match duty {
    :part(part) => @seats.any(seat => seat.part == part)
    :second_voice => @second_voice is not none
  }
}

// What the student plays, and then what they sing.
pub fn Lineup.duties_of(self, student: StudentId) -> List<Duty> {
  parts = @seats.filter(seat => seat.student == student).map(seat => seat.part)
  var duties = parts.sorted_by(part => part == :voice).map(part => Duty.part(part))
  if @second_voice == student { duties.push(:second_voice) }
  duties
}

// What the teacher chose for a song. None stands for any singer, any key, and no second voice.
pub data Choice {
  singer: StudentId? = none,
  key: MusicKey? = none,
  second_voice: StudentId? = none,
}

pub fn Choice.gives_one_student_both_voices(self) -> Bool {
  @singer is not none and @singer == @second_voice
}

// The student is placed on the part's instrument, and can perform the part in this key.
pub spec fn can_take(group: [Member], song: Song, key: MusicKey, seat: Seat) -> Bool {
  song.parts.has(seat.part) and any member in group {
    member.student.id == seat.student
      and member.role == seat.part.role
      and member.student.can_perform(song.id, seat.part, key)
  }
}

pub spec fn is_lineup(group: [Member], song: Song, key: MusicKey, seats: [Seat]) -> Bool {
  song.keys.has(key)
    and every part in song.parts {
      any seat in seats { seat.part == part }
    }
    and seats.count(seat => seat.part == :voice) <= 1
    and every seat in seats { can_take(group, song, key, seat) }
    and every a in seats {
      every b in seats { a.fits_with(b, song.trumpets_overlap_voice) }
    }
}

// The second voice doesn't also lead, and can play only what the lead could while singing.
pub fn leaves_free(song: Song, seat: Seat, second_voice: StudentId?) -> Bool {
  claim result
    == if second_voice == seat.student {
      seat.part != :voice and not (seat.part.role == :trumpet and song.trumpets_overlap_voice)
    }

  second_voice != seat.student
    or (seat.part != :voice and seating.can_combine(:voice, seat.part, song.trumpets_overlap_voice))
}

pub spec fn leave_free(song: Song, seats: [Seat], second_voice: StudentId?) -> Bool {
  every seat in seats { leaves_free(song, seat, second_voice) }
}

// The student could sing in this key, if they had nothing to play.
pub fn can_sing(group: [Member], song: Song, key: MusicKey, student: StudentId) -> Bool {
  claim result == can_take(group, song, key, Seat { part: :voice, student })

  song.parts.has(:voice)
    and group.any(
      it => it.student.id == student
        and it.role == :singer
        and it.student.can_perform(song.id, :voice, key)
    )
}

pub spec fn is_playable_in(group: [Member], song: Song, key: MusicKey) -> Bool {
  any seats: List<Seat> { is_lineup(group, song, key, seats) }
}

pub spec fn is_playable(group: [Member], song: Song) -> Bool {
  any key: MusicKey { is_playable_in(group, song, key) }
}

// The group can't play the song in any key that the song lists before this one.
pub spec fn is_first_key(group: [Member], song: Song, key: MusicKey) -> Bool {
  any at in 0..song.keys.size {
    song.keys[at] == key
      and every earlier in 0..at { not is_playable_in(group, song, song.keys[earlier]) }
  }
}

// Every seat that a member could take in this key, in the order of the members.
pub fn offers(group: [Member], song: Song, key: MusicKey) -> List<Seat> {
  claim every seat: Seat { result.has(seat) == can_take(group, song, key, seat) }

  var found = List<Seat>()
  for member in group {
    for part in song.parts {
      if part.role == member.role and member.student.can_perform(song.id, part, key) {
        found.push(Seat { part, student: member.student.id })
      }
    }
  }

  found
}

// Finds a lineup in the first of the song's keys that has one.
pub fn find(group: [Member], song: Song) -> Lineup? {
  claim if result is some(lineup) { is_lineup(group, song, lineup.key, lineup.seats) }
  claim if result is some(lineup) { is_first_key(group, song, lineup.key) }
  claim (result is not none) == is_playable(group, song)
  claim result?.second_voice is none

  for key in song.keys {
    if seating.fill(song.parts, offers(group, song, key), song.trumpets_overlap_voice)
        is some(seats) {
      proof seating.parts_are_not_doubled(seats, song.parts, :voice)
      return Lineup { key, seats }
    }
  }

  none
}

// The seat is an instrument's, and its student could take it as well as what they have.
spec fn is_spare(song: Song, seats: [Seat], second_voice: StudentId?, seat: Seat) -> Bool {
  seat.part != :voice and leaves_free(song, seat, second_voice) and every other in seats {
    other != seat and seat.fits_with(other, song.trumpets_overlap_voice)
  }
}

pub spec fn has_everyone(group: [Member], song: Song, lineup: Lineup) -> Bool {
  every seat: Seat {
    if can_take(group, song, lineup.key, seat) {
      not is_spare(song, lineup.seats, lineup.second_voice, seat)
    }
  }
}

// A mariachi doubles its parts, so whoever is free and knows one in the lineup's key plays along.
pub fn with_everyone(group: [Member], song: Song, lineup: Lineup) -> Lineup {
  proved require is_lineup(group, song, lineup.key, lineup.seats)
  claim result.key == lineup.key and is_lineup(group, song, result.key, result.seats)
  claim has_everyone(group, song, result) and result.second_voice == lineup.second_voice
  claim if leave_free(song, lineup.seats, lineup.second_voice) {
    leave_free(song, result.seats, result.second_voice)
  }

  var seats = lineup.seats
  all = offers(group, song, lineup.key)
  for done, offer in all {
    invariant every it in all[..done] { not is_spare(song, seats, lineup.second_voice, it) }

    is_free = leaves_free(song, offer, lineup.second_voice)
      and seats.all(seat => seat != offer and offer.fits_with(seat, song.trumpets_overlap_voice))
    if offer.part != :voice and is_free { seats.push(offer) }
  }

  Lineup { ..lineup, seats }
}

// These say what must never happen on stage, without the helpers that the rule is written in.
pub proof fn nobody_is_asked_too_much(
  group: [Member],
  song: Song,
  lineup: Lineup,
  a: Seat,
  b: Seat,
) {
  require is_lineup(group, song, lineup.key, lineup.seats)
  require lineup.seats.has(a) and lineup.seats.has(b) and a.student == b.student

  // Nobody plays two instruments, or two parts on one.
  claim if a.part != :voice and b.part != :voice { a.part == b.part }

  // Nobody sings with a trumpet at their lips.
  claim not (a.part == :voice and b.part.role == :trumpet and song.trumpets_overlap_voice)
}

pub proof fn a_song_has_one_singer(group: [Member], song: Song, lineup: Lineup) {
  require is_lineup(group, song, lineup.key, lineup.seats)

  claim lineup.seats.count(seat => seat.part == :voice)
    == if song.parts.has(:voice) { 1 } else { 0 }
}

pub proof fn nobody_is_in_another_key(group: [Member], song: Song, lineup: Lineup, seat: Seat) {
  require is_lineup(group, song, lineup.key, lineup.seats) and lineup.seats.has(seat)

  claim any member in group {
    member.student.id == seat.student and any skill in member.student.skills {
      skill.song == song.id
        and skill.part == seat.part
        and if seat.part == :voice {
          member.student.voice_keys.has(lineup.key)
        } else {
          skill.key == lineup.key
        }
    }
  }
}
