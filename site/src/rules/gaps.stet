// Why a group can't play a song: the nearest that it gets, and what's still missing.
import ./choices { is_lineup_as, is_playable_as, works_in }
import ./lineups { Choice, Duty, Lineup, can_take, is_lineup, is_playable, leave_free, leaves_free }
import ./lists { are_distinct }
import ./music { MusicKey, Part, Song }
import ./seating { Seat, StudentId }
import ./students { Member }

// The reasons that name a student hold their name.
pub type Reason =
  | nobody_placed
  | not_learned
  | other_keys(student: Text, keys: List<MusicKey>)
  | out_of_range(student: Text)
  | busy(student: Text, on: Part)

pub data Gap { duty: Duty, reason: Reason }

// The lineup has no seat for the parts that are in `gaps`.
pub data Attempt { lineup: Lineup, gaps: List<Gap> }

// Those who are seated keep the rules, and each of the song's parts has one of them or is a gap.
spec fn is_partial_lineup(group: [Member], song: Song, tried: Attempt) -> Bool {
  seats = tried.lineup.seats
  every seat in seats { can_take(group, song, tried.lineup.key, seat) }
    and seats.count(seat => seat.part == :voice) <= 1
    and every a in seats {
      every b in seats { a.fits_with(b, song.trumpets_overlap_voice) }
    }
    and every part: Part {
      (any gap in tried.gaps { gap.duty == :part(part) })
        == (song.parts.has(part) and every seat in seats { seat.part != part })
    }
}

// Tries the song in each of its keys, and returns the try that leaves the fewest parts empty. A tie
// goes to a key that a singer can manage, since no lesson would mend the other.
pub fn nearest(group: [Member], song: Song) -> Attempt {
  // The stage and the songbook call a song playable if it has no gaps.
  claim result.gaps.is_empty() == is_playable(group, song)
  claim song.keys.has(result.lineup.key) and is_partial_lineup(group, song, result)

  attempts = song.keys.map(key => attempt(group, song, key, none))
  attempts.min_by(it => (it.gaps.size, is_out_of_reach(group, song, it.lineup.key)))
    else panic("a song has at least one key")
}

// The same with what the teacher chose, so that the gaps say why a song is one to fix.
pub fn nearest_as(group: [Member], song: Song, choice: Choice) -> Attempt {
  require if choice.key is some(key) { song.keys.has(key) }
  claim result.gaps.is_empty() == is_playable_as(group, song, choice)

  (band, second) = (band_for(group, choice), second_voice_in(group, choice))
  keys = song.keys.filter(key => choice.key is none or choice.key == key)
  attempts = keys.map(key => attempt_as(group, song, choice, key))
  attempts.min_by(
    it => (
      it.gaps.size,
      is_out_of_reach(band, song, it.lineup.key),
      is_out_of_reach(second, song, it.lineup.key),
    )
  ) else panic("the song has the chosen key")
}

// The group, with only those singers who may lead.
fn band_for(group: [Member], choice: Choice) -> List<Member> {
  group.filter(
    it => it.role != :singer
      or ((choice.singer is none or choice.singer == it.student.id)
        and choice.second_voice != it.student.id)
  )
}

fn second_voice_in(group: [Member], choice: Choice) -> List<Member> {
  group.filter(it => choice.second_voice == it.student.id)
}

// A second voice who can't sing in this key is a gap, and is free to play.
fn attempt_as(group: [Member], song: Song, choice: Choice, key: MusicKey) -> Attempt {
  proved require song.keys.has(key) and (choice.key is none or choice.key == key)
  claim result.gaps.is_empty() == works_in(group, song, choice, key)

  band = band_for(group, choice)
  if choice.second_voice is some(student) and not lineups.can_sing(group, song, key, student) {
    var solo = attempt(band, song, key, none)
    reason = reason_for(second_voice_in(group, choice), song, solo.lineup, :voice)
    solo.gaps.push(Gap { duty: :second_voice, reason })
    return solo
  }

  // Leaving the other singers out of the band comes to the same as choosing the lead.
  prove every seats: List<Seat> {
    is_lineup_as(group, song, choice, key, seats)
      == (is_lineup(band, song, key, seats) and leave_free(song, seats, choice.second_voice))
  }

  attempt(band, song, key, choice.second_voice)
}

fn is_out_of_reach(group: [Member], song: Song, key: MusicKey) -> Bool {
  song.parts.has(:voice)
    and not group.any(it => it.role == :singer and it.student.voice_keys.has(key))
}

spec fn is_playable_around(
  group: [Member],
  song: Song,
  key: MusicKey,
  second_voice: StudentId?,
) -> Bool {
  any seats: List<Seat> {
    is_lineup(group, song, key, seats) and leave_free(song, seats, second_voice)
  }
}

fn attempt(group: [Member], song: Song, key: MusicKey, second_voice: StudentId?) -> Attempt {
  proved require song.keys.has(key)
  claim result.lineup.key == key and is_partial_lineup(group, song, result)
  claim result.lineup.second_voice == second_voice
    and leave_free(song, result.lineup.seats, second_voice)
  claim result.gaps.is_empty() == is_playable_around(group, song, key, second_voice)

  offers = lineups.offers(group, song, key).filter(seat => leaves_free(song, seat, second_voice))
  var filled = List<Part>(), seats = List<Seat>()

  // Only a trumpet can get in the singer's way. So with the trumpets last, keeping each part that
  // still fits fills as many as can be filled.
  trumpets_last = song.parts.sorted_by(part => part.role == :trumpet)
  for done, part in trumpets_last {
    invariant are_distinct(filled) and every it in filled { trumpets_last[..done].has(it) }
    invariant seating.fills(seats, filled, offers, song.trumpets_overlap_voice)
    invariant is_permutation(seats.map(seat => seat.part), filled)
    invariant if is_playable_around(group, song, key, second_voice) {
      every it in trumpets_last[..done] { filled.has(it) }
    }

    wanted = copy filled + [part]
    prove every whole: List<Seat> {
      if is_lineup(group, song, key, whole) and leave_free(song, whole, second_voice) {
        seating.fills(whole, wanted, offers, song.trumpets_overlap_voice)
      }
    }

    seats = seating.fill(wanted, offers, song.trumpets_overlap_voice) else continue
    filled.push(part)
  }

  proof seating.parts_are_not_doubled(seats, filled, :voice)
  prove every seat in seats { seats.map(it => it.part).has(seat.part) }
  prove every seat in seats { filled.has(seat.part) }
  lineup = Lineup { key, seats, second_voice }
  empty = song.parts.filter(part => not filled.has(part))
  Attempt {
    lineup,
    gaps: empty.map(part => Gap {
      duty: :part(part),
      reason: reason_for(group, song, lineup, part),
    }),
  }
}

fn reason_for(group: [Member], song: Song, lineup: Lineup, part: Part) -> Reason {
  placed = group.filter(member => member.role == part.role).map(member => member.student)
  if placed.is_empty() { return :nobody_placed }

  if placed.first_where(it => it.can_perform(song.id, part, lineup.key)) is some(able) {
    wanted = Seat { part, student: able.id }
    if not leaves_free(song, wanted, lineup.second_voice) { return :busy(able.name, :voice) }
    held = lineup.seats.first_where(seat => not wanted.fits_with(seat, song.trumpets_overlap_voice))
      else panic("a student who was free would have been seated")
    return :busy(able.name, held.part)
  }

  for student in placed {
    keys = student.keys_learned(song, part)
    if keys.is_empty() { continue }
    return if part == :voice {
      :out_of_range(student.name)
    } else {
      :other_keys(student.name, keys)
    }
  }

  :not_learned
}
