// Why a group can't play a song: the nearest that it gets, and what's still missing.
import ./choices { is_playable_as }
import ./lineups { Choice, Lineup, can_take, is_lineup, is_playable, is_playable_in }
import ./lists { are_distinct }
import ./music { MusicKey, Part, Song }
import ./seating { Seat }
import ./students { Member }

// The reasons that name a student hold their name.
pub type Reason =
  | nobody_placed
  | not_learned
  | other_keys(student: Text, keys: List<MusicKey>)
  | out_of_range(student: Text)
  | busy(student: Text, on: Part)

pub data Gap { part: Part, reason: Reason }

// The lineup has no seat for the parts that are in `gaps`.
pub data Attempt { lineup: Lineup, gaps: List<Gap> }

// Those who are seated keep the rules, and each of the song's parts has one of them or is a gap.
spec fn is_partial_lineup(group: [Member], song: Song, tried: Attempt) -> Bool {
  seats = tried.lineup.seats
  every seat in seats { can_take(group, song, tried.lineup.key, seat) }
    and seats.count(seat => seat.part == :voice) <= 1
    and every a in seats {
      every b in seats { a.fits_with(b, song.trumpets_overlap_voice) }
    }
    and every part: Part {
      (any gap in tried.gaps { gap.part == part })
        == (song.parts.has(part) and every seat in seats { seat.part != part })
    }
}

// Tries the song in each of its keys, and returns the try that leaves the fewest parts empty. A tie
// goes to a key that a singer can manage, since no lesson would mend the other.
pub fn nearest(group: [Member], song: Song) -> Attempt {
  // The stage and the songbook call a song playable if it has no gaps.
  claim result.gaps.is_empty() == is_playable(group, song)
  claim song.keys.has(result.lineup.key) and is_partial_lineup(group, song, result)

  attempts = song.keys.map(key => attempt(group, song, key))
  attempts.min_by(it => (it.gaps.size, is_out_of_reach(group, song, it.lineup.key)))
    else panic("a song has at least one key")
}

// The same with a chosen singer or key, so that the gaps say why a song is one to fix.
pub fn nearest_as(group: [Member], song: Song, choice: Choice) -> Attempt {
  require if choice.key is some(key) { song.keys.has(key) }
  claim result.gaps.is_empty() == is_playable_as(group, song, choice)

  allowed = group.filter(
    it => it.role != :singer or choice.singer is none or choice.singer == it.student.id
  )
  if choice.key is some(key) { attempt(allowed, song, key) } else { nearest(allowed, song) }
}

fn is_out_of_reach(group: [Member], song: Song, key: MusicKey) -> Bool {
  song.parts.has(:voice)
    and not group.any(it => it.role == :singer and it.student.voice_keys.has(key))
}

fn attempt(group: [Member], song: Song, key: MusicKey) -> Attempt {
  proved require song.keys.has(key)
  claim result.lineup.key == key and is_partial_lineup(group, song, result)
  claim result.gaps.is_empty() == is_playable_in(group, song, key)

  offers = lineups.offers(group, song, key)
  var filled = List<Part>(), seats = List<Seat>()

  // Only a trumpet can get in the singer's way. So with the trumpets last, keeping each part that
  // still fits fills as many as can be filled.
  trumpets_last = song.parts.sorted_by(part => part.role == :trumpet)
  for done, part in trumpets_last {
    invariant are_distinct(filled) and every it in filled { trumpets_last[..done].has(it) }
    invariant seating.fills(seats, filled, offers, song.trumpets_overlap_voice)
    invariant is_permutation(seats.map(seat => seat.part), filled)
    invariant if is_playable_in(group, song, key) {
      every it in trumpets_last[..done] { filled.has(it) }
    }

    wanted = copy filled + [part]
    prove every whole: List<Seat> {
      if is_lineup(group, song, key, whole) {
        seating.fills(whole, wanted, offers, song.trumpets_overlap_voice)
      }
    }

    seats = seating.fill(wanted, offers, song.trumpets_overlap_voice) else continue
    filled.push(part)
  }

  proof seating.parts_are_not_doubled(seats, filled, :voice)
  prove every seat in seats { seats.map(it => it.part).has(seat.part) }
  prove every seat in seats { filled.has(seat.part) }
  lineup = Lineup { key, seats }
  empty = song.parts.filter(part => not filled.has(part))
  Attempt {
    lineup,
    gaps: empty.map(part => Gap { part, reason: reason_for(group, song, lineup, part) }),
  }
}

fn reason_for(group: [Member], song: Song, lineup: Lineup, part: Part) -> Reason {
  placed = group.filter(member => member.role == part.role).map(member => member.student)
  if placed.is_empty() { return :nobody_placed }

  if placed.first_where(it => it.can_perform(song.id, part, lineup.key)) is some(able) {
    wanted = Seat { part, student: able.id }
    held = lineup.seats.first_where(seat => not wanted.fits_with(seat, song.trumpets_overlap_voice))
      else panic("a student who was free would have been seated")
    return :busy(able.name, held.part)
  }

  for student in placed {
    keys = student.keys_learned(song, part)
    if keys.is_empty() { continue }
    return if part == :voice {
      :out_of_range(student.name)
    } else {
      :other_keys(student.name, keys)
    }
  }

  :not_learned
}
