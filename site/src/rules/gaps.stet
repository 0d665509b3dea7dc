// Why a group can't play a song: the nearest that it gets, and what's still missing.
import ./lineups { Lineup }
import ./music { MusicKey, Part, Song }
import ./seating { Seat }
import ./students { Member }

// The reasons that name a student hold their name.
pub type Reason =
  | nobody_placed
  | not_learned
  | other_keys(student: Text, keys: List<MusicKey>)
  | out_of_range(student: Text)
  | busy(student: Text, on: Part)

pub data Gap { part: Part, reason: Reason }

// The lineup has no seat for the parts that are in `gaps`.
pub data Attempt { lineup: Lineup, gaps: List<Gap> }

// Tries the song in each of its keys, and returns the try that leaves the fewest parts empty. A tie
// goes to a key that a singer can manage, since no lesson would mend the other.
pub fn nearest(group: [Member], song: Song) -> Attempt {
  attempts = song.keys.map(key => attempt(group, song, key))
  attempts.min_by(it => (it.gaps.size, is_out_of_reach(group, song, it.lineup.key)))
    else panic("a song has at least one key")
}

fn is_out_of_reach(group: [Member], song: Song, key: MusicKey) -> Bool {
  song.parts.has(:voice)
    and not group.any(it => it.role == :singer and it.student.voice_keys.has(key))
}

fn attempt(group: [Member], song: Song, key: MusicKey) -> Attempt {
  claim every seat in result.lineup.seats { lineups.can_take(group, song, key, seat) }

  offers = lineups.offers(group, song, key)
  var filled = List<Part>(), seats = List<Seat>()

  // Only a trumpet can get in the singer's way. So with the trumpets last, keeping each part that
  // still fits fills as many as can be filled.
  for part in song.parts.sorted_by(part => part.role == :trumpet) {
    seats = seating.fill(copy filled + [part], offers, song.trumpets_overlap_voice) else continue
    filled.push(part)
  }

  lineup = Lineup { key, seats }
  empty = song.parts.filter(part => not filled.has(part))
  Attempt {
    lineup,
    gaps: empty.map(part => Gap { part, reason: reason_for(group, song, lineup, part) }),
  }
}

fn reason_for(group: [Member], song: Song, lineup: Lineup, part: Part) -> Reason {
  placed = group.filter(member => member.role == part.role).map(member => member.student)
  if placed.is_empty() { return :nobody_placed }

  if placed.first_where(it => it.can_perform(song.id, part, lineup.key)) is some(able) {
    wanted = Seat { part, student: able.id }
    held = lineup.seats.first_where(seat => not wanted.fits_with(seat, song.trumpets_overlap_voice))
      else panic("a student who was free would have been seated")
    return :busy(able.name, held.part)
  }

  for student in placed {
    keys = student.keys_learned(song, part)
    if keys.is_empty() { continue }
    return if part == :voice {
      :out_of_range(student.name)
    } else {
      :other_keys(student.name, keys)
    }
  }

  :not_learned
}
