// Why a group can't play a song: the nearest that it gets, and what's still missing.
import ./choices { is_playable_as, works_in }
import ./lineups { Choice, Duty, Lineup, can_take, is_playable, leave_free, leaves_free }
import ./lists { are_distinct }
import ./music { MusicKey, Part, Song }
import ./seating { Seat, StudentId }
import ./students { Member }

// The reasons that name a student hold their name.
pub type Reason =
  | nobody_placed
  | not_learned
  | other_keys(student: Text, keys: List<MusicKey>)
  | out_of_range(student: Text)
  | busy(student: Text, on: Part)

// Whom the teacher's choices leave a duty open to, among those who are placed for it.
pub type OpenTo = anyone | all_but(StudentId) | only(StudentId)

// The reason speaks only of the students that the duty is open to.
pub data Gap { duty: Duty, open_to: OpenTo, reason: Reason }

// The lineup has nobody for the duties that are in `gaps`.
pub data Attempt { lineup: Lineup, gaps: List<Gap> }

// Those who are seated keep the rules, and each of the song's parts has one of them or is a gap.
spec fn is_partial_lineup(group: [Member], song: Song, tried: Attempt) -> Bool {
  seats = tried.lineup.seats
  every seat in seats { can_take(group, song, tried.lineup.key, seat) }
    and seats.count(seat => seat.part == :voice) <= 1
    and every a in seats {
      every b in seats { a.fits_with(b, song.trumpets_overlap_voice) }
    }
    and every part: Part {
      (any gap in tried.gaps { gap.duty == :part(part) })
        == (song.parts.has(part) and every seat in seats { seat.part != part })
    }
}

// Tries the song in each key that the choice allows, and returns the try with the fewest gaps. A
// tie goes to a key that a lead can manage, and then the second voice, since no lesson would mend
// that.
pub fn nearest(group: [Member], song: Song, choice: Choice = Choice {}) -> Attempt {
  require if choice.key is some(key) { song.keys.has(key) }

  // The stage and the songbook call a song playable if it has no gaps.
  claim result.gaps.is_empty() == is_playable_as(group, song, choice)
  claim if choice == (Choice {}) { result.gaps.is_empty() == is_playable(group, song) }
  claim song.keys.has(result.lineup.key) and is_partial_lineup(group, song, result)

  proof choices.choices_only_narrow(group, song, choice)
  keys = song.keys.filter(key => choice.key is none or choice.key == key)
  attempts = keys.map(key => attempt(group, song, choice, key))
  prove (any it in attempts { it.gaps.is_empty() }) == is_playable_as(group, song, choice)
  attempts.min_by(
    it => (
      it.gaps.size,
      is_out_of_reach(group, song, choice, :part(:voice), it.lineup.key),
      is_out_of_reach(group, song, choice, :second_voice, it.lineup.key),
    )
  ) else panic("a song has at least one key, and the chosen one")
}

// Everything that has to be done, with the second voice last.
fn duties(song: Song, choice: Choice) -> List<Duty> {
  var all = song.parts.map(part => Duty.part(part))
  if choice.second_voice is not none { all.push(:second_voice) }
  all
}

fn OpenTo.new(choice: Choice, duty: Duty) -> OpenTo {
  match (duty, choice.singer, choice.second_voice) {
    (:second_voice, _, some(second)) => :only(second)
    (:part(:voice), some(lead), _) => :only(lead)
    (:part(:voice), none, some(second)) => :all_but(second)
    else => :anyone
  }
}

fn OpenTo.admits(self, student: StudentId) -> Bool {
  match self {
    :anyone => true
    :all_but(other) => student != other
    :only(chosen) => student == chosen
  }
}

// The song has this voice, and no singer that it's open to can manage the key.
fn is_out_of_reach(
  group: [Member],
  song: Song,
  choice: Choice,
  voice: Duty,
  key: MusicKey,
) -> Bool {
  open_to = OpenTo(choice, voice)
  duties(song, choice).has(voice)
    and not group.any(
      it => it.role == :singer and open_to.admits(it.student.id) and it.student.voice_keys.has(key)
    )
}

fn attempt(group: [Member], song: Song, choice: Choice, key: MusicKey) -> Attempt {
  proved require song.keys.has(key) and (choice.key is none or choice.key == key)
  claim result.lineup.key == key and is_partial_lineup(group, song, result)
  claim every student: StudentId {
    (result.lineup.second_voice == student)
      == (choice.second_voice == student
        and can_take(group, song, key, Seat { part: :voice, student }))
  }

  claim leave_free(song, result.lineup.seats, result.lineup.second_voice)
  claim result.gaps.is_empty() == works_in(group, song, choice, key)

  // A second voice who can't sing in this key is left off that duty, and so is free to play.
  is_duet = choice.second_voice is some(second) and lineups.can_sing(group, song, key, second)
  second_voice = if is_duet { choice.second_voice } else { none }
  offers = choices.offers(group, song, Choice { ..choice, second_voice }, key)
  prove every seats: List<Seat> {
    if choices.is_lineup_as(group, song, choice, key, seats) {
      second_voice == choice.second_voice
        and seating.fills(seats, song.parts, offers, song.trumpets_overlap_voice)
    }
  }

  lineup = Lineup { key, seats: seat_most(song, offers), second_voice }
  empty = duties(song, choice).filter(duty => not lineup.covers(duty))
  gaps = empty.map(duty => {
    open_to = OpenTo(choice, duty)
    Gap { duty, open_to, reason: reason_for(group, song, lineup, duty.part_to_know(), open_to) }
  })

  Attempt { lineup, gaps }
}

// Seats a student on as many of the song's parts as can have one.
fn seat_most(song: Song, offers: [Seat]) -> List<Seat> {
  spec overlaps = song.trumpets_overlap_voice
  spec can_fill_all = any whole: List<Seat> { seating.fills(whole, song.parts, offers, overlaps) }
  claim seating.is_possible(result, offers, overlaps)
  claim result.count(seat => seat.part == :voice) <= 1
  claim if can_fill_all { seating.fills(result, song.parts, offers, overlaps) }

  var filled = List<Part>(), seats = List<Seat>()

  // Only a trumpet can get in the singer's way. So with the trumpets last, keeping each part that
  // still fits fills as many as can be filled.
  trumpets_last = song.parts.sorted_by(part => part.role == :trumpet)
  for done, part in trumpets_last {
    invariant are_distinct(filled) and every it in filled { trumpets_last[..done].has(it) }

    // A part is only given up if there's no way to fill them all.
    invariant if can_fill_all {
      every it in trumpets_last[..done] { filled.has(it) }
    }

    wanted = copy filled + [part]
    seats = seating.fill(wanted, offers, song.trumpets_overlap_voice) else continue
    filled.push(part)
  }

  proof seating.parts_are_not_doubled(seats, filled, :voice)
  seats
}

fn reason_for(group: [Member], song: Song, lineup: Lineup, part: Part, open_to: OpenTo) -> Reason {
  placed =
    group.filter(it => it.role == part.role and open_to.admits(it.student.id)).map(it => it.student)
  if placed.is_empty() { return :nobody_placed }

  if placed.first_where(it => it.can_perform(song.id, part, lineup.key)) is some(able) {
    wanted = Seat { part, student: able.id }
    if not leaves_free(song, wanted, lineup.second_voice) { return :busy(able.name, :voice) }
    held = lineup.seats.first_where(seat => not wanted.fits_with(seat, song.trumpets_overlap_voice))
      else panic("a student who was free would have been seated")
    return :busy(able.name, held.part)
  }

  for student in placed {
    keys = student.keys_learned(song, part)
    if keys.is_empty() { continue }
    return if part == :voice {
      :out_of_range(student.name)
    } else {
      :other_keys(student.name, keys)
    }
  }

  :not_learned
}
