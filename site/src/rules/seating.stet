// Deciding who takes which part of one song, given who is able to. A student who doubles on two
// instruments makes this a search, since the first choice for one part can leave another empty.
import ./lists { are_distinct }
import ./music { Part }

pub type StudentId = distinct Int

// A student on a part. An offer is a seat that its student is able to take.
pub data Seat { part: Part, student: StudentId }

// Whether one student can do both parts of a song. `overlaps` says that the trumpets play while
// the singer sings.
pub table can_combine(first: Part, second: Part, overlaps: Bool) -> Bool {
  :voice                   | :trumpet_1 or :trumpet_2 | true => false
  :trumpet_1 or :trumpet_2 | :voice                   | true => false
  :voice                   | _                        | _    => true
  _                        | :voice                   | _    => true
  _                        | _                        | _    => false
}

// Singing rules out nothing but an overlapping trumpet.
claim every part: Part {
  every overlaps: Bool {
    can_combine(:voice, part, overlaps) == not (part.role == :trumpet and overlaps)
      and can_combine(part, :voice, overlaps) == can_combine(:voice, part, overlaps)
  }
}

pub fn Seat.fits_with(self, other: Seat, overlaps: Bool) -> Bool {
  // Two parts of one student's fit only if one is the vocal, and the other isn't a trumpet over it.
  claim result
    == if @student == other.student and @part != other.part {
      (@part == :voice or other.part == :voice)
        and not (overlaps and (@part.role == :trumpet or other.part.role == :trumpet))
    }

  @student != other.student or @part == other.part or can_combine(@part, other.part, overlaps)
}

pub spec fn is_possible(seats: [Seat], offers: [Seat], overlaps: Bool) -> Bool {
  every seat in seats {
    offers.has(seat) and every other in seats { seat.fits_with(other, overlaps) }
  }
}

pub spec fn fills(seats: [Seat], parts: [Part], offers: [Seat], overlaps: Bool) -> Bool {
  is_possible(seats, offers, overlaps) and every part in parts {
    any seat in seats { seat.part == part }
  }
}

// Finds one student for each of the parts, preferring the earlier offers.
pub fn fill(parts: [Part], offers: [Seat], overlaps: Bool) -> List<Seat>? {
  claim if result is some(seats) { fills(seats, parts, offers, overlaps) }
  claim if result is some(seats) { is_permutation(seats.map(seat => seat.part), parts) }
  claim if result is none {
    every seats: List<Seat> { not fills(seats, parts, offers, overlaps) }
  }

  // A part can only be blocked if it has fewer offers than there are parts. So with the scarcest
  // first, the search only backs up among a few students, however large the group is.
  scarcest_first = parts.sorted_by(part => offers.count(offer => offer.part == part))
  fill_rest(scarcest_first, [], offers, overlaps)
}

pub proof fn parts_are_not_doubled(seats: [Seat], parts: [Part], part: Part) {
  require are_distinct(parts) and is_permutation(seats.map(seat => seat.part), parts)
  claim seats.count(seat => seat.part == part) <= 1

  prove parts.count_of(part) <= 1
}

spec fn includes(seats: [Seat], taken: [Seat]) -> Bool {
  every seat in taken { seats.has(seat) }
}

fn fill_rest(open: [Part], taken: [Seat], offers: [Seat], overlaps: Bool) -> List<Seat>? {
  proved require is_possible(taken, offers, overlaps)
  claim if result is some(seats) {
    fills(seats, open, offers, overlaps) and includes(seats, taken)
  }

  claim if result is some(seats) {
    seats.map(seat => seat.part) == taken.map(seat => seat.part) + open
  }

  claim if result is none {
    every seats: List<Seat> {
      not (fills(seats, open, offers, overlaps) and includes(seats, taken))
    }
  }

  part = open.first() else return taken.list()
  for at, offer in offers {
    // No answer gives this part to an offer that has been passed over.
    invariant every seats: List<Seat> {
      if fills(seats, open, offers, overlaps) and includes(seats, taken) {
        every tried in offers[..at] { tried.part != part or not seats.has(tried) }
      }
    }

    if offer.part == part and taken.all(seat => offer.fits_with(seat, overlaps)) {
      if fill_rest(open[1..], taken + [offer], offers, overlaps) is some(seats) { return seats }
    }
  }

  none
}
