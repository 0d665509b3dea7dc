// A host's invitation, and the group that's formed to answer it.
import ./lists { are_distinct }
import ./music { Name, Role, SongId }
import ./programs { Program }
import ./seating { StudentId }
import ./students { Placement }

pub const minutes_a_day = 24 * 60

pub table Day | label: Str {
  friday      | "Friday"
  saturday    | "Saturday"
  sunday      | "Sunday"
}

pub type InvitationId = distinct Int
pub type MinuteOfDay = Int where 0 <= it < minutes_a_day
pub type Minutes = Int where 1 <= it <= minutes_a_day

// What the host asked for. The group is busy for `minutes`, or longer if its program runs over.
pub data Booking {
  host: Name,
  day: Day,
  start: MinuteOfDay,
  minutes: Minutes,
  requests: List<SongId> = [],
} where are_distinct(requests)

// These count minutes from the start of Friday, so that a serenade can run past midnight.
pub fn Booking.begins(self) -> Int {
  claim result
    == @start
      + 60 * match @day {
        :friday => 0
        :saturday => 24
        :sunday => 48
      }

  Int(@day) * minutes_a_day + @start
}

pub fn Booking.ends(self) -> Int {
  claim result - @begins() == @minutes

  @begins() + @minutes
}

pub fn Booking.overlaps(self, other: Booking) -> Bool {
  claim result == any minute in @begins()..@ends() { other.begins() <= minute < other.ends() }

  max(@begins(), other.begins()) < min(@ends(), other.ends())
}

// `order` is the running order as the last move saved it, which may name only some of the songs.
pub data Invitation {
  key id: InvitationId,
  group_name: Name,
  booking: Booking,
  placements: List<Placement> = [],
  order: List<SongId> = [],
  program: Program? = none,
} where are_distinct(placements)

pub fn Invitation.has(self, student: StudentId) -> Bool {
  claim result == any role: Role { @placements.has(Placement { student, role }) }

  @placements.any(placement => placement.student == student)
}

// The invitation as it would be with more students placed.
pub fn Invitation.joined_by(self, added: [Placement]) -> Invitation {
  claim result == Invitation { ..self, placements: result.placements }
  claim every it: Placement {
    result.placements.has(it) == (@placements.has(it) or added.has(it))
  }

  var placements = copy @placements
  for it in added { placements.push_unique(it) }
  Invitation { ..self, placements }
}

test "bookings overlap only if they share a minute" {
  late = Booking { host: "A serenade", day: :friday, start: 23 * 60 + 50, minutes: 20 }
  expect late.overlaps(Booking { ..late, day: :saturday, start: 9 })
  expect not late.overlaps(Booking { ..late, day: :saturday, start: 10 })
  expect not late.overlaps(Booking { ..late, day: :saturday })
  expect late.overlaps(Booking { ..late, start: 23 * 60 + 55, minutes: 1 })
}
