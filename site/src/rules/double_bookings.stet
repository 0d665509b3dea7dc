// When a group is busy, and so whether a student is due in two groups at once.
import ./concerts
import ./invitations { Invitation }
import ./performances { concert_for }
import ./school { School }
import ./seating { StudentId }

// The second, counted from the start of Friday, when the booking or its program ends, whichever is
// later.
pub spec fn busy_until(school: School, invitation: Invitation) -> Int {
  opaque

  claim result >= 60 * invitation.booking.ends()

  program = invitation.program else return 60 * invitation.booking.ends()
  group = school.members(invitation.placements)
  songs = concerts.counted(group, concerts.look_up(program, school.songs))
  max(
    60 * invitation.booking.ends(),
    60 * invitation.booking.begins() + concerts.length_of(songs, program.pause),
  )
}

pub spec fn are_busy_at_once(school: School, first: Invitation, second: Invitation) -> Bool {
  60 * first.booking.begins() < busy_until(school, second)
    and 60 * second.booking.begins() < busy_until(school, first)
}

fn overlap(school: School, first: Invitation, second: Invitation) -> Bool {
  claim result == are_busy_at_once(school, first, second)

  first.booking.overlaps(second.booking)
    or runs_into(school, first, second)
    or runs_into(school, second, first)
}

// The first one's program is under way when the second is due to begin.
fn runs_into(school: School, first: Invitation, second: Invitation) -> Bool {
  spec second_begins = 60 * second.booking.begins()
  claim if result {
    60 * first.booking.begins() <= second_begins < busy_until(school, first)
  }

  claim if 60 * first.booking.ends() <= second_begins < busy_until(school, first) { result }

  program = first.program else return false
  proof concerts.none_lasts_longer(
    school.members(first.placements),
    concerts.look_up(program, school.songs),
    program.pause,
  )
  room = 60 * (second.booking.begins() - first.booking.begins())
  0 <= room < concerts.longest(program, school.songs)
    and room < concert_for(school, first.placements, program).seconds
}

// The other invitations that need this student at the same time.
pub fn clashes(school: School, invitation: Invitation, student: StudentId) -> List<Invitation> {
  claim every other: Invitation {
    result.has(other)
      == (school.invitations.has(other)
        and other.id != invitation.id
        and other.has(student)
        and are_busy_at_once(school, invitation, other))
  }

  claim result.all_distinct(other => other.id)

  school.invitations.filter(
    other => other.id != invitation.id and other.has(student) and overlap(school, invitation, other)
  )
}
