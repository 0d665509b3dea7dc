// Whom to place, for Fill the gaps and for a song on stage, from among the students who are free at
// an invitation's time.
import ./choices { is_playable_as }
import ./double_bookings { are_busy_at_once }
import ./invitations { Invitation }
import ./lineups { Choice }
import ./music { Song }
import ./requests
import ./school { School }
import ./sets
import ./students { Member, Placement }

// The student plays that instrument, is free at that time, and isn't on it in this group yet. They
// may mend a song of its program, so the time is the one that it would take with them.
spec fn is_available(school: School, invitation: Invitation, placement: Placement) -> Bool {
  any student in school.students {
    student.id == placement.student and student.roles.has(placement.role)
  }
    and is_free(school, invitation.joined_by([placement]), placement)
    and not invitation.placements.has(placement)
}

// The placements that could be added. Students who are in fewer groups come first.
fn available(school: School, invitation: Invitation) -> List<Placement> {
  claim every placement: Placement {
    result.has(placement) == is_available(school, invitation, placement)
  }

  least_busy =
    school.students.sorted_by(student => school.invitations.count(it => it.has(student.id)))
  all = least_busy.flat_map(student => student.roles.map(role => Placement {
    student: student.id,
    role,
  }))

  prove every it in all {
    any student in school.students { student.id == it.student and student.roles.has(it.role) }
  }

  all.filter(it => can_add(school, invitation, it))
}

fn can_add(school: School, invitation: Invitation, placement: Placement) -> Bool {
  claim result
    == (is_free(school, invitation.joined_by([placement]), placement)
      and not invitation.placements.has(placement))

  double_bookings.clashes(school, invitation.joined_by([placement]), placement.student).is_empty()
    and not invitation.placements.has(placement)
}

pub spec fn is_free(school: School, invitation: Invitation, placement: Placement) -> Bool {
  opaque
  every other in school.invitations {
    other.id == invitation.id
      or not other.has(placement.student)
      or not are_busy_at_once(school, invitation, other)
  }
}

// Each placement that would make the song playable by itself, with the chosen singer and key.
pub fn reinforcements(
  school: School,
  invitation: Invitation,
  song: Song,
  choice: Choice = Choice {},
) -> List<Placement> {
  claim every placement: Placement {
    result.has(placement)
      == (is_available(school, invitation, placement)
        and not is_playable_as(school.members(invitation.placements), song, choice)
        and is_playable_as(group_with(school, invitation, placement), song, choice))
  }

  if choices.find(school.members(invitation.placements), song, choice) is not none { return [] }
  available(school, invitation)
    .filter(it => choices.find(group_with(school, invitation, it), song, choice) is not none)
}

fn group_with(school: School, invitation: Invitation, added: Placement) -> List<Member> {
  claim every member: Member {
    placement = Placement { student: member.student.id, role: member.role }
    result.has(member)
      == (school.students.has(member.student)
        and (placement == added or invitation.placements.has(placement)))
  }

  school.members(copy invitation.placements + [added])
}

// Placements that meet as many requests as can be met, and fill the time as far as it can be
// filled. None of them could be left out, though some other choice may need fewer.
pub fn suggest(school: School, invitation: Invitation) -> List<Placement> {
  claim every placement in result { is_available(school, invitation, placement) }
  claim every placement in result { is_free(school, invitation.joined_by(result), placement) }

  var pool = available(school, invitation)
  loop {
    invariant every placement in pool { is_available(school, invitation, placement) }

    added = needed(school, invitation, pool)

    // Together they may mend a song that makes the program run into one of their other bookings.
    late = last_due_elsewhere(school, invitation.joined_by(added), added) else return added
    pool.retain(it => it != late)
  }
}

fn last_due_elsewhere(
  school: School,
  invitation: Invitation,
  placements: [Placement],
) -> Placement? {
  claim if result is none {
    every it in placements { is_free(school, invitation, it) }
  }

  for it in reverse placements {
    if not double_bookings.clashes(school, invitation, it.student).is_empty() { return it }
  }

  none
}

fn needed(school: School, invitation: Invitation, pool: [Placement]) -> List<Placement> {
  claim every placement in result { pool.has(placement) }

  var placed = invitation.placements + pool
  best = coverage(school, invitation, placed)

  // Everyone who is free is placed, and then whoever isn't needed is let go, the busiest first.
  for placement in reverse pool {
    without = placed.filter(it => it != placement)
    if coverage(school, invitation, without) == best { placed = without }
  }

  pool.filter(placement => placed.has(placement))
}

// How many requests these placements meet, and how many of the seconds that the host wants.
fn coverage(school: School, invitation: Invitation, placements: [Placement]) -> (Int, Int) {
  listed = sets.once_each(sets.playable(school.members(placements), school.songs))
  met = requests.requested(school, invitation.booking)
    .count(song => sets.has_title_of(listed, song))
  seconds = listed.sum(song => Int(song.seconds))
  (met, min(seconds, 60 * invitation.booking.minutes))
}
