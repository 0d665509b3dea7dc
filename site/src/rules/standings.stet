// How a group stands against what its host asked for.
import ./invitations { Invitation }
import ./lineups { is_playable }
import ./music { Song }
import ./school { School }
import ./sets { SetList }
import ./students { Member, Student }

// One of the group's students is also in `other`, which plays at the same time.
pub data Clash { student: Student, other: Invitation }

pub data Standing {
  invitation: Invitation,
  members: List<Member>,
  set: SetList,
  unmet: List<Song>,
  seconds_short: Int,
  clashes: List<Clash>,
}

pub fn Standing.new(school: School, invitation: Invitation) -> Standing {
  // A host is never told yes for a song that the group can't play, or for more music than it has.
  spec playable = school.songs.filter(song => is_playable(result.members, song))
  spec listed = result.set.numbers.map(it => it.song)
  claim if result.is_ready() {
    every song in school.songs {
      if invitation.booking.requests.has(song.id) { is_playable(result.members, song) }
    }
  }

  claim if result.is_ready() {
    listed.sum(song => song.seconds) >= 60 * invitation.booking.minutes
  }

  // Nor is a group ready while one of its students is due somewhere else.
  claim if result.is_ready() { has_no_clash(school, invitation) }

  // The group is the one that the teacher placed, and its set is all that it can play.
  claim result.members == school.members(invitation.placements)
  claim sets.has_each_once(listed, playable)
  claim if sets.has_distinct_titles(school.songs) { is_permutation(listed, playable) }
  claim every it in result.set.numbers { sets.is_cast_from(result.members, it) }
  claim sets.has_distinct_ids(listed)
  claim result.set.seconds == listed.sum(song => song.seconds)
  claim every song in result.unmet { not is_playable(result.members, song) }

  members = school.members(invitation.placements)
  set = school.set_for(invitation)
  unmet = set.unplayable.filter(song => invitation.booking.requests.has(song.id))
  seconds_short = max(0, 60 * invitation.booking.minutes - set.seconds)
  clashes = find_clashes(school, invitation)
  Standing { invitation, members, set, unmet, seconds_short, clashes }
}

fn find_clashes(school: School, invitation: Invitation) -> List<Clash> {
  claim if result.is_empty() { has_no_clash(school, invitation) }

  var found = List<Clash>()
  for student in school.students {
    if not invitation.has(student.id) { continue }
    found.append(school.clashes(invitation, student.id).map(other => Clash { student, other }))
  }

  found
}

spec fn has_no_clash(school: School, invitation: Invitation) -> Bool {
  every student in school.students {
    if invitation.has(student.id) { school.clashes(invitation, student.id).is_empty() }
  }
}

pub fn Standing.is_ready(self) -> Bool {
  @unmet.is_empty() and @seconds_short == 0 and @clashes.is_empty()
}

pub fn Standing.requests_met(self) -> Int { @invitation.booking.requests.size - @unmet.size }

// Each student once, in the order of the instruments that they're placed on.
pub fn Standing.students(self) -> List<Student> {
  var found = List<Student>()
  for member in @members.sorted_by(member => Int(member.role)) { found.push_unique(member.student) }
  found
}
