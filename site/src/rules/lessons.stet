// Who could learn one part to unlock the most music.
import ./invitations { Invitation, InvitationId }
import ./lineups { can_take }
import ./music { MusicKey, Part, Song }
import ./school { School }
import ./seating { Seat, StudentId }
import ./sets
import ./students { Member, Skill, Student }

// What one student would unlock by learning one part. The song would join the set of each of the
// `groups`, which adds `seconds` to the weekend and meets `requests` of the hosts' requests.
pub data Lesson {
  student: Student,
  song: Song,
  skill: Skill,
  groups: List<InvitationId> = [],
  seconds: Int = 0,
  requests: Int = 0,
}

// A student who knows the part in another key only has to move it.
pub fn Lesson.is_change_of_key(self) -> Bool {
  not @student.keys_learned(@song, @skill.part).is_empty()
}

// Every lesson that unlocks something, with those that unlock the most music first.
pub fn ranked(school: School) -> List<Lesson> {
  claim every at in 1..result.size { result[at - 1].seconds >= result[at].seconds }

  var lessons = gather(school)
  lessons.sort_by(it => (-it.seconds, -it.requests, not it.is_change_of_key()))
  lessons
}

fn gather(school: School) -> List<Lesson> {
  var found = Map<(StudentId, Skill), Lesson>()
  for invitation in school.weekend() {
    group = school.members(invitation.placements)
    titles = sets.playable(group, school.songs).map(song => song.title_key())
    for song in school.songs.filter(song => not titles.has(song.title_key())) {
      for lesson in lessons_for(group, song) {
        found.get_or_insert((lesson.student.id, lesson.skill), lesson).add_group(invitation)
      }
    }
  }

  found.values()
}

fn lessons_for(group: [Member], song: Song) -> List<Lesson> {
  var found = List<Lesson>()
  for key in song.keys {
    offers = lineups.offers(group, song, key)
    for member in group {
      for part in unlocking(group, song, key, offers, member) {
        found.push(Lesson { student: member.student, song, skill: Skill(song.id, part, key) })
      }
    }
  }

  found
}

// A vocal can unlock a song in several keys at once, and the song still counts once.
fn Lesson.add_group(edit self, invitation: Invitation) {
  if @groups.has(invitation.id) { return }
  @groups.push(invitation.id)
  @seconds += @song.seconds
  if invitation.booking.requests.has(@song.id) { @requests += 1 }
}

// The seats would be a lineup in this key, if only `learned` could be taken too.
spec fn is_lineup_with(
  group: [Member],
  song: Song,
  key: MusicKey,
  learned: Seat,
  seats: [Seat],
) -> Bool {
  every part in song.parts {
    any seat in seats { seat.part == part }
  }
    and every seat in seats { seat == learned or can_take(group, song, key, seat) }
    and every a in seats {
      every b in seats { a.fits_with(b, song.trumpets_overlap_voice) }
    }
}

// The parts that would give the song a lineup in this key, if the member learned just one of them.
fn unlocking(
  group: [Member],
  song: Song,
  key: MusicKey,
  offers: [Seat],
  member: Member,
) -> List<Part> {
  proved require every seat: Seat { offers.has(seat) == can_take(group, song, key, seat) }
  claim every part: Part {
    result.has(part)
      == (song.parts.has(part)
        and part.role == member.role
        and member.student.can_reach(part, key)
        and any seats: List<Seat> {
          is_lineup_with(group, song, key, Seat { part, student: member.student.id }, seats)
        })
  }

  song.parts.filter(
    part => part.role == member.role
      and member.student.can_reach(part, key)
      and can_fill_with(group, song, key, offers, Seat { part, student: member.student.id })
  )
}

fn can_fill_with(
  group: [Member],
  song: Song,
  key: MusicKey,
  offers: [Seat],
  learned: Seat,
) -> Bool {
  proved require every seat: Seat { offers.has(seat) == can_take(group, song, key, seat) }
  claim result == any seats: List<Seat> { is_lineup_with(group, song, key, learned, seats) }

  seating.fill(song.parts, offers + [learned], song.trumpets_overlap_voice) is not none
}
