// Who could learn one part to unlock the most music.
import ./invitations { Invitation, InvitationId }
import ./lineups { can_take, is_playable }
import ./music { MusicKey, Part, Song }
import ./school { School }
import ./seating { Seat, StudentId }
import ./sets
import ./students { Member, Skill, Student }

// What one student would unlock by learning one part. The song would join the set of each of the
// `groups`, which adds `seconds` to the weekend and meets `requests` of the hosts' requests.
pub data Lesson {
  student: Student,
  song: Song,
  skill: Skill,
  groups: List<InvitationId>,
  seconds: Int,
  requests: Int,
}

// A student who knows the part in another key only has to move it.
pub fn Lesson.is_change_of_key(self) -> Bool {
  claim result == any key in @song.keys { @student.skills.has(Skill(@song.id, @skill.part, key)) }

  not @student.keys_learned(@song, @skill.part).is_empty()
}

// One student learning one part, before it's known what that's worth.
data Assignment { student: StudentId, skill: Skill }

// The assignments that would add a song to one group's set.
data Prospect { invitation: Invitation, assignments: Set<Assignment> }

// Learning the skill would add a song to this group's set, which has none of that title yet.
spec fn unlocks(school: School, invitation: Invitation, student: StudentId, skill: Skill) -> Bool {
  opaque
  group = school.members(invitation.placements)
  any song in school.songs {
    is_new_to(group, school.songs, song) and completes(group, song, student, skill)
  }
}

spec fn is_new_to(group: [Member], songs: [Song], song: Song) -> Bool {
  every entry in songs {
    entry.title_key() != song.title_key() or not is_playable(group, entry)
  }
}

// With this skill, the student would complete a lineup in one of the song's keys.
spec fn completes(group: [Member], song: Song, student: StudentId, skill: Skill) -> Bool {
  opaque
  any key in song.keys {
    skill == Skill(song.id, skill.part, key) and any member in group {
      member.student.id == student and completes_in(group, song, key, member, skill.part)
    }
  }
}

spec fn completes_in(
  group: [Member],
  song: Song,
  key: MusicKey,
  member: Member,
  part: Part,
) -> Bool {
  opaque
  song.parts.has(part)
    and part.role == member.role
    and member.student.can_reach(part, key)
    and any seats: List<Seat> {
      is_lineup_with(group, song, key, Seat { part, student: member.student.id }, seats)
    }
}

// The lesson names just the groups that it would help, and its totals count each of them once.
spec fn is_accurate(school: School, lesson: Lesson) -> Bool {
  helped = school.weekend().filter(it => unlocks(school, it, lesson.student.id, lesson.skill))
  school.students.has(lesson.student)
    and school.songs.has(lesson.song)
    and lesson.song.id == lesson.skill.song
    and helped.size > 0
    and lesson.groups == helped.map(it => it.id)
    and lesson.seconds == helped.size * lesson.song.seconds
    and lesson.requests == helped.count(it => it.booking.requests.has(lesson.song.id))
}

// Each part that would unlock something is listed once, and nothing else is.
spec fn are_the_lessons(school: School, lessons: [Lesson]) -> Bool {
  every lesson in lessons { is_accurate(school, lesson) }
    and lessons.all_distinct(it => (it.student.id, it.skill))
    and every invitation in school.invitations {
      every student: StudentId {
        every skill: Skill {
          if unlocks(school, invitation, student, skill) {
            any lesson in lessons { lesson.student.id == student and lesson.skill == skill }
          }
        }
      }
    }
}

// More music comes first. A tie goes to more requests, and then to a change of key.
spec fn outranks(first: Lesson, second: Lesson) -> Bool {
  if first.seconds != second.seconds { return first.seconds > second.seconds }
  if first.requests != second.requests { return first.requests > second.requests }
  first.is_change_of_key() and not second.is_change_of_key()
}

// Every lesson that unlocks something, with those that unlock the most music first.
pub fn ranked(school: School) -> List<Lesson> {
  claim are_the_lessons(school, result)
  claim every later in 0..result.size {
    every earlier in 0..later { not outranks(result[later], result[earlier]) }
  }

  var lessons = gather(school)
  lessons.sort_by(it => (-it.seconds, -it.requests, not it.is_change_of_key()))
  lessons
}

fn gather(school: School) -> List<Lesson> {
  claim are_the_lessons(school, result)

  prospects = prospects_of(school)
  assignments = all_assignments(prospects)
  var lessons = List<Lesson>()
  for done, assignment in assignments {
    invariant lessons.size == done and every at in 0..done {
      is_accurate(school, lessons[at])
        and lessons[at].student.id == assignments[at].student
        and lessons[at].skill == assignments[at].skill
    }

    lessons.push(appraise(school, prospects, assignment))
  }

  prove every invitation in school.invitations {
    any prospect in prospects { prospect.invitation == invitation }
  }

  prove every it in assignments {
    any lesson in lessons { lesson.student.id == it.student and lesson.skill == it.skill }
  }

  prove every invitation in school.invitations {
    every student: StudentId {
      every skill: Skill {
        if unlocks(school, invitation, student, skill) {
          assignments.has(Assignment { student, skill })
        }
      }
    }
  }

  lessons
}

spec fn are_prospects(school: School, prospects: [Prospect]) -> Bool {
  prospects.map(it => it.invitation) == school.weekend() and every prospect in prospects {
    every it: Assignment {
      prospect.assignments.has(it) == unlocks(school, prospect.invitation, it.student, it.skill)
    }
  }
}

fn prospects_of(school: School) -> List<Prospect> {
  claim are_prospects(school, result)

  var prospects = List<Prospect>()
  for invitation in school.weekend() {
    prospects.push(Prospect { invitation, assignments: assignments_for(school, invitation) })
  }

  prospects
}

fn all_assignments(prospects: [Prospect]) -> List<Assignment> {
  claim result.all_distinct(it => it)
  claim every it: Assignment {
    result.has(it) == any prospect in prospects { prospect.assignments.has(it) }
  }

  var all = Set<Assignment>()
  for prospect in prospects {
    for assignment in prospect.assignments { all.add(assignment) }
  }

  all.keys()
}

fn appraise(school: School, prospects: [Prospect], assignment: Assignment) -> Lesson {
  proved require are_prospects(school, prospects)
  proved require any prospect in prospects { prospect.assignments.has(assignment) }
  claim result.student.id == assignment.student and result.skill == assignment.skill
  claim is_accurate(school, result)

  student = school.student(assignment.student) else panic("an assignment is for a student")
  song = school.song(assignment.skill.song) else panic("an assignment is for a song")
  var groups = List<InvitationId>(), requests = 0
  spec weekend = school.weekend()
  for done, prospect in prospects {
    invariant groups
      == weekend[..done]
        .filter(it => unlocks(school, it, student.id, assignment.skill))
        .map(it => it.id)
    invariant requests
      == weekend[..done]
        .filter(it => unlocks(school, it, student.id, assignment.skill))
        .count(it => it.booking.requests.has(song.id))
    invariant if any it in prospects[..done] { it.assignments.has(assignment) } { groups.size > 0 }

    prove prospect.invitation == weekend[done]
    if not prospect.assignments.has(assignment) { continue }
    groups.push(prospect.invitation.id)
    if prospect.invitation.booking.requests.has(song.id) { requests += 1 }
  }

  seconds = groups.size * song.seconds
  Lesson { student, song, skill: assignment.skill, groups, seconds, requests }
}

// A vocal can unlock a song in several keys at once, and is still one assignment.
fn assignments_for(school: School, invitation: Invitation) -> Set<Assignment> {
  claim every it: Assignment {
    result.has(it) == unlocks(school, invitation, it.student, it.skill)
  }

  group = school.members(invitation.placements)
  songs = new_songs(group, school.songs)
  var found = List<Assignment>()
  for done, song in songs {
    invariant every it: Assignment {
      found.has(it)
        == any earlier in songs[..done] { completes(group, earlier, it.student, it.skill) }
    }

    found.append(completing(group, song))
  }

  prove every it: Assignment {
    found.has(it) == unlocks(school, invitation, it.student, it.skill)
  }

  Set.of(found)
}

fn new_songs(group: [Member], songs: [Song]) -> List<Song> {
  claim every song: Song {
    result.has(song) == (songs.has(song) and is_new_to(group, songs, song))
  }

  titles = sets.playable(group, songs).map(song => song.title_key())
  songs.filter(song => not titles.has(song.title_key()))
}

fn completing(group: [Member], song: Song) -> List<Assignment> {
  claim every it: Assignment {
    result.has(it) == completes(group, song, it.student, it.skill)
  }

  song.keys.flat_map(key => completing_in(group, song, key))
}

fn completing_in(group: [Member], song: Song, key: MusicKey) -> List<Assignment> {
  claim every it: Assignment {
    result.has(it)
      == (it.skill == Skill(song.id, it.skill.part, key) and any member in group {
        member.student.id == it.student and completes_in(group, song, key, member, it.skill.part)
      })
  }

  offers = lineups.offers(group, song, key)
  var found = List<Assignment>()
  for done, member in group {
    invariant every it: Assignment {
      found.has(it)
        == (it.skill == Skill(song.id, it.skill.part, key) and any earlier in group[..done] {
          earlier.student.id == it.student
            and completes_in(group, song, key, earlier, it.skill.part)
        })
    }

    parts = unlocking(group, song, key, offers, member)
    found.append(parts.map(part => Assignment {
      student: member.student.id,
      skill: Skill(song.id, part, key),
    }))
  }

  found
}

// The seats would be a lineup in this key, if only `learned` could be taken too.
spec fn is_lineup_with(
  group: [Member],
  song: Song,
  key: MusicKey,
  learned: Seat,
  seats: [Seat],
) -> Bool {
  every part in song.parts {
    any seat in seats { seat.part == part }
  }
    and every seat in seats { seat == learned or can_take(group, song, key, seat) }
    and every a in seats {
      every b in seats { a.fits_with(b, song.trumpets_overlap_voice) }
    }
}

// The parts that would give the song a lineup in this key, if the member learned just one of them.
fn unlocking(
  group: [Member],
  song: Song,
  key: MusicKey,
  offers: [Seat],
  member: Member,
) -> List<Part> {
  proved require every seat: Seat { offers.has(seat) == can_take(group, song, key, seat) }
  claim every part: Part {
    result.has(part) == completes_in(group, song, key, member, part)
  }

  song.parts.filter(
    part => part.role == member.role
      and member.student.can_reach(part, key)
      and can_fill_with(group, song, key, offers, Seat { part, student: member.student.id })
  )
}

fn can_fill_with(
  group: [Member],
  song: Song,
  key: MusicKey,
  offers: [Seat],
  learned: Seat,
) -> Bool {
  proved require every seat: Seat { offers.has(seat) == can_take(group, song, key, seat) }
  claim result == any seats: List<Seat> { is_lineup_with(group, song, key, learned, seats) }

  seating.fill(song.parts, offers + [learned], song.trumpets_overlap_voice) is not none
}
