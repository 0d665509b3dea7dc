// Who could learn one part to unlock the most music.
import ./invitations { Invitation, InvitationId }
import ./music { Song }
import ./requests { asks_for, is_requested }
import ./school { School }
import ./seating { StudentId }
import ./students { Skill, Student }
import ./unlocking { Assignment, assignments_for, unlocks }

// What one student would unlock by learning one part. The song would join the set of each of the
// `groups`, which adds `seconds` to the weekend and meets `requests` of the hosts' requests.
pub data Lesson {
  student: Student,
  song: Song,
  skill: Skill,
  groups: List<InvitationId>,
  seconds: Int,
  requests: Int,
}

// A student who knows the part in another key only has to move it.
pub fn Lesson.is_change_of_key(self) -> Bool {
  claim result == any key in @song.keys { @student.skills.has(Skill(@song.id, @skill.part, key)) }

  not @student.keys_learned(@song, @skill.part).is_empty()
}

// The assignments that would add a song to one group's set.
data Prospect { invitation: Invitation, assignments: Set<Assignment> }

// The lesson names just the groups that it would help, and its totals count each of them once.
spec fn is_accurate(school: School, lesson: Lesson) -> Bool {
  helped = school.weekend().filter(it => unlocks(school, it, lesson.student.id, lesson.skill))
  school.students.has(lesson.student)
    and school.songs.has(lesson.song)
    and lesson.song.id == lesson.skill.song
    and helped.size > 0
    and lesson.groups == helped.map(it => it.id)
    and lesson.seconds == helped.size * lesson.song.seconds
    and lesson.requests == helped.count(it => asks_for(school.songs, it.booking, lesson.song))
}

// Each part that would unlock something is listed once, and nothing else is.
spec fn are_the_lessons(school: School, lessons: [Lesson]) -> Bool {
  every lesson in lessons { is_accurate(school, lesson) }
    and lessons.all_distinct(it => (it.student.id, it.skill))
    and every invitation in school.invitations {
      every student: StudentId {
        every skill: Skill {
          if unlocks(school, invitation, student, skill) {
            any lesson in lessons { lesson.student.id == student and lesson.skill == skill }
          }
        }
      }
    }
}

pub type Ranking = most_music | most_requests

// More music or more requests come first. A tie goes to the other, and then to a change of key.
spec fn outranks(first: Lesson, second: Lesson, ranking: Ranking) -> Bool {
  if ranking == :most_requests and first.requests != second.requests {
    return first.requests > second.requests
  }

  if first.seconds != second.seconds { return first.seconds > second.seconds }
  if first.requests != second.requests { return first.requests > second.requests }
  first.is_change_of_key() and not second.is_change_of_key()
}

// Every lesson that unlocks something, with those that unlock the most music first.
pub fn ranked(school: School) -> List<Lesson> {
  claim are_the_lessons(school, result)
  claim every later in 0..result.size {
    every earlier in 0..later { not outranks(result[later], result[earlier], :most_music) }
  }

  var lessons = gather(school)
  lessons.sort_by(it => it.rank(:most_music))
  lessons
}

fn Lesson.rank(self, ranking: Ranking) -> (Int, Int, Bool) {
  match ranking {
    :most_music => (-@seconds, -@requests, not @is_change_of_key())
    :most_requests => (-@requests, -@seconds, not @is_change_of_key())
  }
}

// Lessons that unlock the same song for the same groups are alternatives, and share a row. A row is
// ranked by its first lesson.
pub fn rows(lessons: [Lesson], ranking: Ranking) -> List<List<Lesson>> {
  claim every row in result {
    row.size > 0
      and row == lessons.filter(it => it.song.id == row[0].song.id and it.groups == row[0].groups)
  }

  claim every lesson in lessons {
    any row in result { row.has(lesson) }
  }

  claim result.all_distinct(row => (row[0].song.id, row[0].groups))
  claim every later in 0..result.size {
    every earlier in 0..later { not outranks(result[later][0], result[earlier][0], ranking) }
  }

  lessons.group_by(it => (it.song.id, it.groups)).values().sorted_by(row => row[0].rank(ranking))
}

fn gather(school: School) -> List<Lesson> {
  claim are_the_lessons(school, result)

  prospects = prospects_of(school)
  assignments = all_assignments(prospects)
  var lessons = List<Lesson>()
  for done, assignment in assignments {
    invariant lessons.size == done and every at in 0..done {
      is_accurate(school, lessons[at])
        and lessons[at].student.id == assignments[at].student
        and lessons[at].skill == assignments[at].skill
    }

    lessons.push(appraise(school, prospects, assignment))
  }

  prove every invitation in school.invitations {
    any prospect in prospects { prospect.invitation == invitation }
  }

  prove every it in assignments {
    any lesson in lessons { lesson.student.id == it.student and lesson.skill == it.skill }
  }

  prove every invitation in school.invitations {
    every student: StudentId {
      every skill: Skill {
        if unlocks(school, invitation, student, skill) {
          assignments.has(Assignment { student, skill })
        }
      }
    }
  }

  lessons
}

spec fn are_prospects(school: School, prospects: [Prospect]) -> Bool {
  prospects.map(it => it.invitation) == school.weekend() and every prospect in prospects {
    every it: Assignment {
      prospect.assignments.has(it) == unlocks(school, prospect.invitation, it.student, it.skill)
    }
  }
}

fn prospects_of(school: School) -> List<Prospect> {
  claim are_prospects(school, result)

  var prospects = List<Prospect>()
  for invitation in school.weekend() {
    prospects.push(Prospect { invitation, assignments: assignments_for(school, invitation) })
  }

  prospects
}

fn all_assignments(prospects: [Prospect]) -> List<Assignment> {
  claim result.all_distinct(it => it)
  claim every it: Assignment {
    result.has(it) == any prospect in prospects { prospect.assignments.has(it) }
  }

  var all = Set<Assignment>()
  for prospect in prospects {
    for assignment in prospect.assignments { all.add(assignment) }
  }

  all.keys()
}

fn appraise(school: School, prospects: [Prospect], assignment: Assignment) -> Lesson {
  proved require are_prospects(school, prospects)
  proved require any prospect in prospects { prospect.assignments.has(assignment) }
  claim result.student.id == assignment.student and result.skill == assignment.skill
  claim is_accurate(school, result)

  student = school.student(assignment.student) else panic("an assignment is for a student")
  song = school.song(assignment.skill.song) else panic("an assignment is for a song")
  var helped = List<Invitation>()
  spec weekend = school.weekend()
  for done, prospect in prospects {
    invariant helped
      == weekend[..done].filter(it => unlocks(school, it, student.id, assignment.skill))
    invariant if any it in prospects[..done] { it.assignments.has(assignment) } { helped.size > 0 }

    prove prospect.invitation == weekend[done]
    if prospect.assignments.has(assignment) { helped.push(prospect.invitation) }
  }

  groups = helped.map(it => it.id)
  requests = helped.count(it => is_requested(school, it.booking, song))
  seconds = groups.size * song.seconds
  Lesson { student, song, skill: assignment.skill, groups, seconds, requests }
}
