// All that the teacher has entered, and the only ways to change it. A change that names something
// that has gone, as when another tab removed it, does nothing.
import json { Json }
import ./invitations { Booking, Invitation, InvitationId }
import ./lists { include }
import ./music { Name, Song, SongId }
import ./programs { Program }
import ./seating { StudentId }
import ./sets
import ./students { Member, Placement, Skill, Student }

// No field has a default, so that a file of some other JSON isn't read as an empty school.
pub type School {
  pub readonly students: List<Student>,
  pub readonly songs: List<Song>,
  pub readonly invitations: List<Invitation>,
  next_id: Int,
}
  // No two records share an id. A request is for a song in the book, and a placement is of a
  // student who plays that instrument. Titles are left to `save_song`, since a claim here would
  // make a school that was saved with two of one title unreadable.
  // allow(slow-guard): A school has dozens of students and songs, and is only tested as it's read.
  claim sets.has_distinct_ids(@songs)
    and every i in 0..@students.size {
      every j in 0..i { @students[i].id != @students[j].id }
    }
    and every i in 0..@invitations.size {
      every j in 0..i { @invitations[i].id != @invitations[j].id }
    }
    and every invitation in @invitations {
      every id in invitation.booking.requests {
        any song in @songs { song.id == id }
      }
    }
    and every invitation in @invitations {
      every placed in invitation.placements {
        any student in @students {
          student.id == placed.student and student.roles.has(placed.role)
        }
      }
    }
  // A program names only songs, keys and students that the school has.
  claim every invitation in @invitations {
    if invitation.program is some(program) { program.is_within(@songs, @students) }
  }
  claim @next_id > unsaved_id
  claim every song in @songs { unsaved_id < Int(song.id) < @next_id }
  claim every student in @students { unsaved_id < Int(student.id) < @next_id }
  claim every invitation in @invitations { unsaved_id < Int(invitation.id) < @next_id }

pub School is Json

pub fn School.new() -> School {
  School { students: [], songs: [], invitations: [], next_id: 1 }
}

// No school could use up half of the ids, so a file that has is damaged.
pub fn School.from_file(text: Str) -> School? {
  opened = try json.try_decode<School>(text)
  if opened.next_id <= Int.max_value() / 2 { opened } else { none }
}

pub fn School.student(self, id: StudentId) -> read Student? {
  @students.first_where(it => it.id == id)
}

pub fn School.song(self, id: SongId) -> read Song? { @songs.first_where(it => it.id == id) }

pub fn School.songs_with(self, ids: [SongId]) -> List<Song> {
  claim every song: Song { result.has(song) == (@songs.has(song) and ids.has(song.id)) }

  @songs.filter(it => ids.has(it.id))
}

// Another entry in the songbook that has this song's title.
pub fn School.namesake(self, song: Song) -> read Song? {
  title = song.title_key()
  @songs.first_where(it => it.id != song.id and it.title_key() == title)
}

// One entry for each title that the songbook has more than once.
pub fn School.repeated_songs(self) -> List<Song> {
  kept = sets.once_each(@songs)
  sets.once_each(@songs.filter(song => not kept.has(song)))
}

pub fn School.invitation(self, id: InvitationId) -> read Invitation? {
  @invitations.first_where(it => it.id == id)
}

// The invitations in the order that they happen.
pub fn School.weekend(self) -> List<Invitation> {
  claim is_permutation(result, @invitations)
  claim every at in 1..result.size {
    result[at - 1].booking.begins() <= result[at].booking.begins()
  }

  @invitations.sorted_by(it => it.booking.begins())
}

pub fn School.members(self, placements: [Placement]) -> List<Member> {
  claim every member in result {
    @students.has(member.student)
      and placements.has(Placement { student: member.student.id, role: member.role })
  }

  claim every placement in placements {
    every student in @students {
      if student.id == placement.student { result.has(Member { student, role: placement.role }) }
    }
  }

  placements.filter_map(it => Member { student: try @student(it.student), role: it.role })
}

// Each `save` replaces the record that has the same id. If there's none, it adds one with a new id.
// A record that has never been saved can have this one.
pub const unsaved_id = 0

// Returns none if another song has the title.
pub fn School.save_song(edit self, song: Song) -> ignorable SongId? {
  claim (result is none) == any other in old @songs {
    other.id != song.id and other.title_key() == song.title_key()
  }

  claim if result is none { identical(self, old self) }
  claim if result is some(id) { @songs.has(Song { ..song, id }) }
  claim if result is some(id) {
    @songs.filter(it => it.id != id) == (old @songs).filter(it => it.id != song.id)
  }

  // Nobody knows a song that's just been added, whatever they were saved with. Nothing else is
  // lost.
  spec is_added = result is some(id) and not (old @songs).any(it => it.id == id)
  claim @students.size == old @students.size and every at, was in old @students {
    @students[at]
      == Student { ..was, skills: was.skills.filter(it => not (is_added and it.song == result)) }
  }

  // Programs lose only the choices that the song no longer offers.
  claim if result is not none {
    @invitations.size == old @invitations.size and every at, was in old @invitations {
      @invitations[at] == Invitation { ..was, program: was.program.map(it => it.fitted_to(song)) }
    }
  }

  claim if sets.has_distinct_titles(old @songs) { sets.has_distinct_titles(@songs) }

  if @namesake(song) is not none { return none }
  if @songs.find_where(it => it.id == song.id) is some(at) {
    @songs[at] = song
    for edit invitation in @invitations {
      invitation.program = invitation.program.map(it => it.fitted_to(song))
    }

    return song.id
  }

  id = SongId(@next_id)
  @next_id += 1
  @songs.push(Song { ..song, id })
  for edit student in @students { student.skills.retain(skill => skill.song != id) }
  id
}

// A student who gives up an instrument is taken off it in every group.
pub fn School.save_student(edit self, student: Student) -> ignorable StudentId {
  claim @students.has(Student { ..student, id: result }) and @songs == old @songs
  claim every other in old @students { other.id == student.id or @students.has(other) }
  claim @invitations.size == old @invitations.size and every at, was in old @invitations {
    placements = was.placements.filter(it => it.student != student.id or student.roles.has(it.role))
    @invitations[at] == Invitation { ..was, placements }
  }

  if @students.find_where(it => it.id == student.id) is some(at) {
    @students[at] = student
    for edit invitation in @invitations {
      // allow(slow-guard): A group has few placements.
      invitation.placements.retain(it => it.student != student.id or student.roles.has(it.role))
    }

    return student.id
  }

  id = StudentId(@next_id)
  @next_id += 1
  @students.push(Student { ..student, id })
  id
}

pub fn School.save_invitation(
  edit self,
  id: InvitationId,
  group_name: Name,
  take booking: Booking,
) -> ignorable InvitationId {
  spec requests = (old booking).requests.filter(asked => (old @songs).any(song => song.id == asked))
  claim any now in @invitations {
    now.id == result
      and now.group_name == group_name
      and now.booking == Booking { ..old booking, requests }
  }

  claim if (old @invitations).any(it => it.id == id) { result == id }
  claim @students == old @students and @songs == old @songs
  claim every other in old @invitations {
    any now in @invitations {
      now == other
        or (other.id == id
          and now.id == id
          and now.placements == other.placements
          and now.order == other.order
          and now.program == other.program)
    }
  }

  // allow(slow-guard): A host has few requests.
  booking.requests.retain(song => @song(song) is not none)
  if edit @invitations.first_where(it => it.id == id) is some(invitation) {
    invitation.group_name = group_name
    invitation.booking = booking
    return id
  }

  new_id = InvitationId(@next_id)
  @next_id += 1
  @invitations.push(Invitation { id: new_id, group_name, booking })
  new_id
}

pub fn School.remove_song(edit self, id: SongId) {
  claim @songs == (old @songs).filter(it => it.id != id)
  claim @students.size == old @students.size and every at, was in old @students {
    @students[at] == Student { ..was, skills: was.skills.filter(skill => skill.song != id) }
  }

  claim @invitations.size == old @invitations.size and every at, was in old @invitations {
    booking = Booking { ..was.booking, requests: was.booking.requests.filter(song => song != id) }
    order = was.order.filter(song => song != id)
    program = was.program.map(it => it.without_song(id))
    @invitations[at] == Invitation { ..was, booking, order, program }
  }

  @songs.retain(it => it.id != id)
  for edit student in @students { student.skills.retain(skill => skill.song != id) }
  for edit invitation in @invitations {
    invitation.booking.requests.retain(song => song != id)
    invitation.order.retain(song => song != id)
    invitation.program = invitation.program.map(it => it.without_song(id))
  }
}

pub fn School.remove_student(edit self, id: StudentId) {
  claim @students == (old @students).filter(it => it.id != id) and @songs == old @songs
  claim @invitations.size == old @invitations.size and every at, was in old @invitations {
    placements = was.placements.filter(it => it.student != id)
    program = was.program.map(it => it.without_singer(id))
    @invitations[at] == Invitation { ..was, placements, program }
  }

  @students.retain(it => it.id != id)
  for edit invitation in @invitations {
    invitation.placements.retain(it => it.student != id)
    invitation.program = invitation.program.map(it => it.without_singer(id))
  }
}

pub fn School.remove_invitation(edit self, id: InvitationId) {
  claim @invitations == (old @invitations).filter(it => it.id != id)
  claim @students == old @students and @songs == old @songs

  @invitations.retain(it => it.id != id)
}

// All that differs is whether this student knows this skill.
pub spec fn is_taught(
  before: School,
  after: School,
  id: StudentId,
  skill: Skill,
  is_known: Bool,
) -> Bool {
  after.songs == before.songs
    and after.invitations == before.invitations
    and after.students.size == before.students.size
    and every at, was in before.students {
      now = after.students[at]
      now == Student { ..was, skills: now.skills } and every other: Skill {
        now.skills.has(other)
          == if was.id == id and other == skill { is_known } else { was.skills.has(other) }
      }
    }
}

pub fn School.teach(edit self, id: StudentId, skill: Skill, is_known: Bool = true) {
  claim is_taught(old self, self, id, skill, is_known)

  edit student = @students.first_where(it => it.id == id) else return
  include(edit student.skills, skill, is_known)
}

pub fn School.place(edit self, id: InvitationId, placement: Placement, is_placed: Bool = true) {
  spec can_play_it = any it in old @students {
    it.id == placement.student and it.roles.has(placement.role)
  }

  claim @students == old @students and @songs == old @songs
  claim @invitations.size == old @invitations.size and every at, was in old @invitations {
    now = @invitations[at]
    now == Invitation { ..was, placements: now.placements } and every other: Placement {
      now.placements.has(other)
        == if was.id == id and other == placement {
          is_placed and can_play_it
        } else {
          was.placements.has(other)
        }
    }
  }

  plays_it = @students.any(it => it.id == placement.student and it.roles.has(placement.role))
  edit invitation = @invitations.first_where(it => it.id == id) else return

  // allow(slow-guard): A group has few placements.
  include(edit invitation.placements, placement, is_placed and plays_it)
}

pub fn School.set_order(edit self, id: InvitationId, order: List<SongId>) {
  claim @students == old @students and @songs == old @songs
  claim @invitations.size == old @invitations.size and every at, was in old @invitations {
    @invitations[at] == if was.id == id { Invitation { ..was, order } } else { was }
  }

  edit invitation = @invitations.first_where(it => it.id == id) else return
  invitation.order = order
}

pub fn School.set_program(edit self, id: InvitationId, program: Program?) {
  spec is_sound = if program is some(it) { it.is_within(old @songs, old @students) }
  claim @students == old @students and @songs == old @songs
  claim @invitations.size == old @invitations.size and every at, was in old @invitations {
    @invitations[at] == if was.id == id and is_sound { Invitation { ..was, program } } else { was }
  }

  if program is some(it) and not it.is_within(@songs, @students) { return }
  edit invitation = @invitations.first_where(it => it.id == id) else return
  invitation.program = program
}
