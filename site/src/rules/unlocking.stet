// Which single parts, if a student learned them, would add a song to one group's set.
import ./invitations { Invitation }
import ./lineups { can_take, is_lineup, is_playable, is_playable_in }
import ./music { MusicKey, Part, Song }
import ./school { School, is_taught }
import ./seating { Seat, StudentId }
import ./sets
import ./students { Member, Placement, Skill }

// One student learning one part, before it's known what that's worth.
pub data Assignment { student: StudentId, skill: Skill }

// Learning the skill would add a song to this group's set, which has none of that title yet.
pub spec fn unlocks(
  school: School,
  invitation: Invitation,
  student: StudentId,
  skill: Skill,
) -> Bool {
  opaque
  group = school.members(invitation.placements)
  any song in school.songs {
    is_new_to(group, school.songs, song) and completes(group, song, student, skill)
  }
}

spec fn is_new_to(group: [Member], songs: [Song], song: Song) -> Bool {
  every entry in songs {
    entry.title_key() != song.title_key() or not is_playable(group, entry)
  }
}

// With this skill, the student would complete a lineup in one of the song's keys.
spec fn completes(group: [Member], song: Song, student: StudentId, skill: Skill) -> Bool {
  opaque
  any key: MusicKey { completes_in(group, song, key, student, skill) }
}

spec fn completes_in(
  group: [Member],
  song: Song,
  key: MusicKey,
  student: StudentId,
  skill: Skill,
) -> Bool {
  song.keys.has(key) and skill == Skill(song.id, skill.part, key) and any member in group {
    member.student.id == student and is_last_part(group, song, key, member, skill.part)
  }
}

// The member could learn this part, and it's all that a lineup in this key lacks.
spec fn is_last_part(
  group: [Member],
  song: Song,
  key: MusicKey,
  member: Member,
  part: Part,
) -> Bool {
  opaque
  song.parts.has(part)
    and part.role == member.role
    and member.student.can_reach(part, key)
    and any seats: List<Seat> {
      is_lineup_with(group, song, key, Seat { part, student: member.student.id }, seats)
    }
}

// The seats would be a lineup in this key, if only `learned` could be taken too.
spec fn is_lineup_with(
  group: [Member],
  song: Song,
  key: MusicKey,
  learned: Seat,
  seats: [Seat],
) -> Bool {
  every part in song.parts {
    any seat in seats { seat.part == part }
  }
    and seats.count(seat => seat.part == :voice) <= 1
    and every seat in seats { seat == learned or can_take(group, song, key, seat) }
    and every a in seats {
      every b in seats { a.fits_with(b, song.trumpets_overlap_voice) }
    }
}

// A vocal can unlock a song in several keys at once, and is still one assignment.
pub fn assignments_for(school: School, invitation: Invitation) -> Set<Assignment> {
  claim every it: Assignment {
    result.has(it) == unlocks(school, invitation, it.student, it.skill)
  }

  group = school.members(invitation.placements)
  songs = new_songs(group, school.songs)
  var found = List<Assignment>()
  for done, song in songs {
    invariant every it: Assignment {
      found.has(it)
        == any earlier in songs[..done] { completes(group, earlier, it.student, it.skill) }
    }

    found.append(completing(group, song))
  }

  prove every it: Assignment {
    found.has(it) == unlocks(school, invitation, it.student, it.skill)
  }

  Set.of(found)
}

fn new_songs(group: [Member], songs: [Song]) -> List<Song> {
  claim every song: Song {
    result.has(song) == (songs.has(song) and is_new_to(group, songs, song))
  }

  titles = sets.playable(group, songs).map(song => song.title_key())
  songs.filter(song => not titles.has(song.title_key()))
}

fn completing(group: [Member], song: Song) -> List<Assignment> {
  claim every it: Assignment {
    result.has(it) == completes(group, song, it.student, it.skill)
  }

  song.keys.flat_map(key => completing_in(group, song, key))
}

fn completing_in(group: [Member], song: Song, key: MusicKey) -> List<Assignment> {
  claim every it: Assignment {
    result.has(it)
      == (it.skill == Skill(song.id, it.skill.part, key) and any member in group {
        member.student.id == it.student and is_last_part(group, song, key, member, it.skill.part)
      })
  }

  offers = lineups.offers(group, song, key)
  var found = List<Assignment>()
  for done, member in group {
    invariant every it: Assignment {
      found.has(it)
        == (it.skill == Skill(song.id, it.skill.part, key) and any earlier in group[..done] {
          earlier.student.id == it.student
            and is_last_part(group, song, key, earlier, it.skill.part)
        })
    }

    parts = unlocking_parts(group, song, key, offers, member)
    found.append(parts.map(part => Assignment {
      student: member.student.id,
      skill: Skill(song.id, part, key),
    }))
  }

  found
}

// The parts that would give the song a lineup in this key, if the member learned just one of them.
fn unlocking_parts(
  group: [Member],
  song: Song,
  key: MusicKey,
  offers: [Seat],
  member: Member,
) -> List<Part> {
  proved require every seat: Seat { offers.has(seat) == can_take(group, song, key, seat) }
  claim every part: Part {
    result.has(part) == is_last_part(group, song, key, member, part)
  }

  song.parts.filter(
    part => part.role == member.role
      and member.student.can_reach(part, key)
      and can_fill_with(group, song, key, offers, Seat { part, student: member.student.id })
  )
}

fn can_fill_with(
  group: [Member],
  song: Song,
  key: MusicKey,
  offers: [Seat],
  learned: Seat,
) -> Bool {
  proved require every seat: Seat { offers.has(seat) == can_take(group, song, key, seat) }
  claim result == any seats: List<Seat> { is_lineup_with(group, song, key, learned, seats) }

  seats =
    seating.fill(song.parts, offers + [learned], song.trumpets_overlap_voice) else return false
  proof seating.parts_are_not_doubled(seats, song.parts, :voice)
  true
}

// Marking a part learned does what was promised. The group gains just the song that the part was
// said to complete, and loses none.
pub proof fn learning_keeps_the_promise(
  before: School,
  after: School,
  student: StudentId,
  skill: Skill,
  placements: [Placement],
  song: Song,
) {
  require is_taught(before, after, student, skill, true)

  spec group = before.members(placements)
  spec taught = after.members(placements)
  claim is_playable(taught, song)
    == (is_playable(group, song) or completes(group, song, student, skill))

  prove every key: MusicKey {
    is_playable_in(taught, song, key)
      == (is_playable_in(group, song, key) or completes_in(group, song, key, student, skill))
  } by {
    learning_adds_one_seat(before, after, student, skill, placements, song, key)
    one_seat_completes(group, taught, student, skill, song, key)
  }
}

// The skill would let the student take its part in this key.
spec fn is_usable(
  group: [Member],
  song: Song,
  key: MusicKey,
  student: StudentId,
  skill: Skill,
) -> Bool {
  song.parts.has(skill.part) and skill == Skill(song.id, skill.part, key) and any member in group {
    member.student.id == student
      and member.role == skill.part.role
      and member.student.can_reach(skill.part, key)
  }
}

spec fn has_one_more_seat(
  group: [Member],
  taught: [Member],
  student: StudentId,
  skill: Skill,
  song: Song,
  key: MusicKey,
) -> Bool {
  every seat: Seat {
    can_take(taught, song, key, seat)
      == (can_take(group, song, key, seat)
        or (seat == Seat { part: skill.part, student }
          and is_usable(group, song, key, student, skill)))
  }
}

proof fn learning_adds_one_seat(
  before: School,
  after: School,
  student: StudentId,
  skill: Skill,
  placements: [Placement],
  song: Song,
  key: MusicKey,
) {
  require is_taught(before, after, student, skill, true)
  claim has_one_more_seat(
    before.members(placements),
    after.members(placements),
    student,
    skill,
    song,
    key,
  )
}

proof fn one_seat_completes(
  group: [Member],
  taught: [Member],
  student: StudentId,
  skill: Skill,
  song: Song,
  key: MusicKey,
) {
  require has_one_more_seat(group, taught, student, skill, song, key)
  claim is_playable_in(taught, song, key)
    == (is_playable_in(group, song, key) or completes_in(group, song, key, student, skill))

  spec learned = Seat { part: skill.part, student }

  // The lineups after the lesson are those that may use the learned seat, if it's of any use.
  prove every seats: List<Seat> {
    is_lineup(taught, song, key, seats)
      == if is_usable(group, song, key, student, skill) {
        song.keys.has(key) and is_lineup_with(group, song, key, learned, seats)
      } else {
        is_lineup(group, song, key, seats)
      }
  }
}
