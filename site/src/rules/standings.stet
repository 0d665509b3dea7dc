// How a group stands against what its host asked for.
import ./concerts { Concert, Planned, is_concert }
import ./double_bookings { are_busy_at_once }
import ./gaps { Attempt }
import ./invitations { Invitation }
import ./lineups { Choice, is_playable }
import ./music { Song }
import ./performances { concert_for, set_for }
import ./requests
import ./school { School }
import ./sets { Number, SetList, has_title_of, is_among, not_among }
import ./students { Member, Placement, Student }

// One of the group's students is also in `other`, which plays at the same time.
pub data Clash { student: Student, other: Invitation }

// `set` is all that the group can play, and `concert` what it will, which differ if it has a
// program. Each may be missing some of the songs that are `requested`.
pub data Standing {
  invitation: Invitation,
  members: List<Member>,
  set: SetList,
  concert: Concert,
  requested: List<Song>,
  missing_from_set: List<Song>,
  missing_from_concert: List<Song>,
  seconds_short: Int,
  clashes: List<Clash>,
  left_out_titles: List<Text>,
}

pub fn Standing.new(school: School, invitation: Invitation) -> Standing {
  spec booking = invitation.booking
  spec playable = school.songs.filter(song => is_playable(result.members, song))
  spec listed = result.set.numbers.map(it => it.song)
  spec played = result.concert.numbers.map(it => it.song)
  spec seconds = concerts.length_of(played, invitation.program?.pause else 0)

  // A group is ready just when its concert has nothing to fix, has every request, has enough music,
  // and has no student who is due somewhere else.
  claim result.is_ready()
    == (result.concert.to_fix.is_empty()
      and every song in result.requested { is_among(song, played) }
      and seconds >= 60 * booking.minutes
      and every clash: Clash { not is_clash(school, invitation, clash) })

  // The group is the one that the teacher placed, and its set is all that it can play.
  claim result.invitation == invitation and result.members == school.members(invitation.placements)
  claim sets.has_each_once(listed, playable) and sets.has_distinct_ids(listed)
  claim if sets.has_distinct_titles(school.songs) { is_permutation(listed, playable) }
  claim every it in result.set.numbers { sets.is_cast_from(result.members, it) }
  claim result.set.unplayable == school.songs.filter(song => not is_playable(result.members, song))

  claim result.set.seconds == listed.sum(song => song.seconds)

  // Its concert is its program, or else its whole set.
  claim if invitation.program is some(program) {
    is_concert(
      result.members,
      concerts.look_up(program, school.songs),
      program.pause,
      result.concert,
    )
  } else {
    result.concert.numbers == result.set.numbers
      and result.concert.planned.is_empty()
      and result.concert.to_fix.is_empty()
  }

  claim sets.has_distinct_titles(played)

  // These are the figures on its card, whether or not it's ready.
  claim result.concert.seconds == seconds
  claim result.seconds_short == max(0, 60 * booking.minutes - seconds)
  claim result.requested == requests.requested(school, booking)
  claim result.missing_from_set == result.requested.filter(song => not is_among(song, listed))
  claim result.missing_from_concert == result.requested.filter(song => not is_among(song, played))
  claim result.requests_met() == result.requested.count(song => is_among(song, played))

  claim every clash: Clash {
    result.clashes.has(clash) == is_clash(school, invitation, clash)
  }

  claim result.clashes.all_distinct(it => (it.student.id, it.other.id))

  members = school.members(invitation.placements)
  set = set_for(school, invitation)
  concert = match invitation.program {
    some(program) => concert_for(school, invitation.placements, program)
    none => Concert.without_program(set)
  }

  proof concerts.each_is_counted_once(members, concert.planned)
  requested = requests.requested(school, invitation.booking)
  missing_from_set = not_among(requested, set.numbers.map(it => it.song))
  missing_from_concert = not_among(requested, concert.numbers.map(it => it.song))
  seconds_short = max(0, 60 * invitation.booking.minutes - concert.seconds)
  clashes = find_clashes(school, invitation)
  left_out_titles =
    school.songs_with(invitation.program?.left_out else []).map(it => it.title_key())
  prove if clashes.size > 0 { is_clash(school, invitation, clashes[0]) }
  Standing {
    invitation,
    members,
    set,
    concert,
    requested,
    missing_from_set,
    missing_from_concert,
    seconds_short,
    clashes,
    left_out_titles,
  }
}

// The student is placed in both groups, and there's a second when both are busy.
spec fn is_clash(school: School, invitation: Invitation, clash: Clash) -> Bool {
  school.students.has(clash.student)
    and school.invitations.has(clash.other)
    and clash.other.id != invitation.id
    and any placed in invitation.placements { placed.student == clash.student.id }
    and any placed in clash.other.placements { placed.student == clash.student.id }
    and are_busy_at_once(school, invitation, clash.other)
}

fn find_clashes(school: School, invitation: Invitation) -> List<Clash> {
  claim every clash: Clash { result.has(clash) == is_clash(school, invitation, clash) }
  claim result.all_distinct(it => (it.student.id, it.other.id))

  var found = List<Clash>()
  for done, student in school.students {
    invariant every clash: Clash {
      found.has(clash)
        == (is_clash(school, invitation, clash) and school.students[..done].has(clash.student))
    }

    if not invitation.has(student.id) { continue }
    found.append(double_bookings.clashes(school, invitation, student.id)
      .map(other => Clash { student, other }))
  }

  found
}

// A host is never refused a song that's in the set, nor promised one that isn't.
pub proof fn a_request_is_in_the_set_or_missing(school: School, invitation: Invitation) {
  spec standing = Standing(school, invitation)
  spec listed = standing.set.numbers.map(it => it.song)
  claim every song in school.songs {
    if invitation.booking.requests.has(song.id) {
      is_among(song, standing.missing_from_set) != is_among(song, listed)
    }
  }
}

// The second falls in the booked time, or in the time that the card gives a program.
spec fn is_playing_at(standing: Standing, second: Int) -> Bool {
  booking = standing.invitation.booking
  since = second - 60 * booking.begins()
  0 <= since < 60 * booking.minutes
    or (standing.invitation.program is not none and 0 <= since < standing.concert.seconds)
}

// A host is never told yes if another would need one of the same students at the same moment.
pub proof fn nobody_is_promised_twice(
  school: School,
  first: Invitation,
  second: Invitation,
  here: Placement,
  there: Placement,
  moment: Int,
) {
  require school.invitations.has(first) and school.invitations.has(second) and first != second
  require first.placements.has(here) and second.placements.has(there)
  require here.student == there.student

  claim if Standing(school, first) returns ours and Standing(school, second) returns theirs {
    if is_playing_at(ours, moment) and is_playing_at(theirs, moment) { not ours.is_ready() }
  }

  prove any student in school.students { student.id == here.student }
  prove every student in school.students {
    if student.id == here.student and are_busy_at_once(school, first, second) {
      is_clash(school, first, Clash { student, other: second })
    }
  }
}

pub fn Standing.is_ready(self) -> Bool {
  @concert.to_fix.is_empty()
    and @missing_from_concert.is_empty()
    and @seconds_short == 0
    and @clashes.is_empty()
}

pub fn Standing.requests_met(self) -> Int { @requested.size - @missing_from_concert.size }

// How far all that the group can play falls short of the booking, whatever its program has.
pub fn Standing.set_seconds_short(self) -> Int {
  max(0, 60 * @invitation.booking.minutes - @set.seconds)
}

// What a group still lacks. What it can't play comes before what its program doesn't have.
pub type Lack = playable_time | playable_requests | fixes(Int) | planned_songs | nothing

pub fn Standing.lack(self) -> Lack {
  // Nothing is lacking only if the card has every request and the whole time, and nothing to fix.
  claim if result == :nothing {
    @requests_met() == @requested.size and @seconds_short == 0 and @concert.to_fix.is_empty()
  }

  // A group that's ready is never sent to work on its program. If its playable list would do too,
  // it lacks nothing.
  claim if @is_ready() { result is not :fixes(_) and result != :planned_songs }
  claim if @is_ready() and @set_seconds_short() == 0 and @missing_from_set.is_empty() {
    result == :nothing
  }

  if @set_seconds_short() > 0 {
    :playable_time
  } else if not @missing_from_set.is_empty() {
    :playable_requests
  } else if not @concert.to_fix.is_empty() {
    :fixes(@concert.to_fix.size)
  } else if @seconds_short != 0 or not @missing_from_concert.is_empty() {
    :planned_songs
  } else {
    :nothing
  }
}

// A group that's told that it lacks nothing is ready, unless it's double-booked.
pub proof fn lacking_nothing_is_ready(school: School, invitation: Invitation) {
  claim if Standing(school, invitation) returns standing and standing.lack() == :nothing {
    standing.is_ready() or not standing.clashes.is_empty()
  }
}

pub fn Standing.is_requested(self, song: Song) -> Bool { has_title_of(@requested, song) }

pub fn Standing.is_left_out(self, song: Song) -> Bool {
  not @left_out_titles.is_empty()
    and @left_out_titles.has(song.title_key())
    and not has_title_of(@concert.planned.map(it => it.song), song)
}

pub fn Standing.attempt_in_set(self, song: Song) -> Attempt {
  @attempt_among(@set.numbers, song, Choice {})
}

pub fn Standing.attempt_in_program(self, planned: Planned) -> Attempt {
  @attempt_among(@concert.numbers, planned.song, planned.choice)
}

// The song as its number has it, or else as near to the choice as the group gets.
fn Standing.attempt_among(self, numbers: [Number], song: Song, choice: Choice) -> Attempt {
  number = numbers.first_where(it => it.song.id == song.id)
    else return gaps.nearest(@members, song, choice: choice)
  Attempt { lineup: number.lineup, gaps: [] }
}

// Each student once, in the order of the instruments that they're placed on.
pub fn Standing.students(self) -> List<Student> {
  var found = List<Student>()
  for member in @members.sorted_by(member => Int(member.role)) { found.push_unique(member.student) }
  found
}
