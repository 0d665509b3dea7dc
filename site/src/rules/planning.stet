// The steps that the teacher takes to plan a program. Each is worked out from the school as it is
// then, so one that another tab has made pointless does nothing.
import ./concerts
import ./fill_the_time
import ./invitations { Invitation, InvitationId }
import ./lineups { Choice }
import ./lists { are_distinct }
import ./music { MusicKey, Song, SongId }
import ./performances { concert_for, set_for }
import ./programs { Entry, Pause, Program }
import ./requests { asks_for, is_requested }
import ./school { School }
import ./seating { StudentId }
import ./sets { is_among, not_among }

pub type Step =
  | start
  | remove
  | add(SongId)
  | fill_time
  | take_out(SongId)
  | reorder(List<SongId>)
  | set_pause(Pause)
  | choose_singer(SongId, StudentId?)
  | choose_second_voice(SongId, StudentId?)
  | choose_key(SongId, MusicKey?)

pub fn take_step(edit school: School, id: InvitationId, step: Step) {
  invitation = school.invitation(id) else return
  program = program_after(school, invitation, step)
  school.set_program(id, program)
}

fn program_after(school: School, invitation: Invitation, step: Step) -> Program? {
  program = invitation.program
    else return if step == :start { started(school, invitation) } else { none }
  match step {
    :start => program
    :remove => none
    :add(song) => with_song(school, invitation, program, song)
    :fill_time => filled(school, invitation, program)
    :take_out(song) => program.leaving_out(song)
    :reorder(order) => program.in_order(order)
    :set_pause(pause) => Program { ..program, pause }
    :choose_singer(song, singer) =>
      program.with_choice(song, Choice { ..program.choice_for(song), singer })
    :choose_second_voice(song, second_voice) =>
      program.with_choice(song, Choice { ..program.choice_for(song), second_voice })
    :choose_key(song, key) => program.with_choice(song, Choice { ..program.choice_for(song), key })
  }
}

// The playable list, in running order.
fn playable(school: School, invitation: Invitation) -> List<Song> {
  spec group = school.members(invitation.placements)
  claim sets.has_each_once(result, school.songs.filter(it => lineups.is_playable(group, it)))
  claim are_distinct(result)

  set_for(school, invitation).numbers.map(it => it.song)
}

// The songs that the host asked for, and the others.
fn by_request(school: School, invitation: Invitation, songs: [Song]) -> (List<Song>, List<Song>) {
  claim result.0 == songs.filter(it => asks_for(school.songs, invitation.booking, it))
  claim if are_distinct(songs) { are_distinct(result.1) }
  claim result.1 == songs.filter(it => not asks_for(school.songs, invitation.booking, it))

  var requests = List<Song>(), others = List<Song>()
  for song in songs {
    if is_requested(school, invitation.booking, song) {
      requests.push(song)
    } else {
      others.push(song)
    }
  }

  (requests, others)
}

fn started(school: School, invitation: Invitation) -> Program {
  spec requests =
    playable(school, invitation).filter(it => asks_for(school.songs, invitation.booking, it))
  claim result.entries == requests.map(it => Entry { song: it.id })
  claim result.pause == 0 and result.left_out.is_empty()

  Program {}.followed_by(by_request(school, invitation, playable(school, invitation)).0)
}

// The playable songs whose titles the program doesn't have.
fn addable(school: School, invitation: Invitation, program: Program) -> List<Song> {
  claim result == playable(school, invitation)
    .filter(it => not is_among(it, school.songs_with(program.songs())))
  claim are_distinct(result)

  not_among(playable(school, invitation), school.songs_with(program.songs()))
}

fn with_song(school: School, invitation: Invitation, program: Program, id: SongId) -> Program {
  claim if addable(school, invitation, program).any(it => it.id == id) {
    result.entries == program.entries + [Entry { song: id }] and result.pause == program.pause
  } else {
    result == program
  }

  song =
    copy addable(school, invitation, program).first_where(it => it.id == id) else return program
  left_out = not_among(school.songs_with(program.left_out), [song]).map(it => it.id)
  Program { ..program.followed_by([song]), left_out }
}

fn filled(school: School, invitation: Invitation, program: Program) -> Program {
  spec allowed = addable(school, invitation, program)
    .filter(it => not is_among(it, school.songs_with(program.left_out)))
  spec asked = allowed.filter(it => asks_for(school.songs, invitation.booking, it))
  spec unasked = allowed.filter(it => not asks_for(school.songs, invitation.booking, it))
  spec counted =
    concerts.counted(school.members(invitation.placements), concerts.look_up(program, school.songs))

  // What was planned stays as it was. The requests follow it, and then the best of the others.
  claim result.pause == program.pause and result.left_out == program.left_out
  claim any added: List<Song> {
    result.entries == program.entries + (asked + added).map(it => Entry { song: it.id })
      and fill_the_time.is_best_fill(
        counted + asked,
        unasked,
        program.pause,
        60 * invitation.booking.minutes,
        added,
      )
  }

  spare = not_among(addable(school, invitation, program), school.songs_with(program.left_out))
  (requests, others) = by_request(school, invitation, spare)
  prove spare == allowed
  kept = concert_for(school, invitation.placements, program).numbers.map(it => it.song) + requests
  added = fill_the_time.best_songs(kept, others, program.pause, 60 * invitation.booking.minutes)
  program.followed_by(requests + added)
}
