// The concert that the teacher has planned for one booking, as it's saved.
import ./lineups { Choice }
import ./lists { are_distinct }
import ./music { Song, SongId }
import ./seating { StudentId }
import ./students { Student }

pub const longest_pause = 120

// The seconds between two songs.
pub type Pause = Int where 0 <= it <= longest_pause

pub data Entry { song: SongId, choice: Choice = Choice {} }
  where not choice.gives_one_student_both_voices()

// `left_out` has the songs that the teacher took out, and hasn't added back.
pub data Program { entries: List<Entry> = [], pause: Pause = 0, left_out: List<SongId> = [] }
  where are_distinct(entries.map(it => it.song))

// The song has the key, and a vocal for the singers.
fn suits(choice: Choice, song: Song) -> Bool {
  ((choice.singer is none and choice.second_voice is none) or song.parts.has(:voice))
    and (choice.key is none or song.keys.any(key => key == choice.key))
}

fn is_enrolled(chosen: StudentId?, students: [Student]) -> Bool {
  chosen is none or students.any(it => it.id == chosen)
}

// It names no song, key or student that isn't there.
pub fn Program.is_within(self, songs: [Song], students: [Student]) -> Bool {
  claim if result {
    every entry in @entries {
      any song in songs {
        song.id == entry.song and if entry.choice.key is some(key) { song.keys.has(key) }
      }
        and if entry.choice.singer is some(id) {
          any student in students { student.id == id }
        }
        and if entry.choice.second_voice is some(id) {
          any student in students { student.id == id }
        }
    }
  }

  @entries.all(entry => songs.any(it => it.id == entry.song and suits(entry.choice, it)))
    and @entries.all(entry => is_enrolled(entry.choice.singer, students))
    and @entries.all(entry => is_enrolled(entry.choice.second_voice, students))
    and @left_out.all(id => songs.any(it => it.id == id))
}

pub fn Program.songs(self) -> List<SongId> {
  claim every id: SongId {
    result.has(id) == any entry in @entries { entry.song == id }
  }

  @entries.map(it => it.song)
}

// The songs go at the end, with any singer and key, and no second voice.
pub fn Program.followed_by(self, songs: [Song]) -> Program {
  claim result.entries == @entries + songs.map(it => Entry { song: it.id })
  claim result.pause == @pause and result.left_out == @left_out

  Program { ..self, entries: @entries + songs.map(it => Entry { song: it.id }) }
}

// A song that `order` doesn't name, since another tab has just added it, stays at the end.
pub fn Program.in_order(self, order: [SongId]) -> Program {
  claim is_permutation(result.entries, @entries)
  claim result.entries.is_sorted_by(it => order.find(it.song) else order.size)
  claim result.pause == @pause and result.left_out == @left_out

  Program { ..self, entries: @entries.sorted_by(it => order.find(it.song) else order.size) }
}

pub fn Program.leaving_out(self, id: SongId) -> Program {
  claim result.entries == @entries.filter(it => it.song != id) and result.pause == @pause
  claim every song: SongId {
    result.left_out.has(song) == (@left_out.has(song) or (song == id and @songs().has(id)))
  }

  if not @songs().has(id) { return self }
  rest = @without_song(id)
  Program { ..rest, left_out: rest.left_out + [id] }
}

pub fn Program.without_song(self, id: SongId) -> Program {
  claim result.entries == @entries.filter(it => it.song != id)
  claim result.left_out == @left_out.filter(it => it != id) and result.pause == @pause

  Program {
    entries: @entries.filter(it => it.song != id),
    pause: @pause,
    left_out: @left_out.filter(it => it != id),
  }
}

// The songs, their order, the pause and what's left out are the same.
pub spec fn differs_only_in_choices(before: Program, after: Program) -> Bool {
  after.pause == before.pause
    and after.left_out == before.left_out
    and after.entries.size == before.entries.size
    and every at, was in before.entries { after.entries[at].song == was.song }
}

// A choice that gives one student both voices does nothing. Only a tab that's behind offers one.
pub fn Program.with_choice(self, id: SongId, choice: Choice) -> Program {
  spec is_allowed = choice.singer is none or choice.singer != choice.second_voice
  claim differs_only_in_choices(self, result)
  claim every at, was in @entries {
    result.entries[at].choice == if was.song == id and is_allowed { choice } else { was.choice }
  }

  if choice.gives_one_student_both_voices() { return self }
  Program {
    ..self,
    entries: @entries.map(it => if it.song == id { Entry { ..it, choice } } else { it }),
  }
}

pub fn Program.choice_for(self, id: SongId) -> Choice {
  @entries.first_where(it => it.song == id)?.choice else Choice {}
}

pub fn Program.without_singer(self, id: StudentId) -> Program {
  claim differs_only_in_choices(self, result)
  claim every at, was in @entries {
    now = result.entries[at].choice
    now.singer == (if was.choice.singer == id { none } else { was.choice.singer })
      and now.second_voice
        == (if was.choice.second_voice == id { none } else { was.choice.second_voice })
      and now.key == was.choice.key
  }

  entries = @entries.map(it => if it.choice.singer == id {
    Entry { ..it, choice: Choice { ..it.choice, singer: none } }
  } else if it.choice.second_voice == id {
    Entry { ..it, choice: Choice { ..it.choice, second_voice: none } }
  } else {
    it
  })

  Program { ..self, entries }
}

// Forgets a key that the song no longer has, and its singers if it has become an instrumental.
pub fn Program.fitted_to(self, song: Song) -> Program {
  claim differs_only_in_choices(self, result)
  claim every at, was in @entries {
    now = result.entries[at].choice
    is_sung = was.song != song.id or song.parts.has(:voice)
    has_key = was.song != song.id or any key in song.keys { key == was.choice.key }
    now.singer == (if is_sung { was.choice.singer } else { none })
      and now.second_voice == (if is_sung { was.choice.second_voice } else { none })
      and now.key == (if has_key { was.choice.key } else { none })
  }

  entries = @entries.map(it => if it.song == song.id {
    Entry { ..it, choice: fitted(it.choice, song) }
  } else {
    it
  })

  Program { ..self, entries }
}

fn fitted(choice: Choice, song: Song) -> Choice {
  Choice {
    singer: if song.parts.has(:voice) { choice.singer } else { none },
    key: if song.keys.any(key => key == choice.key) { choice.key } else { none },
    second_voice: if song.parts.has(:voice) { choice.second_voice } else { none },
  }
}
