// What a group makes of a program today: the songs that count, those to fix, and how long it lasts.
import ./choices { is_cast_as, is_playable_as }
import ./lineups { Choice }
import ./music { Song, SongId }
import ./programs { Entry, Pause, Program }
import ./seating { Seat, StudentId }
import ./sets { Number, SetList }
import ./students { Member, Student }

// One of a program's songs. It's a repeat if an earlier one has its title, which only a school that
// was saved by an earlier version of the page, or edited by hand, can bring about.
pub data Planned { song: Song, choice: Choice, is_repeat: Bool }

// `numbers` are what the group will play. `planned` has a program's songs, each of which is either
// one of the numbers or one to fix. Without a program there are numbers, but nothing is planned.
pub data Concert {
  planned: List<Planned>,
  numbers: List<Number>,
  to_fix: List<Planned>,
  pause: Pause,
  seconds: Int,
}

// Without a program, a group plays its whole set, with no pauses.
pub fn Concert.without_program(set: SetList) -> Concert {
  Concert { planned: [], numbers: set.numbers, to_fix: [], pause: 0, seconds: set.seconds }
}

pub spec fn marks_repeats(planned: [Planned]) -> Bool {
  every at, it in planned {
    it.is_repeat
      == any earlier in 0..at { planned[earlier].song.title_key() == it.song.title_key() }
  }
}

// Finds the program's songs in the songbook.
pub fn look_up(program: Program, songs: [Song]) -> List<Planned> {
  claim marks_repeats(result)
  claim every it in result { songs.has(it.song) }
  claim result.sum(it => it.song.seconds + program.pause)
    <= program.entries.sum(entry => seconds_of(entry, songs) + program.pause)
  claim if every entry in program.entries {
    any song in songs { song.id == entry.song }
  } {
    result.size == program.entries.size and every at, entry in program.entries {
      result[at].song.id == entry.song and result[at].choice == entry.choice
    }
  }

  var planned = List<Planned>(), titles = List<Text>()
  for entry in program.entries {
    invariant titles.size == planned.size
      and every at, it in planned { titles[at] == it.song.title_key() }

    song = songs.first_where(it => it.id == entry.song) else continue
    title = song.title_key()
    planned.push(Planned { song, choice: entry.choice, is_repeat: titles.has(title) })
    titles.push(title)
  }

  planned
}

pub spec fn counts(group: [Member], planned: Planned) -> Bool {
  not planned.is_repeat and is_playable_as(group, planned.song, planned.choice)
}

pub spec fn counted(group: [Member], planned: [Planned]) -> [Song] {
  planned.filter(it => counts(group, it)).map(it => it.song)
}

// The songs, and one pause between each two.
pub spec fn length_of(songs: [Song], pause: Int) -> Int {
  songs.sum(song => song.seconds) + pause * max(0, songs.size - 1)
}

spec fn is_cast(group: [Member], planned: [Planned], numbers: [Number]) -> Bool {
  numbers.size == planned.size and every at, number in numbers {
    number.song == planned[at].song and is_cast_as(group, planned[at].choice, number)
  }
}

pub spec fn is_concert(group: [Member], planned: [Planned], pause: Int, concert: Concert) -> Bool {
  concert.planned == planned
    and concert.pause == pause
    and concert.to_fix == planned.filter(it => not counts(group, it))
    and concert.numbers.map(it => it.song) == counted(group, planned)
    and is_cast(group, planned.filter(it => counts(group, it)), concert.numbers)
    and concert.seconds == length_of(counted(group, planned), pause)
}

pub fn Concert.new(group: [Member], planned: [Planned], pause: Pause) -> Concert {
  claim is_concert(group, planned, pause, result)

  var numbers = List<Number>(), to_fix = List<Planned>()
  for done, it in planned {
    invariant is_cast(group, planned[..done].filter(each => counts(group, each)), numbers)
    invariant to_fix == planned[..done].filter(each => not counts(group, each))

    if not it.is_repeat and choices.cast(group, it.song, it.choice) is some(number) {
      numbers.push(number)
    } else {
      to_fix.push(it)
    }
  }

  seconds = length(numbers.map(it => it.song), pause)
  Concert { planned, numbers, to_fix, pause, seconds }
}

// This is none for a song that isn't in the program, and so for every song if there's no program.
pub fn Concert.as_planned(self, id: SongId) -> read Planned? {
  @planned.first_where(it => it.song.id == id)
}

pub fn Concert.number(self, id: SongId) -> read Number? {
  @numbers.first_where(it => it.song.id == id)
}

pub fn Concert.vocals(self, student: StudentId) -> Int {
  // A duet is one song for each of the two.
  claim result == @numbers.count(
    it => it.lineup.seats.has(Seat { part: :voice, student }) or it.lineup.second_voice == student
  )

  @numbers.count(it => it.lineup.singers().has(student))
}

// No group could make the program last longer than this, which is quick to work out.
pub fn longest(program: Program, songs: [Song]) -> Int {
  program.entries.sum(entry => seconds_of(entry, songs) + program.pause)
}

fn seconds_of(entry: Entry, songs: [Song]) -> Size {
  songs.first_where(it => it.id == entry.song)?.seconds else 0
}

pub proof fn none_lasts_longer(group: [Member], planned: [Planned], pause: Pause) {
  claim length_of(counted(group, planned), pause) <= planned.sum(it => it.song.seconds + pause)
}

fn length(songs: [Song], pause: Pause) -> Int {
  claim result == length_of(songs, pause)

  songs.sum(song => Int(song.seconds)) + pause * max(0, songs.size - 1)
}

// No title is counted twice, even in a file that was edited by hand.
pub proof fn each_is_counted_once(group: [Member], planned: [Planned]) {
  require marks_repeats(planned)
  claim sets.has_distinct_titles(counted(group, planned))

  if planned.size > 0 { each_is_counted_once(group, planned[..planned.size - 1]) }
}

// A host never hears another singer, second voice or key than the teacher chose. This is said
// without the helpers that choices are written in.
pub proof fn choices_are_kept(
  group: [Member],
  program: Program,
  songs: [Song],
  students: [Student],
  concert: Concert,
) {
  require program.is_within(songs, students) and sets.has_distinct_ids(songs)
  require look_up(program, songs) returns _
  require is_concert(group, look_up(program, songs), program.pause, concert)

  claim concert.numbers.size + concert.to_fix.size == program.entries.size
  claim every number in concert.numbers {
    (song, lineup) = (number.song, number.lineup)
    lineups.is_lineup(group, song, lineup.key, lineup.seats) and any entry in program.entries {
      entry.song == song.id
        and lineup.second_voice == entry.choice.second_voice
        and (if entry.choice.key is some(key) { lineup.key == key })
        and if entry.choice.singer is some(student) {
          lineup.seats.has(Seat { part: :voice, student })
        }
    }
  }

  prove concert.planned.size == program.entries.size
  prove concert.numbers.size + concert.to_fix.size == concert.planned.size
  prove every it in concert.planned {
    any entry in program.entries { entry.song == it.song.id and entry.choice == it.choice }
  }

  prove every it in concert.planned { it.choice.singer is none or it.song.parts.has(:voice) }
  prove every number in concert.numbers {
    any it in concert.planned {
      it.song == number.song and is_cast_as(group, it.choice, number)
    }
  }
}
