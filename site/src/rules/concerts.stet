// What a group makes of a program today: the songs that count, those to fix, and how long it lasts.
import ./choices { is_cast_as, is_playable_as }
import ./lineups { Choice }
import ./music { Song, SongId }
import ./programs { Pause, Program }
import ./seating { Seat, StudentId }
import ./sets { Number, SetList }
import ./students { Member }

// One of a program's songs. It's a repeat if an earlier one has its title, which only a file that
// was edited by hand can bring about.
pub data Planned { song: Song, choice: Choice, is_repeat: Bool }

// Each planned song is either one of the numbers or one to fix.
pub data Concert {
  planned: List<Planned>,
  numbers: List<Number>,
  to_fix: List<Planned>,
  pause: Pause,
  seconds: Int,
}

// Without a program, a group plays its whole set, with no pauses.
pub fn Concert.of_set(set: SetList) -> Concert {
  Concert { planned: [], numbers: set.numbers, to_fix: [], pause: 0, seconds: set.seconds }
}

pub spec fn marks_repeats(planned: [Planned]) -> Bool {
  every at, it in planned {
    it.is_repeat == any earlier in 0..at {
      planned[earlier].song.title_key() == it.song.title_key()
    }
  }
}

// Finds the program's songs in the songbook.
pub fn look_up(program: Program, songs: [Song]) -> List<Planned> {
  claim marks_repeats(result)
  claim every it in result { songs.has(it.song) }
  claim if every entry in program.entries { any song in songs { song.id == entry.song } } {
    result.size == program.entries.size and every at, entry in program.entries {
      result[at].song.id == entry.song and result[at].choice == entry.choice
    }
  }

  var planned = List<Planned>(), titles = List<Text>()
  for entry in program.entries {
    song = songs.first_where(it => it.id == entry.song) else continue
    title = song.title_key()
    planned.push(Planned { song, choice: entry.choice, is_repeat: titles.has(title) })
    titles.push(title)
  }

  planned
}

pub spec fn counts(group: [Member], planned: Planned) -> Bool {
  not planned.is_repeat and is_playable_as(group, planned.song, planned.choice)
}

pub spec fn counted(group: [Member], planned: [Planned]) -> [Song] {
  planned.filter(it => counts(group, it)).map(it => it.song)
}

// The songs, and one pause between each two.
pub spec fn length_of(songs: [Song], pause: Int) -> Int {
  songs.sum(song => song.seconds) + pause * max(0, songs.size - 1)
}

pub spec fn is_concert(group: [Member], planned: [Planned], pause: Int, concert: Concert) -> Bool {
  kept = planned.filter(it => counts(group, it))
  concert.planned == planned
    and concert.pause == pause
    and concert.to_fix == planned.filter(it => not counts(group, it))
    and concert.numbers.map(it => it.song) == counted(group, planned)
    and every at, number in concert.numbers { is_cast_as(group, kept[at].choice, number) }
    and concert.seconds == length_of(counted(group, planned), pause)
}

pub fn Concert.new(group: [Member], planned: [Planned], pause: Pause) -> Concert {
  claim is_concert(group, planned, pause, result)

  var numbers = List<Number>(), to_fix = List<Planned>()
  for it in planned {
    if not it.is_repeat and choices.cast(group, it.song, it.choice) is some(number) {
      numbers.push(number)
    } else {
      to_fix.push(it)
    }
  }

  seconds = length(numbers.map(it => it.song), pause)
  Concert { planned, numbers, to_fix, pause, seconds }
}

pub fn Concert.number(self, id: SongId) -> read Number? { @numbers.first_where(it => it.song.id == id) }

pub fn Concert.vocals(self, student: StudentId) -> Int {
  @numbers.count(it => it.lineup.seats.has(Seat { part: :voice, student }))
}

// No group could make the program last longer than this, which is quick to work out.
pub fn longest(program: Program, songs: [Song]) -> Int {
  program.entries.sum(
    entry => Int(songs.first_where(it => it.id == entry.song)?.seconds else 0) + program.pause
  )
}

fn length(songs: [Song], pause: Pause) -> Int {
  claim result == length_of(songs, pause)

  songs.sum(song => Int(song.seconds)) + pause * max(0, songs.size - 1)
}
