// Fill the time: choosing the songs that reach a booking's time with the least time over.
import ./concerts { length_of }
import ./lists { are_distinct }
import ./music { Song }
import ./programs { Pause }

// One way to choose among the songs, which keeps their order.
pub spec fn chosen(songs: [Song], ticked: [Song]) -> [Song] { songs.filter(it => ticked.has(it)) }

// Where the two choices first differ, it's the winner that has the song.
pub spec fn wins_a_tie(songs: [Song], winner: [Song], other: [Song]) -> Bool {
  every at, song in songs {
    if every earlier in songs[..at] { winner.has(earlier) == other.has(earlier) } {
      winner.has(song) or not other.has(song)
    }
  }
}

// `added` is the best choice among `spare`, to follow the songs in `kept`.
pub spec fn is_best_fill(
  kept: [Song],
  spare: [Song],
  pause: Int,
  booked: Int,
  added: [Song],
) -> Bool {
  length = length_of(kept + added, pause)
  added == chosen(spare, added)
    and (if length_of(kept + spare, pause) < booked { added == spare } else { length >= booked })
    and every other: List<Song> {
      other_length = length_of(kept + chosen(spare, other), pause)
      if other_length >= booked {
        length < other_length or (length == other_length and wins_a_tie(spare, added, other))
      }
    }
}

pub fn best_songs(kept: [Song], spare: [Song], pause: Pause, booked: Int) -> List<Song> {
  proved require booked > 0 and are_distinct(spare)
  claim is_best_fill(kept, spare, pause, booked, result)

  // Each song is given a pause here, so the time to reach has one for the last song too.
  wanted = booked + pause - time_for(kept, pause)
  added = reaching(spare, pause, wanted)
  proof length_is_time(kept, added, pause)
  added
}

spec fn time_of(songs: [Song], pause: Pause) -> Int {
  claim result >= songs.size

  songs.sum(song => song.seconds + pause)
}

fn time_for(songs: [Song], pause: Pause) -> Int {
  claim result == time_of(songs, pause)

  songs.sum(song => Int(song.seconds) + pause)
}

proof fn length_is_time(kept: [Song], added: [Song], pause: Pause) {
  claim length_of(kept + added, pause)
    == max(0, time_of(kept, pause) + time_of(added, pause) - pause)

  prove time_of(kept + added, pause)
    == (kept + added).sum(song => song.seconds) + pause * (kept + added).size
}

fn reaching(songs: [Song], pause: Pause, wanted: Int) -> List<Song> {
  proved require are_distinct(songs)
  spec time = time_of(result, pause)
  claim result == chosen(songs, result)
  claim if time_of(songs, pause) < wanted { result == songs } else { time >= wanted }
  claim every other: List<Song> {
    other_time = time_of(chosen(songs, other), pause)
    if other_time >= wanted {
      time < other_time or (time == other_time and wins_a_tie(songs, result, other))
    }
  }

  if wanted <= 0 { return [] }
  if time_for(songs, pause) < wanted { return songs.list() }

  // The best choice runs over by less than a song, or it could do without that song.
  longest = songs.map(song => Int(song.seconds)).max() else panic("the songs reach the time")
  starts = last_starts(songs, pause, wanted + longest + pause)
  over = starts[wanted..].find_where(start => start >= 0) else panic("the songs reach the time")
  prove every other: List<Song> {
    can_take(songs, pause, 0, time_of(chosen(songs, other), pause))
  } by {
    any_choice_can_be_taken(songs, pause, 0, other)
  }

  earliest_taking(songs, pause, starts, wanted + over)
}

// Some of the songs from this position on take just that long.
spec fn can_take(songs: [Song], pause: Pause, from: Int, seconds: Int) -> Bool {
  decreases max(0, songs.size - from)
  claim if result { seconds >= 0 }

  song = songs.get(from) else return seconds == 0
  can_take(songs, pause, from + 1, seconds)
    or can_take(songs, pause, from + 1, seconds - song.seconds - pause)
}

proof fn any_choice_can_be_taken(songs: [Song], pause: Pause, from: Int, ticked: [Song]) {
  require 0 <= from <= songs.size
  claim can_take(songs, pause, from, time_of(chosen(songs[from..], ticked), pause))

  if from < songs.size { any_choice_can_be_taken(songs, pause, from + 1, ticked) }
}

// The table is right about the songs from `first` on.
spec fn are_last_starts(songs: [Song], pause: Pause, first: Int, starts: [Int]) -> Bool {
  every seconds, start in starts {
    start <= songs.size and every from in first..=songs.size {
      (start >= from) == can_take(songs, pause, from, seconds)
    }
  }
}

// For each number of seconds below the limit, the last position from which some of the songs take
// just that long. It's -1 if none do.
fn last_starts(songs: [Song], pause: Pause, limit: Int) -> List<Int> {
  claim result.size == limit and are_last_starts(songs, pause, 0, result)

  var starts = List.filled(limit, -1)
  starts[0] = songs.size
  for at, song in reverse songs {
    // The table is right about the songs that are done, and names no other.
    invariant starts.size == limit and are_last_starts(songs, pause, at, starts)
    invariant every start in starts { start == -1 or start >= at }

    time = song.seconds + pause
    for seconds in time..limit {
      // The rest has to come from later songs, so this one is never taken twice.
      if starts[seconds] < 0 and starts[seconds - time] > at { starts[seconds] = at }
    }
  }

  starts
}

// Takes each song in turn, if the later ones can then take just the time that's left.
fn earliest_taking(songs: [Song], pause: Pause, starts: [Int], seconds: Int) -> List<Song> {
  proved require are_distinct(songs) and are_last_starts(songs, pause, 0, starts)
  proved require seconds < starts.size and can_take(songs, pause, 0, seconds)
  claim result == chosen(songs, result) and time_of(result, pause) == seconds
  claim every other: List<Song> {
    if time_of(chosen(songs, other), pause) == seconds { wins_a_tie(songs, result, other) }
  }

  var taken = List<Song>(), left = seconds
  for at, song in songs {
    invariant left == seconds - time_of(taken, pause) and can_take(songs, pause, at, left)
    invariant every it in taken { songs[..at].has(it) }
    invariant taken == chosen(songs[..at], taken)
    invariant every other: List<Song> {
      if time_of(chosen(songs, other), pause) == seconds { wins_a_tie(songs[..at], taken, other) }
    }

    prove not songs[..at].has(song)
    rest = left - song.seconds - pause
    prove every other: List<Song> {
      if time_of(chosen(songs, other), pause) == seconds
          and other.has(song)
          and every it in songs[..at] { taken.has(it) == other.has(it) } {
        can_take(songs, pause, at + 1, rest)
      }
    } by {
      any_choice_can_be_taken(songs, pause, at + 1, other)
      filter_same(songs[..at], it => other.has(it), it => taken.has(it))
      prove songs == songs[..at] + [song] + songs[at + 1..]
      prove chosen(songs, other) == taken + [song] + chosen(songs[at + 1..], other)
    }

    if rest >= 0 and starts[rest] > at {
      spec before = taken
      taken.push(song)
      proof filter_same(songs[..at], it => before.has(it), it => taken.has(it))
      left = rest
    }
  }

  taken
}
