// Choosing the songs that reach a booking's time with the least time over.
import ./concerts { length_of }
import ./lists { are_distinct }
import ./music { Song }
import ./programs { Pause }

// One way to choose among the songs, which keeps their order.
pub spec fn chosen(songs: [Song], ticked: [Song]) -> [Song] { songs.filter(it => ticked.has(it)) }

// Where the two choices first differ, it's the winner that has the song.
pub spec fn wins_a_tie(songs: [Song], winner: [Song], other: [Song]) -> Bool {
  every at, song in songs {
    if every earlier in songs[..at] { winner.has(earlier) == other.has(earlier) } {
      winner.has(song) or not other.has(song)
    }
  }
}

// `added` is the best choice among `spare`, to follow the songs in `kept`.
pub spec fn is_best_fill(
  kept: [Song],
  spare: [Song],
  pause: Int,
  booked: Int,
  added: [Song],
) -> Bool {
  length = length_of(kept + added, pause)
  added == chosen(spare, added)
    and (if length_of(kept + spare, pause) < booked { added == spare } else { length >= booked })
    and every other: List<Song> {
      other_length = length_of(kept + chosen(spare, other), pause)
      if other_length >= booked {
        length < other_length or (length == other_length and wins_a_tie(spare, added, other))
      }
    }
}

pub fn fill(kept: [Song], spare: [Song], pause: Pause, booked: Int) -> List<Song> {
  proved require booked > 0 and are_distinct(spare)
  claim is_best_fill(kept, spare, pause, booked, result)

  // Each song is given a pause here, so the time to reach has one for the last song too.
  wanted = booked + pause - time_for(kept, pause)
  if wanted <= 0 { return [] }
  if time_for(spare, pause) < wanted { return spare.list() }

  // The best choice runs over by less than a song, or it could do without that song.
  longest = spare.map(song => Int(song.seconds)).max() else panic("the songs reach the time")
  starts = last_starts(spare, pause, wanted + longest + pause)
  over = starts[wanted..].find_where(start => start >= 0) else panic("the songs reach the time")
  earliest_taking(spare, pause, starts, wanted + over)
}

fn time_for(songs: [Song], pause: Pause) -> Int { songs.sum(song => Int(song.seconds) + pause) }

// For each number of seconds below the limit, the last position from which some of the songs take
// just that long. It's -1 if none do.
fn last_starts(songs: [Song], pause: Pause, limit: Int) -> List<Int> {
  var starts = List.filled(limit, -1)
  starts[0] = songs.size
  for at, song in reverse songs {
    time = song.seconds + pause
    for seconds in time..limit {
      if starts[seconds] < 0 and starts[seconds - time] > at { starts[seconds] = at }
    }
  }

  starts
}

// Takes each song in turn, if the later ones can then take just the time that's left.
fn earliest_taking(songs: [Song], pause: Pause, starts: [Int], seconds: Int) -> List<Song> {
  var taken = List<Song>(), left = seconds
  for at, song in songs {
    rest = left - song.seconds - pause
    if rest >= 0 and starts[rest] > at {
      taken.push(song)
      left = rest
    }
  }

  taken
}
