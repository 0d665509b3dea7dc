import random
import ./fixtures { song }
import ./music { Seconds }

fn numbered(lengths: [Seconds], from: Int = 1) -> List<Song> {
  List.filled_by(lengths.size, at => song(from + at, [:guitar], seconds: lengths[at]))
}

fn ids(songs: [Song]) -> List<Int> { songs.map(it => Int(it.id)) }

test "the least time over beats fewer songs, and a tie goes to the earliest" {
  expect ids(best_songs([], numbered([61, 20, 40]), 0, 60)) == [2, 3]
  expect ids(best_songs([], numbered([10, 60, 30, 50, 20]), 0, 60)) == [1, 3, 5]
}

test "there's a pause between songs, but none after the last" {
  expect ids(best_songs([], numbered([55, 61, 60]), 5, 60)) == [3]
  expect ids(best_songs(numbered([50], from: 9), numbered([10, 5]), 5, 60)) == [2]
}

test "songs that fall short are all added, and a full program gets none" {
  expect ids(best_songs([], numbered([10, 20]), 29, 60)) == [1, 2]
  expect best_songs(numbered([60], from: 9), numbered([1]), 0, 60).is_empty()
  expect best_songs([], [], 120, 60).is_empty()
}

test "the longest songs and pauses can fill the shortest and the longest bookings" {
  songs = numbered(List.filled(200, 5999))
  expect ids(best_songs([], songs, 120, 60)) == [1]
  expect best_songs([], songs, 120, 24 * 60 * 60) == songs[..15]
}

// This is written from the rule in README.md alone. It tries every choice, those with earlier songs
// first.
fn model_fill(kept: [Song], spare: [Song], pause: Int, booked: Int) -> List<Song> {
  var ways: List<List<Song>> = [[]]
  for it in reverse spare { ways = ways.map(way => [it] + way) + ways }
  lengths = ways.map(way => {
    all = kept + way
    all.sum(it => Int(it.seconds)) + pause * max(0, all.size - 1)
  })

  least = lengths.filter(it => it >= booked).min() else return spare.list()
  ways[lengths.find(least) else panic("it's one of them")]
}

// The lengths are few and short, so that choices often tie.
test "a fill agrees with trying every choice" (seed: u32) {
  var rng = random.new(seed)
  kept = numbered(List.filled_by(rng.below(3), _ => 1 + rng.below(9)), from: 20)
  spare = numbered(List.filled_by(rng.below(9), _ => 1 + rng.below(9)))
  (pause, booked) = (rng.below(4), 1 + rng.below(40))
  expect best_songs(kept, spare, pause, booked) == model_fill(kept, spare, pause, booked)
}
