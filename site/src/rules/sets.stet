// A group's playable list, and how long it lasts.
import ./lineups { Lineup, is_first_key, is_lineup, is_playable }
import ./music { Song, SongId }
import ./students { Member }

pub data Number { song: Song, lineup: Lineup }

// The number keeps the rules, in the first of its song's keys that the group shares.
pub spec fn is_cast_from(group: [Member], number: Number) -> Bool {
  is_lineup(group, number.song, number.lineup.key, number.lineup.seats)
    and is_first_key(group, number.song, number.lineup.key)
}

pub data SetList { numbers: List<Number>, seconds: Int }

pub spec fn has_distinct_ids(songs: [Song]) -> Bool {
  every later in 0..songs.size {
    every earlier in 0..later { songs[earlier].id != songs[later].id }
  }
}

pub spec fn has_distinct_titles(songs: [Song]) -> Bool {
  every later in 0..songs.size {
    every earlier in 0..later { songs[earlier].title_key() != songs[later].title_key() }
  }
}

// Lists all that the group can play. The songs that `order` names come first, in that order.
pub fn build(group: [Member], songs: [Song], order: [SongId]) -> SetList {
  claim is_permutation(
    result.numbers.map(it => it.song),
    songs.filter(song => is_playable(group, song)),
  )
  claim every it in result.numbers { is_cast_from(group, it) }
  claim result.seconds == songs.filter(song => is_playable(group, song)).sum(song => song.seconds)

  // However many keys a song is playable in, and however often `order` names it, it's listed once.
  claim if has_distinct_ids(songs) { has_distinct_ids(result.numbers.map(it => it.song)) }

  var numbers = playable(group, songs)
  numbers.sort_by(it => order.find(it.song.id) else order.size)
  seconds = numbers.sum(it => Int(it.song.seconds))
  SetList { numbers, seconds }
}

fn playable(group: [Member], songs: [Song]) -> List<Number> {
  claim result.map(it => it.song) == songs.filter(song => is_playable(group, song))
  claim every it in result { is_cast_from(group, it) }

  var numbers = List<Number>()
  for song in songs {
    lineup = lineups.find(group, song) else continue
    numbers.push(Number { song, lineup: lineups.with_everyone(group, song, lineup) })
  }

  numbers
}

pub fn SetList.has(self, song: SongId) -> Bool { @numbers.any(it => it.song.id == song) }
