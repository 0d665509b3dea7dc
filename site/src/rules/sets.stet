// A group's playable list, and how long it lasts.
import ./lineups { Lineup, has_everyone, is_first_key, is_lineup, is_playable }
import ./lists { are_distinct }
import ./music { Song, SongId }
import ./students { Member }

pub data Number { song: Song, lineup: Lineup }

// The number keeps the rules, in the first of its song's keys that the group shares, and has all
// who can play along. It's never a duet.
pub spec fn is_cast_from(group: [Member], number: Number) -> Bool {
  is_lineup(group, number.song, number.lineup.key, number.lineup.seats)
    and is_first_key(group, number.song, number.lineup.key)
    and has_everyone(group, number.song, number.lineup)
    and number.lineup.second_voice is none
}

pub data SetList { numbers: List<Number>, seconds: Int, unplayable: List<Song> }

pub spec fn has_distinct_ids(songs: [Song]) -> Bool {
  every later in 0..songs.size {
    every earlier in 0..later { songs[earlier].id != songs[later].id }
  }
}

pub spec fn has_distinct_titles(songs: [Song]) -> Bool {
  every later in 0..songs.size {
    every earlier in 0..later { songs[earlier].title_key() != songs[later].title_key() }
  }
}

pub spec fn is_among(song: Song, songs: [Song]) -> Bool {
  any it in songs { it.title_key() == song.title_key() }
}

pub fn has_title_of(songs: [Song], song: Song) -> Bool {
  claim result == is_among(song, songs)

  title = song.title_key()
  songs.any(it => it.title_key() == title)
}

// The songs whose titles none of the others has.
pub fn not_among(songs: [Song], others: [Song]) -> List<Song> {
  claim result == songs.filter(song => not is_among(song, others))
  claim result.is_empty() == every song in songs { is_among(song, others) }
  claim if are_distinct(songs) { are_distinct(result) }
  claim songs.size - result.size == songs.count(song => is_among(song, others))

  titles = others.map(it => it.title_key())
  songs.filter(song => not titles.has(song.title_key()))
}

// `listed` has each title among `entries` once, from its longest entry.
pub spec fn has_each_once(listed: [Song], entries: [Song]) -> Bool {
  has_distinct_titles(listed)
    and every song in listed { entries.has(song) }
    and every entry in entries {
      any song in listed {
        song.title_key() == entry.title_key() and song.seconds >= entry.seconds
      }
    }
}

// Lists all that the group can play. The page gives it the running order, which names every song.
// Any that `order` doesn't name go last.
pub fn build(group: [Member], songs: [Song], order: [SongId]) -> SetList {
  spec listed = result.numbers.map(it => it.song)
  spec entries = songs.filter(song => is_playable(group, song))

  // However many keys a song is playable in, however often `order` names it, and however many
  // entries the songbook has for it, it's listed once and counted once.
  claim has_each_once(listed, entries)
  claim if has_distinct_ids(songs) { has_distinct_ids(listed) }
  claim result.seconds == listed.sum(song => song.seconds)
  claim if has_distinct_titles(songs) {
    is_permutation(listed, entries) and result.seconds == entries.sum(song => song.seconds)
  }

  claim every it in result.numbers { is_cast_from(group, it) }
  claim result.numbers.is_sorted_by(it => order.find(it.song.id) else order.size)
  claim result.unplayable == songs.filter(song => not is_playable(group, song))

  found = playable(group, songs)
  var numbers = cast(group, once_each(found))
  numbers.sort_by(it => order.find(it.song.id) else order.size)
  seconds = numbers.sum(it => Int(it.song.seconds))
  SetList { numbers, seconds, unplayable: songs.filter(song => not found.has(song)) }
}

// The songbook's entries that the group can play, of which two may have one title.
pub fn playable(group: [Member], songs: [Song]) -> List<Song> {
  claim result == songs.filter(song => is_playable(group, song))

  songs.filter(song => lineups.find(group, song) is not none)
}

// A title can't be entered twice, but a school that was saved earlier or by hand may have one that
// was. The longest entry is kept, so that placing another student never shortens a set.
pub fn once_each(entries: [Song]) -> List<Song> {
  claim has_each_once(result, entries)
  claim if has_distinct_titles(entries) { result == entries }

  var kept = List<Song>(), titles = List<Text>()
  for done, entry in entries {
    invariant titles.size == kept.size
      and every at in 0..kept.size { titles[at] == kept[at].title_key() }

    // Each title so far is kept, in its longest entry so far.
    invariant has_each_once(kept, entries[..done])

    title = entry.title_key()
    if titles.find(title) is some(at) {
      if entry.seconds > kept[at].seconds { kept[at] = entry }
    } else {
      kept.push(entry)
      titles.push(title)
    }
  }

  kept
}

fn cast(group: [Member], songs: [Song]) -> List<Number> {
  proved require every song in songs { is_playable(group, song) }
  claim result.map(it => it.song) == songs
  claim every it in result { is_cast_from(group, it) }

  var numbers = List<Number>()
  for song in songs {
    lineup = lineups.find(group, song) else panic("the song is playable")
    numbers.push(Number { song, lineup: lineups.with_everyone(group, song, lineup) })
  }

  numbers
}
