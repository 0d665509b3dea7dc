// What a host asked for. A host asks by title, so any entry with that title meets the request.
import ./invitations { Booking }
import ./music { Song }
import ./school { School }
import ./sets

// One entry for each song that the host asked for.
pub fn requested(school: School, booking: Booking) -> List<Song> {
  spec ticked = school.songs.filter(song => booking.requests.has(song.id))
  claim sets.has_each_once(result, ticked)
  claim if sets.has_distinct_titles(ticked) { result == ticked }

  sets.once_each(school.songs.filter(song => booking.requests.has(song.id)))
}

pub spec fn asks_for(songs: [Song], booking: Booking, song: Song) -> Bool {
  opaque
  any entry in songs {
    booking.requests.has(entry.id) and entry.title_key() == song.title_key()
  }
}

pub fn is_requested(school: School, booking: Booking, song: Song) -> Bool {
  claim result == asks_for(school.songs, booking, song)

  title = song.title_key()
  school.songs.any(entry => booking.requests.has(entry.id) and entry.title_key() == title)
}
