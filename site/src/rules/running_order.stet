// The order of a group's songs. Every entry in the songbook has a position in it, playable or not,
// and the playable list is this order with the others left out.
import ./invitations { Booking, Invitation, InvitationId }
import ./lineups { is_playable }
import ./lists { is_rearranged, rearranged }
import ./music { Song, SongId }
import ./school { School }
import ./sets
import ./students { Member }

// An entry, and where the songbook has it. A title's key is slow to work out, so it's kept here.
data Listing { song: Song, title: Text, position: Int }

// What the last move saved comes first, then the requests, and then the rest of the songbook.
pub fn of(school: School, invitation: Invitation) -> List<SongId> {
  claim is_permutation(result, school.songs.map(it => it.id))
  claim result.all_distinct(it => it)

  book = List.filled_by(school.songs.size, position => {
    song = school.songs[position]
    Listing { song, title: song.title_key(), position }
  })

  prove book.map(it => it.song.id) == school.songs.map(it => it.id)
  ahead = invitation.order + requested_entries(book, invitation.booking)
  borrowed = borrowed_positions(school.members(invitation.placements), book)
  book
    .sorted_by(
      it => (ahead.find(it.song.id) else ahead.size, borrowed.get(it.song.id) else it.position)
    )
    .map(it => it.song.id)
}

// The entries that were ticked, in that order, and then all that have one of their titles.
fn requested_entries(book: [Listing], booking: Booking) -> List<SongId> {
  titles = book.filter(it => booking.requests.has(it.song.id)).map(it => it.title)
  booking.requests + book.filter(it => titles.has(it.title)).map(it => it.song.id)
}

// Each entry that stands in for an earlier one with its title, and the position of that one.
fn borrowed_positions(group: [Member], book: [Listing]) -> Map<SongId, Int> {
  var positions = Map<SongId, Int>()
  for _, namesakes in book.group_by(it => it.title) {
    if namesakes.size == 1 { continue }
    playable = sets.playable(group, namesakes.map(it => it.song)).map(it => it.id)
    for at, listing in namesakes {
      earlier = namesakes[..at].first_where(it => stands_in_for(listing.song, it.song, playable))
        else continue
      positions[listing.song.id] = earlier.position
    }
  }

  positions
}

// A set has only the longest playable entry of a title, which stands in for the shorter ones.
fn stands_in_for(entry: Song, namesake: Song, playable: [SongId]) -> Bool {
  if entry.seconds <= namesake.seconds { return false }

  // An entry that's playable only keeps out one that's playable too. Nobody can tell what will be
  // playable when any other entry comes back, so it's taken to keep out every shorter one.
  if playable.has(entry.id) { playable.has(namesake.id) } else { true }
}

// A tab that's behind may ask to move a song that the group can no longer play.
fn playable_among(school: School, invitation: Invitation, ids: [SongId]) -> List<SongId> {
  spec group = school.members(invitation.placements)
  claim result
    == ids.filter(id => any song in school.songs { song.id == id and is_playable(group, song) })

  playable = sets.playable(school.members(invitation.placements), school.songs)
  ids.filter(id => playable.any(it => it.id == id))
}

// The moved songs trade positions among themselves. The whole running order is then saved.
pub fn reorder(edit school: School, id: InvitationId, moved: [SongId]) {
  spec before = old school
  claim school.students == before.students and school.songs == before.songs
  claim school.invitations.size == before.invitations.size and every at, was in before.invitations {
    now = school.invitations[at]
    now == Invitation { ..was, order: now.order }
      and if was.id == id {
        is_rearranged(of(before, was), playable_among(before, was, moved), now.order)
      } else {
        now == was
      }
  }

  // Whatever is asked for, a song that the group can't play stays where it was.
  claim every at, was in before.invitations {
    every position, held in of(before, was) {
      every song in school.songs {
        if was.id == id
            and song.id == held
            and not is_playable(before.members(was.placements), song) {
          school.invitations[at].order.get(position) == held
        }
      }
    }
  }

  invitation = school.invitation(id) else return
  order = rearranged(of(school, invitation), playable_among(school, invitation, moved))
  school.set_order(id, order)
}
