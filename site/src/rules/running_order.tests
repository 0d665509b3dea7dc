import json
import random
import ./fixtures { duo, invite, retitled, school_of, song, student }
import ./performances { set_for }
import ./seating { StudentId }
import ./students { Skill }

test "a set opens with the requests, until the teacher chooses an order" {
  var made = duo()
  expect set_for(made, made.invitations[0]).numbers.map(it => Int(it.song.id)) == [2, 1]
  reorder(edit made, InvitationId(5), [SongId(1), SongId(2)])
  expect set_for(made, made.invitations[0]).numbers.map(it => Int(it.song.id)) == [1, 2]
}

// A guitarist knows some of eight entries, of which some share a title, and some are requested. The
// saved order names any of them, even twice, and may name a song that isn't in the book.
fn drawn_songbook(edit rng: random.Rng) -> School {
  songs = List.filled_by(8, at => song(at + 1, [:guitar], seconds: 100 + rng.below(3)))
  ids = songs.map(it => Int(it.id))
  knows = ids.filter(_ => rng.below(3) > 0).map(id => (id, music.Part.guitar, music.MusicKey.g))
  var made = school_of(songs, [student(9, [:guitar], knows: knows)])
  var requests = ids.filter(_ => rng.below(5) == 0)
  rng.shuffle(edit requests)
  invite(edit made, [9], requests: requests)
  for _ in 0..rng.below(4) {
    made = retitled(made, "Song {1 + rng.below(8)}", "Song {1 + rng.below(8)}")
  }

  order = List.filled_by(rng.below(4), _ => 1 + rng.below(9))
  School.from_file(json.encode(made).replace(`"order":[]`, `"order":` + json.encode(order)))
    else panic("any order can be read")
}

fn listed(made: School) -> List<Song> {
  set_for(made, made.invitations[0]).numbers.map(it => it.song)
}

// The playable list, once the guitarist has learned every entry of each title that it lacks.
fn listed_once_learned(take made: School) -> List<Song> {
  for it in sets.not_among(made.songs, listed(made)) {
    made.teach(StudentId(9), Skill(it.id, :guitar, :g))
  }

  listed(made)
}

test "a move gives the order that was asked for, and every other song comes back where it would have" (
  seed: u32,
) {
  var rng = random.new(seed)
  for _ in 0..10 {
    var made = drawn_songbook(edit rng)
    for _ in 0..2 {
      unmoved = listed_once_learned(made)
      var order = listed(made)
      rng.shuffle(edit order)
      reorder(edit made, InvitationId(10), order.map(it => it.id))
      expect listed(made) == order
      for at, it in listed_once_learned(made) { expect order.has(it) or it == unmoved[at] }
    }
  }
}

// This sorts just the playable titles, each from where the songbook first has a playable entry.
fn model_listed(made: School) -> List<Song> {
  invitation = made.invitations[0]
  known = made.songs.filter(it => made.students[0].can_perform(it.id, :guitar, :g))
  var longest = List<Song>()
  for it in known {
    entries = known.filter(other => other.title == it.title)
    longest.push_unique(entries.min_by(other => -other.seconds) else panic("it's one of them"))
  }

  asked = made.songs_with(invitation.booking.requests).map(it => it.title)
  longest.sorted_by(
    it => (
      invitation.order.find(it.id) else invitation.order.size,
      invitation.booking.requests.find(it.id) else invitation.booking.requests.size,
      if asked.has(it.title) { Int(it.id) } else { Int.max_value() },
    )
  )
}

test "the playable list has the saved order, then the requests, and then the songbook's" (
  seed: u32,
) {
  var rng = random.new(seed)
  for _ in 0..10 {
    made = drawn_songbook(edit rng)
    expect listed(made) == model_listed(made)
  }
}

test "a move saves a longer entry beside a shorter one, unless only the longer is playable" {
  (known, saved) = each(
    ([2, 3].list(), [1, 4, 3, 2]),
    ([1, 2, 3].list(), [1, 4, 3, 2]),
    ([1, 2, 3, 4].list(), [1, 4, 3, 2]),
    ([2, 3, 4].list(), [1, 3, 2, 4]),
  )
  var made = school_of([1, 2, 3, 4].map(id => song(id, [:guitar], seconds: 100 + id)), [
    student(5, [:guitar], knows: known.map(id => (id, music.Part.guitar, music.MusicKey.g))),
  ])
  id = invite(edit made, [5])
  made = retitled(made, "Song 4", "Song 1")
  reorder(edit made, id, [SongId(3), SongId(2)])
  expect made.invitations[0].order.map(it => Int(it)) == saved
}

test "a tab that's behind doesn't move a song that has gone, or is no longer playable" {
  var made = school_of([1, 2, 3, 4].map(id => song(id, [:guitar])), [
    student(5, [:guitar], knows: [(2, :guitar, :g), (3, :guitar, :g)]),
  ])
  id = invite(edit made, [5])
  reorder(edit made, id, [9, 4, 3, 2, 1].map(it => SongId(it)))
  expect made.invitations[0].order.map(it => Int(it)) == [1, 3, 2, 4]
}
