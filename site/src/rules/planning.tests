import random
import ./fixtures { entry, invite, retitled, school_of, small_world, song, student }
import ./invitations { Booking }
import ./running_order
import ./standings { Standing }
import ./students { Placement, Skill }

const first = InvitationId(6)

// The guitarist can play all but the fourth song. The host asks for the fourth, third and first.
fn soloist() -> School {
  var made = school_of(
    [1, 2, 3, 4].map(id => song(id, [:voice, :guitar], keys: [:g, :a], seconds: 100 * id)),
    [
      student(
        5,
        [:singer, :guitar],
        knows: [1, 2, 3].flat_map(id => [(id, music.Part.guitar, MusicKey.g), (id, :voice, :g)]),
        sings_in: [:g],
      ),
    ],
  )
  invite(edit made, [5], requests: [4, 3, 1])
  made
}

fn after(take made: School, steps: [Step]) -> Program? {
  for step in steps { take_step(edit made, first, step) }
  made.invitations[0].program
}

test "a program starts with the playable requests, in running order" {
  var made = soloist()
  expect after(made, [:start]) == Program { entries: [entry(3), entry(1)] }
  running_order.reorder(edit made, first, [2, 1, 3].map(id => SongId(id)))
  expect after(made, [:start]) == Program { entries: [entry(1), entry(3)] }
}

test "only a playable song that the program lacks is added" {
  steps: List<Step> = [4, 2, 1, 2, 9].map(id => Step.add(SongId(id)))
  expect after(soloist(), [Step.start] + steps)?.entries == [entry(3), entry(1), entry(2)]
}

test "a song that's taken out is left out, until it's added back with no choices" {
  steps: List<Step> = [:start, :choose_key(SongId(3), :g), :take_out(SongId(3))]
  expect after(soloist(), steps) == Program { entries: [entry(1)], left_out: [SongId(3)] }
  expect after(soloist(), steps + [:add(SongId(3))]) == Program { entries: [entry(1), entry(3)] }
  expect after(soloist(), steps + [:remove, :start]) == after(soloist(), [:start])
}

test "each choice leaves the other, and moves with its song" {
  steps: List<Step> = [
    :start,
    :choose_singer(SongId(3), StudentId(5)),
    :choose_key(SongId(3), :g),
    :reorder([SongId(1), SongId(3)]),
  ]
  expect after(soloist(), steps)?.entries == [entry(1), entry(3, singer: 5, key: :g)]
  expect after(soloist(), steps + [:choose_singer(SongId(3), none)])?.entries
    == [entry(1), entry(3, key: :g)]
}

test "a second voice is kept by the other choices and by a fill, which adds only solos" {
  var made = soloist()
  other = made.save_student(student(0, [:singer]))
  steps: List<Step> = [
    :start,
    :choose_second_voice(SongId(3), other),
    :choose_singer(SongId(3), StudentId(5)),
    :choose_key(SongId(3), :g),
    :fill_time,
  ]
  expect after(made, steps)?.entries
    == [entry(3, singer: 5, key: :g, second: Int(other)), entry(1), entry(2)]
  expect after(made, steps + [:choose_second_voice(SongId(3), none)])?.entries
    == [entry(3, singer: 5, key: :g), entry(1), entry(2)]
}

test "a student who has one voice isn't given the other" {
  lead = Step.choose_singer(SongId(3), StudentId(5))
  second = Step.choose_second_voice(SongId(3), StudentId(5))
  expect after(soloist(), [:start, lead, second])?.entries == [entry(3, singer: 5), entry(1)]
  expect after(soloist(), [:start, second, lead])?.entries == [entry(3, second: 5), entry(1)]
}

test "a fill adds the missing requests first, even to a program that's long enough" {
  var made = soloist()
  running_order.reorder(edit made, first, [2, 1, 3].map(id => SongId(id)))
  made.set_program(first, Program {})
  expect after(made, [:fill_time])?.entries == [entry(1), entry(3), entry(2)]
  made.save_invitation(first, "Sol", Booking { ..made.invitations[0].booking, minutes: 1 })
  expect after(made, [:add(SongId(2)), :fill_time])?.entries == [entry(2), entry(1), entry(3)]
}

test "a fill keeps a song to fix, and makes up its time" {
  var made = soloist()
  made.save_invitation(first, "Sol", Booking { ..made.invitations[0].booking, minutes: 5 })
  expect after(made, [:start, :fill_time]) == after(made, [:start])
  expect after(made, [:start, :choose_key(SongId(3), :a), :fill_time])?.entries
    == [entry(3, key: :a), entry(1), entry(2)]
}

test "a step that another tab has made pointless does nothing" {
  planned: List<Step> = [:start, :set_pause(9)]
  late: Step = each(
    Step.start,
    :take_out(SongId(2)),
    :reorder([3, 2, 1].map(id => SongId(id))),
    :choose_singer(SongId(1), StudentId(99)),
    :choose_second_voice(SongId(1), StudentId(99)),
    :choose_key(SongId(1), :d),
    :choose_key(SongId(2), :g),
  )
  expect after(soloist(), planned + [late]) == after(soloist(), planned)
  if late != :start { expect after(soloist(), [late]) is none }
}

test "a title that the songbook has twice is in a program once, and is left out as one" {
  var made = retitled(soloist(), "Song 4", "SONG 3")
  take_step(edit made, first, :start)

  // The longer entry now takes the other's place in the playable list.
  for part in made.songs[3].parts.list() { made.teach(StudentId(5), Skill(SongId(4), part, :g)) }
  expect after(made, [:add(SongId(4))])?.entries == [entry(3), entry(1)]
  expect after(made, [:fill_time])?.entries == [entry(3), entry(1), entry(2)]
  expect after(made, [:take_out(SongId(3)), :fill_time])?.entries == [entry(1), entry(2)]
  expect after(made, [:take_out(SongId(3)), :add(SongId(4))])
    == Program { entries: [entry(1), entry(4)] }
}

fn standing(made: School) -> Standing { Standing(made, made.invitations[0]) }

// A group that has been planned for at random, while its students and songs came and went.
fn drawn_school(seed: u32) -> School {
  (songs, students) = small_world(seed)
  var made = school_of(songs, students), rng = random.new(seed)
  id = invite(edit made, [4, 5, 6, 7], requests: [1 + rng.below(3)], minutes: 1 + rng.below(6))
  if rng.below(4) == 0 { made = retitled(made, "Song 3", "Song 1") }
  take_step(edit made, id, :start)
  for _ in 0..rng.below(12) {
    (tune, who) = (SongId(1 + rng.below(3)), StudentId(4 + rng.below(4)))
    match rng.below(16) {
      0..=2 => take_step(edit made, id, :add(tune))
      3 => take_step(edit made, id, :take_out(tune))
      4..=5 => take_step(edit made, id, :choose_singer(tune, who))
      6 => take_step(edit made, id, :choose_key(tune, if rng.below(2) == 0 { :g } else { :a }))
      7 => take_step(edit made, id, :set_pause(rng.below(121)))
      8 => take_step(edit made, id, :reorder([tune]))
      9 => made.remove_student(who)
      10 => made.remove_song(tune)
      11..=12 => take_step(edit made, id, :choose_second_voice(tune, who))
      else => made.place(
        id,
        Placement { student: who, role: music.Role.all[rng.below(6)] },
        is_placed: rng.below(2) == 0,
      )
    }
  }

  made
}

// Whether the song would be playable if the group had no other singer, and the song no other key.
// A second voice rules out the keys that they can't sing it in, and can't lead or play over it.
fn model_counts(made: School, planned: Entry) -> Bool {
  tune = made.song(planned.song) else panic("a program's songs are in the songbook")
  (singer, second) = (planned.choice.singer, planned.choice.second_voice)
  var placements = made.invitations[0].placements.filter(
    it => it.role != :singer or singer is none or singer == it.student
  )
  var keys = if planned.choice.key is some(key) { [key].list() } else { copy tune.keys }
  if second is some(id) {
    who = made.student(id) else panic("a program's singers are in the school")
    is_placed = made.invitations[0].placements.has(Placement { student: id, role: :singer })
    keys.retain(key => is_placed and who.can_perform(tune.id, :voice, key))
    placements.retain(
      it => it.student != id
        or not (it.role == :singer or (it.role == :trumpet and tune.trumpets_overlap_voice))
    )
  }

  not keys.is_empty() and lineups.find(made.members(placements), Song { ..tune, keys }) is not none
}

test "whatever has happened, a program has each title once, and its card adds up" (seed: u32) {
  made = drawn_school(seed)
  program = made.invitations[0].program else panic("it was started")
  expect sets.once_each(made.songs_with(program.songs())).size == program.entries.size

  played = made.songs_with(program.entries.filter(it => model_counts(made, it)).map(it => it.song))
  seconds = played.sum(it => Int(it.seconds)) + program.pause * max(0, played.size - 1)
  requests = made.songs_with(made.invitations[0].booking.requests)
  expect standing(made).concert.seconds == seconds
  expect standing(made).is_ready()
    == (played.size == program.entries.size
      and requests.all(asked => played.any(it => it.title == asked.title))
      and seconds >= 60 * made.invitations[0].booking.minutes)
}

test "no songs that are added by hand would do better on the card than a fill" (seed: u32) {
  made = drawn_school(seed)
  before = standing(made)
  var by_fill = copy made
  take_step(edit by_fill, before.invitation.id, :fill_time)
  best = standing(by_fill)
  expect best.concert.planned.starts_with(before.concert.planned)
  expect best.concert.to_fix == before.concert.to_fix
  expect not best.concert.planned.any(it => before.is_left_out(it.song))

  allowed = before.set.numbers.map(it => it.song).filter(it => not before.is_left_out(it))
  for way in 0..8 {
    var by_hand = copy made
    for at, it in allowed {
      if (way >> at) % 2 == 1 or before.is_requested(it) {
        take_step(edit by_hand, before.invitation.id, :add(it.id))
      }
    }

    other = standing(by_hand)
    expect best.requests_met() == other.requests_met() and best.seconds_short <= other.seconds_short
    if other.seconds_short == 0 { expect best.concert.seconds <= other.concert.seconds }
  }
}
