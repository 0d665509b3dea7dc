import ./fixtures { group_of, seat, song, student }

const songs: List<Song> = [
  song(1, [:guitar], keys: [:g, :a], seconds: 100),
  song(2, [:guitar, :vihuela], seconds: 20),
  song(3, [:guitar], seconds: 3),
]

fn guitarist(id: Int) -> List<Member> {
  knows = [
    (1, music.Part.guitar, music.MusicKey.g),
    (1, :guitar, :a),
    (2, :guitar, :g),
    (3, :guitar, :g),
  ]
  group_of([student(id, [:guitar], knows: knows.list())])
}

test "a song counts once, though it's playable in two keys, by two students and asked for twice" {
  set = build(guitarist(1) + guitarist(2), songs, [SongId(1), SongId(1)])
  expect set.numbers.map(it => Int(it.song.id)) == [1, 3]
  expect set.seconds == 103
}

test "of the entries with one title, only the longest that the group can play is counted" {
  entries = [
    song(3, [:guitar], seconds: 50),
    song(1, [:guitar], seconds: 70),
    song(2, [:guitar, :vihuela], seconds: 90),
  ].map(it => Song { ..it, title: if it.seconds == 70 { "El Rey" } else { "el  rey" } })
  set = build(guitarist(1), each(entries, entries.reversed()), [SongId(3)])
  expect set.numbers.map(it => Int(it.song.id)) == [1] and set.seconds == 70
  expect set.unplayable.map(it => Int(it.id)) == [2]
}

test "the order comes first, and can name songs that aren't playable" {
  set = build(guitarist(1), songs, [SongId(2), SongId(3), SongId(9)])
  expect set.numbers.map(it => Int(it.song.id)) == [3, 1]
  expect set.unplayable.map(it => Int(it.id)) == [2]
}

test "nobody plays nothing" {
  expect build([], songs, []) == SetList { numbers: [], seconds: 0, unplayable: songs }
}

test "a spare player doubles a part, but there's only one singer" {
  both = [1, 2].map(
    id => student(id, [:singer, :guitar], knows: [(1, :guitar, :g), (1, :voice, :g)], sings_in: [
      :g,
    ])
  )
  set = build(group_of(both), [song(1, [:voice, :guitar])], [])
  expect set.numbers[0].lineup.seats == [seat(:voice, 1), seat(:guitar, 1), seat(:guitar, 2)]
}
