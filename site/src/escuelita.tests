// A school that's small enough to work out by hand, for the page's tests.
//
// The wedding's group can play Cuatro and Dos. Diego can't both sing Uno and play its trumpet,
// Mateo can't play both parts of Tres, and Diego can't sing Cinco in A.
// The plaza's group can play only Cuatro. Paola could learn Tres, and Sofía could learn Cinco.
import ./rules/fixtures { invite, school_of, song, student }
import ./rules/invitations { Booking }
import ./rules/music { Song }
import ./rules/school { School }
import ./rules/students { Student }

pub fn build() -> School {
  songs = [
    Song {
      ..song(1, [:voice, :trumpet_1, :guitar], keys: [:g, :a], seconds: 100, overlaps: true),
      title: "Uno",
    },
    Song { ..song(2, [:voice, :trumpet_1], seconds: 130), title: "Dos" },
    Song { ..song(3, [:vihuela, :guitar], keys: [:d], seconds: 200), title: "Tres" },
    Song { ..song(4, [:guitar], keys: [:g, :a], seconds: 61), title: "Cuatro" },
    Song { ..song(5, [:voice, :guitar], keys: [:a], seconds: 170), title: "Cinco" },
  ]

  diego = student(
    6,
    [:singer, :trumpet],
    knows: [
      (1, :voice, :g), (1, :trumpet_1, :g), (2, :voice, :g), (2, :trumpet_1, :g), (5, :voice, :a),
    ],
    sings_in: [:g],
  )
  mateo = student(7, [:vihuela, :guitar], knows: [
    (1, :guitar, :g), (3, :vihuela, :d), (3, :guitar, :d), (4, :guitar, :g), (4, :guitar, :a),
    (5, :guitar, :a),
  ])
  sofia = student(8, [:singer], knows: [(1, :voice, :g)], sings_in: [:g, :a])
  var made = school_of(songs, [
    Student { ..diego, name: "Diego" },
    Student { ..mateo, name: "Mateo" },
    Student { ..sofia, name: "Sofía" },
    Student { ..student(9, [:vihuela]), name: "Paola" },
  ])

  invite(edit made, [6, 7], requests: [1, 4], start: 600, minutes: 4)
  invite(edit made, [7, 8, 9], requests: [3], start: 660, minutes: 3)
  for at, host in ["Wedding", "Plaza"] {
    it = copy made.invitations[at]
    made.save_invitation(it.id, it.group_name, Booking { ..it.booking, host })
  }

  made
}
