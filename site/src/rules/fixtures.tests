// Short ways to write songs and groups in tests, and small random worlds to try the rules on.
import json
import random
import ./invitations { Booking, InvitationId, MinuteOfDay, Minutes }
import ./lineups { Choice }
import ./music { MusicKey, Part, Role, Seconds, Song, SongId }
import ./programs { Entry }
import ./school { School }
import ./seating { Seat, StudentId }
import ./students { Member, Placement, Skill, Student }

pub fn song(
  id: Int,
  parts: List<Part>,
  keys: List<MusicKey> = [:g],
  seconds: Seconds = 180,
  overlaps: Bool = false,
) -> Song {
  Song {
    id: SongId(id),
    title: "Song {id}",
    style: :son,
    seconds,
    keys,
    parts,
    trumpets_overlap_voice: overlaps,
  }
}

pub fn seat(part: Part, student: Int) -> Seat { Seat { part, student: StudentId(student) } }

pub fn entry(id: Int, singer: Int? = none, key: MusicKey? = none, second: Int? = none) -> Entry {
  choice = Choice {
    singer: singer.map(it => StudentId(it)),
    key,
    second_voice: second.map(it => StudentId(it)),
  }

  Entry { song: SongId(id), choice }
}

// `knows` has a song's number, a part and a key for each skill.
pub fn student(
  id: Int,
  roles: List<Role>,
  knows: List<(Int, Part, MusicKey)> = [],
  sings_in: List<MusicKey> = [],
) -> Student {
  skills = knows.map(((number, part, key)) => Skill(SongId(number), part, key))
  Student { id: StudentId(id), name: "Student {id}", roles, voice_keys: sings_in, skills }
}

// Places each student on all of their roles.
pub fn group_of(students: [Student]) -> List<Member> {
  students.flat_map(each => each.roles.map(role => Member { student: each, role }))
}

// The songs have to be numbered from 1, and the students after them, as the school numbers them.
pub fn school_of(songs: [Song], students: [Student]) -> School {
  var made = School()
  for each in songs { expect made.save_song(each) == each.id }
  for each in students { expect made.save_student(each) == each.id }
  made
}

// Gives a song any title, even another's, as only a file or an earlier version of the page could.
pub fn retitled(made: School, from: Str, to: Str) -> School {
  json.try_decode<School>(json.encode(made).replace(json.encode(from), json.encode(to)))
    else panic("a school with two entries of one title can be read")
}

// Adds an invitation for Saturday, and places the numbered students on all of their roles.
pub fn invite(
  edit made: School,
  students: [Int],
  requests: List<Int> = [],
  start: MinuteOfDay = 600,
  minutes: Minutes = 10,
) -> ignorable InvitationId {
  number = made.invitations.size + 1
  booking = Booking {
    host: "Host {number}",
    day: :saturday,
    start,
    minutes,
    requests: requests.map(id => SongId(id)),
  }

  id = made.save_invitation(InvitationId(school.unsaved_id), "Group {number}", booking)
  for each in made.students.filter(it => students.has(Int(it.id))) {
    for role in each.roles { made.place(id, Placement { student: each.id, role }) }
  }

  id
}

// The first student can play either song, and the host asks for the second. The invitation is 5.
pub fn duo() -> School {
  var made = school_of(
    [song(1, [:guitar], seconds: 100), song(2, [:vihuela], seconds: 20)],
    [
      student(3, [:guitar, :vihuela], knows: [(1, :guitar, :g), (2, :vihuela, :g)]),
      student(4, [:guitar]),
    ],
  )
  invite(edit made, [3, 4], requests: [2])
  made
}

const few_keys: List<MusicKey> = [:g, :a]
const few_parts: List<Part> = [:voice, :trumpet_1, :trumpet_2, :vihuela, :guitar]
const few_roles: List<Role> = [:singer, :trumpet, :vihuela, :guitar]

// Three songs and four students, with so few parts and keys that they often compete for them.
pub fn small_world(seed: u32) -> (List<Song>, List<Student>) {
  var rng = random.new(seed)
  songs = List.filled_by(3, id => {
    parts = few_parts.filter(_ => rng.below(5) < 3)
    keys = if rng.below(2) == 0 { few_keys } else { [few_keys[rng.below(2)]] }
    song(
      id + 1,
      if parts.is_empty() { [:guitar] } else { parts },
      keys: keys,
      seconds: 100 + 10 * id,
      overlaps: rng.below(2) == 0,
    )
  })

  every_skill = songs.flat_map(
    each => few_parts.flat_map(part => few_keys.map(key => (Int(each.id), part, key)))
  )
  students = List.filled_by(4, id => {
    roles = few_roles.filter(_ => rng.below(3) > 0)
    knows = every_skill.filter(_ => rng.below(5) < 2)
    student(id + 4, roles, knows: knows, sings_in: few_keys.filter(_ => rng.below(3) > 0))
  })

  (songs, students)
}
