// The school that a first visit opens with. The songs are real, but the people and the
// arrangements are made up.
import ./rules/invitations { Booking, InvitationId }
import ./rules/music { MusicKey, Name, Part, Role, Seconds, Song, SongId, Style }
import ./rules/school { School, unsaved_id }
import ./rules/seating { StudentId }
import ./rules/students { Placement, Skill, Student }

const strings: List<Part> = [:voice, :violin_1, :violin_2, :guitar, :guitarron]
const small_band: List<Part> = [:voice, :violin_1, :trumpet_1, :vihuela, :guitarron]
const two_trumpets: List<Part> = [:voice, :violin_1, :trumpet_1, :trumpet_2, :vihuela, :guitarron]

const instrumental: List<Part> = [
  :violin_1, :violin_2, :trumpet_1, :trumpet_2, :vihuela, :guitarron,
]

pub fn build() -> School {
  var made = School()
  add_songs(edit made)
  add_students(edit made)
  add_invitations(edit made)
  made
}

// The songs are in the order that the school teaches them.
fn add_songs(edit made: School) {
  made.save_song(
    song("De Colores", :vals, 150, [:g, :d], [:voice, :violin_1, :vihuela, :guitarron])
  )
  made.save_song(song("Las Mañanitas", :vals, 185, [:g, :a], small_band))
  made.save_song(song("Cielito Lindo", :ranchera, 200, [:d, :a], small_band))
  made.save_song(song("Las Golondrinas", :cancion, 190, [:g], strings))
  made.save_song(song("El Rey", :ranchera, 155, [:g, :f], two_trumpets, overlaps: true))
  made.save_song(song("Volver, Volver", :ranchera, 180, [:g, :f], small_band, overlaps: true))
  made.save_song(song("Jarabe Tapatío", :son, 165, [:d], instrumental))
  made.save_song(song("Si Nos Dejan", :bolero, 160, [:c, :f], small_band))
  made.save_song(song("Sabor a Mí", :bolero, 195, [:f, :e_flat], strings))
  made.save_song(song("México Lindo y Querido", :ranchera, 190, [:d, :a], Part.all))
  made.save_song(song("El Son de la Negra", :son, 185, [:g], Part.all, overlaps: true))
  made.save_song(song("Amor Eterno", :bolero, 310, [:d, :b_flat], strings))
  made.save_song(song("Guadalajara", :son, 215, [:d], Part.all, overlaps: true))
  made.save_song(song("La Malagueña", :huapango, 270, [:a], strings))
}

fn song(
  title: Name,
  style: Style,
  seconds: Seconds,
  keys: List<MusicKey>,
  parts: [Part],
  overlaps: Bool = false,
) -> Song {
  Song {
    id: SongId(unsaved_id),
    title,
    style,
    seconds,
    keys,
    parts,
    trumpets_overlap_voice: overlaps,
  }
}

fn add_students(edit made: School) {
  enroll(edit made, "Ana Reyes", [(:violin_1, 14), (:violin_2, 7)])
  enroll(edit made, "Beto Salazar", [(:guitarron, 14)])
  enroll(edit made, "Camila Soto", [(:violin_1, 12), (:violin_2, 4)])
  enroll(edit made, "Diego Vargas", [(:trumpet_1, 13), (:voice, 8)], sings_in: [:c, :d, :g])
  enroll(edit made, "Emilio Castro", [(:guitar, 9), (:vihuela, 3)])
  enroll(edit made, "Iker Navarro", [(:violin_2, 7)])
  enroll(edit made, "Itzel Campos", [(:guitarron, 9)])
  enroll(edit made, "Lupe Ortega", [(:violin_2, 11), (:voice, 6)], sings_in: [:d, :g])
  enroll(edit made, "Mateo Luna", [(:vihuela, 13), (:guitar, 12)])
  enroll(edit made, "Paola Ríos", [(:vihuela, 8)])
  enroll(edit made, "Renata Mora", [(:trumpet_2, 10)])
  enroll(edit made, "Sofía Herrera", [(:guitar, 11), (:voice, 13)], sings_in: [:c, :d, :f, :g])
  enroll(edit made, "Tomás Ibarra", [(:trumpet_1, 8), (:trumpet_2, 5)])
  enroll(edit made, "Valeria Fuentes", [(:voice, 12)], sings_in: [:d, :f, :a, :b_flat])

  // Valeria's voice is higher, so those who play with her have been learning songs in her keys.
  transpose(edit made, "De Colores", :d, ["Camila", "Paola", "Itzel"])
  transpose(edit made, "Las Mañanitas", :a, ["Camila", "Tomás", "Itzel"])
  transpose(edit made, "Si Nos Dejan", :f, ["Camila", "Tomás", "Paola", "Itzel"])
  transpose(edit made, "Volver, Volver", :f, ["Camila", "Paola", "Itzel"])
}

// `progress` says how far through the book the student is on each part, in each song's first key.
fn enroll(edit made: School, name: Name, progress: [(Part, Size)], sings_in: List<MusicKey> = []) {
  var skills = List<Skill>()
  for (part, count) in progress {
    for it in made.songs[..count] {
      if it.parts.has(part) { skills.push(Skill(it.id, part, it.keys[0])) }
    }
  }

  roles = Role.all.filter(role => progress.any(it => it.0.role == role))
  made.save_student(Student {
    id: StudentId(unsaved_id),
    name,
    roles,
    voice_keys: sings_in,
    skills,
  })
}

fn transpose(edit made: School, title: Str, key: MusicKey, names: [Str]) {
  id = song_called(made, title)
  for name in names {
    student = copy student_called(made, name)
    for skill in student.skills.filter(it => it.song == id) {
      made.teach(student.id, Skill(id, skill.part, key))
    }
  }
}

fn add_invitations(edit made: School) {
  invite(
    edit made,
    "Los Jilgueros",
    Booking { host: "Marisol’s quinceañera", day: :saturday, start: 16 * 60, minutes: 30 },
    ["México Lindo y Querido", "Las Mañanitas", "El Son de la Negra", "Sabor a Mí"],
    ["Ana", "Lupe", "Diego", "Renata", "Mateo", "Sofía", "Beto"],
  )
  invite(
    edit made,
    "Las Estrellitas",
    Booking { host: "Casa del Sol senior home", day: :saturday, start: 16 * 60 + 15, minutes: 15 },
    ["Cielito Lindo", "Las Mañanitas", "Sabor a Mí"],
    ["Camila", "Iker", "Tomás", "Paola", "Emilio", "Itzel", "Valeria"],
  )
  invite(
    edit made,
    "Sol de la Mañana",
    Booking { host: "Doña Elena’s birthday", day: :sunday, start: 8 * 60, minutes: 15 },
    ["Las Mañanitas", "De Colores"],
    ["Camila", "Lupe", "Tomás", "Mateo", "Beto", "Valeria"],
  )
  invite(
    edit made,
    "Los Caminantes",
    Booking { host: "Parish kermés", day: :sunday, start: 13 * 60, minutes: 20 },
    ["El Rey", "Jarabe Tapatío", "Volver, Volver"],
    ["Ana", "Iker", "Diego", "Renata", "Paola", "Itzel"],
  )
}

fn invite(edit made: School, group_name: Name, booking: Booking, titles: [Str], names: [Str]) {
  requests = titles.map(title => song_called(made, title))
  id = made.save_invitation(InvitationId(unsaved_id), group_name, Booking { ..booking, requests })
  for name in names {
    student = copy student_called(made, name)
    for role in student.roles { made.place(id, Placement { student: student.id, role }) }
  }
}

fn student_called(made: School, first_name: Str) -> read Student {
  made.students.first_where(it => it.name.starts_with(first_name)) else panic("no such student")
}

fn song_called(made: School, title: Str) -> SongId {
  made.songs.first_where(it => it.title == title)?.id else panic("no such song")
}
