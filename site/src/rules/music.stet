// The words that the rest of the program uses: keys, instruments, parts and songs.
import text_search
import unicode
import ./lists { are_distinct }

pub table MusicKey | label: Str | solfege: Str {
  c                | "C"        | "Do"
  d_flat           | "D♭"       | "Re♭"
  d                | "D"        | "Re"
  e_flat           | "E♭"       | "Mi♭"
  e                | "E"        | "Mi"
  f                | "F"        | "Fa"
  f_sharp          | "F♯"       | "Fa♯"
  g                | "G"        | "Sol"
  a_flat           | "A♭"       | "La♭"
  a                | "A"        | "La"
  b_flat           | "B♭"       | "Si♭"
  b                | "B"        | "Si"
}

// What the teacher can place a student on.
pub table Role | label: Str {
  singer       | "Singer"
  violin       | "Violin"
  trumpet      | "Trumpet"
  vihuela      | "Vihuela"
  guitar       | "Guitar"
  guitarron    | "Guitarrón"
}

// One line of an arrangement.
pub table Part | label: Str  | role: Role {
  voice        | "Vocal"     | :singer
  violin_1     | "Violin 1"  | :violin
  violin_2     | "Violin 2"  | :violin
  trumpet_1    | "Trumpet 1" | :trumpet
  trumpet_2    | "Trumpet 2" | :trumpet
  vihuela      | "Vihuela"   | :vihuela
  guitar       | "Guitar"    | :guitar
  guitarron    | "Guitarrón" | :guitarron
}

pub fn parts_for(roles: [Role], parts: [Part]) -> List<Part> {
  parts.filter(part => roles.has(part.role))
}

pub table Style | label: Str {
  ranchera      | "Ranchera"
  son           | "Son"
  bolero        | "Bolero"
  huapango      | "Huapango"
  vals          | "Vals"
  polka         | "Polka"
  cancion       | "Canción"
  other         | "Other"
}

pub type SongId = distinct Int
pub type Name = Text where not it.is_blank(), "can't be blank"

// Names that have one key are drawn alike, apart from their case.
pub fn name_key(name: Str) -> Text {
  var visible = ""
  for letter in name.chars {
    if not unicode.is_default_ignorable(letter) { visible.push_char(letter) }
  }

  unicode.name_key(unicode.words(visible).join(" "))
}

// A song's length is written as minutes and seconds, up to 99:59.
pub type Seconds = Int where 1 <= it < 6000

// `keys` are those that the school has the arrangement in, and `parts` are the ones it requires.
// A song that doesn't require the voice is an instrumental.
pub data Song {
  key id: SongId,
  title: Name,
  style: Style,
  seconds: Seconds,
  keys: List<MusicKey>,
  parts: List<Part>,
  trumpets_overlap_voice: Bool,
} where keys.size > 0 and parts.size > 0 and are_distinct(keys) and are_distinct(parts)

// A host knows a song by its title, so entries whose titles have one key are one song. The key
// is just the title's words, without their case or accents.
pub fn Song.title_key(self) -> Text {
  folded = text_search.fold(name_key(@title))
  unicode.split_where(folded, is_between_words).filter(word => not word.is_empty()).join(" ")
}

// Unicode counts # as punctuation, but in a title it's a sharp.
fn is_between_words(letter: Char) -> Bool {
  letter.is_space() or (letter != '#' and unicode.category(letter).label.starts_with("P"))
}
