// The words that the rest of the program uses: keys, instruments, parts and songs.
import text_search
import unicode
import ./lists { are_distinct }

pub table MusicKey | label: Str | solfege: Str {
  c                | "C"        | "Do"
  d_flat           | "D♭"       | "Re♭"
  d                | "D"        | "Re"
  e_flat           | "E♭"       | "Mi♭"
  e                | "E"        | "Mi"
  f                | "F"        | "Fa"
  f_sharp          | "F♯"       | "Fa♯"
  g                | "G"        | "Sol"
  a_flat           | "A♭"       | "La♭"
  a                | "A"        | "La"
  b_flat           | "B♭"       | "Si♭"
  b                | "B"        | "Si"
}

// What the teacher can place a student on.
pub table Role | label: Str {
  singer       | "Singer"
  violin       | "Violin"
  trumpet      | "Trumpet"
  vihuela      | "Vihuela"
  guitar       | "Guitar"
  guitarron    | "Guitarrón"
}

// One line of an arrangement.
pub table Part | label: Str  | role: Role {
  voice        | "Vocal"     | :singer
  violin_1     | "Violin 1"  | :violin
  violin_2     | "Violin 2"  | :violin
  trumpet_1    | "Trumpet 1" | :trumpet
  trumpet_2    | "Trumpet 2" | :trumpet
  vihuela      | "Vihuela"   | :vihuela
  guitar       | "Guitar"    | :guitar
  guitarron    | "Guitarrón" | :guitarron
}

pub fn parts_for(roles: [Role], parts: [Part]) -> List<Part> {
  parts.filter(part => roles.has(part.role))
}

pub table Style | label: Str {
  ranchera      | "Ranchera"
  son           | "Son"
  bolero        | "Bolero"
  huapango      | "Huapango"
  vals          | "Vals"
  polka         | "Polka"
  cancion       | "Canción"
  other         | "Other"
}

pub type SongId = distinct Int
pub type Name = Text where not it.is_blank(), "can't be blank"

// Names that have one key are drawn alike, apart from their case.
pub fn name_key(name: Str) -> Text {
  var visible = ""
  for letter in name.chars {
    if not unicode.is_default_ignorable(letter) { visible.push_char(letter) }
  }

  unicode.name_key(unicode.words(visible).join(" "))
}

// A song's length is written as minutes and seconds, up to 99:59.
pub type Seconds = Int where 1 <= it < 6000

// `keys` are those that the school has the arrangement in, and `parts` are the ones it requires.
// A song that doesn't require the voice is an instrumental.
pub data Song {
  key id: SongId,
  title: Name,
  style: Style,
  seconds: Seconds,
  keys: List<MusicKey>,
  parts: List<Part>,
  trumpets_overlap_voice: Bool,
} where keys.size > 0 and parts.size > 0 and are_distinct(keys) and are_distinct(parts)

// A host knows a song by its title, so entries whose titles have one key are one song. The key
// is just the title's letters, digits, sharps and flats, without their case or accents.
pub fn Song.title_key(self) -> Text {
  var key = ""
  for sign in text_search.fold(name_key(@title)).chars {
    if sign is '#' | '♯' {
      key.push('#')
    } else if sign == '♭' or is_letter_or_digit(sign) {
      key.push_char(sign)
    }
  }

  key
}

fn is_letter_or_digit(sign: Char) -> Bool {
  match unicode.category(sign) {
    :uppercase_letter | :lowercase_letter | :titlecase_letter | :other_letter => true
    :decimal_number | :letter_number | :other_number => true

    // Folding has taken the accents off, and what's left is spelling, such as a Hindi vowel, unless
    // it's the stem of a musical note.
    :nonspacing_mark | :spacing_mark => sign is not '\u{1d100}'..='\u{1d1ff}'

    // Unicode calls these letters, but they're drawn as apostrophes and loose accents.
    :modifier_letter => sign is not '\u{2b9}'..='\u{2ff}'
    else => false
  }
}
