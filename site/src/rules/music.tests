import ./fixtures { song }

fn key_of(title: Name) -> Text { Song { ..song(1, [:guitar]), title }.title_key() }

// What may stand between two words, or around them all, without making a different song.
table Separator | text: Str {
  space         | " "
  no_break      | "\u{a0}"
  zero_width    | "\u{200b} "
  joiner        | " \u{2060}"
  comma         | ", "
  tight_comma   | ","
  hyphen        | "-"
  dash          | " – "
  ellipsis      | "… "
  period        | ". "
  exclamation   | "! ¡"
  question      | "? ¿"
  quotes        | "” “"
  apostrophe    | "’ "
  brackets      | ") ("
}

table Word | plain: Str | other: Str {
  ay       | "ay"       | "AY"
  mi       | "mi"       | "Mí"
  rey      | "rey"      | "Rey"
  two      | "2"        | "2"
  f        | "f"        | "F"
  f_sharp  | "f#"       | "F#"
  f_flat   | "f♭"       | "F♭"
}

data Typed { word: Word, is_plain: Bool, then: List<Separator> }

fn title_of(words: [Typed]) -> Text {
  words
    .map(it => {
      word = if it.is_plain { it.word.plain } else { it.word.other }
      "{word}{it.then.map(separator => "{separator.text}").join("")} "
    })
    .join("")
}

test "two titles are one song just when they have the same words" (
  first: List<Typed>,
  second: List<Typed>,
) {
  words = first.map(it => it.word)
  key = key_of("El {title_of(first)}")
  expect key == key_of("el {words.map(it => "{it.plain}").join(" ")}")
  expect (key == key_of("El {title_of(second)}")) == (words == second.map(it => it.word))
}

test "punctuation parts two words as a space does" {
  expect key_of("Volver{each(Separator.all).text}Volver") == key_of("Volver Volver")
}

test "in a title, ñ matches n" { expect key_of("Las Mañanitas") == key_of("Las Mananitas") }
