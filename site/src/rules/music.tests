import ./fixtures { song }

fn key_of(title: Name) -> Text { Song { ..song(1, [:guitar]), title }.title_key() }

// What may stand anywhere in a title without making a different song.
table Separator | text: Str {
  space         | " "
  no_break      | "\u{a0}"
  zero_width    | "\u{200b} "
  joiner        | " \u{2060}"
  comma         | ", "
  tight_comma   | ","
  hyphen        | "-"
  dash          | " – "
  ellipsis      | "… "
  period        | ". "
  exclamation   | "! ¡"
  question      | "? ¿"
  quotes        | "” “"
  apostrophe    | "’ "
  brackets      | ") ("
  accent_key    | "´"
  backtick      | "`"
  phonetic      | "\u{2bc}"
  plus          | "+"
  emoji         | "🎺"
}

// What tells two songs apart, with two ways to type each.
table Sign | plain: Str | other: Str {
  a        | "a"        | "Á"
  b        | "b"        | "B"
  i        | "i"        | "i\u{301}"
  n        | "n"        | "Ñ"
  one      | "1"        | "1\u{fe0f}\u{20e3}"
  two      | "2"        | "2"
  sharp    | "#"        | "♯"
  flat     | "♭"        | "♭"
}

data Typed { sign: Sign, is_plain: Bool, then: List<Separator> }

fn title_of(signs: [Typed]) -> Text {
  signs
    .map(it => {
      sign = if it.is_plain { it.sign.plain } else { it.sign.other }
      "{sign}{it.then.map(separator => "{separator.text}").join("")}"
    })
    .join("")
}

test "two titles are one song just when they have the same letters, digits, sharps and flats" (
  first: List<Typed>,
  second: List<Typed>,
) {
  signs = first.map(it => it.sign)
  key = key_of("El {title_of(first)}")
  expect key == key_of("el{signs.map(it => "{it.plain}").join("")}")
  expect key == key_of("el {signs.map(it => "{it.plain}").join(" ")}")
  expect (key == key_of("El {title_of(second)}")) == (signs == second.map(it => it.sign))
}

test "every letter and digit counts, and no space, punctuation or symbol but a sharp or flat" {
  set_time_limit(120s)
  plain = key_of("Pal Norte")
  misjudged = List.filled_by(0x20000, code => code).filter(code => {
    sign = Char.of(code) else return false
    kind = unicode.category(sign).label
    does_count = key_of("Pa{sign}l Norte") != plain
    if kind[0] is 'P' | 'S' | 'Z' or kind is "Cc" | "Cf" | "Co" {
      return does_count != (sign is '#' | '\u{ff03}' | '♯' | '♭')
    }

    kind is "Lu" | "Ll" | "Lt" | "Lo" | "Nd" and does_count == unicode.is_default_ignorable(sign)
  })

  expect misjudged.map(code => code.hex(4)) == []
}

test "an apostrophe or accent that Unicode calls a letter doesn't count" {
  expect key_of("Pa{each("ʼ", "ʻ", "ʹ", "ˊ", "\u{02cb}", "ˆ")}l Norte") == key_of("Pal Norte")
}

test "a numeral counts, and so does a mark that's part of the spelling" {
  (first, second) = each(("Popurrí Ⅰ", "Popurrí Ⅱ"), ("कल", "काल"), ("ビル", "ビール"))
  expect key_of(first) != key_of(second)
}

test "punctuation parts two words as a space does" {
  expect key_of("Volver{each(Separator.all).text}Volver") == key_of("Volver Volver")
}

test "in a title, ñ matches n" { expect key_of("Las Mañanitas") == key_of("Las Mananitas") }
