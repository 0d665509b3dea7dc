import ./rules/fixtures { student }

// Spellings of one person's first name are drawn alike, apart from their case.
table FirstName | text: Str              | person: Int {
  composed      | "María"                | 1
  decomposed    | "Mari\u{301}a"         | 1
  lower         | "maría"                | 1
  upper         | "MARI\u{301}A"         | 1
  soft_hyphen   | "Ma\u{ad}ría"          | 1
  zero_width    | "Mari\u{200b}\u{301}a" | 1
  order_mark    | "Mar\u{feff}ía"        | 1
  direction     | "\u{200e}María"        | 1
  unaccented    | "Maria"                | 2
  longer        | "Mariana"              | 3
  hyphenated    | "María-José"           | 4
}

table Space   | text: Str {
  plain       | " "
  doubled     | "  "
  no_break    | "\u{a0}"
  narrow      | "\u{202f}"
  thin        | "\u{2009}"
  ideographic | "\u{3000}"
  tab         | "\t"
}

table Prefix | text: Str {
  nothing    | ""
  space      | " "
  invisible  | "\u{200e} "
}

data Typed { prefix: Prefix, first: FirstName, space: Space }

fn Typed.name(self) -> Text { "{@prefix.text}{@first.text}{@space.text}Reyes" }

fn shortened(names: [Text]) -> List<Text> {
  students = List.filled_by(names.size, at => Student { ..student(at, []), name: names[at] })
  short_names(students).values()
}

test "a name is cut to its first name just when nobody else has that one" (typed: List<Typed>) {
  for names in typed.chunks(3) {
    expect shortened(names.map(it => it.name())) == names.map(it => {
      is_shared = names.count(other => other.first.person == it.first.person) > 1
      if is_shared { it.name() } else { "{it.first.text}" }
    })
  }
}

test "a name that has one word, or nothing visible, is shown whole" {
  expect shortened(["Lupe", "\u{200e}", "Ana Reyes"]) == ["Lupe", "\u{200e}", "Ana"]
  expect shortened(["Ana", "Ana Reyes"]) == ["Ana", "Ana Reyes"]
}
