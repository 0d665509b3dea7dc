import test_tabs { css, open_tab, role }
import ../page { add_for_lupe, card, open, open_with, playable }
import ../rules/fixtures { invite, retitled, school_of, song, student }
import ../rules/music { Song }
import ../rules/planning { take_step }
import ../rules/school { School, unsaved_id }
import ../rules/students { Skill }
import ../sample

with test_tabs

const songbook = "/?screen=songs"

test "the songbook has each song against each group" {
  tab = open(address: songbook)
  expect tab.texts(css("tbody tr")) == [
    "Cinco Son 2:50 A 1 part short 1 part short",
    "Cuatro Son 1:01 G, A G Sol G Sol",
    "Dos Son 2:10 G G Sol 2 parts short",
    "Tres Son 3:20 D 1 part short 1 part short",
    "Uno Son 1:40 G, A 1 part short 1 part short",
  ]
  expect tab.count(css(".color-4 .heart")) == 2 and tab.count(css(".color-5 .heart")) == 1
}

test "once the trumpets no longer overlap the vocal, the trumpeter can sing it" {
  tab = open(address: songbook)
  tab.click("Edit Uno")
  tab.click(role(:switch))
  tab.type("Length", "2:05")
  tab.click("Save")
  tab.click("Weekend")
  expect playable(tab) == ["Uno", "Cuatro", "Dos"]
  expect tab.texts(css(".playable .total")) == ["3 songs · 5:16"]
}

test "a new song's trumpets overlap the vocal until the teacher says that they don't" {
  tab = open(address: songbook)
  tab.click(role(:button, "New song"))
  expect tab.is_checked(role(:switch))
}

test "a new song needs a title, a length, a key and a part" {
  tab = open_with(School(), address: songbook)
  expect tab.is_visible("There are no songs yet. Add the ones that your school teaches.")
  tab.click(role(:button, "New song"))
  tab.type("Length", "3:75")
  for part in ["Vocal", "Violin 1", "Trumpet 1", "Vihuela", "Guitarrón"] {
    tab.click(role(:checkbox, part))
  }

  tab.click("Save")
  expect tab.is_visible("Give the song a title.")
  tab.type("Title", "Seis")
  tab.click("Save")
  expect tab.is_visible("Write the length as minutes and seconds, such as 3:05.")
  tab.type("Length", "3:15")
  tab.click("Save")
  expect tab.is_visible("Choose at least one key.")
  tab.click("B♭")
  tab.click("Save")
  expect tab.is_visible("Choose at least one part.")
  tab.click("Guitar")
  tab.click("Save")
  expect tab.texts(css("tbody tr")) == ["Seis Ranchera 3:15 B♭"]
}

test "a second song with one title is refused, and the form stays open to mend it" {
  tab = open(address: songbook)
  tab.click(role(:button, "New song"))
  tab.type("Title", "dos ")
  tab.click("G")
  tab.click("Sofía: the vocal")
  tab.click("Save")
  expect tab.is_visible("The songbook already has Dos. Change that entry, or use another title.")
  expect tab.count(css("tbody tr")) == 5 and tab.is_disabled("Undo the last change")
  tab.type("Title", "Dos Arbolitos")
  tab.click("Save")
  expect tab.count(css("tbody tr")) == 6 and tab.count(css("dialog")) == 0
}

test "two tabs can't each add a song with one title" {
  tabs = [open(address: songbook), open_tab(songbook)]
  for tab in tabs {
    tab.click(role(:button, "New song"))
    tab.type("Title", "El Rey")
    tab.click("G")
  }

  for tab in tabs { tab.click("Save") }
  expect tabs.map(tab => tab.count(css(".problem"))) == [0, 1]
  expect tabs.map(tab => tab.count(css("tbody tr"))) == [6, 6]
}

test "a school that was saved with El Rey twice is kept, counts it once, and says so" {
  var made = school_of(
    [song(1, [:guitar]), song(2, [:guitar])],
    [student(3, [:guitar], knows: [(1, :guitar, :g), (2, :guitar, :g)])],
  )
  invite(edit made, [3], requests: [2], minutes: 6)
  tab = open_with(retitled(retitled(made, "Song 1", "El Rey"), "Song 2", "El rey"))
  expect playable(tab) == ["El Rey"] and tab.count(css(".others, .unmet")) == 0
  expect tab.texts(css(".invitation .figures")) == ["3:00 of 6 min 1 of 1 request"]
  expect tab.texts(css(".verdict")) == ["3:00 short"]

  tab.click("Songbook")
  expect tab.texts(css(".alert")) == [
    "El rey is in the songbook more than once, and a set counts only the longest entry that its group can play. Remove the others, or give each its own title.",
  ]
  tab.click("Edit El rey")
  tab.type("Title", "La Reina")
  tab.click("Save")
  expect tab.count(css(".alert")) == 0
  tab.click("Weekend")
  expect tab.texts(css(".verdict")) == ["Ready to play"]
}

test "a removed song leaves the sets and the requests" {
  tab = open(address: songbook)
  tab.click("Edit Cuatro")
  tab.click("Remove")
  tab.click("Weekend")
  expect tab.texts(css(".invitation .figures"))[0] == "2:10 of 4 min 0 of 1 request"
}

test "Cancel changes nothing" {
  tab = open(address: songbook)
  tab.click("Edit Uno")
  tab.type("Title", "Other")
  tab.click("Cancel")
  tab.click("Edit Uno")
  expect tab.value("Title") == "Uno"
}

test "who knows a new song is ticked in its own form, and one Undo takes it all back" {
  tab = open(address: songbook)
  tab.click(role(:button, "New song"))
  tab.type("Title", "Seis")
  for choice in [
    "Violin 1",
    "Trumpet 1",
    "Guitarrón",
    "A",
    "Sofía: the vocal",
    "Paola: Vihuela in A",
  ] {
    tab.click(role(:checkbox, choice))
  }

  tab.click("Save")
  expect tab.texts(css("tbody tr"))[3] == "Seis Ranchera 3:00 A 2 parts short A La"
  tab.click("Undo the last change")
  expect tab.count(css("tbody tr")) == 5 and tab.is_disabled("Undo the last change")
}

test "a part can be unticked in the song's form" {
  tab = open(address: songbook)
  tab.click("Edit Dos")
  expect tab.is_checked("Diego: the vocal") and not tab.is_checked("Sofía: the vocal")
  tab.click("Diego: Trumpet 1 in G")
  expect not tab.is_checked("Diego: Trumpet 1 in G")
  tab.click("Save")
  tab.click("Weekend")
  expect playable(tab) == ["Cuatro"]
}

test "saving a song keeps a part that another tab required meanwhile" {
  first = open(address: songbook)
  first.click("Edit Cuatro")
  first.type("Length", "2:05")
  second = open_tab(songbook)
  second.click("Edit Cuatro")
  second.click(role(:checkbox, "Guitarrón"))
  second.click("Save")
  first.click("Save")
  expect first.texts(css("tbody tr"))[1] == "Cuatro Son 2:05 G, A 1 part short 1 part short"
}

test "a form that's left open can't overwrite or remove another school's song" {
  first = open(address: songbook)
  first.click("Edit Uno")
  second = open_tab(songbook)
  second.click("Your school")
  second.click("Open the sample school")
  second.click("Replace")
  first.click(each("Save", "Remove"))
  expect second.is_visible("Edit De Colores")
}

test "Volver, Volver can't be entered again without its comma" {
  tab = open_tab(songbook)
  tab.click(role(:button, "New song"))
  tab.type("Title", "Volver Volver")
  tab.click(role(:checkbox, "G"))
  tab.click("Save")
  expect tab.texts(css(".problem"))
    == ["The songbook already has Volver, Volver. Change that entry, or use another title."]
}

test "a song isn't counted again for another apostrophe or other spacing" {
  (first, again) = each(
    ("Pa' Todo el Año", "Pa´ Todo el Año"),
    ("Pa' Todo el Año", "Pa` Todo el Año"),
    ("Pa' Todo el Año", "Pa’ Todo el Año"),
    ("Pa'l Norte", "Pal Norte"),
  )
  tab = open_tab("/")
  expect add_for_lupe(tab, first).is_empty() and card(tab)[0] == "32:30 of 30 min"
  expect add_for_lupe(tab, again)
    == ["The songbook already has {first}. Change that entry, or use another title."]
  expect card(tab)[0] == "32:30 of 30 min"
}

test "El Rey can't be entered again without its space" {
  expect add_for_lupe(open_tab("/"), "ElRey")
    == ["The songbook already has El Rey. Change that entry, or use another title."]
}

test "a digit or a flat makes another song" {
  titles = each(["Popurrí 1", "Popurrí 2"], ["Vals en Si", "Vals en Si♭"])
  tab = open_tab("/")
  for title in titles { expect add_for_lupe(tab, title).is_empty() }
  expect card(tab)[0] == "35:30 of 30 min"
}

test "a school that was saved with a title under two apostrophes opens, and counts it once" {
  has_program = each(false, true)
  var made = sample.build()
  marisol = made.invitations[0].id
  lupe = made.students.first_where(it => it.name == "Lupe Ortega")?.id else panic("she's enrolled")
  if has_program { take_step(edit made, marisol, :start) }
  for title in ["Pa' Todo el Año", "Again"] {
    id = made.save_song(Song { ..song(unsaved_id, [:voice]), title }) else panic("it's new")
    made.teach(lupe, Skill(id, :voice, :g))
    if has_program { take_step(edit made, marisol, :add(id)) }
  }

  tab = open_with(retitled(made, "Again", "Pa´ Todo el Año"))
  expect card(tab)
    == if has_program {
      ["12:30 of 30 min", "3 of 4 requests", "1 song to fix"]
    } else {
      ["32:30 of 30 min", "3 of 4 requests", "1 request not playable"]
    }

  tab.click("Songbook")
  expect tab.has_text(css(".alert"), "Pa´ Todo el Año is in the songbook more than once")
}
