// Duets for the sample school, as the teacher worked them out on paper.
import test_tabs { BrowserTab, css, open_blank_tab, open_tab, wait }
import ./page {
  card, offered, on_sheet, open_invitation, open_text, place, playable, press, program, take_off,
}

with test_tabs

// Marisol’s quinceañera is the invitation that the page opens on.
fn started() -> BrowserTab {
  tab = open_tab("/")
  press(tab, "Start a program")
  tab
}

fn sing(tab: BrowserTab, title: Str, lead: Str, second: Str) {
  tab.type("Singer for {title}", lead)
  tab.type("Second voice for {title}", second)
}

fn rows(tab: BrowserTab) -> List<Text> { tab.texts(css(".program .naming small")) }

fn counts(tab: BrowserTab) -> List<Text> { tab.texts(css(".vocals li")) }

// Those who are drawn singing the song, from left to right.
fn singing(tab: BrowserTab, title: Str) -> List<Text> {
  tab.click(css(".program .title", text: title))
  tab.texts(css(".performer:has(.note)"))
}

fn with_golondrinas() -> BrowserTab {
  tab = started()
  press(tab, "Add Las Golondrinas")
  sing(tab, "Las Golondrinas", "Sofía", "Lupe")
  tab
}

test "a duet is on its row, the sheet and the stage, and counts for both singers" {
  tab = started()
  expect program(tab) == ["México Lindo y Querido", "Las Mañanitas", "Sabor a Mí"]
  expect counts(tab) == ["Sofía 2", "Lupe 1", "Diego 0"]
  tab.type("Singer for Las Mañanitas", "Lupe")
  expect offered(tab, "Second voice", "Las Mañanitas") == ["None", "Diego", "Sofía"]
  tab.type("Second voice for Las Mañanitas", "Sofía")
  expect rows(tab) == ["Sofía sings", "Lupe and Sofía sing", "Sofía sings"]
  expect on_sheet(tab, "tbody td:nth-child(3)") == ["Sofía", "Lupe and Sofía", "Sofía"]
  expect singing(tab, "Las Mañanitas") == ["Lupe Vocal", "Sofía Second voice"]
  expect counts(tab) == ["Sofía 3", "Lupe 1", "Diego 0"] and card(tab)[0] == "9:30 of 30 min"
  expect offered(tab, "Singer", "Las Mañanitas") == ["Any", "Lupe", "Diego"]
}

test "a duet is one Undo, and outlasts a reload, a file and a fill" {
  tab = started()
  sing(tab, "Las Mañanitas", "Lupe", "Sofía")
  press(tab, "Undo the last change")
  expect rows(tab)[1] == "Lupe sings" and tab.value("Second voice for Las Mañanitas") == ""
  press(tab, "Redo")
  expect rows(tab)[1] == "Lupe and Sofía sing"
  tab.reload()
  expect rows(tab)[1] == "Lupe and Sofía sing"

  press(tab, "Your school")
  press(tab, "Save to a file")
  other = open_tab("/", browser: "another")
  open_text(other, tab.downloads()[0].text())
  expect rows(other)[1] == "Lupe and Sofía sing"

  press(other, "Fill the time")
  expect card(other)[0] == "29:30 of 30 min"
  expect rows(other)[1] == "Lupe and Sofía sing"
    and rows(other).count(it => it.contains(" and ")) == 1
  expect program(other).has("Jarabe Tapatío")
  expect offered(other, "Second voice", "Jarabe Tapatío").is_empty()
}

test "both voices keep their instruments, and the lead is named first" {
  tab = with_golondrinas()
  expect rows(tab)[3] == "Sofía and Lupe sing"
  expect singing(tab, "Las Golondrinas") == ["Lupe Violin 2 + Second voice", "Sofía Guitar + Vocal"]
  expect on_sheet(tab, "tbody tr")[3]
    == "Las Golondrinas Violin 1: Ana · Violin 2: Lupe · Guitar: Mateo and Sofía · Guitarrón: Beto G (Sol) Sofía and Lupe 3:10 12:40"
  expect counts(tab) == ["Sofía 3", "Lupe 2", "Diego 0"] and card(tab)[0] == "12:40 of 30 min"
}

test "a second voice who is taken off the singers makes a song to fix" {
  tab = with_golondrinas()
  (before, lupe) = (playable(tab), tab.value("Second voice for Las Golondrinas"))
  take_off(tab, :singer, "Lupe Ortega")
  expect card(tab)[0] == "9:30 of 30 min" and card(tab)[2] == "1 song to fix"
  expect program(tab)[3] == "Las Golondrinas" and playable(tab) == before
  expect tab.value("Second voice for Las Golondrinas") == lupe

  why = "Second voice: Lupe Ortega isn’t placed as a singer."
  expect tab.texts(css(".why")) == [why]
  expect on_sheet(tab, ".sheet-note")[0] == "Song to fix: Las Golondrinas · {why}"
  expect singing(tab, "Las Golondrinas") == ["Sofía Vocal", "Missing Second voice"]
  expect tab.texts(css(".offer")) == ["Lupe Ortega is free, and would complete it as a singer"]
  if each(true, false) {
    place(tab, "Singer", "Lupe Ortega")
    expect rows(tab)[3] == "Sofía and Lupe sing"
  } else {
    tab.type("Second voice for Las Golondrinas", "None")
    expect rows(tab)[3] == "Sofía sings"
  }

  expect card(tab)[0] == "12:40 of 30 min"
}

test "with any singer someone else leads, so a song that one knows has no second voice" {
  tab = started()
  take_off(tab, :singer, "Diego Vargas")
  tab.type("Second voice for Las Mañanitas", "Lupe")
  expect rows(tab)[1] == "Sofía and Lupe sing" and tab.value("Singer for Las Mañanitas") == ""
  expect singing(tab, "Las Mañanitas") == ["Sofía Vocal", "Lupe Second voice"]
  expect offered(tab, "Second voice", "México Lindo y Querido") == ["None"]
}

test "deleting the second voice leaves a solo" {
  tab = open_tab("/")
  open_invitation(tab, "Doña Elena’s birthday")
  place(tab, "Singer", "Sofía Herrera")
  press(tab, "Start a program")
  sing(tab, "De Colores", "Lupe", "Sofía")
  expect rows(tab)[1] == "Lupe and Sofía sing"
  for button in ["Students", "Edit Sofía Herrera", "Remove", "Weekend"] { press(tab, button) }
  open_invitation(tab, "Doña Elena’s birthday")
  expect tab.value("Second voice for De Colores") == "" and rows(tab)[1] == "Lupe sings"
  expect card(tab) == ["5:35 of 15 min", "2 of 2 requests", "9:25 short"]
}

test "the sample's only trumpeter can't be a second voice over his own trumpet" {
  tab = started()
  press(tab, "Add El Rey")
  expect offered(tab, "Second voice", "El Rey") == ["None", "Lupe", "Sofía"]
}

test "a duet's three choices stand side by side on a phone, and its stage has room for both" {
  tab = open_blank_tab()
  tab.add_touch_screen()
  tab.resize(360, 740)
  tab.visit("/")
  for button in ["Start a program", "Add Las Golondrinas"] {
    wait(1s)
    tab.tap(button)
  }

  sing(tab, "Las Golondrinas", "Sofía", "Lupe")
  expect singing(tab, "Las Golondrinas").size == 2
  boxes = ["Singer", "Second voice", "Key"].map(it => tab.bounding_box("{it} for Las Golondrinas"))
  for at in 1..3 {
    expect boxes[at].y == boxes[0].y and boxes[at].x >= boxes[at - 1].x + boxes[at - 1].width
  }

  parts = tab.bounding_box(css(".performer small", text: "Violin 2 + Second voice"))
  stage = tab.bounding_box(css(".performers"))
  expect parts.y + parts.height <= stage.y + stage.height
  expect not tab.overflows_horizontally(css("html"))
    and not tab.overflows_horizontally(css(".program"))
}
