import test_tabs { BrowserTab, css, open_tab }
import ../page { place, playable, press, take_off }

with test_tabs

const with_si_nos_dejan_moved: List<Text> = [
  "México Lindo y Querido", "Las Mañanitas", "Sabor a Mí", "De Colores", "Cielito Lindo",
  "Las Golondrinas", "El Rey", "Volver, Volver", "Si Nos Dejan", "Jarabe Tapatío",
]

fn move_last_song_up(tab: BrowserTab) {
  tab.press_in(css(".running-order li:last-child button:not(.song)"), "space")
  tab.press("up")
  tab.press("space")
}

test "songs that lose their singer keep their places while another is moved" {
  tab = open_tab("/")
  take_off(tab, "singer", "Sofía Herrera")
  move_last_song_up(tab)
  place(tab, "Singer", "Sofía Herrera")
  expect playable(tab) == with_si_nos_dejan_moved
  tab.reload()
  expect playable(tab) == with_si_nos_dejan_moved
}

test "a song that has never been playable keeps its place while another is moved" {
  tab = open_tab("/")
  if each(false, true) { move_last_song_up(tab) }
  press(tab, "Songbook")
  press(tab, "Edit El Son de la Negra")
  tab.click("Renata Mora: Trumpet 2 in G")
  tab.click("Save")
  press(tab, "Weekend")
  expect playable(tab)[1..4] == ["Las Mañanitas", "El Son de la Negra", "Sabor a Mí"]
}
