import test_tabs { open_tab }
import ../escuelita
import ../page { move_up, open, open_with, place, playable, press, take_off }

with test_tabs

const with_si_nos_dejan_moved: List<Text> = [
  "México Lindo y Querido", "Las Mañanitas", "Sabor a Mí", "De Colores", "Cielito Lindo",
  "Las Golondrinas", "El Rey", "Volver, Volver", "Si Nos Dejan", "Jarabe Tapatío",
]

test "songs that lose their singer keep their places while another is moved" {
  tab = open_tab("/")
  take_off(tab, :singer, "Sofía Herrera")
  move_up(tab, "Si Nos Dejan")
  place(tab, "Singer", "Sofía Herrera")
  expect playable(tab) == with_si_nos_dejan_moved
  tab.reload()
  expect playable(tab) == with_si_nos_dejan_moved
}

test "a song that has never been playable keeps its place while another is moved" {
  tab = open_tab("/")
  if each(false, true) { move_up(tab, "Si Nos Dejan") }
  press(tab, "Songbook")
  press(tab, "Edit El Son de la Negra")
  tab.click("Renata Mora: Trumpet 2 in G")
  tab.click("Save")
  press(tab, "Weekend")
  expect playable(tab)[1..4] == ["Las Mañanitas", "El Son de la Negra", "Sabor a Mí"]
}

test "a move that's given up changes nothing" {
  tab = open()
  move_up(tab, "Dos", last_key: "escape")
  expect playable(tab) == ["Cuatro", "Dos"] and tab.is_disabled("Undo the last change")
}

test "a song keeps its place in the running order while it isn't playable" {
  var made = escuelita.build()
  running_order.reorder(edit made, made.invitations[0].id, [1, 4, 2].map(id => SongId(id)))
  tab = open_with(made)
  move_up(tab, "Dos")
  place(tab, "Singer", "Sofía")
  expect playable(tab) == ["Uno", "Dos", "Cuatro"]
}
