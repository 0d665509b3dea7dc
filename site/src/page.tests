// The steps that the page's tests take, and the things that they read back.
import json
import test_tabs { BrowserTab, css, open_tab, role, wait }
import ./escuelita
import ./rules/music { Role }
import ./rules/school { School }

const school_key = "mariachi-school"

pub fn stored(tab: BrowserTab) -> School {
  json.decode<School>(tab.stored(:unsent, school_key) else "")
}

// Saves the school as another tab would.
pub fn store(tab: BrowserTab, made: School, is_heard: Bool = true) {
  tab.store(:unsent, school_key, json.encode(made), is_heard: is_heard)
}

pub fn open_with(made: School, address: Str = "/") -> BrowserTab {
  tab = open_tab(address)
  store(tab, made, is_heard: false)
  tab.reload()
  tab
}

pub fn open(address: Str = "/") -> BrowserTab { open_with(escuelita.build(), address: address) }

// Opens the text as a school's file. If the page asks first, the test has to answer.
pub fn open_text(tab: BrowserTab, text: Str) {
  tab.add_file("school.json", "application/json", text.bytes)
  tab.click("Your school")
  tab.type(css("input[type=file]"), "school.json")
}

pub fn playable(tab: BrowserTab) -> List<Text> { tab.texts(css(".playable .title")) }

pub fn open_invitation(tab: BrowserTab, host: Str) {
  tab.click(css(".invitation .host", text: host))
}

pub fn choose_song(tab: BrowserTab, title: Str) { tab.click(css(".song .title", text: title)) }

pub fn place(tab: BrowserTab, chair: Str, name: Str) {
  tab.type(chair, name)
  tab.click(css("[role=option] .candidate > span", text: name))
}

pub fn take_off(tab: BrowserTab, chair: Role, name: Str) {
  tab.click(css("[data-role={chair.name}] [aria-label='Remove: {name}']"))
}

// Moves a song up by keyboard. `song` is its title, followed by "in the program" for a program's
// row. Space drops it, and Escape gives the move up.
pub fn move_up(tab: BrowserTab, song: Str, rows: Int = 1, last_key: Str = "space") {
  tab.press_in("Move {song}", "space")
  for _ in 0..rows { tab.press("up") }
  tab.press(last_key)
}

pub fn program(tab: BrowserTab) -> List<Text> { tab.texts(css(".program .title")) }

// The open invitation's time, requests and verdict.
pub fn card(tab: BrowserTab) -> List<Text> {
  tab.texts(css(".invitation[aria-current] :is(.music, .requests, .verdict)"))
}

// A press that comes straight after one in the same place would be taken for a double click.
pub fn press(tab: BrowserTab, button: Str) {
  wait(1s)
  tab.click(button)
}

pub fn set_pause(tab: BrowserTab, typed: Str) {
  tab.type("Pause between songs", typed)
  tab.press("enter")
}

// `choice` is "Singer", "Second voice" or "Key".
pub fn offered(tab: BrowserTab, choice: Str, title: Str) -> List<Text> {
  tab.texts(css("select[aria-label='{choice} for {title}'] option:not([disabled])"))
}

pub fn on_sheet(tab: BrowserTab, selector: Str) -> List<Text> {
  press(tab, "Set sheet")
  found = tab.texts(css(".set-sheet {selector}"))
  press(tab, "Close")
  found
}

// Adds a song to the sample, which lasts 3:00 in G and needs only Lupe's vocal. This gives what the
// form objects to.
pub fn add_for_lupe(tab: BrowserTab, title: Str) -> List<Text> {
  tab.visit("/?screen=songs")
  tab.click(role(:button, "New song"))
  tab.type("Title", title)
  for choice in ["Violin 1", "Trumpet 1", "Vihuela", "Guitarrón", "G", "Lupe Ortega: the vocal"] {
    tab.click(role(:checkbox, choice))
  }

  tab.click("Save")
  problems = tab.texts(css(".problem"))
  if not problems.is_empty() { tab.click("Cancel") }
  press(tab, "Weekend")
  problems
}

// What Fill the gaps says, where it places nobody.
pub fn gaps_message(tab: BrowserTab) -> List<Text> {
  placed = tab.texts(css(".chip"))
  wait(1m)  // Earlier messages go.
  tab.click("Fill the gaps")
  expect tab.texts(css(".chip")) == placed
  tab.texts(css(".toast")).map(it => it.replace(" ×", ""))
}
