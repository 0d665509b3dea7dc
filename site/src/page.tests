// The steps that the page's tests take, and the things that they read back.
import json
import test_tabs { BrowserTab, css, open_tab, wait }
import ./escuelita
import ./rules/school { School }

pub fn open_with(made: School, address: Str = "/") -> BrowserTab {
  tab = open_tab(address)
  tab.store(:unsent, "mariachi-school", json.encode(made), is_heard: false)
  tab.reload()
  tab
}

pub fn open(address: Str = "/") -> BrowserTab { open_with(escuelita.build(), address: address) }

pub fn playable(tab: BrowserTab) -> List<Text> { tab.texts(css(".playable .title")) }

pub fn open_invitation(tab: BrowserTab, host: Str) {
  tab.click(css(".invitation .host", text: host))
}

pub fn choose_song(tab: BrowserTab, title: Str) { tab.click(css(".song .title", text: title)) }

pub fn place(tab: BrowserTab, role: Str, name: Str) {
  tab.type(role, name)
  tab.click(css("[role=option] .candidate > span", text: name))
}

pub fn take_off(tab: BrowserTab, role: Str, name: Str) {
  tab.click(css("[data-role={role}] [aria-label='Remove: {name}']"))
}

pub fn program(tab: BrowserTab) -> List<Text> { tab.texts(css(".program .title")) }

// The open invitation's time, requests and verdict.
pub fn card(tab: BrowserTab) -> List<Text> {
  tab.texts(css(".invitation[aria-current] :is(.music, .requests, .verdict)"))
}

// A press that comes straight after one in the same place would be taken for a double click.
pub fn press(tab: BrowserTab, button: Str) {
  wait(1s)
  tab.click(button)
}

pub fn set_pause(tab: BrowserTab, typed: Str) {
  tab.type("Pause between songs", typed)
  tab.press("enter")
}

// `choice` is "Singer", "Second voice" or "Key".
pub fn offered(tab: BrowserTab, choice: Str, title: Str) -> List<Text> {
  tab.texts(css("select[aria-label='{choice} for {title}'] option:not([disabled])"))
}

pub fn on_sheet(tab: BrowserTab, selector: Str) -> List<Text> {
  press(tab, "Set sheet")
  found = tab.texts(css(".set-sheet {selector}"))
  press(tab, "Close")
  found
}
