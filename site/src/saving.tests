import json
import test_tabs { BrowserTab, TabStorageArea, css, open_blank_tab, open_tab, role }
import ./escuelita { open, place }
import ./rules/school { School }

with test_tabs

fn texts_in(tab: BrowserTab, area: TabStorageArea) -> Map<Text, Text?> {
  Map.of(tab.stored_keys(area), key => (key, tab.stored(area, key)))
}

fn put_back(tab: BrowserTab, area: TabStorageArea, texts: Map<Text, Text?>) {
  for key in tab.stored_keys(area).filter(it => not texts.has(it)) { tab.store(area, key, none) }
  for key, text in texts { tab.store(area, key, text) }
}

// What a browser has written out, which can be a minute behind what its pages have stored.
type Disk { local: Map<Text, Text?>, unsent: Map<Text, Text?> }

fn Disk.new(tab: BrowserTab) -> Disk {
  Disk { local: texts_in(tab, :local), unsent: texts_in(tab, :unsent) }
}

// The page opens on what the disk has, and a moment later Stet puts back the latest of `:unsent`.
// test/crash.py kills a real browser.
fn crash(tab: BrowserTab, disk: Disk) {
  latest = texts_in(tab, :unsent)
  put_back(tab, :local, disk.local)
  put_back(tab, :unsent, disk.unsent)
  tab.reload()
  put_back(tab, :unsent, latest)
}

fn last_download(tab: BrowserTab) -> Text {
  tab.downloads().last()?.text() else panic("nothing was downloaded")
}

fn shown(tab: BrowserTab) -> School {
  tab.click("Your school")
  tab.click("Save to a file")
  json.decode<School>(last_download(tab))
}

fn open_text(tab: BrowserTab, text: Str) {
  tab.add_file("school.json", "application/json", text.bytes)
  tab.click("Your school")
  tab.type(css("input[type=file]"), "school.json")
  if tab.is_visible("Replace your school?") { tab.click("Replace") }
}

fn click_each(tab: BrowserTab, labels: [Str]) {
  for label in labels { tab.click(label) }
}

type Change = placing | learning | form | undo | redo | file | empty_school | sample_school

fn make(tab: BrowserTab, change: Change) {
  match change {
    :placing => place(tab, "Vihuela", "Paola")
    :learning => click_each(tab, ["One part away", "Mark learned: Sofía, the vocal, Cinco"])
    :form => {
      tab.click("Edit invitation")
      tab.type("Host", "Serenade")
      tab.click("Save")
    }
    :undo => tab.click("Undo the last change")
    :redo => tab.click("Redo")
    :file => open_text(tab, json.encode(escuelita.build()))
    :empty_school => click_each(tab, ["Your school", "Start an empty school", "Replace"])
    :sample_school => click_each(tab, ["Your school", "Open the sample school", "Replace"])
  }
}

test "every kind of change outlasts a crash" {
  set_time_limit(120s)
  tab = open()
  at_first = Disk(tab)
  place(tab, "Singer", "Sofía")
  make(tab, :placing)
  make(tab, :undo)
  disk = if each(true, false) { at_first } else { Disk(tab) }
  before = shown(tab)
  make(tab, each(Change.all))
  after = shown(tab)
  crash(tab, disk)
  expect shown(tab) == after and after != before
}
