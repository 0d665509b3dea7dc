import test_tabs { BrowserTab, TabStorageArea, css, open_tab, role, wait }
import ./escuelita
import ./page { card, open_text, place, take_off }

with test_tabs

// Where the old page saved its school, and where this one does.
const areas: List<TabStorageArea> = [:local, :unsent]

fn open_holding(area: TabStorageArea, key: Str, text: Str, is_full: Bool = false) -> BrowserTab {
  tab = open_tab("/")
  tab.store(area, key, text, is_heard: false)
  tab.set_storage_full(is_full)
  tab.reload()
  tab
}

fn texts_in(tab: BrowserTab, area: TabStorageArea) -> Map<Text, Text?> {
  Map.of(tab.stored_keys(area), key => (key, tab.stored(area, key)))
}

fn put_back(tab: BrowserTab, area: TabStorageArea, texts: Map<Text, Text?>) {
  for key in tab.stored_keys(area).filter(it => not texts.has(it)) { tab.store(area, key, none) }
  for key, text in texts { tab.store(area, key, text) }
}

// What a browser has written out, which can be a minute behind what its pages have stored.
type Disk { local: Map<Text, Text?>, unsent: Map<Text, Text?> }

fn Disk.new(tab: BrowserTab) -> Disk {
  Disk { local: texts_in(tab, :local), unsent: texts_in(tab, :unsent) }
}

// The page opens on what the disk has, and a moment later Stet puts back the latest of `:unsent`.
// test/crash.py kills a real browser.
fn crash(tab: BrowserTab, disk: Disk) {
  latest = texts_in(tab, :unsent)
  put_back(tab, :local, disk.local)
  put_back(tab, :unsent, disk.unsent)
  tab.reload()
  put_back(tab, :unsent, latest)
}

fn last_download(tab: BrowserTab) -> Text {
  tab.downloads().last()?.text() else panic("nothing was downloaded")
}

fn shown(tab: BrowserTab) -> School {
  tab.click("Your school")
  tab.click("Save to a file")
  json.decode<School>(last_download(tab))
}

fn click_each(tab: BrowserTab, labels: [Str]) {
  for label in labels { tab.click(label) }
}

type Change = placing | learning | form | undo | redo | file | empty_school | sample_school

fn make(tab: BrowserTab, change: Change) {
  match change {
    :placing => place(tab, "Vihuela", "Paola")
    :learning => click_each(tab, ["One part away", "Mark learned: Sofía, the vocal, Cinco"])
    :form => {
      tab.click("Edit invitation")
      tab.type("Host", "Serenade")
      tab.click("Save")
    }
    :undo => tab.click("Undo the last change")
    :redo => tab.click("Redo")
    :file => {
      open_text(tab, json.encode(escuelita.build()))
      tab.click("Replace")
    }
    :empty_school => click_each(tab, ["Your school", "Start an empty school", "Replace"])
    :sample_school => click_each(tab, ["Your school", "Open the sample school", "Replace"])
  }
}

test "every kind of change outlasts a crash" {
  set_time_limit(5m)
  tab = open_holding(each(areas), school_key, json.encode(escuelita.build()))
  at_first = Disk(tab)
  place(tab, "Singer", "Sofía")
  make(tab, :placing)
  make(tab, :undo)
  disk = if each(true, false) { at_first } else { Disk(tab) }
  before = shown(tab)
  make(tab, each(Change.all))
  after = shown(tab)
  crash(tab, disk)
  expect shown(tab) == after and after != before
}

// The sample, once Renata has learned her part.
fn rehearsed_text() -> Text {
  tab = open_tab("/?screen=practice", browser: "another")
  tab.click("Mark learned: Renata Mora, Trumpet 2 in G, El Son de la Negra")
  json.encode(shown(tab))
}

// The page opens on Marisol’s quinceañera, so these cards are hers.
const sample_card: List<Text> = ["29:30 of 30 min", "3 of 4 requests", "1 request not playable"]
const rehearsed_card: List<Text> = ["32:35 of 30 min", "4 of 4 requests", "Ready to play"]

const card_without_beto: List<Text> = [
  "0:00 of 30 min",
  "0 of 4 requests",
  "4 requests not playable",
]

fn take_beto_off(tab: BrowserTab) { take_off(tab, :guitarron, "Beto Salazar") }

test "the old page's school opens whole in every tab, even if the storage is full" {
  text = rehearsed_text()
  tab = open_holding(:local, school_key, text, is_full: each(false, true))
  expect card(tab) == rehearsed_card and tab.count(role(:alert)) == 0
  tab.reload()
  for opened in [tab, open_tab("/")] {
    expect card(opened) == rehearsed_card and opened.count(role(:alert)) == 0
    expect json.encode(shown(opened)) == text
  }
}

test "after a change, the old page's school doesn't come back" {
  tab = open_holding(:local, school_key, rehearsed_text())
  disk = Disk(tab)
  take_beto_off(tab)
  expect tab.stored(:local, school_key) is none
  crash(tab, disk)
  expect card(tab) == card_without_beto
  tab.reload()
  expect card(tab) == card_without_beto
}

test "the old page's school doesn't come back in place of an empty one" {
  tab = open_holding(:local, school_key, rehearsed_text())
  make(tab, :empty_school)
  tab.reload()
  expect tab.is_visible("There are no invitations yet") and shown(tab) == School()
}

test "the old page's school stays until a change to it has been saved" {
  tab = open_holding(:local, school_key, rehearsed_text(), is_full: true)
  take_beto_off(tab)
  expect card(tab) == card_without_beto and tab.count(role(:alert)) == 1
  tab.reload()
  expect card(tab) == rehearsed_card
}

test "the change that moves a school shows in another tab, and can be undone" {
  tab = open_holding(:local, school_key, rehearsed_text())
  other = open_tab("/")
  take_beto_off(tab)
  expect card(other) == card_without_beto
  make(tab, :undo)
  expect card(tab) == rehearsed_card and card(other) == rehearsed_card
}

test "the first change keeps what a tab with the old page has saved meanwhile" {
  text = rehearsed_text()
  tab = open_holding(:local, school_key, text)
  theirs = text.replace("Parish kermés", "Serenade")
  tab.store(:local, school_key, theirs, is_heard: each(true, false))
  take_beto_off(tab)
  expect card(tab) == card_without_beto and tab.is_visible("Serenade")
  make(tab, :undo)
  expect json.encode(shown(tab)) == theirs
}

test "opening the page writes nothing, so it can't cover what a crash has yet to put back" {
  tab = open_tab("/")
  expect tab.stored_keys(:unsent).is_empty()
  tab.store(each(areas), school_key, each("damaged", json.encode(School())), is_heard: false)
  before = Disk(tab)
  tab.reload()
  wait(1m)
  expect Disk(tab) == before
}

// De Colores lasts 0 seconds.
fn damaged_text() -> Text { rehearsed_text().replace(`"seconds":150`, `"seconds":0`) }

const sample_warning =
  "The school that this browser had saved can’t be read, so this is the sample one."

const set_aside_warning =
  "A school that this browser had saved couldn’t be read, and has been set aside."

fn rescued(tab: BrowserTab) -> Text {
  wait(1s)  // A browser drops all but ten downloads in a second.
  before = tab.downloads().size
  tab.click("Download the unreadable school")
  expect tab.downloads()[before..].map(it => it.name) == ["mariachi-school-unreadable.json"]
  last_download(tab)
}

test "a school with one bad value can be downloaded, mended and opened" {
  text = damaged_text()
  tab = open_holding(each(areas), school_key, text)
  expect tab.is_visible(sample_warning) and card(tab) == sample_card
  before = Disk(tab)
  expect rescued(tab) == text
  expect Disk(tab) == before and tab.is_visible(sample_warning)
  open_text(tab, text.replace(`"seconds":0`, `"seconds":150`))
  expect card(tab) == rehearsed_card and tab.is_visible(set_aside_warning)
}

type Step = change | change_without_room | reload | write_to_disk | crash | damage | keep | discard
type OldSchool = missing | readable | unreadable
type Steps = List<Step> where it.size <= 6

fn hosts(tab: BrowserTab) -> List<Text> { tab.texts(css(".invitation .host")) }

fn rename_first_host(tab: BrowserTab, name: Str) {
  tab.click("Edit invitation")
  tab.type("Host", name)
  tab.click("Save")
}

fn discard(tab: BrowserTab) { click_each(tab, ["Discard it", "Discard"]) }

// After each step, compares the page with what the teacher has a right to expect.
fn follow(old_school: OldSchool, was_set_aside: Bool, steps: [Step]) {
  tab = open_tab("/")
  sample_hosts = hosts(tab)
  var wanted_hosts = copy sample_hosts, warning = set_aside_warning
  var unreadable: Text? = none
  if was_set_aside {
    unreadable = "set aside"
    tab.store(:local, "mariachi-school.unread", unreadable)
  }

  match old_school {
    :missing => {}
    :readable => {
      tab.store(:local, school_key, json.encode(escuelita.build()))
      wanted_hosts = ["Wedding", "Plaza"]
    }
    :unreadable => {
      unreadable = "damaged"
      tab.store(:local, school_key, unreadable)
      warning = sample_warning
    }
  }

  tab.reload()
  var disk = Disk(tab)
  for number, step in steps {
    match step {
      :change => {
        rename_first_host(tab, "{number}")
        wanted_hosts[0] = "{number}"
        warning = set_aside_warning
      }
      :change_without_room => {
        tab.set_storage_full(true)
        rename_first_host(tab, "X")
        tab.reload()
        tab.set_storage_full(false)
      }
      :reload => tab.reload()
      :write_to_disk => disk = Disk(tab)
      :crash => crash(tab, disk)
      :damage => {
        unreadable = "damaged {number}"
        tab.store(:unsent, school_key, unreadable)
        disk = Disk(tab)
        tab.reload()
        wanted_hosts = copy sample_hosts
        warning = sample_warning
      }
      :keep => if unreadable is not none { click_each(tab, ["Discard it", "Cancel"]) }
      :discard => if unreadable.take() is not none { discard(tab) }
    }

    expect hosts(tab) == wanted_hosts
    if unreadable is some(text) {
      expect tab.is_visible(warning) and rescued(tab) == text
    } else {
      expect tab.count(role(:alert)) == 0
    }
  }
}

test "the latest school stays open, and the latest unreadable one is offered until it's discarded" (
  old_school: OldSchool,
  was_set_aside: Bool,
  steps: Steps,
) {
  set_time_limit(5m)
  follow(old_school, was_set_aside, steps)
}

test "the unreadable school is still offered after many changes and downloads" {
  follow(:readable, true, List.filled(11, Step.change))
}

test "after a change, every screen offers the unreadable school until it's discarded" {
  text = damaged_text()
  tab = open_holding(each(areas), school_key, text)
  take_beto_off(tab)
  for screen in ["practice", "students", "songs", "weekend"] {
    tab.visit("/?screen={screen}")
    expect tab.is_visible(set_aside_warning) and rescued(tab) == text
  }

  click_each(tab, ["Discard it", "Cancel"])
  expect tab.is_visible(set_aside_warning) and rescued(tab) == text
  discard(tab)
  expect tab.count(role(:alert)) == 0 and card(tab) == card_without_beto
  tab.reload()
  expect tab.count(role(:alert)) == 0 and card(tab) == card_without_beto
}

test "any text is downloaded exactly, and discarding it leaves the sample" {
  text = each("damaged", "", "null", "\u{feff} \{\"ñ\": \u{0}🎺\r\n")
  tab = open_holding(each(areas), school_key, text, is_full: each(false, true))
  expect tab.is_visible(sample_warning) and rescued(tab) == text
  discard(tab)
  expect tab.count(role(:alert)) == 0
  tab.reload()
  expect tab.count(role(:alert)) == 0 and card(tab) == sample_card
}

test "what the old page set aside is offered, and discarding it spares that page's school" {
  text = damaged_text()
  old_page = open_tab("/", browser: "old")
  take_beto_off(old_page)
  tab = open_holding(:local, school_key, json.encode(shown(old_page)))
  tab.store(:local, "mariachi-school.unread", text)
  tab.reload()
  expect card(tab) == card_without_beto and tab.is_visible(set_aside_warning)
  expect rescued(tab) == text
  discard(tab)
  tab.reload()
  expect tab.count(role(:alert)) == 0 and card(tab) == card_without_beto
}

test "a second unreadable school takes the first one's place, and discarding it brings none back" {
  set_time_limit(5m)
  follow(each(OldSchool.all), each(false, true), [
    :change,
    :crash,
    :damage,
    each(Step.reload, Step.change),
    :discard,
    :crash,
  ])
}

test "a tab keeps its school when the saved one is damaged, and still has it after a discard" {
  tab = open_holding(:unsent, school_key, rehearsed_text())
  take_beto_off(tab)
  tab.store(:unsent, school_key, "damaged")
  expect tab.is_visible(set_aside_warning) and card(tab) == card_without_beto
  expect rescued(tab) == "damaged"
  discard(tab)
  expect tab.count(role(:alert)) == 0 and card(tab) == card_without_beto
  tab.reload()
  expect tab.count(role(:alert)) == 0 and card(tab) == card_without_beto
}

test "Undo sets aside a damaged text, whether or not its tab had heard of it" {
  tab = open_holding(:unsent, school_key, rehearsed_text())
  take_beto_off(tab)
  tab.store(:unsent, school_key, "damaged", is_heard: each(true, false))
  make(tab, :undo)
  tab.reload()
  expect rescued(tab) == "damaged" and card(tab) == rehearsed_card
}

test "another tab's warning follows a change and a discard, and Undo doesn't bring it back" {
  tab = open_holding(each(areas), school_key, each("damaged", ""))
  other = open_tab("/")
  take_beto_off(tab)
  expect other.is_visible(set_aside_warning)
  discard(if each(true, false) { tab } else { other })
  make(tab, :undo)
  for opened in [tab, other] {
    expect opened.count(role(:alert)) == 0 and card(opened) == sample_card
  }
}

test "a school that becomes unreadable while the question is open isn't discarded" {
  tab = open_holding(each(areas), school_key, "first")
  tab.click("Discard it")
  tab.store(:unsent, school_key, "second", is_heard: each(true, false))
  tab.click("Discard")
  expect tab.is_visible("Another school has become unreadable since, so nothing was discarded.")
  expect rescued(tab) == "second"
}

test "a change that had no room outlasts a discard, and the next save brings no warning back" {
  tab = open_holding(each(areas), school_key, "damaged", is_full: true)
  take_beto_off(tab)
  expect tab.is_visible(set_aside_warning) and rescued(tab) == "damaged"
  tab.set_storage_full(each(true, false))
  discard(tab)
  expect not tab.is_visible("Discard it") and card(tab) == card_without_beto
  tab.set_storage_full(false)
  rename_first_host(tab, "Serenade")
  tab.reload()
  expect not tab.is_visible("Discard it") and card(tab) == card_without_beto
}

test "saving an untouched form isn't the first change" {
  tab = open_holding(each(areas), school_key, "damaged")
  click_each(tab, ["Edit invitation", "Save"])
  expect tab.is_visible(sample_warning) and shown(tab) == sample.build()
}

test "the warning and its buttons fit a phone" {
  tab = open_holding(:unsent, each(school_key, set_aside_key), "damaged")
  tab.resize(320, 640)
  expect tab.is_visible("Discard it")
  expect not tab.overflows_horizontally(css("html"))
  expect not tab.overflows_horizontally(css(".unreadable"))
}
