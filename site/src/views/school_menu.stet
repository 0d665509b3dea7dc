// Saving the school to a file, opening one, and starting over.
import browser
import icons { Icon }
import json
import uploads { FileButton }
import widgets/dialog
import widgets/menus { Popover }
import widgets/toasts
import ../planner
import ../rules/school { School }
import ../sample

fn is_own_work(school: School) -> Bool { school != sample.build() and school != School() }

// Undo doesn't outlast a reload, which is too little to protect a term's records.
fn is_confirmed() -> Bool {
  await dialog.confirm(
    "Replace your school?",
    detail: "Its students, songs and invitations will go. To keep them, save them to a file first.",
    accept: "Replace",
    is_destructive: true,
  )
}

action replace_school(next: School, message: Text) {
  skip if running

  menus.close_popover()
  current = planner.newest()
  if next == current { return toasts.show("That’s the school that’s already open.") }
  if is_own_work(current) and not await is_confirmed() { return }
  planner.change(school => school = copy next)
  planner.announce(message)
}

fn save_file() {
  menus.close_popover()
  Files.download(File([json.encode(planner.newest())], "mariachi-school.json"))
}

action open_file(file: File) {
  queue if running

  if await Files.read_text(file) is some(text) and School.from_file(text) is some(opened) {
    replace_school(
      opened,
      "Opened a school of {opened.students.size.with_noun("student", "students")}.",
    )
  } else {
    toasts.show("That file isn’t a school that this page saved. Nothing was changed.", kind: :error)
  }
}

pub view SchoolMenu() {
  <Popover class="ghost" aria-label="Your school" popup_label="Your school">
    view label() {
      <Icon name={icons.folder_open}/><span class="wide-only">"Your school"</span>
    }
    <div class="choices">
      <p>"Your school is kept in this browser, and nowhere else."</p>
      <button class="ghost" on.click={save_file()}>
        <Icon name={icons.download}/>"Save to a file"
      </button>
      <FileButton
        class="ghost"
        accept=".json"
        multiple={false}
        on.files={for file in value { open_file(file) }}
      >
        <Icon name={icons.upload}/>"Open a file…"
      </FileButton>
      <button class="ghost" on.click={replace_school(School(), "Started an empty school.")}>
        <Icon name={icons.file_plus}/>"Start an empty school"
      </button>
      <button class="ghost" on.click={replace_school(sample.build(), "Opened the sample school.")}>
        <Icon name={icons.party_popper}/>"Open the sample school"
      </button>
    </div>
  </Popover>
}
