// What all three forms have to do, whichever record they hold.
import test_tabs { BrowserTab, css, open_tab, role }
import ../escuelita
import ../page { open, store, stored }
import ../rules/fixtures { invite, retitled }
import ../rules/school { School }

with test_tabs

// `field` is the one that names the record.
table Form       | screen: Str | button: Str       | field: Str {
  student        | "Students"  | "Edit Diego"      | "Name"
  song           | "Songbook"  | "Edit Uno"        | "Title"
  invitation     | "Weekend"   | "Edit invitation" | "Host"
  new_student    | "Students"  | "New student"     | "Name"
  new_song       | "Songbook"  | "New song"        | "Title"
  new_invitation | "Weekend"   | "New invitation"  | "Host"
}

fn open_form(form: Form) -> BrowserTab {
  tab = open(address: "/?screen=practice")
  tab.click(role(:link, form.screen))
  tab.click(role(:button, form.button))
  tab
}

type Interruption = escape | back | reload | earlier_invitation | empty_school

test "what's typed in a form is never lost without a question" {
  set_time_limit(120s)
  form = each(Form.all)
  tab = open_form(form)
  tab.type(form.field, "Typed")
  match each(Interruption.all) {
    :escape => tab.press("escape")
    :back => tab.back()
    :reload => {
      tab.reload()
      expect tab.browser_messages() == ["Leave site?"]
      return
    }
    :earlier_invitation => {
      var made = escuelita.build()
      invite(edit made, [], start: 0)
      store(tab, made)
    }
    :empty_school => store(tab, School())
  }

  if tab.is_visible("Discard your changes?") { tab.click("Keep editing") }
  expect tab.count(css("dialog")) == 1 and tab.value(form.field) == "Typed"
}

test "a form that wasn't touched is left without a question" {
  tab = open_form(each(Form.all))
  if each(true, false) { tab.back() } else { tab.reload() }
  expect tab.count(css("dialog")) == 0 and tab.browser_messages().is_empty()
}

type Edit = write(field: Text, text: Text) | toggle(label: Text)

// One edit for each field but the name, and both an addition and a removal for each list.
fn edits_for(form: Form) -> List<Edit> {
  match form {
    :student | :new_student => [
      :toggle("Guitar"), :toggle("Trumpet"), :toggle("A"), :toggle("D"), :toggle("Uno: the vocal"),
      :toggle("Dos: the vocal"),
    ]
    :song | :new_song => [
      :write("Style", "Vals"), :write("Length", "2:05"), :toggle("D"), :toggle("A"),
      :toggle("Vihuela"), :toggle("Guitar"), :toggle(overlap_switch), :toggle("Diego: the vocal"),
    ]
    :invitation | :new_invitation => [
      :write("Group’s name", "Los Dos"), :write("Day", "Sunday"), :write("Starts at", "09:30"),
      :write("Minutes of music", "45"), :toggle("Dos"), :toggle("Uno"),
    ]
  }
}

const overlap_switch = "The trumpets overlap the vocal, so a trumpeter can’t sing it"

fn make(tab: BrowserTab, change: Edit) {
  match change {
    :write(field, text) => tab.type(field, text)
    :toggle(label) =>
      tab.click(if label == overlap_switch { label } else { role(:checkbox, label) })
  }
}

const of_saved_records: List<Form> = [:student, :song, :invitation]

test "two tabs' edits to one record come out as if they had been made in turn" {
  set_time_limit(5m)
  form = each(of_saved_records)
  edits = edits_for(form)
  mine = each(edits)
  tab = open_form(form)
  make(tab, mine)

  other = open_tab("/")
  other.click(role(:link, form.screen))
  other.click(role(:button, form.button))
  for theirs in edits.filter(it => it != mine) { make(other, theirs) }
  other.click("Save")
  between = stored(other)
  tab.click("Save")
  at_once = stored(tab)

  store(tab, between)
  tab.click(role(:button, form.button))
  make(tab, mine)
  tab.click("Save")
  expect at_once == stored(tab) and at_once != between
}

test "a form changes nothing once its record has gone, or another has its number" {
  set_time_limit(120s)
  form = each(of_saved_records)
  tab = open_form(form)
  make(tab, edits_for(form)[0])
  var lookalike = escuelita.build()
  for name in ["Diego", "Uno", "Wedding"] { lookalike = retitled(lookalike, name, "Another") }
  replacement = each(School(), lookalike)
  store(tab, replacement)
  tab.click(each("Save", "Remove"))
  expect stored(tab) == replacement
  expect tab.texts(css(".problem"))
    == ["This has been renamed or removed since the form opened, so nothing was changed."]
}

// A zero-width space comes along with text that's pasted from a message or a web page.
test "a name that can't be seen is asked for again, and the form stays open" {
  form = each(of_saved_records)
  tab = open_form(form)
  tab.type(form.field, each("\u{200b}", " \u{2060}\u{a0}"))
  tab.click("Save")
  expect tab.count(css(".problem")) == 1 and stored(tab) == escuelita.build()
}

test "a group whose name can't be seen is called after its host" {
  tab = open_form(:invitation)
  tab.type("Group’s name", "\u{200b}")
  tab.click("Save")
  expect tab.texts(css(".stage h2")) == ["Mariachi for Wedding"]
}
