// What all three forms have to do, whichever record they hold.
import json
import test_tabs { BrowserTab, css, role }
import ../escuelita { open }
import ../rules/fixtures { invite }
import ../rules/school { School }

with test_tabs

// `field` is the one that names the record.
table Form       | screen: Str | button: Str       | field: Str {
  student        | "Students"  | "Edit Diego"      | "Name"
  song           | "Songbook"  | "Edit Uno"        | "Title"
  invitation     | "Weekend"   | "Edit invitation" | "Host"
  new_student    | "Students"  | "New student"     | "Name"
  new_song       | "Songbook"  | "New song"        | "Title"
  new_invitation | "Weekend"   | "New invitation"  | "Host"
}

fn open_form(form: Form) -> BrowserTab {
  tab = open(address: "/?screen=practice")
  tab.click(role(:link, form.screen))
  tab.click(role(:button, form.button))
  tab
}

fn save_from_elsewhere(tab: BrowserTab, made: School) {
  tab.store(:local, "mariachi-school", json.encode(made))
}

type Interruption = escape | back | reload | earlier_invitation | empty_school

test "what's typed in a form is never lost without a question" {
  set_time_limit(120s)
  form = each(Form.all)
  tab = open_form(form)
  tab.type(form.field, "Typed")
  match each(Interruption.all) {
    :escape => tab.press("escape")
    :back => tab.back()
    :reload => {
      tab.reload()
      expect tab.browser_messages() == ["Leave site?"]
      return
    }
    :earlier_invitation => {
      var made = escuelita.build()
      invite(edit made, [], start: 0)
      save_from_elsewhere(tab, made)
    }
    :empty_school => save_from_elsewhere(tab, School())
  }

  if tab.is_visible("Discard your changes?") { tab.click("Keep editing") }
  expect tab.count(css("dialog")) == 1 and tab.value(form.field) == "Typed"
}

test "a form that wasn't touched is left without a question" {
  tab = open_form(each(Form.all))
  if each(true, false) { tab.back() } else { tab.reload() }
  expect tab.count(css("dialog")) == 0 and tab.browser_messages().is_empty()
}
