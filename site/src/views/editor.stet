// The dialog that a student, a song or an invitation is edited in.
import icons { Icon }
import router
import widgets/dialog

// What's wrong with a form, as it's told to the teacher.
pub data Problem { message: Text }

// Another school numbers its records from 1 too. So a form only changes a record that still has
// both the id and the name that it had when the form opened.
pub const record_has_gone = Problem {
  message: "This has been renamed or removed since the form opened, so nothing was changed.",
}

const discard_question = "Discard your changes?"

fn may_discard() -> Bool {
  await dialog.confirm(
    discard_question,
    accept: "Discard",
    decline: "Keep editing",
    is_destructive: true,
  )
}

// Nothing changes until Save. `problem` says why the last Save was turned down.
pub view Editor(
  title: Str,
  is_new: Bool,
  is_changed: Bool,
  problem: Str?,
  on.save,
  on.remove,
  on.close,
  children: view(),
) {
  // A stray click, Escape, Back or a reload shouldn't cost a form that's half filled.
  live leaving = router.hold_before_leaving(is_changed, discard_question)

  action leave() {
    skip if running

    if not is_changed or await may_discard() { await on.close() }
  }

  task ask_about_leaving {
    run while @leaving.is_held

    if await may_discard() {
      await on.close()
      @leaving.go_on()
    } else {
      @leaving.cancel()
    }
  }

  <dialog.Dialog class="editor" aria-label={title} on.close={leave()}>
    <form on.submit={on.save()}>
      <h2>{title}</h2>
      <div class="fields">children()</div>
      if problem is some(message) { <p class="problem danger" role="alert">{message}</p> }
      <footer>
        if not is_new {
          <button type="button" class="ghost remove" on.click={on.remove()}>
            <Icon name={icons.trash}/>"Remove"
          </button>
        }
        <button type="button" on.click={on.close()}>"Cancel"</button>
        <button class="primary">"Save"</button>
      </footer>
    </form>
  </dialog.Dialog>
}

pub view Pills(legend: Str, hint: Str = "", children: view()) {
  <fieldset>
    <legend>{legend}</legend>
    if not hint.is_empty() { <small class="muted">{hint}</small> }
    <div class="pills">children()</div>
  </fieldset>
}

// A checkbox that's drawn as a pill, for choosing several things from a few.
pub view Pill(label: Str, is_on: Bool, on.toggle: Bool, ...input) {
  <label class="pill">
    <input type="checkbox" checked={is_on} on.change={on.toggle(checked)} .../>
    {label}
  </label>
}
