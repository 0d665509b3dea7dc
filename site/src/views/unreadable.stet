// The warning of a saved school that can't be read, with the ways to rescue it or be rid of it.
import browser
import icons { Icon }
import widgets/dialog
import widgets/toasts
import ../planner

fn download() {
  text = planner.newest_unreadable() else return
  Files.download(File([text], "mariachi-school-unreadable.json"))
}

action ask_to_discard() {
  skip if running

  asked_about = planner.unreadable
  is_confirmed = await dialog.confirm(
    "Discard the unreadable school?",
    detail: "This can’t be undone. To keep it, download it first. The open school stays as it is.",
    accept: "Discard",
    is_destructive: true,
  )
  if not is_confirmed { return }
  newest = planner.newest_unreadable() else return
  if newest == asked_about {
    planner.discard_unreadable()
  } else {
    toasts.show("Another school has become unreadable since, so nothing was discarded.")
  }
}

pub view UnreadableWarning() {
  if planner.unreadable is none { return }

  <div class="alert danger unreadable">
    <p role="alert">
      if planner.is_sample_standing_in {
        "The school that this browser had saved can’t be read, so this is the sample one."
      } else {
        "A school that this browser had saved couldn’t be read, and has been set aside."
      }
    </p>
    <div class="row">
      <button on.click={download()}>
        <Icon name={icons.download}/>"Download the unreadable school"
      </button>
      <button on.click={ask_to_discard()}>"Discard it"</button>
    </div>
  </div>
}
