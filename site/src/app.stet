// A planner that forms a school's mariachi groups, and shows what each of them can play.
import icons { Icon }
import widgets/dialog
import widgets/shortcuts { Command }
import widgets/toasts
import widgets/tooltips
import ./planner
import ./views/practice { Practice }
import ./views/roster { Roster }
import ./views/school_menu { SchoolMenu }
import ./views/songbook { Songbook }
import ./views/unreadable { UnreadableWarning }
import ./views/weekend { Weekend }

claim before planner.discard_unreadable() { dialog.confirm returned true }

table Screen | label: Str      | icon: icons.Drawing {
  weekend    | "Weekend"       | icons.calendar_heart
  practice   | "One part away" | icons.sparkles
  students   | "Students"      | icons.users
  songs      | "Songbook"      | icons.book_open
}

type Shortcut = undo | redo

const commands: List<Command<Shortcut>> = [
  Command { id: :undo, label: "Undo", keys: "mod+z" },
  Command { id: :redo, label: "Redo", keys: "mod+shift+z" },
]

// The screen is in the query string, so that any host of plain files can serve the page.
view Page(screen: Screen = :weekend, group: Int? = none) at "/" {
  <Frame screen={screen} group={group}/>
}

view AnyOtherAddress() at else { <Frame screen={:weekend} group={none}/> }

view Frame(screen: Screen, group: Int?) {
  var listener = shortcuts.Listener()

  fn press(key: KeyEvent) {
    pressed = @listener.press(key, commands) else return
    match pressed {
      :undo => planner.undo()
      :redo => planner.redo()
    }
  }

  <div class="shell" on.keydown={press(event)}>
    <header>
      <a class="brand" href="/"><Icon name={icons.guitar}/>"Ensamble"</a>
      <nav>
        for each in Screen.all {
          <a href="/?screen={each.name}" aria-current={if each == screen { "page" }}>
            <Icon name={each.icon}/>{each.label}
          </a>
        }
      </nav>
      <div class="row tools">
        <button
          class="ghost icon"
          aria-label="Undo the last change"
          data-tip="Undo"
          disabled={not planner.can_undo}
          on.click={planner.undo()}
        >
          <Icon name={icons.undo_2}/>
        </button>
        <button
          class="ghost icon"
          aria-label="Redo"
          data-tip="Redo"
          disabled={not planner.can_redo}
          on.click={planner.redo()}
        >
          <Icon name={icons.redo_2}/>
        </button>
        <SchoolMenu/>
      </div>
    </header>
    <UnreadableWarning/>
    match screen {
      :weekend => <Weekend open_id={group}/>
      :practice => <Practice/>
      :students => <Roster/>
      :songs => <Songbook/>
    }
    <dialog.ConfirmDialog/>
    <toasts.ToastList/>
    <tooltips.Tooltips/>
  </div>
}
