// A planner that forms a school's mariachi groups, and shows what each of them can play.
import icons { Icon }
import widgets/shortcuts { Command }
import widgets/toasts
import widgets/tooltips
import ./planner
import ./views/weekend { Weekend }

type Shortcut = undo | redo

const commands: List<Command<Shortcut>> = [
  Command { id: :undo, label: "Undo", keys: "mod+z" },
  Command { id: :redo, label: "Redo", keys: "mod+shift+z" },
]

view Page(group: Int? = none) at "/" {
  var listener = shortcuts.Listener()

  fn press(key: KeyEvent) {
    pressed = @listener.press(key, commands) else return
    match pressed {
      :undo => planner.undo()
      :redo => planner.redo()
    }
  }

  <div class="shell" on.keydown={press(event)}>
    <header>
      <a class="brand" href="/"><Icon name={icons.guitar}/>"Ensamble"</a>
      <div class="row tools">
        <button
          class="ghost icon"
          aria-label="Undo the last change"
          data-tip="Undo"
          disabled={not planner.can_undo}
          on.click={planner.undo()}
        >
          <Icon name={icons.undo_2}/>
        </button>
        <button
          class="ghost icon"
          aria-label="Redo"
          data-tip="Redo"
          disabled={not planner.can_redo}
          on.click={planner.redo()}
        >
          <Icon name={icons.redo_2}/>
        </button>
      </div>
    </header>
    <Weekend open_id={group}/>
    <toasts.ToastList/>
    <tooltips.Tooltips/>
  </div>
}
