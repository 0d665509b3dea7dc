// A planner that forms a school's mariachi groups, and shows what each of them can play.
import icons { Icon }
import ./views/weekend { Weekend }

view Page(group: Int? = none) at "/" {
  <div class="shell">
    <header>
      <a class="brand" href="/"><Icon name={icons.guitar}/>"Ensamble"</a>
    </header>
    <Weekend open_id={group}/>
  </div>
}
