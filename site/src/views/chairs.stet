// Where the teacher places students on instruments, and names the singers.
import icons { Icon }
import text_search
import widgets/combobox { MultiSelect, Option }
import widgets/toasts
import ../planner
import ../rules/double_bookings
import ../rules/music { Role }
import ../rules/performances
import ../rules/standings { Lack, Standing }
import ../rules/students { Placement, Student }
import ../rules/suggestions
import ../words

pub view Chairs(standing: Standing) {
  <section class="panel">
    <header>
      <h2>"Who’s in the group"</h2>
      <button
        class="small"
        data-tip="Adds free students, to meet the requests and fill the time"
        on.click={fill_gaps(standing)}
      >
        <Icon name={icons.wand_sparkles}/>"Fill the gaps"
      </button>
    </header>
    if not standing.clashes.is_empty() {
      <ul class="clashes" role="alert">
        for clash in standing.clashes key (clash.student.id, clash.other.id) {
          <li>
            <Icon name={icons.calendar_x}/>
            {words.clash(clash)}
          </li>
        }
      </ul>
    }
    <div class="chairs">
      for role in Role.all { <Chair standing={standing} role={role}/> }
    </div>
  </section>
}

fn fill_gaps(standing: Standing) {
  added = suggestions.suggest(planner.school, standing.invitation)
  if added.is_empty() {
    toasts.show(why_nobody_is_placed(standing.lack()))
  } else {
    planner.place_all(standing.invitation.id, added)
  }
}

fn why_nobody_is_placed(lack: Lack) -> Text {
  match lack {
    :playable_time => "The students who are free at that time can’t add any more songs."
    :playable_requests => "The students who are free at that time can’t meet any more requests."
    :fixes(count) => "The program still has {count.with_noun("song", "songs")} to fix."
    :planned_songs => "This group knows enough songs. Add more to its program."
    :nothing => "This group already meets its requests and fills its time."
  }
}

fn option_for(student: Student) -> Option {
  Option { value: "{Int(student.id)}", label: student.name }
}

view Chair(standing: Standing, role: Role) {
  var search = ""
  live placed = standing.members.filter(it => it.role == role).map(it => it.student)
  live able = words.by_name(planner.school.students.filter(it => it.roles.has(role)))

  // Only those who were just added or taken off are changed, since another tab may have placed
  // more.
  fn choose(options: [Option]) {
    id = standing.invitation.id
    changed = @able.filter(student => options.has(option_for(student)) != @placed.has(student))
    choices = changed.map(
      student => (Placement { student: student.id, role }, options.has(option_for(student)))
    )
    planner.change(
      school => for (placement, is_placed) in choices {
        school.place(id, placement, is_placed: is_placed)
      }
    )
  }

  fn student_for(option: Option) -> Student? { @able.first_where(it => option_for(it) == option) }

  <div class="chair" data-role={role}>
    <label for="chair-{role.name}">{role.label}</label>
    <MultiSelect
      id="chair-{role.name}"
      placeholder={if @placed.is_empty() { "Add someone…" } else { "Add…" }}
      chosen={@placed.map(option_for)}
      options={@able.filter(it => text_search.contains(it.name, @search)).map(option_for)}
      no_options="Nobody else is listed for this."
      on.search={@search = value}
      on.change={choose(value)}
    >
      view chip(option) {
        if student_for(option) is some(student) {
          <span class.danger={standing.clashes.any(it => it.student.id == student.id)}>
            {planner.short_name(student)}
          </span>
        }
      }
      view row(option) {
        if student_for(option) is some(student) {
          <Candidate standing={standing} student={student} role={role}/>
        }
      }
    </MultiSelect>
  </div>
}

// Says what placing this student would bring, before the teacher does it.
view Candidate(standing: Standing, student: Student, role: Role) {
  joined = standing.invitation.joined_by([Placement { student: student.id, role }])
  gained =
    performances.playable_count(planner.school, joined.placements) - standing.set.numbers.size

  <span class="candidate">
    <span>{student.name}</span>
    if double_bookings.clashes(planner.school, joined, student.id).first() is some(other) {
      <small class="danger">"Busy with {other.group_name}"</small>
    } else if gained > 0 {
      <small class="success">"+{gained.with_noun("song", "songs")}"</small>
    }
  </span>
}
