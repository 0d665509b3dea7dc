// The school's students, with what they play and the groups that they're in.
import avatar { Avatar }
import fields
import icons { Icon }
import extra/data_table { Column, DataTable }
import ../planner
import ../rules/double_bookings
import ../rules/music { Song }
import ../rules/school { School }
import ../rules/seating { StudentId }
import ../rules/students { Student }
import ./invitation_card { GroupTag }
import ./student_form { StudentForm }

data StudentRow {
  id: Int,
  name: Text,
  roles: Text,
  voice_keys: Text,
  parts_known: Int,
  groups: Text,
}

StudentRow is fields.Fields

fn StudentRow.of(school: School, student: Student) -> StudentRow {
  voice_keys = if student.roles.has(:singer) { student.voice_keys } else { [] }
  StudentRow {
    id: Int(student.id),
    name: student.name,
    roles: student.roles.map(role => "{role.label}").join(", "),
    voice_keys: voice_keys.map(key => "{key.label}").join(", "),
    parts_known: school.songs.sum(song => parts_known(student, song)),
    groups: school.weekend()
      .filter(it => it.has(student.id))
      .map(it => "{it.group_name}")
      .join(", "),
  }
}

// A part counts once, however many keys it's known in.
fn parts_known(student: Student, song: Song) -> Int {
  parts = music.parts_for(student.roles, song.parts)
  parts.count(part => not student.keys_learned(song, part).is_empty())
}

fn columns() -> List<Column> {
  [
    data_table.column("name", "Student"),
    data_table.column("roles", "Plays"),
    data_table.column("voice_keys", "Sings in", sortable: false),
    data_table.column("parts_known", "Parts known", searchable: false),
    data_table.column("groups", "This weekend", cell_class: "wrap"),
  ]
}

pub view Roster() {
  var editing: Student? = none
  var is_adding = false
  live rows = planner.school.students.map(student => StudentRow.of(planner.school, student))
  live table = data_table.table(@rows, row => "{row.id}", columns(), default_sort: "name")

  <main class="screen">
    <header class="screen-title">
      <hgroup>
        <h1>"Students"</h1>
        <p>
          "Open a student to tick the parts that they know, and the keys that they can sing in."
        </p>
      </hgroup>
      <button class="primary" on.click={@is_adding = true}>
        <Icon name={icons.plus}/>"New student"
      </button>
    </header>
    <section class="panel">
      <DataTable
        table={@table}
        label="Students"
        empty="There are no students yet. Add your first one."
      >
        view cell(row, field) {
          student = planner.school.student(StudentId(row.id)) else return
          match field {
            "name" => <span class="row">
              <Avatar name={student.name} aria-hidden="true"/>
              <button
                class="link record"
                aria-label="Edit {student.name}"
                on.click={@editing = student}
              >
                {student.name}
              </button>
            </span>
            "groups" => <Groups student={student}/>
            else => "{@table.cell_text(row, field)}"
          }
        }
      </DataTable>
    </section>
    if @editing is some(student) {
      <StudentForm key={student.id} student={student} on.close={@editing = none}/>
    }
    if @is_adding {
      <StudentForm key="new" student={none} on.close={@is_adding = false}/>
    }
  </main>
}

view Groups(student: Student) {
  live joined = planner.school.weekend().filter(it => it.has(student.id))

  <span class="group-tags">
    for invitation in @joined { <GroupTag invitation={invitation}/> }
    if @joined.is_empty() { <span class="muted">"Not placed"</span> }
    if @joined.any(it => not double_bookings.clashes(planner.school, it, student.id).is_empty()) {
      <span class="badge danger">"Double-booked"</span>
    }
  </span>
}
