// The form for a new student, or for changing one.
import unicode
import ../planner
import ../rules/lists { include, merged }
import ../rules/music { MusicKey, Name, Role, name_key }
import ../rules/school { School, unsaved_id }
import ../rules/seating { StudentId }
import ../rules/students { Skill, Student }
import ./checklist { Checklist, ChecklistRow }
import ./editor { Editor, Pill, Pills, Problem, record_has_gone }

data Draft {
  name: Text = "",
  roles: List<Role> = [],
  voice_keys: List<MusicKey> = [],
  skills: List<Skill> = [],
}

fn Draft.of(student: read Student?) -> Draft {
  saved = student else return Draft {}
  Draft { name: saved.name, roles: saved.roles, voice_keys: saved.voice_keys, skills: saved.skills }
}

fn latest_of(school: School, opened: Student) -> Student {
  school.students.first_where(it => it.id == opened.id and it.name == opened.name)
    else fail record_has_gone
}

// Only what was changed in this form is saved, since another tab may have changed the rest.
fn Draft.merged_into(self, school: School, opened: Student?) -> Draft {
  student = opened else return self
  (before, latest) = (Draft.of(student), Draft.of(latest_of(school, student)))
  Draft {
    name: @name,
    roles: merged(before.roles, @roles, latest.roles),
    voice_keys: merged(before.voice_keys, @voice_keys, latest.voice_keys),
    skills: merged(before.skills, @skills, latest.skills),
  }
}

fn Draft.student(self, id: StudentId, others: [Student]) -> Student {
  name = Name.of(unicode.trim(@name)) else fail Problem { message: "Give the student a name." }
  if others.any(it => it.id != id and name_key(it.name) == name_key(name)) {
    fail Problem { message: "There’s already a {name}. Add an initial to tell them apart." }
  }

  if @roles.is_empty() { fail Problem { message: "Choose an instrument, or Singer." } }
  if @roles.has(:singer) and @voice_keys.is_empty() {
    fail Problem { message: "Choose at least one key that they can sing in." }
  }

  Student {
    id,
    name,
    roles: @roles.sorted_by(it => Int(it)),
    voice_keys: @voice_keys.sorted_by(it => Int(it)),
    skills: @skills,
  }
}

fn Draft.save(self, edit school: School, opened: Student?) {
  id = opened?.id else StudentId(unsaved_id)
  student = @merged_into(school, opened).student(id, school.students)
  school.save_student(student)
}

// `student` is the record as it was when the form opened.
pub view StudentForm(student: Student?, on.close) {
  var draft = Draft.of(student)
  var problem: Text? = none
  live songs =
    planner.school.songs.filter(song => song.parts.any(part => @draft.roles.has(part.role)))

  fn save() {
    (edited, opened) = (copy @draft, copy student)
    planner.change(school => edited.save(edit school, opened)) catch refusal {
      @problem = refusal.message
      return
    }

    on.close()
  }

  fn remove() {
    removed = copy (student else return)
    planner.change(school => school.remove_student(latest_of(school, removed).id)) catch refusal {
      @problem = refusal.message
      return
    }

    planner.announce("Removed {removed.name}.")
    on.close()
  }

  <Editor
    title={student?.name else "New student"}
    is_new={student is none}
    is_changed={@draft != Draft.of(student)}
    problem={@problem}
    on.save={save()}
    on.remove={remove()}
    on.close={on.close()}
  >
    <label>"Name" <input value={edit @draft.name}/></label>
    <Pills legend="Can be placed on">
      for role in Role.all {
        <Pill
          label={role.label}
          is_on={@draft.roles.has(role)}
          on.toggle={include(edit @draft.roles, role, value)}
        />
      }
    </Pills>
    if @draft.roles.has(:singer) {
      <Pills legend="Keys that they can sing in">
        for key in MusicKey.all {
          <Pill
            label={key.label}
            is_on={@draft.voice_keys.has(key)}
            on.toggle={include(edit @draft.voice_keys, key, value)}
          />
        }
      </Pills>
    }
    if not @songs.is_empty() {
      <Checklist legend="Parts that they know, and in which keys">
        for song in @songs {
          <ChecklistRow
            label={song.title}
            song={song.id}
            parts={music.parts_for(@draft.roles, song.parts)}
            keys={song.keys}
            known={@draft.skills}
            on.toggle={include(edit @draft.skills, value.0, value.1)}
          />
        }
      </Checklist>
    }
  </Editor>
}
