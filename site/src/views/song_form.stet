// The form for a new song, or for changing one.
import unicode
import ../planner
import ../rules/lists { include, merged, merged_value }
import ../rules/music { MusicKey, Name, Part, Seconds, Song, SongId, Style }
import ../rules/school { School, unsaved_id }
import ../rules/seating { StudentId }
import ../rules/students { Skill, Student }
import ../words
import ./checklist { Checklist, ChecklistRow }
import ./editor { Editor, Pill, Pills, Problem, record_has_gone }

// A new song assumes that the trumpets overlap, since that never promises too much.
data Draft {
  title: Text = "",
  style: Style = :ranchera,
  length: Text = "3:00",
  keys: List<MusicKey> = [],
  parts: List<Part> = [:voice, :violin_1, :trumpet_1, :vihuela, :guitarron],
  trumpets_overlap_voice: Bool = true,
  // What has been ticked or unticked for the students, since the form opened.
  ticks: Map<(StudentId, Skill), Bool> = Map(),
}

fn Draft.of(song: read Song?) -> Draft {
  saved = song else return Draft {}
  Draft {
    title: saved.title,
    style: saved.style,
    length: words.length(saved.seconds),
    keys: saved.keys,
    parts: saved.parts,
    trumpets_overlap_voice: saved.trumpets_overlap_voice,
  }
}

fn latest_of(school: School, opened: Song) -> Song {
  school.songs.first_where(it => it.id == opened.id and it.title == opened.title)
    else fail record_has_gone
}

// Only what was changed in this form is saved, since another tab may have changed the rest.
fn Draft.merged_into(self, school: School, opened: Song?) -> Draft {
  song = opened else return self
  (before, latest) = (Draft.of(song), Draft.of(latest_of(school, song)))
  Draft {
    title: @title,
    style: merged_value(before.style, @style, latest.style),
    length: merged_value(before.length, @length, latest.length),
    keys: merged(before.keys, @keys, latest.keys),
    parts: merged(before.parts, @parts, latest.parts),
    trumpets_overlap_voice: merged_value(
      before.trumpets_overlap_voice, @trumpets_overlap_voice, latest.trumpets_overlap_voice,
    ),
    ticks: @ticks,
  }
}

// Reads "3:05", or "3" for three whole minutes.
fn read_length(typed: Str) -> Seconds? {
  (before, after) = typed.trim().cut(':')
  digits = after else "00"
  if before.size > 2 or digits.size != 2 { return none }
  (minutes, seconds) = (try before.parse_digits(10), try digits.parse_digits(10))
  if seconds < 60 { Seconds.of(60 * minutes + seconds) } else { none }
}

fn Draft.song(self, id: SongId) -> Song {
  title = Name.of(unicode.trim(@title)) else fail Problem { message: "Give the song a title." }
  seconds = read_length(@length)
    else fail Problem { message: "Write the length as minutes and seconds, such as 3:05." }
  if @keys.is_empty() { fail Problem { message: "Choose at least one key." } }
  if @parts.is_empty() { fail Problem { message: "Choose at least one part." } }
  parts = @parts.sorted_by(part => Int(part))
  Song {
    id,
    title,
    style: @style,
    seconds,
    keys: @keys,
    parts,
    trumpets_overlap_voice: @trumpets_overlap_voice,
  }
}

fn Draft.save(self, edit school: School, opened: Song?) {
  song = @merged_into(school, opened).song(opened?.id else SongId(unsaved_id))
  if school.namesake(song) is some(other) {
    fail Problem {
      message: "The songbook already has {other.title}. Change that entry, or use another title.",
    }
  }

  saved = school.save_song(song) else panic("no other song has its title")
  for (student, skill), is_known in @ticks {
    school.teach(student, Skill { ..skill, song: saved }, is_known: is_known)
  }
}

fn Draft.skills_of(self, student: Student) -> List<Skill> {
  var skills = student.skills
  for (who, skill), is_known in @ticks {
    if who == student.id { include(edit skills, skill, is_known) }
  }

  skills
}

// `song` is the record as it was when the form opened.
pub view SongForm(song: Song?, on.close) {
  var draft = Draft.of(song)
  var problem: Text? = none
  live id = song?.id else SongId(unsaved_id)

  fn save() {
    (edited, opened) = (copy @draft, copy song)
    planner.change(school => edited.save(edit school, opened)) catch refusal {
      @problem = refusal.message
      return
    }

    on.close()
  }

  fn remove() {
    removed = copy (song else return)
    planner.change(school => school.remove_song(latest_of(school, removed).id)) catch refusal {
      @problem = refusal.message
      return
    }

    planner.announce("Removed {removed.title}.")
    on.close()
  }

  <Editor
    title={song?.title else "New song"}
    is_new={song is none}
    is_changed={@draft != Draft.of(song)}
    problem={@problem}
    on.save={save()}
    on.remove={remove()}
    on.close={on.close()}
  >
    <div class="field-row">
      <label>"Title" <input value={edit @draft.title}/></label>
      <label>
        "Style"
        <select value={edit @draft.style}>
          for style in Style.all { <option value={style.name}>{style.label}</option> }
        </select>
      </label>
      <label>"Length" <input placeholder="3:05" value={edit @draft.length}/></label>
    </div>
    <Pills legend="Keys that you have it in" hint={key_hint(@draft.keys)}>
      for key in MusicKey.all {
        <Pill
          label={key.label}
          is_on={@draft.keys.has(key)}
          on.toggle={include(edit @draft.keys, key, value)}
        />
      }
    </Pills>
    <Pills legend="Required parts" hint="Leave out the vocal for an instrumental.">
      for part in Part.all {
        <Pill
          label={part.label}
          is_on={@draft.parts.has(part)}
          on.toggle={include(edit @draft.parts, part, value)}
        />
      }
    </Pills>
    if @draft.parts.has(:voice) and @draft.parts.any(part => part.role == :trumpet) {
      <label>
        <input type="checkbox" role="switch" checked={edit @draft.trumpets_overlap_voice}/>
        "The trumpets overlap the vocal, so a trumpeter can’t sing it"
      </label>
    }
    <WhoKnows song={@id} draft={edit @draft}/>
  </Editor>
}

view WhoKnows(song: SongId, edit draft: Draft) {
  live parts = @draft.parts.sorted_by(part => Int(part))
  live students = words.by_name(planner.school.students)
    .filter(student => @parts.any(part => student.roles.has(part.role)))

  if not @draft.keys.is_empty() and not @students.is_empty() {
    <Checklist legend="Who knows it, and in which keys">
      for student in @students {
        <ChecklistRow
          label={student.name}
          song={song}
          parts={music.parts_for(student.roles, @parts)}
          keys={@draft.keys}
          known={@draft.skills_of(student)}
          on.toggle={@draft.ticks[(student.id, value.0)] = value.1}
        />
      }
    </Checklist>
  }
}

fn key_hint(keys: [MusicKey]) -> Text {
  if keys.size < 2 { return "Choose the usual key first." }
  "A group plays it in the first of these that they share: {keys.map(key => "{key.label}").join(", ")}."
}

expect read_length("3:05") == 185 and read_length(" 4 ") == 240 and read_length("99:59") == 5999

expect ["", "0:00", "3:5", "3:60", "-1:00", "3.5", "100:00", ":30"].all(
  it => read_length(it) is none
)
