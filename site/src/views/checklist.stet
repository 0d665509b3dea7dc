// Rows of pills for ticking which parts are known, and in which keys.
import ../rules/music { MusicKey, Part, SongId }
import ../rules/students { Skill }
import ../words
import ./editor { Pill }

pub view Checklist(legend: Str, children: view()) {
  <fieldset class="checklist"><legend>{legend}</legend>children()</fieldset>
}

// `label` is the song in a student's form, and the student in a song's.
pub view ChecklistRow(
  label: Str,
  song: SongId,
  parts: [Part],
  keys: [MusicKey],
  known: [Skill],
  on.toggle: (Skill, Bool),
) {
  <div class="line">
    <span>{label}</span>
    <div class="parts">
      for part in parts {
        <span class="part">
          if part != :voice { <small>{part.label}</small> }
          for skill in ways_to_learn(song, part, keys) key skill {
            <Pill
              label={skill.key?.label else "Vocal"}
              aria-label="{label}: {words.skill(skill)}"
              is_on={known.has(skill)}
              on.toggle={on.toggle((skill, value))}
            />
          }
        </span>
      }
    </div>
  </div>
}

// There's one for each key, or just one for a vocal.
fn ways_to_learn(song: SongId, part: Part, keys: [MusicKey]) -> List<Skill> {
  var skills = keys.map(key => Skill(song, part, key))
  skills.dedup()
  skills
}
