// The group on stage, with each student on the part that they take in one song.
import ../planner
import ../rules/concerts { Planned }
import ../rules/gaps { Attempt }
import ../rules/lineups { Choice }
import ../rules/music { Part, Role, Song }
import ../rules/standings { Standing }
import ../rules/students { Student }
import ../words
import ./bunting { Bunting }
import ./key_badge { KeyBadge }
import ./musician { Musician }
import ./remedies { Remedies }

// A student and their parts, which are none if they rest. An empty part has no student.
data Performer { student: Student?, holding: Role, parts: List<Part>, is_second_voice: Bool }

// A mariachi stands with its violins on the left and its rhythm section on the right.
const left_to_right: List<Role> = [:violin, :trumpet, :singer, :vihuela, :guitar, :guitarron]

// With more than this many on stage, those who rest wait in the wings.
const room_on_stage = 10

// A song that's playable is shown as the set has it, and any other as near as the group gets.
pub fn attempt_at(standing: Standing, song: Song) -> Attempt {
  number = standing.set.numbers.first_where(it => it.song.id == song.id)
    else return gaps.nearest(standing.members, song)
  Attempt { lineup: number.lineup, gaps: [] }
}

// A program's song is shown as it's planned, or as near to that as the group gets.
fn planned_attempt(standing: Standing, planned: Planned) -> Attempt {
  number = standing.concert.number(planned.song.id)
    else return gaps.nearest_as(standing.members, planned.song, planned.choice)
  Attempt { lineup: number.lineup, gaps: [] }
}

fn performers(standing: Standing, attempt: Attempt?) -> List<Performer> {
  var all = standing.students().map(student => {
    seats = (attempt?.lineup.seats else []).filter(seat => seat.student == student.id)
    var parts = seats.map(seat => seat.part).sorted_by(part => part == :voice)
    is_second_voice = attempt?.lineup.second_voice == student.id
    if is_second_voice { parts.push(:voice) }
    placed = standing.members.filter(it => it.student.id == student.id).map(it => it.role)
    usual = placed.first_where(role => role != :singer) else :singer
    Performer { student, holding: parts.first()?.role else usual, parts, is_second_voice }
  })

  for gap in attempt?.gaps else [] {
    all.push(Performer {
      student: none,
      holding: gap.part.role,
      parts: [gap.part],
      is_second_voice: gap.is_second_voice,
    })
  }

  if attempt is not none and all.size > room_on_stage { all.retain(it => not it.parts.is_empty()) }
  all.sorted_by(
    it => (
      left_to_right.find(it.holding) else 0,
      Int(it.parts.first() else :guitarron),
      it.is_second_voice,
    )
  )
}

pub view Stage(standing: Standing, song: Song?) {
  live planned = standing.concert.planned.first_where(it => it.song.id == song?.id)
  live attempt =
    @planned.map(it => planned_attempt(standing, it)) else song.map(it => attempt_at(standing, it))
  live is_playing = @attempt?.gaps.is_empty() else false

  <div class="scene" class.duet={@attempt?.lineup.second_voice is not none}>
    <Bunting/>
    <ul class="performers" class.playing={@is_playing} key={song?.id} aria-label="On stage">
      for at, performer in performers(standing, @attempt) key at {
        <Standee performer={performer} has_song={song is not none}/>
      }
    </ul>
  </div>
  if song is some(shown) and @attempt is some(attempt) {
    <Caption song={shown} attempt={attempt} planned={@planned}/>
    <Remedies
      key={shown.id}
      song={shown}
      invitation={standing.invitation}
      choice={@planned?.choice else Choice {}}
    />
  } else {
    <p class="caption now">"Place students below, or pick a song to see whom it needs."</p>
  }
}

fn label_of(performer: Performer, part: Part) -> Text {
  if part == :voice and performer.is_second_voice { gaps.second_voice_label } else { part.label }
}

view Standee(performer: Performer, has_song: Bool) {
  <li
    class="performer"
    class.resting={has_song and performer.parts.is_empty()}
    class.wanted={performer.student is none}
  >
    <Musician
      holding={performer.holding}
      is_singing={performer.parts.has(:voice)}
      is_missing={performer.student is none}
    />
    <strong>
      if performer.student is some(student) { {planner.short_name(student)} } else { "Missing" }
    </strong>
    <small>
      if not performer.parts.is_empty() {
        {performer.parts.map(part => label_of(performer, part)).join(" + ")}
      } else if has_song {
        "Rests"
      }
    </small>
  </li>
}

fn standing_words(attempt: Attempt, planned: Planned?) -> Str {
  match planned {
    none if attempt.gaps.is_empty() => "is playable in"
    none => "isn’t playable yet. It’s nearest in"
    some(it) if attempt.gaps.is_empty() and not it.is_repeat => "is planned in"
    some(_) => "is a song to fix. It’s nearest in"
  }
}

view Caption(song: Song, attempt: Attempt, planned: Planned?) {
  live choice = planned?.choice else Choice {}

  <div class="caption" role="status">
    <p class="now">
      <strong>{song.title}</strong>
      " {standing_words(attempt, planned)} "
      <KeyBadge music_key={attempt.lineup.key}/>
    </p>
    if planned?.is_repeat else false { <p class="gaps">{words.repeat_warning}</p> }
    if not attempt.gaps.is_empty() {
      <ul class="gaps" class.many={words.has_many_gaps(attempt)}>
        for gap in attempt.gaps key (gap.part, gap.is_second_voice) {
          <li>
            <b>"{gap.label()}:"</b>
            " {words.why_empty(planner.school, gap, attempt.lineup.key, @choice)}"
          </li>
        }
      </ul>
    }
  </div>
}
