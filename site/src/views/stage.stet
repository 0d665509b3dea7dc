// The group on stage, with each student on the part that they take in one song.
import ../planner
import ../rules/concerts { Planned }
import ../rules/gaps { Attempt }
import ../rules/lineups { Choice, Duty }
import ../rules/music { Role, Song }
import ../rules/standings { Standing }
import ../rules/students { Student }
import ../words
import ./bunting { Bunting }
import ./key_badge { KeyBadge }
import ./musician { Musician }
import ./remedies { Remedies }

// A student and their duties, which are none if they rest. A gap has no student.
data Performer { student: Student?, holding: Role, duties: List<Duty> }

// A mariachi stands with its violins on the left and its rhythm section on the right.
const left_to_right: List<Role> = [:violin, :trumpet, :singer, :vihuela, :guitar, :guitarron]

// With more than this many on stage, those who rest wait in the wings.
const room_on_stage = 10

fn performers(standing: Standing, attempt: Attempt?) -> List<Performer> {
  var all = standing.students().map(student => {
    duties = attempt?.lineup.duties_of(student.id) else []
    placed = standing.members.filter(it => it.student.id == student.id).map(it => it.role)
    usual = placed.first_where(role => role != :singer) else :singer
    Performer { student, holding: duties.first()?.part_to_know().role else usual, duties }
  })

  for gap in attempt?.gaps else [] {
    all.push(Performer { student: none, holding: gap.duty.part_to_know().role, duties: [gap.duty] })
  }

  if attempt is not none and all.size > room_on_stage { all.retain(it => not it.duties.is_empty()) }
  all.sorted_by(
    it => (
      left_to_right.find(it.holding) else 0,
      Int(it.duties.first()?.part_to_know() else :guitarron),
      it.duties.has(:second_voice),
    )
  )
}

pub view Stage(standing: Standing, song: Song?) {
  // Only a program's songs are planned. Any other is shown as the set has it.
  live planned = if song is some(shown) { standing.concert.as_planned(shown.id) } else { none }
  live attempt = @planned.map(it => standing.attempt_in_program(it))
    else song.map(it => standing.attempt_in_set(it))
  live is_playing = @attempt?.gaps.is_empty() else false

  <div class="scene" class.duet={@attempt?.lineup.second_voice is not none}>
    <Bunting/>
    <ul class="performers" class.playing={@is_playing} key={song?.id} aria-label="On stage">
      for at, performer in performers(standing, @attempt) key at {
        <Standee performer={performer} has_song={song is not none}/>
      }
    </ul>
  </div>
  if song is some(shown) and @attempt is some(attempt) {
    <Caption song={shown} attempt={attempt} planned={@planned}/>
    <Remedies
      key={shown.id}
      song={shown}
      invitation={standing.invitation}
      choice={@planned?.choice else Choice {}}
    />
  } else {
    <p class="caption now">"Place students below, or pick a song to see whom it needs."</p>
  }
}

view Standee(performer: Performer, has_song: Bool) {
  <li
    class="performer"
    class.resting={has_song and performer.duties.is_empty()}
    class.wanted={performer.student is none}
  >
    <Musician
      holding={performer.holding}
      is_singing={performer.duties.any(duty => duty.part_to_know() == :voice)}
      is_missing={performer.student is none}
    />
    <strong>
      if performer.student is some(student) { {planner.short_name(student)} } else { "Missing" }
    </strong>
    <small>
      if not performer.duties.is_empty() {
        {performer.duties.map(duty => duty.label()).join(" + ")}
      } else if has_song {
        "Rests"
      }
    </small>
  </li>
}

fn standing_words(attempt: Attempt, planned: Planned?) -> Str {
  match planned {
    none if attempt.gaps.is_empty() => "is playable in"
    none => "isn’t playable yet. It’s nearest in"
    some(it) if attempt.gaps.is_empty() and not it.is_repeat => "is planned in"
    some(_) => "is a song to fix. It’s nearest in"
  }
}

view Caption(song: Song, attempt: Attempt, planned: Planned?) {
  <div class="caption" role="status">
    <p class="now">
      <strong>{song.title}</strong>
      " {standing_words(attempt, planned)} "
      <KeyBadge music_key={attempt.lineup.key}/>
    </p>
    if planned?.is_repeat else false { <p class="gaps">{words.repeat_warning}</p> }
    if not attempt.gaps.is_empty() {
      <ul class="gaps" class.many={words.has_many_gaps(attempt)}>
        for gap in attempt.gaps key gap.duty {
          <li>
            <b>"{gap.duty.label()}:"</b>
            " {words.why_empty(planner.school, gap, attempt.lineup.key)}"
          </li>
        }
      </ul>
    }
  </div>
}
