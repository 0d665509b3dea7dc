// Who could learn one part to unlock the most music.
import avatar { Avatar }
import icons { Icon }
import ../planner
import ../rules/lessons { Lesson, Ranking }
import ../rules/requests
import ../words
import ./invitation_card { GroupTag }

pub view Practice() {
  var ranking = Ranking.most_music
  live rows = lessons.rows(planner.lessons, @ranking)

  <main class="screen practice">
    <header class="screen-title">
      <hgroup>
        <h1>"One part away"</h1>
        <p>"Each of these becomes playable as soon as one student learns one part."</p>
      </hgroup>
      <div class="segmented" role="group" aria-label="Rank by">
        <button aria-pressed={@ranking == :most_music} on.click={@ranking = :most_music}>
          "Most music"
        </button>
        <button aria-pressed={@ranking == :most_requests} on.click={@ranking = :most_requests}>
          "Most requests"
        </button>
      </div>
    </header>
    if @rows.is_empty() {
      <p class="empty">
        "Learning one part wouldn’t unlock any song yet. Place more students, or add more songs."
      </p>
    }
    <ol class="unlocks" tabindex="-1">
      for row in @rows key (row[0].song.id, row[0].groups) { <Unlock lessons={row}/> }
    </ol>
  </main>
}

view Unlock(lessons: [Lesson]) {
  best = lessons.first() else return

  <li class="panel unlock">
    <div class="gain">
      <strong>"+{words.length(best.seconds)}"</strong>
      if best.requests > 0 {
        <small>"meets {best.requests.with_noun("request", "requests")}"</small>
      }
    </div>
    <div class="unlocked">
      <h2>{best.song.title}</h2>
      <div class="group-tags">
        for invitation in best.groups.filter_map(id => copy planner.school.invitation(id)) {
          <GroupTag
            invitation={invitation}
            is_requested={requests.is_requested(planner.school, invitation.booking, best.song)}
          />
        }
      </div>
    </div>
    <Learners lessons={lessons}/>
  </li>
}

// Any one of these lessons would do. The first few are shown, and the rest are a click away.
pub view Learners(lessons: [Lesson], shown: Size = 3) {
  var shows_all = false

  <ul class="learners">
    for lesson in lessons.first_items(if @shows_all { lessons.size } else { shown })
        key (lesson.student.id, lesson.skill) {
      <li>
        <Avatar name={lesson.student.name} aria-hidden="true"/>
        <span class="lesson">
          <b>{lesson.student.name}</b>" could learn {words.skill(lesson.skill)}"
          if lesson.is_change_of_key() {
            <small>
              "Already knows it in {words.keys(lesson.student.keys_learned(lesson.song, lesson.skill.part))}"
            </small>
          }
        </span>
        <LearnedButton lesson={lesson}/>
      </li>
    }
    if lessons.size > shown and not @shows_all {
      <li>
        <button class="link" on.click={@shows_all = true}>
          "Show {lessons.size - shown} more"
        </button>
      </li>
    }
  </ul>
}

view LearnedButton(lesson: Lesson) {
  <button
    class="small"
    aria-label="Mark learned: {lesson.student.name}, {words.skill(lesson.skill)}, {lesson.song.title}"
    on.click={mark_learned(lesson)}
  >
    <Icon name={icons.check}/>"Mark learned"
  </button>
}

fn mark_learned(take lesson: Lesson) {
  planner.change(school => school.teach(lesson.student.id, lesson.skill))
  planner.announce(
    "{lesson.song.title} is now playable for {lesson.groups.size.with_noun("more group", "more groups")}."
  )
}

// The weekend's best lesson, as a link to the rest.
pub view BestLesson() {
  best = planner.lessons.first() else return

  <a class="best-lesson" href="/?screen=practice">
    <Icon name={icons.sparkles}/>
    <span>
      <b>{best.student.name}</b>
      " could learn {words.skill(best.skill)} for "
      <b>{best.song.title}</b>
      <small>
        "That one part unlocks the most music: {words.length(best.seconds)}, for {best.groups.size.with_noun("group", "groups")}."
      </small>
    </span>
  </a>
}
