// The concert that the teacher plans for one booking.
import icons { Icon }
import extra/sortable { Sortable }
import widgets/toasts
import ../planner { short_name }
import ../rules/choices
import ../rules/concerts { Planned }
import ../rules/invitations { InvitationId }
import ../rules/lineups { Duty }
import ../rules/music { Song, SongId }
import ../rules/programs { Pause, Program, longest_pause }
import ../rules/seating { StudentId }
import ../rules/sets
import ../rules/standings { Standing }
import ../rules/students { Student }
import ../words
import ./key_badge { KeyBadge }
import ./song_button { SongButton }

pub view ProgramPanel(standing: Standing, chosen: SongId?, on.choose: SongId) {
  live id = standing.invitation.id

  fn remove() {
    planner.plan(@id, :remove)
    planner.announce("Removed the program.")
  }

  <section class="panel program" tabindex="-1" aria-label="Program">
    <header>
      <h2>"Program"</h2>
      if standing.invitation.program is none {
        <button class="small" on.click={planner.plan(@id, :start)}>
          <Icon name={icons.list_music}/>"Start a program"
        </button>
      } else {
        <p class="total">
          {words.total(
            standing.concert.numbers.size, standing.concert.seconds, standing.seconds_short,
          )}
        </p>
      }
    </header>
    if standing.invitation.program is some(program) {
      <Controls standing={standing} program={program}/>
      <Songs standing={standing} chosen={chosen} on.choose={on.choose(value)}/>
      <footer>
        <Vocals standing={standing}/>
        <button class="small ghost" on.click={remove()}>
          <Icon name={icons.trash}/>"Remove the program"
        </button>
      </footer>
    } else {
      <p class="hint">
        "Choose the songs, singers and keys. Until then, the set is all that’s playable."
      </p>
    }
  </section>
}

fn fill_time(id: InvitationId) {
  before = planner.newest().invitation(id)?.program?.entries.size else return
  planner.plan(id, :fill_time)
  standing = planner.standings.first_where(it => it.invitation.id == id) else return
  added = standing.concert.planned.size - before
  if added > 0 {
    planner.announce("Added {added.with_noun("song", "songs")} to the program.")
  } else {
    toasts.show("Nothing was added. {why_not_filled(standing)}")
  }
}

fn why_not_filled(standing: Standing) -> Str {
  playable = standing.set.numbers.map(it => it.song)
  lacking = sets.not_among(playable, standing.concert.planned.map(it => it.song))
  if playable.is_empty() {
    "This group can’t play anything yet."
  } else if lacking.is_empty() {
    "The program already has every playable song."
  } else if standing.seconds_short > 0 {
    "You left out every other playable song."
  } else if lacking.any(song => standing.is_requested(song)) {
    "The time is already filled, and you left out the playable requests that are missing."
  } else {
    "The time is already filled, and the program has every playable request."
  }
}

fn read_pause(typed: Str) -> Pause? { Pause.of(try typed.trim().parse_digits(10)) }

view Controls(standing: Standing, program: Program) {
  fn set_pause(typed: Str) {
    pause = read_pause(typed) else return toasts.show(
      "A pause has to be a whole number of seconds, from 0 to {longest_pause}.",
      kind: :error,
    )
    planner.plan(standing.invitation.id, :set_pause(pause))
  }

  <div class="controls">
    <div class="pause">
      <label for="pause">"Pause between songs"</label>
      <input
        id="pause"
        inputmode="numeric"
        aria-describedby="pause-unit"
        value="{program.pause}"
        on.change={set_pause(value)}
      />
      <span id="pause-unit" class="muted">"sec"</span>
    </div>
    <button
      class="small"
      data-tip="Adds the missing requests, then the songs that best fit the time"
      on.click={fill_time(standing.invitation.id)}
    >
      <Icon name={icons.wand_sparkles}/>"Fill the time"
    </button>
  </div>
}

view Songs(standing: Standing, chosen: SongId?, on.choose: SongId) {
  fn reorder(move: sortable.Move<SongId>) {
    var order = standing.concert.planned.map(it => it.song.id)
    move.apply(edit order, id => id)
    planner.plan(standing.invitation.id, :reorder(order))
  }

  if standing.concert.planned.is_empty() {
    <p class="hint">"No songs yet. Add some from the playable list."</p>
  } else {
    <Sortable
      class="program-order"
      items={standing.concert.planned}
      id={it => it.song.id}
      name={it => "{it.song.title} in the program"}
      label="Program’s order"
      by_handle_only={true}
      on.move={reorder(value)}
    >
      view row(planned) {
        <Row standing={standing} planned={planned} chosen={chosen} on.choose={on.choose(value)}/>
      }
    </Sortable>
  }
}

view Row(standing: Standing, planned: Planned, chosen: SongId?, on.choose: SongId) {
  live song = planned.song
  live number = standing.concert.number(@song.id)

  <div class="planned" class.to-fix={@number is none}>
    <SongButton standing={standing} song={@song} chosen={chosen} on.choose={on.choose(value)}>
      view detail() {
        {@number.map(it => words.sung_by(planner.singers_of(it.lineup))) else "Song to fix"}
      }
      if @number is some(number) { <KeyBadge music_key={number.lineup.key}/> }
    </SongButton>
    <button
      class="ghost icon small"
      aria-label="Take out {@song.title}"
      data-tip="Take out"
      on.click={planner.plan(standing.invitation.id, :take_out(@song.id))}
    >
      <Icon name={icons.x}/>
    </button>
    if @number is none {
      <p class="why">{words.why_to_fix(planner.school, standing, planned)}</p>
    }
    <div class="song-choices">
      if @song.parts.has(:voice) { <Voices standing={standing} planned={planned}/> }
      <KeySelect standing={standing} planned={planned}/>
    </div>
  </div>
}

view Voices(standing: Standing, planned: Planned) {
  <SingerSelect
    label="Singer"
    unchosen="Any"
    song={planned.song}
    offered={choices.singers_for(standing.members, planned.song, planned.choice)}
    chosen={planned.choice.singer}
    on.choose={planner.plan(standing.invitation.id, :choose_singer(planned.song.id, value))}
  />
  <SingerSelect
    label={Duty.second_voice.label()}
    unchosen="None"
    song={planned.song}
    offered={choices.second_voices_for(standing.members, planned.song, planned.choice)}
    chosen={planned.choice.second_voice}
    on.choose={planner.plan(standing.invitation.id, :choose_second_voice(planned.song.id, value))}
  />
}

// Here and below, a choice that no longer works is still shown, but isn't offered.
view SingerSelect(
  label: Str,
  unchosen: Str,
  song: Song,
  offered: [Student],
  chosen: StudentId?,
  on.choose: StudentId?,
) {
  <label>
    {label}
    <select
      aria-label="{label} for {song.title}"
      value={chosen.map(id => Int(id))}
      on.change={on.choose(value.map(it => StudentId(it)))}
    >
      <option value="">{unchosen}</option>
      for student in offered {
        <option value="{Int(student.id)}">{short_name(student)}</option>
      }
      if chosen is some(id)
          and not offered.any(it => it.id == id)
          and planner.school.student(id) is some(student) {
        <option value="{Int(student.id)}" disabled>{short_name(student)}</option>
      }
    </select>
  </label>
}

view KeySelect(standing: Standing, planned: Planned) {
  live offered = choices.keys_for(standing.members, planned.song, planned.choice)

  <label>
    "Key"
    <select
      aria-label="Key for {planned.song.title}"
      value={planned.choice.key}
      on.change={planner.plan(standing.invitation.id, :choose_key(planned.song.id, value))}
    >
      <option value="">"Any"</option>
      for key in @offered { <option value={key.name}>{key.label}</option> }
      if planned.choice.key is some(key) and not @offered.has(key) {
        <option value={key.name} disabled>{key.label}</option>
      }
    </select>
  </label>
}

// How many of the songs that count each singer has, with the busiest first.
view Vocals(standing: Standing) {
  live singers = choices.singers(standing.members).sorted_by(it => -standing.concert.vocals(it.id))

  if not @singers.is_empty() {
    <ul class="vocals" aria-label="Songs for each singer">
      for student in @singers {
        <li>
          <Icon name={icons.mic_vocal}/>
          "{short_name(student)} "
          <b>{standing.concert.vocals(student.id)}</b>
        </li>
      }
    </ul>
  }
}

expect read_pause("0") == 0 and read_pause(" 120 ") == 120

expect ["", "121", "-1", "1.5", "1,0", "1e1", "ten", "99999999999999999999"].all(
  it => read_pause(it) is none
)
