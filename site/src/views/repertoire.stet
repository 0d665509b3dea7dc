// A group's songs: those that it can play, and those that it can't yet, with what they're missing.
import icons { Icon }
import extra/sortable { Sortable }
import ../planner
import ../rules/gaps { Attempt }
import ../rules/music { Song, SongId }
import ../rules/running_order
import ../rules/standings { Standing }
import ../words
import ./key_badge { KeyBadge }
import ./program { ProgramPanel }
import ./song_button { SongButton }

pub view Repertoire(standing: Standing, chosen: SongId?, on.choose: SongId) {
  live others = standing.set.unplayable.filter(song => not standing.missing_from_set.has(song))

  <div class="repertoire">
    <ProgramPanel standing={standing} chosen={chosen} on.choose={on.choose(value)}/>
    if not standing.missing_from_set.is_empty() {
      <section class="panel unmet">
        <header><h2>"Requested, but not playable"</h2></header>
        <Unplayable
          standing={standing}
          songs={standing.missing_from_set}
          chosen={chosen}
          on.choose={on.choose(value)}
        />
      </section>
    }
    <Playable standing={standing} chosen={chosen} on.choose={on.choose(value)}/>
    if not @others.is_empty() {
      <section class="panel others">
        <header><h2>"Not yet"</h2><p>"Nearest first"</p></header>
        <Unplayable
          standing={standing}
          songs={@others}
          chosen={chosen}
          on.choose={on.choose(value)}
        />
      </section>
    }
  </div>
}

view Playable(standing: Standing, chosen: SongId?, on.choose: SongId) {
  live planned_titles = standing.concert.planned.map(it => it.song.title_key())

  fn reorder(move: sortable.Move<SongId>) {
    var moved = standing.set.numbers.map(it => it.song.id)
    move.apply(edit moved, id => id)
    id = standing.invitation.id
    planner.change(school => running_order.reorder(edit school, id, moved))
  }

  <section class="panel playable">
    <header>
      <h2>"Playable"</h2>
      <p class="total">
        {words.total(standing.set.numbers.size, standing.set.seconds, standing.set_seconds_short())}
      </p>
    </header>
    if standing.set.numbers.is_empty() {
      <p class="nothing">
        "Nothing yet. A song is playable once all of its parts are covered in one key."
      </p>
    } else {
      <Sortable
        class="running-order"
        items={standing.set.numbers}
        id={it => it.song.id}
        name={it => it.song.title}
        label="Running order"
        by_handle_only={true}
        on.move={reorder(value)}
      >
        view row(number) {
          <SongButton
            standing={standing}
            song={number.song}
            chosen={chosen}
            on.choose={on.choose(value)}
          >
            view detail() { {number.song.style.label} }
            <KeyBadge music_key={number.lineup.key}/>
          </SongButton>
          if standing.invitation.program is not none {
            <AddButton
              standing={standing}
              song={number.song}
              is_added={@planned_titles.has(number.song.title_key())}
            />
          }
        }
      </Sortable>
    }
  </section>
}

// It stays once its song is in the program, so that the keyboard keeps its place.
view AddButton(standing: Standing, song: Song, is_added: Bool) {
  <button
    class="ghost icon small add"
    aria-label={if is_added { "{song.title} is in the program" } else { "Add {song.title}" }}
    aria-disabled={is_added}
    data-tip={if is_added { "In the program" } else { "Add to the program" }}
    on.click={planner.plan(standing.invitation.id, :add(song.id))}
  >
    <Icon name={if is_added { icons.check } else { icons.plus }}/>
  </button>
}

view Unplayable(standing: Standing, songs: [Song], chosen: SongId?, on.choose: SongId) {
  live attempts =
    songs.map(song => (song, gaps.nearest(standing.members, song))).sorted_by(it => it.1.gaps.size)

  <ul>
    for (song, attempt) in @attempts key song.id {
      <li>
        <SongButton standing={standing} song={song} chosen={chosen} on.choose={on.choose(value)}>
          view detail() { {words.needs(attempt)} }
          <Pips song={song} attempt={attempt}/>
        </SongButton>
      </li>
    }
  </ul>
}

// A dot for each part, which is hollow if the part is empty.
view Pips(song: Song, attempt: Attempt) {
  <span class="pips" aria-hidden="true">
    for part in song.parts {
      <span class.hollow={attempt.gaps.any(gap => gap.duty == :part(part))}></span>
    }
  </span>
}
