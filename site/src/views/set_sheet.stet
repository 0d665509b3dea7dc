// A group's program, or else its set, on one sheet, to print and hand out.
import fields
import icons { Icon }
import extra/data_table { Column }
import widgets/dialog
import ../planner
import ../rules/music { Part, Song }
import ../rules/sets { Number }
import ../rules/standings { Standing }
import ../words

data SheetRow {
  id: Int,
  song: Text,
  music_key: Text,
  length: Text,
  so_far: Text,
  singer: Text,
  players: Text,
}

SheetRow is fields.Fields

fn rows(standing: Standing) -> List<SheetRow> {
  var starts = 0
  standing.concert.numbers.map(number => {
    ends = starts + number.song.seconds
    starts = ends + standing.concert.pause
    instruments = number.song.parts.filter(part => part != :voice)
    SheetRow {
      id: Int(number.song.id),
      song: number.song.title,
      music_key: "{number.lineup.key.label} ({number.lineup.key.solfege})",
      length: words.length(number.song.seconds),
      so_far: words.length(ends),
      singer: if number.song.parts.has(:voice) {
        words.list(planner.singers_of(number.lineup))
      } else {
        "Instrumental"
      },
      players: instruments.map(part => "{part.label}: {names_on(number, part)}").join(" · "),
    }
  })
}

fn names_on(number: Number, part: Part) -> Text {
  seated = planner.school.students.filter(
    student => number.lineup.seats.any(seat => seat.part == part and seat.student == student.id)
  )
  words.list(seated.map(student => planner.short_name(student)))
}

// The rows stay in the running order, so no column sorts.
fn columns() -> List<Column> {
  [
    data_table.column("song", "Song", sortable: false, cell_class: "wrap sheet-song"),
    data_table.column("music_key", "Key", sortable: false, width: 100),
    data_table.column("singer", "Singer", sortable: false, width: 150, cell_class: "wrap"),
    data_table.column("length", "Length", sortable: false, width: 80, numeric: true),
    data_table.column("so_far", "So far", sortable: false, width: 80, numeric: true),
  ]
}

pub view SetSheet(standing: Standing, on.close) {
  live booking = standing.invitation.booking
  live pause = standing.concert.pause
  live table = data_table.table(rows(standing), row => "{row.id}", columns(), is_paged: false)

  <dialog.Dialog class="set-sheet" aria-label="Set sheet" on.close={on.close()}>
    <header>
      <hgroup>
        <h2>{standing.invitation.group_name}</h2>
        <p>
          "{@booking.host} · {words.when(@booking)} · {@booking.minutes} min"
          if @pause > 0 { " · {@pause} sec between songs" }
        </p>
      </hgroup>
      <div class="row sheet-buttons">
        <button on.click={on.close()}>"Close"</button>
        <button class="primary" on.click={Window.print()}>
          <Icon name={icons.printer}/>"Print"
        </button>
      </div>
    </header>
    <data_table.Table
      table={@table}
      label="The set"
      empty={
        if standing.invitation.program is none {
          "This group can’t play anything yet."
        } else {
          "The program has nothing to play yet."
        }
      }
    >
      view cell(row, field) {
        if field == "song" {
          <div><b>{row.song}</b><small class="players">{row.players}</small></div>
        } else {
          "{@table.cell_text(row, field)}"
        }
      }
    </data_table.Table>
    for planned in standing.concert.to_fix key planned.song.id {
      <p class="sheet-note">
        "Song to fix: {planned.song.title} · {words.why_to_fix(planner.school, standing, planned)}"
      </p>
    }
    <Note label="Requested, but not playable" songs={standing.missing_from_set}/>
    <Note label="Requested, but not in the program" songs={unplanned_requests(standing)}/>
    for clash in standing.clashes key (clash.student.id, clash.other.id) {
      <p class="sheet-note danger">{words.clash(clash)}</p>
    }
  </dialog.Dialog>
}

// The missing requests that aren't already named as unplayable, or as songs to fix.
fn unplanned_requests(standing: Standing) -> List<Song> {
  sets.not_among(
    standing.missing_from_concert,
    standing.missing_from_set + standing.concert.to_fix.map(it => it.song),
  )
}

view Note(label: Str, songs: [Song]) {
  if not songs.is_empty() {
    <p class="sheet-note">"{label}: {songs.map(song => "{song.title}").join(" · ")}"</p>
  }
}
