// The school's songs, with how each group stands on each of them.
import fields
import icons { Icon }
import extra/data_table { Column, DataTable }
import ../planner
import ../rules/music { Song, SongId }
import ../rules/standings { Standing }
import ../words
import ./invitation_card { color_of }
import ./key_badge { KeyBadge }
import ./song_form { SongForm }

data SongRow { id: Int, title: Text, style: Text, seconds: Int, keys: Text }
SongRow is fields.Fields

fn SongRow.of(song: Song) -> SongRow {
  keys = song.keys.map(key => "{key.label}").join(", ")
  SongRow {
    id: Int(song.id),
    title: song.title,
    style: song.style.label,
    seconds: song.seconds,
    keys,
  }
}

fn field_for(standing: Standing) -> Text { "group_{Int(standing.invitation.id)}" }

fn columns(standings: [Standing]) -> List<Column> {
  about_song: List<Column> = [
    data_table.column("title", "Song"),
    data_table.column("style", "Style", filter: true),
    data_table.column("seconds", "Length", searchable: false),
    data_table.column("keys", "Keys", sortable: false),
  ]
  about_song + standings.map(
    it => data_table.column(field_for(it), it.invitation.group_name, has_data: false)
  )
}

pub view Songbook() {
  var editing: Song? = none
  var is_adding = false
  live table = data_table.table(
    planner.school.songs.map(SongRow.of),
    row => "{row.id}",
    columns(planner.standings),
    default_sort: "title",
  )

  <main class="screen">
    <header class="screen-title">
      <hgroup>
        <h1>"Songbook"</h1>
        <p>
          "Every arrangement, and the key that each group can play it in. A heart marks a request."
        </p>
      </hgroup>
      <button class="primary" on.click={@is_adding = true}>
        <Icon name={icons.plus}/>"New song"
      </button>
    </header>
    for song in planner.school.repeated_songs() {
      <p class="alert warning" role="alert">
        "{song.title} is in the songbook more than once, and a set counts only the longest entry that its group can play. Remove the others, or give each its own title."
      </p>
    }
    <section class="panel">
      <DataTable
        table={@table}
        label="Songs"
        empty="There are no songs yet. Add the ones that your school teaches."
      >
        view cell(row, field) {
          song = planner.school.song(SongId(row.id)) else return
          if field == "title" {
            <button class="link record" aria-label="Edit {song.title}" on.click={@editing = song}>
              {song.title}
            </button>
          } else if field == "seconds" {
            {words.length(song.seconds)}
          } else if planner.standings.first_where(it => field_for(it) == field) is some(standing) {
            <GroupCell standing={standing} song={song}/>
          } else {
            {@table.cell_text(row, field)}
          }
        }
      </DataTable>
    </section>
    if @editing is some(song) {
      <SongForm key={song.id} song={song} on.close={@editing = none}/>
    }
    if @is_adding {
      <SongForm key="new" song={none} on.close={@is_adding = false}/>
    }
  </main>
}

view GroupCell(standing: Standing, song: Song) {
  attempt = standing.attempt_in_set(song)

  <span
    class="standing color-{color_of(standing.invitation)}"
    class.plays={attempt.gaps.is_empty()}
  >
    if attempt.gaps.is_empty() {
      <KeyBadge music_key={attempt.lineup.key}/>
    } else {
      <small>"{attempt.gaps.size.with_noun("part", "parts")} short"</small>
    }
    if standing.is_requested(song) {
      <span class="heart" role="img" aria-label="Requested"><Icon name={icons.heart}/></span>
    }
  </span>
}
