// One group: its stage on one side, and its songs on the other.
import icons { Icon }
import ../planner
import ../rules/music { Song, SongId }
import ../rules/standings { Standing }
import ../words
import ./chairs { Chairs }
import ./invitation_card { color_of }
import ./repertoire { Repertoire }
import ./set_sheet { SetSheet }
import ./stage { Stage }

// Until a song is chosen, the stage shows the one that opens the concert, or else a request.
fn song_on_stage(standing: Standing, chosen: SongId?) -> Song? {
  if chosen is some(id) and planner.school.song(id) is some(song) { return song }
  standing.concert.numbers.first()?.song
    else standing.concert.to_fix.first()?.song
    else standing.set.numbers.first()?.song
    else standing.missing_from_set.first()
}

pub view Group(standing: Standing, on.edit) {
  var chosen: SongId? = none
  var shows_sheet = false
  live song = song_on_stage(standing, @chosen)
  live booking = standing.invitation.booking

  fn choose(id: SongId) {
    @chosen = id
    Window.scroll_into_view("stage")
  }

  <div class="group color-{color_of(standing.invitation)}">
    <div class="band">
      <section class="stage" id="stage">
        <header>
          <hgroup>
            <h2>{standing.invitation.group_name}</h2>
            <p>"{@booking.host} · {words.when(@booking)}"</p>
          </hgroup>
          <div class="row tools">
            <button class="ghost" on.click={@shows_sheet = true}>
              <Icon name={icons.scroll_text}/>"Set sheet"
            </button>
            <button class="ghost" on.click={on.edit()}>
              <Icon name={icons.pencil}/>"Edit invitation"
            </button>
          </div>
        </header>
        <Stage standing={standing} song={@song}/>
      </section>
      <Chairs standing={standing}/>
    </div>
    <Repertoire standing={standing} chosen={@song?.id} on.choose={choose(value)}/>
    if @shows_sheet {
      <SetSheet standing={standing} on.close={@shows_sheet = false}/>
    }
  </div>
}
