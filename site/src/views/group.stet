// One group, with its songs.
import ../rules/music { SongId }
import ../rules/standings { Standing }
import ./invitation_card { color_of }
import ./repertoire { Repertoire }

pub view Group(standing: Standing) {
  var chosen: SongId? = none

  <div class="group color-{color_of(standing.invitation)}">
    <Repertoire standing={standing} chosen={@chosen} on.choose={@chosen = value}/>
  </div>
}
