// A song's row in any of a group's lists, which puts the song on stage when it's pressed.
import icons { Icon }
import ../rules/music { Song, SongId }
import ../rules/standings { Standing }
import ../words

pub view SongButton(
  standing: Standing,
  song: Song,
  chosen: SongId?,
  on.choose: SongId,
  detail: view(),
  children: view(),
) {
  <button class="plain song" aria-pressed={chosen == song.id} on.click={on.choose(song.id)}>
    <span class="naming">
      <span class="title">{song.title}</span>
      if standing.is_requested(song) {
        " "
        <span class="request"><Icon name={icons.heart}/>"Request"</span>
      }
      if standing.is_left_out(song) {
        " "
        <span class="badge left-out">"Left out"</span>
      }
      <small>detail()</small>
    </span>
    children()
    <span class="length">{words.length(song.seconds)}</span>
  </button>
}
