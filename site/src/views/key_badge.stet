// A key, by its letter and by its name in solfège.
import ../rules/music { MusicKey }

pub view KeyBadge(music_key: MusicKey) {
  <span class="key"><b>{music_key.label}</b>" "<i>{music_key.solfege}</i></span>
}
