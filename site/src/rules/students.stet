// What a student knows, and where the teacher has placed them.
import ./lists { are_distinct }
import ./music { MusicKey, Name, Part, Role, Song, SongId }
import ./seating { StudentId }

// One part of one song. An instrument's part is learned in a key. A vocal has no key of its own,
// since a singer who knows it can sing it in any key that they can manage.
pub data Skill { song: SongId, part: Part, key: MusicKey? } where (key is none) == (part == :voice)

pub fn Skill.new(song: SongId, part: Part, key: MusicKey) -> Skill {
  claim result.song == song and result.part == part and (part == :voice or result.key == key)

  Skill { song, part, key: if part == :voice { none } else { key } }
}

// `roles` are what the student can be placed on, and `voice_keys` the keys that they can sing in.
pub data Student {
  key id: StudentId,
  name: Name,
  roles: List<Role>,
  voice_keys: List<MusicKey> = [],
  skills: List<Skill> = [],
} where are_distinct(roles) and are_distinct(voice_keys)

// Only a voice can rule out a key. An instrument's part can be learned in any.
pub fn Student.can_reach(self, part: Part, key: MusicKey) -> Bool {
  part != :voice or @voice_keys.has(key)
}

pub fn Student.can_perform(self, song: SongId, part: Part, key: MusicKey) -> Bool {
  claim result == any skill in @skills {
    skill.song == song
      and skill.part == part
      and if part == :voice { @voice_keys.has(key) } else { skill.key == key }
  }

  @can_reach(part, key) and @skills.has(Skill(song, part, key))
}

// The song's keys that the student has learned this part in. For a vocal, that's all or none.
pub fn Student.keys_learned(self, song: Song, part: Part) -> List<MusicKey> {
  song.keys.filter(key => @skills.has(Skill(song.id, part, key)))
}

pub data Placement { student: StudentId, role: Role }

// A placement together with the student that it names. A student who doubles is a member twice.
pub data Member { student: Student, role: Role }
