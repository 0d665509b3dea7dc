// How the page writes times, lengths and other facts.
import locale
import unicode
import ./rules/concerts { Planned }
import ./rules/gaps { Attempt, Gap }
import ./rules/invitations { Booking, minutes_a_day }
import ./rules/music { MusicKey, Role, name_key }
import ./rules/school { School }
import ./rules/seating { StudentId }
import ./rules/standings { Clash, Standing }
import ./rules/students { Member, Skill, Student }

pub fn length(seconds: Int) -> Text { "{seconds / 60}:{(seconds % 60).zero_pad(2)}" }

// Sums up a list of songs, as in "2 songs · 3:11 · 0:49 short".
pub fn total(count: Int, seconds: Int, seconds_short: Int) -> Text {
  sum = "{count.with_noun("song", "songs")} · {length(seconds)}"
  if seconds_short == 0 { sum } else { "{sum} · {length(seconds_short)} short" }
}

pub fn time_of_day(minute: Int) -> Text {
  hour = minute % minutes_a_day / 60
  "{(hour + 11) % 12 + 1}:{(minute % 60).zero_pad(2)} {if hour < 12 { "am" } else { "pm" }}"
}

pub fn when(booking: Booking) -> Text { "{booking.day.label} {time_of_day(booking.start)}" }

// Joins the last two items with the word, as in "G, A or D".
pub fn list(items: [Text], word: Str = "and") -> Text {
  last = items.last() else return ""
  if items.size == 1 { last } else { "{items[..items.size - 1].join(", ")} {word} {last}" }
}

pub fn keys(chosen: [MusicKey]) -> Text { list(chosen.map(key => "{key.label}")) }

pub fn by_name(students: [Student]) -> List<Student> {
  var sorted = students.list()
  locale.sort_by(edit sorted, it => it.name)
  sorted
}

pub fn skill(learned: Skill) -> Text {
  if learned.key is some(key) { "{learned.part.label} in {key.label}" } else { "the vocal" }
}

pub fn chair(role: Role) -> Text {
  if role == :singer { "as a singer" } else { "on {role.label.lower_ascii()}" }
}

pub fn member(placed: Member) -> Text { "{placed.student.name} {chair(placed.role)}" }

// The first word that has something to see.
fn first_name(name: Str) -> Str {
  words = unicode.split_where(name, letter => letter.is_space())
  words.first_where(word => not name_key(word).is_empty()) else name
}

// Each student's first name, unless someone else in the school has it too.
pub fn short_names(school: [Student]) -> Map<StudentId, Text> {
  first_names = school.map(it => name_key(first_name(it.name)))
  Map.of(school, student => {
    first = first_name(student.name)
    key = name_key(first)
    is_shared = first_names.count(other => other == key) > 1
    (student.id, if is_shared { "{student.name}" } else { "{first}" })
  })
}

pub fn sung_by(singers: [Text]) -> Text {
  match singers {
    [] => "Instrumental"
    [soloist] => "{soloist} sings"
    both => "{list(both)} sing"
  }
}

pub fn clash(found: Clash) -> Text {
  "{found.student.name} is also with {found.other.group_name} on {when(found.other.booking)}."
}

// A view may briefly hold a gap for a student who has just been removed.
fn name_of(school: School, id: StudentId) -> Text { school.student(id)?.name else "That student" }

// Says why nobody has a duty, when the song is tried in this key.
pub fn why_empty(school: School, gap: Gap, key: MusicKey) -> Text {
  role = gap.duty.part_to_know().role
  match (gap.reason, gap.open_to) {
    (:nobody_placed, :anyone) => "Nobody is placed {chair(role)}."
    (:nobody_placed, :all_but(_)) => "Nobody else is placed {chair(role)}."
    (:nobody_placed, :only(id)) => "{name_of(school, id)} isn’t placed {chair(role)}."
    (:not_learned, :anyone) => "Nobody placed {chair(role)} has learned it."
    (:not_learned, :all_but(_)) => "Nobody else placed {chair(role)} has learned it."
    (:not_learned, :only(id)) => "{name_of(school, id)} hasn’t learned it."
    (:other_keys(name, known), _) => "{name} knows it in {keys(known)}, but not in {key.label}."
    (:out_of_range(name), _) => "{name} knows it, but can’t sing in {key.label}."
    (:busy(name, :voice), _) => "{name} is singing, and the trumpets overlap the vocal."
    (:busy(name, part), _) => "{name} is already playing {part.label}."
  }
}

// There are too many for a song's row to name, so it counts them. The stage still gives each one.
pub fn has_many_gaps(attempt: Attempt) -> Bool { attempt.gaps.size > 3 }

pub fn needs(attempt: Attempt) -> Text {
  missing = if has_many_gaps(attempt) {
    "{attempt.gaps.size} parts"
  } else {
    list(attempt.gaps.map(gap => gap.duty.label()))
  }

  "Needs {missing} in {attempt.lineup.key.label}"
}

pub const repeat_warning = "An earlier song in the program has the same title."

pub fn why_to_fix(school: School, standing: Standing, planned: Planned) -> Text {
  if planned.is_repeat { return repeat_warning }
  attempt = standing.attempt_in_program(planned)
  if has_many_gaps(attempt) { return "{needs(attempt)}." }
  attempt.gaps
    .map(gap => "{gap.duty.label()}: {why_empty(school, gap, attempt.lineup.key)}")
    .join(" ")
}

expect keys([]) == "" and keys([:g]) == "G" and keys([:g, :a, :b_flat]) == "G, A and B♭"
expect length(0) == "0:00" and length(185) == "3:05" and length(3600) == "60:00"
expect [0, 5, 720, 975].map(time_of_day) == ["12:00 am", "12:05 am", "12:00 pm", "4:15 pm"]
