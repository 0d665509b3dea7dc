// The page's state: the school, which is saved in the browser, and all that follows from it.
import extra/undo { History }
import widgets/toasts
import ./rules/invitations { InvitationId }
import ./rules/lessons { ranked }
import ./rules/lineups { Lineup }
import ./rules/planning
import ./rules/school { School }
import ./rules/standings { Standing }
import ./rules/students { Placement, Student }
import ./saving { saved_school }
import ./words

// Undo would erase what another tab has saved, so that forgets this tab's history.
live saved = saved_school(on.outside_change: forget_history())

var history = History<School>.new(max_steps: 100)

pub live school = @saved.value
pub live standings = @school.weekend().map(invitation => Standing(@school, invitation))
pub live lessons = ranked(@school)
pub live unreadable = @saved.unreadable
pub live is_sample_standing_in = @saved.is_sample_standing_in
pub live can_undo = @history.can_undo()
pub live can_redo = @history.can_redo()

// These are worked out once, since a long program's choices name students thousands of times.
live short_names = words.short_names(@school.students)

// A view may briefly hold a student who has just been removed.
pub fn short_name(student: Student) -> Text { @short_names.get(student.id) else student.name }

// The short names of those who sing, with the lead first.
pub fn singers_of(lineup: Lineup) -> List<Text> {
  lineup.singers().filter_map(id => copy @short_names.get(id))
}

// Every change to the school comes through here, so that each is saved and can be undone.
pub fn change<R: Owned, E>(make_change: pure fn(edit School) -> R fails E) -> ignorable R fails E {
  before = newest()
  answer = @saved.change(make_change)
  if @school != before {
    @history.record(before)
    announce.stop()
  }

  answer
}

// Adds the placements as one change, and says who they are.
pub fn place_all(id: InvitationId, placements: [Placement]) {
  change(school => for placement in placements { school.place(id, placement) })
  announce("Placed {words.list(@school.members(placements).map(words.member))}.")
}

pub fn plan(id: InvitationId, step: planning.Step) {
  change(school => planning.take_step(edit school, id, step))
}

pub fn undo() {
  var restored = newest()
  if @history.undo(edit restored) { @saved.set(restored) }
  announce.stop()
}

pub fn redo() {
  var restored = newest()
  if @history.redo(edit restored) { @saved.set(restored) }
  announce.stop()
}

// A tab that was frozen hasn't heard of what others saved meanwhile.
pub fn newest() -> School {
  @saved.read_again()
  @school
}

pub fn newest_unreadable() -> Text? {
  @saved.read_again()
  @unreadable
}

pub fn discard_unreadable() { @saved.discard_unreadable() }

fn forget_history() {
  @history.clear()
  announce.stop()
}

// Tells of the change that was just made. Any later change takes the message away, since its Undo
// would then reverse the wrong one.
pub action announce(message: Text) {
  restart if running

  if await toasts.show_with_button(message, "Undo") { undo() }
}
