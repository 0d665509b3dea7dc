// The single steps that would make a song playable: a part to learn, or a student to place.
import avatar { Avatar }
import icons { Icon }
import ../planner
import ../rules/invitations { Invitation }
import ../rules/lineups { Choice }
import ../rules/music { Song }
import ../rules/students { Member, Placement }
import ../rules/suggestions
import ../words
import ./practice { Learners }

const most_shown = 2

pub view Remedies(song: Song, invitation: Invitation, choice: Choice) {
  live lessons =
    planner.lessons.filter(it => it.song.id == song.id and it.groups.has(invitation.id))
  live free = planner.school.members(
    suggestions.reinforcements(planner.school, invitation, song, choice: choice)
  )

  if not @lessons.is_empty() or not @free.is_empty() {
    <div class="remedies">
      if not @lessons.is_empty() { <Learners lessons={@lessons} shown={most_shown}/> }
      for member in @free.first_items(most_shown) key (member.student.id, member.role) {
        <Reinforcement member={member} invitation={invitation}/>
      }
    </div>
  }
}

view Reinforcement(member: Member, invitation: Invitation) {
  placement = Placement { student: member.student.id, role: member.role }

  <div class="reinforcement">
    <Avatar name={member.student.name} aria-hidden="true"/>
    <span class="offer">
      <b>{member.student.name}</b>" is free, and would complete it {words.chair(member.role)}"
    </span>
    <button
      class="small"
      aria-label="Place {words.member(member)}"
      on.click={planner.place_all(invitation.id, [placement])}
    >
      <Icon name={icons.plus}/>"Place"
    </button>
  </div>
}
