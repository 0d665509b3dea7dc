// The first screen: the weekend's invitations, and the group for the one that's open.
import ../planner
import ./group { Group }
import ./invitation_card { InvitationCard }
import ./practice { BestLesson }

// `open_id` comes from the address. If it names no invitation, the earliest is open.
pub view Weekend(open_id: Int?) {
  live open = planner.standings.first_where(it => Int(it.invitation.id) == open_id)
    else planner.standings.first()

  <main class="screen">
    <header class="screen-title">
      <hgroup>
        <h1>"This weekend"</h1>
        <p>"Choose an invitation, form its mariachi, and see what they can play."</p>
      </hgroup>
      <BestLesson/>
    </header>
    <ul class="invitations">
      for standing in planner.standings key standing.invitation.id {
        <li>
          <InvitationCard
            standing={standing}
            is_open={standing.invitation.id == @open?.invitation.id}
          />
        </li>
      }
    </ul>
    if @open is some(standing) {
      <Group key={standing.invitation.id} standing={standing}/>
    }
  </main>
}
