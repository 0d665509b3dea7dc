// The first screen: the weekend's invitations, and the group for the one that's open.
import icons { Icon }
import ../planner
import ./group { Group }
import ./invitation_card { InvitationCard }
import ./invitation_form { InvitationForm }
import ./practice { BestLesson }

// `open_id` comes from the address. If it names no invitation, the earliest is open.
pub view Weekend(open_id: Int?) {
  var is_adding = false
  live open = planner.standings.first_where(it => Int(it.invitation.id) == open_id)
    else planner.standings.first()

  <main class="screen">
    <header class="screen-title">
      <hgroup>
        <h1>"This weekend"</h1>
        <p>"Choose an invitation, form its mariachi, and see what they can play."</p>
      </hgroup>
      <div class="row">
        <BestLesson/>
        <button class="primary" on.click={@is_adding = true}>
          <Icon name={icons.plus}/>"New invitation"
        </button>
      </div>
    </header>
    <ul class="invitations">
      for standing in planner.standings key standing.invitation.id {
        <li>
          <InvitationCard
            standing={standing}
            is_open={standing.invitation.id == @open?.invitation.id}
          />
        </li>
      }
    </ul>
    if @open is some(standing) {
      <Group key={standing.invitation.id} standing={standing}/>
    }
    if @open is none {
      <p class="empty">"There are no invitations yet. Add one, and then form a group for it."</p>
    }
    if @is_adding {
      <InvitationForm key="new" invitation={none} on.close={@is_adding = false}/>
    }
  </main>
}
