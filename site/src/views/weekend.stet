// The first screen: the weekend's invitations.
import ../planner
import ./invitation_card { InvitationCard }

pub view Weekend() {
  <main class="screen">
    <header class="screen-title">
      <hgroup>
        <h1>"This weekend"</h1>
        <p>"Choose an invitation, form its mariachi, and see what they can play."</p>
      </hgroup>
    </header>
    <ul class="invitations">
      for standing in planner.standings key standing.invitation.id {
        <li><InvitationCard standing={standing} is_open={false}/></li>
      }
    </ul>
  </main>
}
