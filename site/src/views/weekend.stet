// The first screen: the weekend's invitations, and the group for the one that's open.
import icons { Icon }
import ../planner
import ../rules/invitations { Invitation }
import ./group { Group }
import ./invitation_card { InvitationCard }
import ./invitation_form { InvitationForm }
import ./practice { BestLesson }

// `open_id` comes from the address. If it names no invitation, the earliest is open.
pub view Weekend(open_id: Int?) {
  // The form is drawn here, since another tab's change can put a different group on show.
  var editing: Invitation? = none
  var is_adding = false
  live open = planner.standings.first_where(it => Int(it.invitation.id) == open_id)
    else planner.standings.first()

  <main class="screen">
    <header class="screen-title">
      <hgroup>
        <h1>"This weekend"</h1>
        <p>"Form a mariachi for each invitation, then pick a song to see who plays what."</p>
      </hgroup>
      <div class="row">
        <BestLesson/>
        <button class="primary" on.click={@is_adding = true}>
          <Icon name={icons.plus}/>"New invitation"
        </button>
      </div>
    </header>
    <ul class="invitations">
      for standing in planner.standings key standing.invitation.id {
        <li>
          <InvitationCard
            standing={standing}
            is_open={standing.invitation.id == @open?.invitation.id}
          />
        </li>
      }
    </ul>
    if @open is some(standing) {
      <Group
        key={standing.invitation.id}
        standing={standing}
        on.edit={@editing = standing.invitation}
      />
    }
    if @open is none { <FirstSteps/> }
    if @editing is some(invitation) {
      <InvitationForm key={invitation.id} invitation={invitation} on.close={@editing = none}/>
    }
    if @is_adding {
      <InvitationForm key="new" invitation={none} on.close={@is_adding = false}/>
    }
  </main>
}

view FirstSteps() {
  <section class="panel first-steps">
    <h2>"There are no invitations yet"</h2>
    <ol>
      <li><a href="/?screen=songs">"Fill the songbook"</a>" with each song’s parts and keys."</li>
      <li>
        <a href="/?screen=students">"List your students"</a>", and tick the parts that they know."
      </li>
      <li>"Add an invitation, and place students in its group."</li>
    </ol>
  </section>
}
