// One invitation at a glance: when it is, and how near its group is to ready.
import icons { Icon }
import ../rules/invitations { Invitation }
import ../rules/standings { Standing }
import ../words

// Each group has a color, which the style sheet gives to its card, its stage and its bow ties.
pub fn color_of(invitation: Invitation) -> Int { Int(invitation.id).floor_mod(6) }

pub view InvitationCard(standing: Standing, is_open: Bool) {
  live invitation = standing.invitation
  live wanted = 60 * @invitation.booking.minutes
  live asked = standing.requested.size

  <a
    class="invitation color-{color_of(@invitation)}"
    href="/?group={Int(@invitation.id)}"
    aria-current={if is_open { "true" }}
  >
    <small class="when">{words.when(@invitation.booking)}</small>
    <strong class="host">{@invitation.booking.host}</strong>
    <span class="meter" aria-hidden="true">
      <span style.width="{100 * (@wanted - standing.seconds_short) / @wanted}%"></span>
    </span>
    <span class="figures">
      <span class="music">
        "{words.length(standing.concert.seconds)} of {@invitation.booking.minutes} min"
      </span>
      <span class="requests">
        if @asked == 0 {
          "No requests"
        } else {
          "{standing.requests_met()} of {@asked.with_noun("request", "requests")}"
        }
      </span>
    </span>
    <Verdict standing={standing}/>
  </a>
}

// Names the most pressing problem, if there's one.
view Verdict(standing: Standing) {
  if standing.is_ready() {
    <span class="verdict success"><Icon name={icons.circle_check}/>"Ready to play"</span>
  } else if not standing.clashes.is_empty() {
    <span class="verdict danger"><Icon name={icons.calendar_x}/>"Double-booked"</span>
  } else if standing.members.is_empty() {
    <span class="verdict muted"><Icon name={icons.users}/>"No group yet"</span>
  } else if not standing.concert.to_fix.is_empty() {
    <span class="verdict warning">
      <Icon name={icons.wrench}/>"{standing.concert.to_fix.size.with_noun("song", "songs")} to fix"
    </span>
  } else if not standing.missing_from_set.is_empty() {
    <span class="verdict warning">
      <Icon name={icons.circle_alert}/>
      "{standing.missing_from_set.size.with_noun("request", "requests")} not playable"
    </span>
  } else if not standing.missing_from_concert.is_empty() {
    <span class="verdict warning">
      <Icon name={icons.circle_alert}/>
      "{standing.missing_from_concert.size.with_noun("request", "requests")} not in the program"
    </span>
  } else {
    <span class="verdict warning">
      <Icon name={icons.timer}/>"{words.length(standing.seconds_short)} short"
    </span>
  }
}

// A group's name in its color, as a link to its stage.
pub view GroupTag(invitation: Invitation, is_requested: Bool = false) {
  <a class="tag color-{color_of(invitation)}" href="/?group={Int(invitation.id)}">
    {invitation.group_name}
    if is_requested { <Icon name={icons.heart}/> }
  </a>
}
