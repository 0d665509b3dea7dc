// What a group can play and what it will, from the school's records.
import ./invitations { Invitation }
import ./running_order
import ./school { School }
import ./sets { SetList }

pub fn set_for(school: School, invitation: Invitation) -> SetList {
  spec order = running_order.of(school, invitation)
  claim result.numbers.is_sorted_by(it => order.find(it.song.id) else order.size)

  group = school.members(invitation.placements)
  sets.build(group, school.songs, running_order.of(school, invitation))
}
