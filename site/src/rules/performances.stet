// What a group can play and what it will, from the school's records.
import ./concerts { Concert }
import ./invitations { Invitation }
import ./programs { Program }
import ./running_order
import ./school { School }
import ./sets { SetList }
import ./students { Placement }

pub fn set_for(school: School, invitation: Invitation) -> SetList {
  spec order = running_order.of(school, invitation)
  claim result.numbers.is_sorted_by(it => order.find(it.song.id) else order.size)

  group = school.members(invitation.placements)
  sets.build(group, school.songs, running_order.of(school, invitation))
}

pub fn concert_for(school: School, placements: [Placement], program: Program) -> Concert {
  spec planned = concerts.look_up(program, school.songs)
  claim concerts.is_concert(school.members(placements), planned, program.pause, result)

  Concert(school.members(placements), concerts.look_up(program, school.songs), program.pause)
}

pub fn playable_count(school: School, placements: [Placement]) -> Int {
  sets.once_each(sets.playable(school.members(placements), school.songs)).size
}
