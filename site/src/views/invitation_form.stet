// The form for a new invitation, or for changing one.
import router
import time { TimeOfDay }
import unicode
import ../planner
import ../rules/invitations { Booking, Day, Invitation, InvitationId, Minutes, minutes_a_day }
import ../rules/lists { include, merged, merged_value }
import ../rules/music { Name, SongId }
import ../rules/school { School, unsaved_id }
import ./editor { Editor, Pill, Pills, Problem, record_has_gone }

data Draft {
  host: Text = "",
  group_name: Text = "",
  day: Day = :saturday,
  start: TimeOfDay? = TimeOfDay.of(12, 0, 0),
  minutes: Int? = 20,
  requests: List<SongId> = [],
}

fn Draft.of(invitation: read Invitation?) -> Draft {
  saved = invitation else return Draft {}
  booking = saved.booking
  Draft {
    host: booking.host,
    group_name: saved.group_name,
    day: booking.day,
    start: TimeOfDay.of(booking.start / 60, booking.start % 60, 0),
    minutes: booking.minutes,
    requests: booking.requests,
  }
}

fn latest_of(school: School, opened: Invitation) -> Invitation {
  school.invitations.first_where(
    it => it.id == opened.id and it.booking.host == opened.booking.host
  ) else fail record_has_gone
}

// Only what was changed in this form is saved, since another tab may have changed the rest.
fn Draft.merged_into(self, school: School, opened: Invitation?) -> Draft {
  invitation = opened else return self
  (before, latest) = (Draft.of(invitation), Draft.of(latest_of(school, invitation)))
  Draft {
    host: @host,
    group_name: merged_value(before.group_name, @group_name, latest.group_name),
    day: merged_value(before.day, @day, latest.day),
    start: merged_value(before.start, @start, latest.start),
    minutes: merged_value(before.minutes, @minutes, latest.minutes),
    requests: merged(before.requests, @requests, latest.requests),
  }
}

fn Draft.booking(self) -> Booking {
  host = Name.of(unicode.trim(@host)) else fail Problem { message: "Say who the host is." }
  start = @start else fail Problem { message: "Give the time that the music starts." }
  minutes = Minutes.of(@minutes else 0)
    else fail Problem { message: "The music has to last from 1 to {minutes_a_day} minutes." }
  Booking { host, day: @day, start: start.hour * 60 + start.minute, minutes, requests: @requests }
}

// A group that's left unnamed is called after its host.
fn Draft.name_for_group(self) -> Name {
  Name.of(unicode.trim(@group_name)) else "Mariachi for {unicode.trim(@host)}"
}

fn Draft.save(self, edit school: School, opened: Invitation?) -> InvitationId {
  whole = @merged_into(school, opened)
  booking = whole.booking()
  school.save_invitation(opened?.id else InvitationId(unsaved_id), whole.name_for_group(), booking)
}

// `invitation` is the record as it was when the form opened.
pub view InvitationForm(invitation: Invitation?, on.close) {
  var draft = Draft.of(invitation)
  var problem: Text? = none

  fn save() {
    (edited, opened) = (copy @draft, copy invitation)
    saved = planner.change(school => edited.save(edit school, opened)) catch refusal {
      @problem = refusal.message
      return
    }

    on.close()
    router.replace("/?group={Int(saved)}")
  }

  fn remove() {
    removed = copy (invitation else return)
    planner.change(
      school => school.remove_invitation(latest_of(school, removed).id)
    ) catch refusal {
      @problem = refusal.message
      return
    }

    planner.announce("Removed the invitation from {removed.booking.host}.")
    on.close()
  }

  <Editor
    title={if invitation is none { "New invitation" } else { "Edit invitation" }}
    is_new={invitation is none}
    is_changed={@draft != Draft.of(invitation)}
    problem={@problem}
    on.save={save()}
    on.remove={remove()}
    on.close={on.close()}
  >
    <div class="field-row">
      <label>"Host" <input placeholder="The García wedding" value={edit @draft.host}/></label>
      <label>"Group’s name" <input placeholder="Optional" value={edit @draft.group_name}/></label>
    </div>
    <div class="field-row">
      <label>
        "Day"
        <select value={edit @draft.day}>
          for day in Day.all { <option value={day.name}>{day.label}</option> }
        </select>
      </label>
      <label>"Starts at" <input type="time" value={edit @draft.start}/></label>
      <label>"Minutes of music" <input inputmode="numeric" value={edit @draft.minutes}/></label>
    </div>
    <Pills
      legend="The host’s requests"
      hint={
        if planner.school.songs.is_empty() {
          "Add songs to the songbook, and they can be requested here."
        } else {
          ""
        }
      }
    >
      for song in planner.school.songs {
        <Pill
          label={song.title}
          is_on={@draft.requests.has(song.id)}
          on.toggle={include(edit @draft.requests, song.id, value)}
        />
      }
    </Pills>
  </Editor>
}
