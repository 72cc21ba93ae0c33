// How values are written in the lines that a client gets.
import ./inbox { Mail }
import ./names { Name }
import ./notes { Notes }
import ./plan { Duty, Plan, RideId }

pub fn mail(number: Int, shown: Mail, notes: Notes) -> Text {
  "MAIL {number} {ride(shown.ride)} {event(shown, notes)}"
}

fn event(shown: Mail, notes: Notes) -> Text {
  match shown.event {
    :note(number) => {
      note = notes.get(shown.ride, number) else panic("a note is kept as long as its copies")
      "NOTE {number} {note.child} {note.sender} {note.text}"
    }
    :returned(number, reason) => "RETURNED {number} {duty(reason)}"
    :stranded(number) => "RETURNED {number} no-driver=left-pool"
    :changed(now) => "CHANGED {duty(now)}"
    :released => "RELEASED"
  }
}

pub fn ride(id: RideId) -> Text { "{id.pool} {id.date}" }

pub fn plan(shown: Plan) -> Text {
  "{duty(shown.duty)} riders={list(shown.riders)} audience={list(shown.audience().keys())}"
}

pub fn duty(shown: Duty) -> Text {
  match shown {
    :driving(name) => "driver={name}"
    :away(name) => "no-driver=away:{name}"
    :holiday => "no-driver=holiday"
    :no_turn => "no-driver=no-turn"
  }
}

fn list(names: [Name]) -> Text {
  if names.is_empty() { "-" } else { names.sorted().join(",") }
}
