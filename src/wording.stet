// How values are written in the lines that a client gets.
import ./inbox { Mail }
import ./names { Name }
import ./notes { Note }
import ./plan { Duty, Plan, RideId }
import ./state { State }
import ./swap { Swap, Terms }

pub fn mail_lines(numbered: [(Int, Mail)], state: State) -> Text {
  var lines = ""
  for (number, shown) in numbered {
    lines.add("MAIL {number} {ride(shown.ride)} {event(shown, state)}\n")
  }

  lines
}

fn event(shown: Mail, state: State) -> Text {
  match shown.event {
    :note(number) => {
      note = state.notes.get(shown.ride, number) else panic("a note is kept as long as its copies")
      note_line(number, note)
    }
    :returned(number, reason) => "RETURNED {number} {duty(reason)}"
    :stranded(number) => "RETURNED {number} no-driver=left-pool"
    :changed(now) => "CHANGED {duty(now)}"
    :released => "RELEASED"
    :cover(:wanted(asker)) => "COVER wanted by={asker}"
    :cover(:taken(volunteer)) => "COVER taken by={volunteer}"
    :cover(:withdrawn) => "COVER withdrawn"
    :cover(:lapsed) => "COVER lapsed"
    :swap(number) => {
      offer = state.swaps.get(number) else panic("a swap is kept as long as the mail about it")
      "SWAP {number} {status(offer)} {terms(offer.terms)}"
    }
  }
}

fn note_line(number: Int, note: Note) -> Text {
  "NOTE {number} {note.child} {note.sender} {note.text}"
}

fn status(offer: Swap) -> Str {
  if offer.status is :offered and offer.terms.is_volunteered {
    "volunteered"
  } else {
    offer.status.name
  }
}

fn terms(shown: Terms) -> Text {
  given = "from={shown.from} to={shown.to} date={shown.ride.date}"
  if shown.in_return is some(taken) { "{given} return={taken.date}" } else { given }
}

pub fn ride(id: RideId) -> Text { "{id.pool} {id.date}" }

// Each line begins with the end of the one before, since a reply doesn't have its last one.
pub fn ride_lines(ids: [RideId], state: State) -> Text {
  var lines = ""
  for id in ids {
    shown = state.ride(id)
    riders = state.roster.plan(id, shown.substitute).riders
    asker: Str = shown.asker else "-"
    lines.add("\nRIDE {ride(id)} {duty(shown.duty)} riders={list(riders)} asked={asker}")
  }

  lines
}

// The whole reply to NOTES.
pub fn note_list(numbered: [(Int, Note)]) -> Text {
  var lines = "OK {numbered.size}"
  for (number, note) in numbered { lines.add("\n{note_line(number, note)}") }

  lines
}

pub fn plan(shown: Plan) -> Text {
  "{duty(shown.duty)} riders={list(shown.riders)} audience={list(shown.audience().keys())}"
}

pub fn duty(shown: Duty) -> Text {
  match shown {
    :driving(name) => "driver={name}"
    :away(name) => "no-driver=away:{name}"
    :gone(name) => "no-driver=gone:{name}"
    :holiday => "no-driver=holiday"
    :no_turn => "no-driver=no-turn"
  }
}

fn list(names: [Name]) -> Text {
  if names.is_empty() { "-" } else { names.sorted().join(",") }
}
