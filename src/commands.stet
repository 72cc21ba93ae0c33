// The commands that write. Each one edits a draft of the State, which is discarded if the command
// is rejected, so a command doesn't have to undo its earlier edits.
import ./access
import ./caller { Caller }
import ./notes { Note }
import ./protocol { Command, RosterChange }
import ./rejection { Rejection }
import ./state { State }
import ./wording

// Returns the reply.
pub fn run(edit state: State, caller: Caller, command: Command) -> Text {
  match command {
    :post(child, date, text) => {
      ride = access.ride_of_child(state, caller, child, date)
      number = state.post(ride, Note { sender: caller.name, child, text })
      return "OK {number} {wording.duty(state.ride(ride).duty)}"
    }
    :organize(change) => organize(edit state, caller, change)
    :set_away(span, is_away) => for date in span.open_dates(caller.first_open) {
      state.roster.set_away(caller.name, date, is_away)
    }
  }

  "OK"
}

fn organize(edit state: State, caller: Caller, change: RosterChange) {
  if not caller.is_organizer() { fail Rejection.organizer }

  match change {
    :household(name, parents) => {
      caller.school.check_people(parents)
      state.roster.set_household(name, parents)
    }
    :turn(pool, first, drivers) => {
      if drivers is some(people) { caller.school.check_people(people) }
      state.roster.set_turn(pool, first, drivers)
    }
    :child(name, child) => state.roster.set_child(name, child)
    :set_holiday(span, is_holiday) => for date in span.open_dates(caller.first_open) {
      state.roster.set_holiday(date, is_holiday)
    }
  }
}
