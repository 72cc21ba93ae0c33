// The commands that only read.
import ./access
import ./caller { Caller }
import ./inbox { Inboxes, Mail }
import ./listing
import ./notes { Note }
import ./protocol { Query }
import ./rejection { Rejection }
import ./state { State }
import ./wording

const mail_per_batch = 100

spec fn refusal(state: State, caller: Caller, query: Query) -> Rejection? {
  match query {
    :ride(child, date) => access.child_refusal(state, caller, child, date)
    :car(ride) => access.pool_refusal(state, caller, ride)
    :notes(ride) => access.notes_refusal(state, caller, ride)
    :list(_, span) => listing.refusal(caller, span)
  }
}

// Returns the reply.
pub fn run(state: State, caller: Caller, query: Query) -> Text {
  // A member is refused only notes that aren't theirs to read, and a stranger learns nothing.
  claim if refusal(state, caller, query) is some(reason) {
    fails e and e == reason
  } else {
    succeeds
  }

  claim if succeeds and query is :notes(id) {
    any listed: List<(Int, Note)> {
      state.notes.is_list_of(id, listed) and result == wording.note_list(listed)
    }
  }

  ride = match query {
    :ride(child, date) => access.ride_of_child(state, caller, child, date)
    :car(ride) => {
      access.check_ride(state, caller, ride)
      ride
    }
    :notes(ride) => return wording.note_list(access.notes_of_ride(state, caller, ride))
    :list(kind, span) => {
      rides = listing.rides(state, caller, kind, span)
      return "OK {rides.size}{wording.ride_lines(rides, state)}"
    }
  }

  "OK {wording.ride(ride)} {wording.plan(state.roster.plan(ride, state.ride(ride).substitute))}"
}

// Whether `due` is all of the caller's mail between two positions, once and in order, apart from
// mail about a ride that's over.
spec fn is_due(
  due: [(Int, Mail)],
  inboxes: Inboxes,
  caller: Caller,
  after: Int,
  through: Int,
) -> Bool {
  (every i in 1..due.size { due[i - 1].0 < due[i].0 }) and every number: Int, mail: Mail {
    due.has((number, mail))
      == (after < number <= through
        and inboxes.at(caller.name, number) == mail
        and mail.ride.date >= caller.first_open)
  }
}

// Returns the next few lines of the caller's mail after the number `position`, and moves that past
// them.
pub fn next_mail(state: State, caller: Caller, edit position: Int) -> Text {
  claim any due: List<(Int, Mail)> {
    is_due(due, state.inboxes, caller, old position, position)
      and result == wording.mail_lines(due, state)
  }

  // A listener who is behind always gets further.
  claim if old position < state.inboxes.last_number(caller.name) { position > old position }

  batch = state.inboxes.mail_after(caller.name, position, mail_per_batch)
  position = batch.last()?.0 else state.inboxes.last_number(caller.name)
  due = batch.filter(((_, mail)) => mail.ride.date >= caller.first_open)
  prove every i in 0..batch.size { batch[i].0 <= position }
  prove every j in 0..batch.size {
    every i in 0..j { batch[i].0 < batch[j].0 }
  }

  prove is_due(due, state.inboxes, caller, old position, position)
  wording.mail_lines(due, state)
}
