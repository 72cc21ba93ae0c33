// The commands that only read.
import ./access
import ./caller { Caller }
import ./protocol { Query }
import ./state { State }
import ./wording

const mail_per_batch = 100

// Returns the reply.
pub fn run(state: State, caller: Caller, query: Query) -> Text {
  ride = match query {
    :ride(child, date) => access.ride_of_child(state, caller, child, date)
    :car(ride) => access.ride_of_pool(state, caller, ride)
  }

  "OK {wording.ride(ride)} {wording.plan(state.roster.plan(ride, state.ride(ride).substitute))}"
}

// Returns the next few lines of the caller's mail after the number `position`, and moves that past
// them. Mail about a ride that's over is passed over.
pub fn next_mail(state: State, caller: Caller, edit position: Int) -> Text {
  batch = state.inboxes.mail_after(caller.name, position, mail_per_batch)
  position = batch.last()?.0 else state.inboxes.last_number(caller.name)

  var lines = ""
  for (number, mail) in batch {
    if mail.ride.date >= caller.first_open { lines.add("{wording.mail(number, mail, state)}\n") }
  }

  lines
}
