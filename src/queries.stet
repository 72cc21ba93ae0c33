// The commands that only read.
import ./access
import ./caller { Caller }
import ./protocol { Query }
import ./state { State }
import ./wording

// Returns the reply.
pub fn run(state: State, caller: Caller, query: Query) -> Text {
  ride = match query {
    :ride(child, date) => access.ride_of_child(state, caller, child, date)
    :car(ride) => access.ride_of_pool(state, caller, ride)
  }

  "OK {ride} {wording.plan(state.roster.plan(ride))}"
}
