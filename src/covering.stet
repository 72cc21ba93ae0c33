// The commands that find cover for a ride. It's safe to repeat any of them.
import ./access
import ./caller { Caller }
import ./plan { RideId }
import ./rejection { Rejection }
import ./state { State }

// Opens or withdraws a call, for whoever may offer the ride.
pub fn set_asking(edit state: State, caller: Caller, ride: RideId, is_asking: Bool) {
  _ = access.ride_of_pool(state, caller, ride)
  if not state.ride(ride).duty.may_be_given_by(caller.name, state.roster.organizer) {
    fail Rejection.turn
  }

  if is_asking { state.ask(ride, caller.name) } else { state.withdraw_call(ride) }
}

pub fn volunteer(edit state: State, caller: Caller, id: RideId) {
  _ = access.ride_of_pool(state, caller, id)
  if state.roster.is_away(caller.name, id.date) { fail Rejection.away }

  ride = state.ride(id)
  if ride.duty == :driving(caller.name) { return }
  if not ride.is_free_for(caller.name, state.roster.organizer) { fail Rejection.unneeded }
  state.take_over(id, caller.name)
}
