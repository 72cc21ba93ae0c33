// The commands that find cover for a ride. It's safe to repeat any of them.
import ./access
import ./caller { Caller }
import ./plan { RideId }
import ./rejection { Rejection }
import ./state { State }
import ./swap { Swap }
import ./swapping

// Opens or withdraws a call, for whoever may offer the ride.
pub fn set_asking(edit state: State, caller: Caller, ride: RideId, is_asking: Bool) {
  _ = access.ride_of_pool(state, caller, ride)
  if not state.ride(ride).duty.may_be_given_by(caller.name, state.roster.organizer) {
    fail Rejection.turn
  }

  if is_asking { state.ask(ride, caller.name) } else { state.withdraw_call(ride) }
}

// Returns the number of the caller's offer to take the ride, or none if they now drive it.
pub fn volunteer(edit state: State, caller: Caller, id: RideId) -> Int? {
  _ = access.ride_of_pool(state, caller, id)
  if state.roster.is_away(caller.name, id.date) { fail Rejection.away }

  ride = state.ride(id)
  if ride.duty == :driving(caller.name) { return none }
  if ride.is_free_for(caller.name, state.roster.organizer) {
    state.take_over(id, caller.name)
    return none
  }

  giver = match ride.duty {
    :away(holder) => holder
    :gone(_) => caller.school.organizer
    :driving(_) | :holiday | :no_turn => fail Rejection.unneeded
  }

  swapping.propose(edit state, caller, Swap.volunteer(caller.name, giver, id))
}
