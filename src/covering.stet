// The commands that find cover for a ride. It's safe to repeat any of them.
import ./access
import ./caller { Caller }
import ./plan { RideId }
import ./rejection { Rejection }
import ./state { State }
import ./swap { Swap }
import ./swapping

// Opens or withdraws a call, for whoever may offer the ride.
pub fn set_asking(edit state: State, caller: Caller, ride: RideId, is_asking: Bool) {
  claim state.differs_only_in_call(old state, ride)
  claim if fails { identical(state, old state) }
  claim succeeds
    == (access.pool_refusal(old state, caller, ride) is none
      and (old state).may_give(caller.name, ride))
  claim if succeeds {
    state.asker(ride)
      == if is_asking { some((old state).asker(ride) else caller.name) } else { none }
  }

  access.check_ride(state, caller, ride)
  if not state.ride(ride).duty.may_be_given_by(caller.name, state.roster.organizer) {
    fail Rejection.turn
  }

  if is_asking { state.ask(ride, caller.name) } else { state.withdraw_call(ride) }
}

// Whether the caller can take the ride, and whoever may give it has agreed to that.
spec fn is_agreed(state: State, caller: Caller, id: RideId) -> Bool {
  access.pool_refusal(state, caller, id) is none
    and not state.roster.is_away(caller.name, id.date)
    and state.duty(id) != :driving(caller.name)
    and (state.asker(id) is not none
      or (state.duty(id) is :gone(_) and state.roster.organizer == caller.name))
}

// Returns the number of the caller's offer to take the ride, or none if they now drive it.
pub fn volunteer(edit state: State, caller: Caller, id: RideId) -> Int? {
  claim if (old state).is_settled() { state.is_settled() }
  claim every other: RideId { other == id or state.has_same_ride(old state, other) }

  // Taking the ride uses up its call, so the next volunteer finds none.
  claim if is_agreed(old state, caller, id) {
    succeeds and result is none and state.substitute(id) == caller.name and state.asker(id) is none
  } else {
    state.has_same_ride(old state, id)
  }

  // Nobody is told that they drive who doesn't.
  claim if succeeds
      and result is none
      and (old state).is_settled()
      and state.roster.has_token(caller.name) {
    state.duty(id) == :driving(caller.name)
  }

  access.check_ride(state, caller, id)
  if state.roster.is_away(caller.name, id.date) { fail Rejection.away }

  ride = state.ride(id)
  if ride.duty == :driving(caller.name) { return none }
  if ride.is_free_for(caller.name, state.roster.organizer) {
    state.take_over(id, caller.name)
    return none
  }

  giver = match ride.duty {
    :away(holder) => holder
    :gone(_) => state.roster.organizer else panic("a start saves the organizer")
    :driving(_) | :holiday | :no_turn => fail Rejection.unneeded
  }

  swapping.propose(edit state, caller, Swap.volunteer(caller.name, giver, id))
}
