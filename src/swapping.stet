// The commands that offer, accept and decline swaps. It's safe to repeat any of them.
import time { Date }
import ./access
import ./calendar
import ./caller { Caller }
import ./names { Name }
import ./plan { RideId }
import ./rejection { Rejection }
import ./state { State }
import ./swap { Swap, Terms }

// Returns the swap's number.
pub fn offer(edit state: State, caller: Caller, ride: RideId, to: Name, in_return: Date?) -> Int {
  claim every id: RideId { state.has_same_ride(old state, id) }

  // Nobody can offer a ride that isn't theirs, but for the organizer when its driver is gone.
  claim if succeeds and (old state).duty(ride).holder() != caller.name {
    (old state).roster.organizer == caller.name
      and (old state).duty(ride) is :gone(_)
      and in_return is none
  }

  access.check_ride(state, caller, ride)
  state.roster.check_people([to])
  offered = Swap.offer(caller.name, to, ride, in_return.map(date => RideId { ..ride, date }))
  propose(edit state, caller, offered)
}

// Returns the swap's number, which is the same for a repeat of one that's still on offer.
pub fn propose(edit state: State, caller: Caller, offered: Swap) -> Int {
  // An offer counts as its sender's agreement, so nobody can make one in another's name.
  proved require caller.name
    == if offered.terms.is_volunteered { offered.terms.to } else { offered.terms.from }
  claim every id: RideId { state.has_same_ride(old state, id) }

  check_possible(state, caller, offered.terms)

  earlier = state.swaps.on_ride(offered.terms.ride)
  if earlier.first_where(((_, swap)) => swap == offered) is some((number, _)) { return number }

  state.add_offer(offered)
}

pub fn accept(edit state: State, caller: Caller, number: Int) {
  claim if fails { identical(state, old state) }
  claim if (old state).is_settled() { state.is_settled() }
  claim state.has_no_new_calls(old state)

  // A ride changes only by an open offer to the caller, and only if it's still the giver's to give.
  claim every id: RideId {
    state.has_same_ride(old state, id)
      or ((old state).swaps.at(number) is some(swap)
        and swap.status is :offered
        and swap.terms.addressee() == caller.name
        and swap.terms.is_about(id)
        and may_swap(old state, swap.terms, id, swap.terms.giver(id)))
  }

  // An offer that's still possible can always be accepted.
  claim if (old state).swaps.at(number) is some(swap) and swap.status is :offered {
    succeeds
      == (swap.terms.addressee() == caller.name and is_possible(old state, caller, swap.terms))
  }

  // Each of its rides then goes to the other driver.
  claim if succeeds and (old state).swaps.at(number) is some(swap) and swap.status is :offered {
    every id: RideId {
      if swap.terms.is_about(id) and (old state).follows_roster(id) {
        state.duty(id) == :driving(swap.terms.taker(id))
      }
    }
  }

  var swap = own_swap(state, caller, number)
  if swap.status is :agreed { return }
  agreed = swap.accept(caller.name)
  check_possible(state, caller, swap.terms)
  state.save_swap(number, swap)
  state.hand_over(agreed)
}

pub fn decline(edit state: State, caller: Caller, number: Int) {
  claim every id: RideId { state.has_same_ride(old state, id) }

  var swap = own_swap(state, caller, number)
  if swap.status is :declined { return }
  swap.decline()
  state.save_swap(number, swap)
}

fn own_swap(state: State, caller: Caller, number: Int) -> Swap {
  swap = state.swaps.get(number) else fail Rejection.swap
  if not swap.is_between(caller.name) or swap.terms.first_ride().date < caller.first_open {
    fail Rejection.swap
  }

  swap
}

// Whoever may give a ride may do so by a swap, but only its holder may trade it.
spec fn may_swap(state: State, terms: Terms, id: RideId, giver: Name) -> Bool {
  state.may_give(giver, id) and (terms.in_return is none or state.duty(id).holder() == giver)
}

spec fn can_pass(
  state: State,
  caller: Caller,
  terms: Terms,
  id: RideId,
  giver: Name,
  taker: Name,
) -> Bool {
  calendar.refusal(id.date, caller.first_open) is none
    and may_swap(state, terms, id, giver)
    and state.roster.has_token(taker)
    and not state.roster.is_away(taker, id.date)
}

spec fn is_possible(state: State, caller: Caller, terms: Terms) -> Bool {
  can_pass(state, caller, terms, terms.ride, terms.from, terms.to)
    and if terms.in_return is some(id) { can_pass(state, caller, terms, id, terms.to, terms.from) }
}

fn check_possible(state: State, caller: Caller, terms: Terms) {
  claim succeeds == is_possible(state, caller, terms)

  state.roster.check_people(terms.handovers().map(handover => handover.taker))
  organizer: Name? = if terms.in_return is none { state.roster.organizer } else { none }
  for handover in terms.handovers() {
    calendar.check_open(handover.ride.date, caller.first_open)
    duty = state.ride(handover.ride).duty
    if not duty.may_be_given_by(handover.giver, organizer) { fail Rejection.turn }
    if state.roster.is_away(handover.taker, handover.ride.date) { fail Rejection.away }
  }
}
