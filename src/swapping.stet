// The commands that offer, accept and decline swaps. It's safe to repeat any of them.
import time { Date }
import ./access
import ./calendar
import ./caller { Caller }
import ./names { Name }
import ./plan { RideId }
import ./rejection { Rejection }
import ./state { State }
import ./swap { Swap, Terms }

// Returns the swap's number.
pub fn offer(edit state: State, caller: Caller, ride: RideId, to: Name, in_return: Date?) -> Int {
  _ = access.ride_of_pool(state, caller, ride)
  caller.school.check_people([to])
  offered = Swap.offer(caller.name, to, ride, in_return.map(date => RideId { ..ride, date }))
  check_possible(state, caller, offered.terms)

  if state.swaps.on_ride(ride).first_where(((_, swap)) => swap == offered) is some((number, _)) {
    return number
  }

  state.add_offer(offered)
}

pub fn accept(edit state: State, caller: Caller, number: Int) {
  var swap = own_swap(state, caller, number)
  if swap.status is :agreed { return }
  agreed = swap.accept(caller.name)
  check_possible(state, caller, swap.terms)
  state.save_swap(number, swap)
  state.hand_over(agreed)
}

pub fn decline(edit state: State, caller: Caller, number: Int) {
  var swap = own_swap(state, caller, number)
  if swap.status is :declined { return }
  swap.decline()
  state.save_swap(number, swap)
}

fn own_swap(state: State, caller: Caller, number: Int) -> Swap {
  swap = state.swaps.get(number) else fail Rejection.swap
  if not swap.is_between(caller.name) or swap.terms.first_ride().date < caller.first_open {
    fail Rejection.swap
  }

  swap
}

fn check_possible(state: State, caller: Caller, terms: Terms) {
  for handover in terms.handovers() {
    calendar.check_open(handover.ride.date, caller.first_open)
    if state.ride(handover.ride).duty.holder() != handover.giver { fail Rejection.turn }
    if state.roster.is_away(handover.taker, handover.ride.date) { fail Rejection.away }
  }
}
