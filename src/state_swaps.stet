// Offers, and the handing over of their rides.
part of state

// Returns the swap's number.
pub fn State.add_offer(edit self, swap: Swap) -> Int {
  claim @has_kept_all_notes(old self)
  claim every id: RideId { @has_same_ride(old self, id) }
  claim identical(self, State { ..old self, rides: @rides, swaps: @swaps, inboxes: @inboxes })

  // Its rides need rows, so that it lapses if the roster changes them.
  for handover in swap.terms.handovers() { @rides.put(handover.ride, @ride(handover.ride)) }

  number = @swaps.new_number(swap.terms.offerer())
  @save_swap(number, swap)
  number
}

// Tells both drivers too.
pub fn State.save_swap(edit self, number: Int, swap: Swap) {
  claim @has_kept_all_notes(old self)
  claim identical(self, State { ..old self, swaps: @swaps, inboxes: @inboxes })

  @swaps.put(number, swap)
  notices = [swap.terms.from, swap.terms.to].map(to => Notice { to, event: :swap(number) })
  @inboxes.deliver(swap.terms.first_ride(), notices)
}

pub fn State.hand_over(edit self, agreed: Agreed) {
  claim @has_kept_all_notes(old self) and @has_no_new_calls(old self)
  claim every id: RideId {
    if agreed.terms.is_about(id) {
      @substitute(id) == agreed.terms.taker(id) and @follows_roster(id)
    } else {
      identical(@rides.row(id), (old @rides).row(id))
    }
  }

  claim identical(self, State { ..old self, rides: @rides, swaps: @swaps, inboxes: @inboxes })

  @hand_over_ride(agreed.terms.ride, agreed)
  if agreed.terms.in_return is some(id) { @hand_over_ride(id, agreed) }
}

fn State.hand_over_ride(edit self, id: RideId, agreed: Agreed) {
  var ride = @ride(id)
  ride.hand_over(id, agreed)
  @settle(id, ride)
}

// Ends the offers that don't outlast the ride's going from the duty `former` to `duty`.
fn State.lapse_offers(edit self, id: RideId, former: Duty, duty: Duty) {
  claim @has_kept_all_notes(old self)
  claim identical(self, State { ..old self, swaps: @swaps, inboxes: @inboxes })

  if duty == former { return }
  var swaps = @swaps.on_ride(id)
  for edit (number, swap) in swaps {
    if swap.status is :offered and swap.terms.lapses(id, former, duty) {
      swap.lapse()
      @save_swap(number, swap)
    }
  }
}
