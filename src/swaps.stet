// The swaps by their numbers, whether they're on offer or closed. One whose ride is over stays
// until the sweep removes that ride.
import server/store
import ./names { Name }
import ./plan { RideId }
import ./rejection { Rejection }
import ./swap { Swap }

// Closed offers count too, or someone could fill an inbox by making them and calling them off.
const max_offers_per_person = 500

data SwapIndexes { ride: store.Index<RideId>, offerer: store.Index<Name> }

SwapIndexes is store.Indexes<Int, Swap> {
  fn add_keys(edit self, _number: Int, swap: Swap) {
    for handover in swap.terms.handovers() { @ride.add(handover.ride) }
    @offerer.add(swap.terms.offerer())
  }
}

pub type Swaps {
  rows: store.Table<Int, Swap, store.InMemory, SwapIndexes> = store.Table(),
  last_number: Int = 0,
}

pub Swaps is store.Tables

pub fn Swaps.new() -> Swaps { Swaps {} }

pub spec fn Swaps.at(self, number: Int) -> Swap? { @rows.row(number) }

pub fn Swaps.get(self, number: Int) -> Swap? { @rows.get(number) }

pub fn Swaps.on_ride(self, ride: RideId) -> List<(Int, Swap)> {
  @rows.all_with_key(it => it.ride, ride).to_list()
}

// Returns the number for another of this person's offers.
pub fn Swaps.new_number(edit self, offerer: Name) -> Int {
  if @rows.count_by(it => it.offerer, offerer) >= max_offers_per_person { fail Rejection.quota }
  @last_number += 1
  @last_number
}

pub fn Swaps.put(edit self, number: Int, swap: Swap) { @rows.put(number, swap) }

// Whether each swap that this change has saved again has its terms, and its status if it had
// closed.
pub fn Swaps.are_honored(self, before: Swaps) -> Bool {
  @rows.all_changes(before.rows, (_, was, changed) => {
    (some(earlier), some(swap)) = (was, changed) else return true
    swap.terms == earlier.terms and (earlier.status is :offered or swap.status == earlier.status)
  })
}

pub fn Swaps.remove_ride(edit self, ride: RideId) {
  for number in @rows.all_with_key(it => it.ride, ride).keys() { @rows.remove(number) }
}
