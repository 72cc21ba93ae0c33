// One driver's offer of a ride to another, and what became of it. Other modules can't write its
// fields.
import server/store
import ./names { Name }
import ./plan { RideId }
import ./rejection { Rejection }

// `from` gives `ride` to `to`, and in a trade takes `in_return` from them.
pub data Terms { from: Name, to: Name, ride: RideId, in_return: RideId? }

// An offer lapses when one of its rides becomes someone else's, or is called off.
pub type Status = offered | agreed | declined | lapsed

pub type Swap { pub readonly terms: Terms, pub readonly status: Status = :offered }

pub Swap is store.Row, Equal

// A ride can't be handed over without one of these, and only `Swap.accept` makes one.
pub check Agreed { pub terms: Terms }

// Each ride that changes hands, with who gives it and who takes it.
pub data Handover { ride: RideId, giver: Name, taker: Name }

pub fn Terms.handovers(self) -> List<Handover> {
  var all: List<Handover> = [Handover { ride: @ride, giver: @from, taker: @to }]
  if @in_return is some(ride) { all.push(Handover { ride, giver: @to, taker: @from }) }
  all
}

// The offer, and the mail about it, last until this ride is over.
pub fn Terms.first_ride(self) -> RideId {
  if @in_return is some(other) and other.date < @ride.date { other } else { @ride }
}

// To offer a swap is to accept it.
pub fn Swap.offer(by: Name, to: Name, ride: RideId, in_return: RideId?) -> Swap {
  if by == to { fail Rejection.same }
  Swap { terms: Terms { from: by, to, ride, in_return } }
}

pub fn Swap.is_between(self, person: Name) -> Bool { person == @terms.from or person == @terms.to }

pub fn Swap.accept(edit self, by: Name) -> Agreed {
  if by != @terms.to { fail Rejection.theirs }
  if @status is not :offered { fail Rejection.closed }
  @status = :agreed
  Agreed { terms: @terms }
}

// Either driver may call an offer off.
pub fn Swap.decline(edit self) {
  if @status is not :offered { fail Rejection.closed }
  @status = :declined
}

pub fn Swap.lapse(edit self) {
  require @status is :offered

  @status = :lapsed
}
