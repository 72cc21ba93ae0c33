// One driver's offer to give a ride to another, or to take theirs, and what became of it. Other
// modules can't write its fields.
import server/store
import ./names { Name }
import ./plan { Duty, RideId }
import ./rejection { Rejection }

// `from` gives `ride` to `to`, and in a trade takes `in_return` from them. It's `from`'s offer,
// unless `to` has volunteered.
pub data Terms {
  from: Name,
  to: Name,
  ride: RideId,
  in_return: RideId?,
  is_volunteered: Bool = false,
}

// An offer lapses when one of its rides becomes someone else's, or is called off. The organizer's
// offer of a ride whose driver is gone also lapses if they come back, and a volunteer's whenever
// the duty changes.
pub type Status = offered | agreed | declined | lapsed

pub type Swap { pub readonly terms: Terms, pub readonly status: Status = :offered }
  claim @terms.from != @terms.to

  // What was accepted is what was offered, and a swap that has closed stays as it is.
  claim every method {
    @terms == old @terms and (old @status is :offered or @status == old @status)
  }

pub Swap is store.Row, Equal

// A ride can't be handed over without one of these, and only `Swap.accept` makes one.
pub check Agreed { pub terms: Terms }

// Each ride that changes hands, with who gives it and who takes it.
pub data Handover { ride: RideId, giver: Name, taker: Name }

pub spec fn Terms.is_about(self, id: RideId) -> Bool { id == @ride or id == @in_return }

// Who gives and who takes a ride that the terms are about.
pub spec fn Terms.giver(self, id: RideId) -> Name {
  if id == @ride { @from } else { @to }
}

pub spec fn Terms.taker(self, id: RideId) -> Name {
  if id == @ride { @to } else { @from }
}

// Whose answer the offer waits for.
pub spec fn Terms.addressee(self) -> Name {
  if @is_volunteered { @from } else { @to }
}

pub fn Terms.offerer(self) -> Name {
  if @is_volunteered { @to } else { @from }
}

pub fn Terms.handovers(self) -> List<Handover> {
  var all: List<Handover> = [Handover { ride: @ride, giver: @from, taker: @to }]
  if @in_return is some(ride) { all.push(Handover { ride, giver: @to, taker: @from }) }
  all
}

// Whether an offer ends when one of its rides, `id`, goes from the duty `former` to another.
pub fn Terms.lapses(self, id: RideId, former: Duty, duty: Duty) -> Bool {
  if @is_volunteered or duty.holder() != former.holder() { return true }

  // If they're back, only they may give it away.
  former is :gone(holder)
    and not @handovers().any(handover => handover.ride == id and handover.giver == holder)
}

// The offer, and the mail about it, last until this ride is over.
pub fn Terms.first_ride(self) -> RideId {
  if @in_return is some(other) and other.date < @ride.date { other } else { @ride }
}

// To offer a swap is to accept it.
pub fn Swap.offer(by: Name, to: Name, ride: RideId, in_return: RideId?) -> Swap {
  claim fails == (by == to)
  claim if succeeds {
    result.status is :offered and result.terms == Terms { from: by, to, ride, in_return }
  }

  if by == to { fail Rejection.same }
  Swap { terms: Terms { from: by, to, ride, in_return } }
}

// To volunteer is to accept it too, as its taker.
pub fn Swap.volunteer(by: Name, giver: Name, ride: RideId) -> Swap {
  claim fails == (by == giver)
  claim if succeeds {
    result.status is :offered
      and result.terms == Terms { from: giver, to: by, ride, in_return: none, is_volunteered: true }
  }

  if by == giver { fail Rejection.same }
  Swap { terms: Terms { from: giver, to: by, ride, in_return: none, is_volunteered: true } }
}

pub fn Swap.is_between(self, person: Name) -> Bool { person == @terms.from or person == @terms.to }

pub fn Swap.accept(edit self, by: Name) -> Agreed {
  // Only the driver who was asked can complete a swap, and only while it's on offer.
  claim succeeds == (by == @terms.addressee() and old @status is :offered)
  claim if succeeds { @status is :agreed and result.terms == @terms }

  // Nobody can hand a ride to someone else by themselves, or take one.
  claim if succeeds {
    by != if @terms.is_volunteered { @terms.to } else { @terms.from }
  }

  if by == @terms.offerer() or not @is_between(by) { fail Rejection.theirs }
  if @status is not :offered { fail Rejection.closed }
  @status = :agreed
  Agreed { terms: @terms }
}

// Either driver may call an offer off.
pub fn Swap.decline(edit self) {
  if @status is not :offered { fail Rejection.closed }
  @status = :declined
}

pub fn Swap.lapse(edit self) {
  require @status is :offered

  @status = :lapsed
}
