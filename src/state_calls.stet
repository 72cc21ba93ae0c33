// Calls for cover. A ride's row holds its open call, so the call ends when that row is removed.
part of state

pub spec fn State.asker(self, id: RideId) -> Name? { @rides.row(id)?.asker }

// Does nothing if the ride has an open call already.
pub fn State.ask(edit self, id: RideId, asker: Name) {
  var ride = @ride(id)
  if ride.asker is not none { return }
  @inboxes.deliver(id, ride.open_call(asker, @roster.viewers(id, ride.substitute)))
  @rides.put(id, ride)
}

// Does nothing if the ride has no open call.
pub fn State.withdraw_call(edit self, id: RideId) {
  var ride = @ride(id)
  if ride.asker is none { return }
  @inboxes.deliver(id, ride.close_call(:withdrawn, @roster.viewers(id, ride.substitute)))
  @rides.put(id, ride)
}

pub fn State.take_over(edit self, id: RideId, volunteer: Name) {
  var ride = @ride(id)
  @inboxes.deliver(id, ride.take_over(volunteer, @roster.organizer, @roster.viewers(id, volunteer)))
  @settle(id, ride)
}

// Tells the people who couldn't see the ride in `before` of its open call.
fn State.call_newcomers(edit self, before: Roster, id: RideId) {
  some((some(asker), substitute)) =
    @rides.read(id, ride => (copy ride.asker, copy ride.substitute)) else return
  newcomers = @roster.viewers(id, substitute).difference(before.viewers(id, substitute))
  @inboxes.deliver(id, Cover.wanted(asker).notices(newcomers))
}
