// The CHANGED mail that a start finds missing. An older build may have left it out, or its ride may
// have been over when it fell to someone who is away, and be open again under other settings.
// What's missing is worked out from the inboxes, so it's sent once, however often the broker
// starts.
part of state

// Returns the open rides for which `send_missing_news` has anything to do.
pub fn State.rides_missing_news(self, first_open: Date) -> List<RideId> {
  unsaved = @roster.away_rides_from(first_open).filter(id => not @rides.has(id))
  unsaved + @rides.all().keys().filter(id => {
    id.date >= first_open and @rides.read(id, ride => @uninformed(id, ride).is_empty()) == false
  })
}

// It saves the ride too, so that whoever joins it later is told.
pub fn State.send_missing_news(edit self, id: RideId) {
  claim @has_kept_all_notes(old self)
  claim every other: RideId { @has_same_ride(old self, other) }
  claim identical(self, State { ..old self, rides: @rides, inboxes: @inboxes })

  ride = @ride(id)
  notices = @uninformed(id, ride).map(to => Notice { to, event: :changed(ride.duty) })
  @inboxes.deliver(id, notices)
  if not @rides.has(id) { @rides.insert(id, ride) }
}

fn State.uninformed(self, id: RideId, ride: Ride) -> Set<Name> {
  is_holder_away = ride.duty.holder() is some(holder) and @roster.is_away(holder, id.date)
  news.told_at_start(ride.standing(), is_holder_away, person => @inboxes.last_heard(person, id))
}
