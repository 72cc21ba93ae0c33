// Calls for cover. A ride's row holds its open call, so the call ends when that row is removed.
part of state

pub spec fn State.asker(self, id: RideId) -> Name? { @rides.row(id)?.asker }

// Whether each open call was open in `before`, with the same asker.
pub spec fn State.has_no_new_calls(self, before: State) -> Bool {
  every id: RideId { @asker(id) is none or @asker(id) == before.asker(id) }
}

// Whether nothing but this ride's call, and the mail, differs from `before`.
pub spec fn State.differs_only_in_call(self, before: State, id: RideId) -> Bool {
  identical(self, State { ..before, rides: @rides, inboxes: @inboxes })
    and @has_kept_all_notes(before)
    and @has_same_people(before, id)
    and every other: RideId { other == id or @has_same_ride(before, other) }
}

// Whether the new mail since `before` is this news, for exactly those who may see the ride, and
// `asker` if there's one.
spec fn State.has_announced(self, before: State, id: RideId, news: Cover, asker: Name?) -> Bool {
  any notices: List<Notice> {
    (every notice: Notice {
      notices.has(notice)
        == (notice.event == :cover(news) and (notice.to == asker or @may_see(notice.to, id)))
    })
      and @inboxes.has_only(before.inboxes, id, notices)
      and every notice in notices { @inboxes.has_new(before.inboxes, id, notice) }
  }
}

// Does nothing if the ride has an open call already.
pub fn State.ask(edit self, id: RideId, asker: Name) {
  claim @differs_only_in_call(old self, id)
  claim if (old self).asker(id) is none {
    @asker(id) == asker and @has_announced(old self, id, :wanted(asker), none)
  } else {
    identical(self, old self)
  }

  var ride = @ride(id)
  if ride.asker is not none { return }
  @inboxes.deliver(id, ride.open_call(asker, @roster.viewers(id, ride.substitute)))
  @rides.put(id, ride)
}

// Does nothing if the ride has no open call.
pub fn State.withdraw_call(edit self, id: RideId) {
  claim @differs_only_in_call(old self, id) and @asker(id) is none
  claim if (old self).asker(id) is some(asker) {
    @has_announced(old self, id, :withdrawn, asker)
  } else {
    identical(self, old self)
  }

  var ride = @ride(id)
  if ride.asker is none { return }
  @inboxes.deliver(id, ride.close_call(:withdrawn, @roster.viewers(id, ride.substitute)))
  @rides.put(id, ride)
}

pub fn State.take_over(edit self, id: RideId, volunteer: Name) {
  claim @has_kept_all_notes(old self)
  claim @substitute(id) == volunteer and @asker(id) is none and @follows_roster(id)
  claim @rides.differs_only_at(old @rides, id)
  claim identical(self, State { ..old self, rides: @rides, swaps: @swaps, inboxes: @inboxes })

  var ride = @ride(id)
  @inboxes.deliver(id, ride.take_over(volunteer, @roster.organizer, @roster.viewers(id, volunteer)))
  @settle(id, ride)
}

// Ends the ride's call if the ride had another holder under the duty `former`, or is no longer its
// asker's to give.
fn State.lapse_call(edit self, id: RideId, former: Duty, edit ride: Ride) {
  claim @has_kept_all_notes(old self)
  claim identical(self, State { ..old self, inboxes: @inboxes })

  has_new_holder = ride.duty.holder() != former.holder()
  if ride.asker is some(asker)
      and (has_new_holder or not ride.duty.may_be_given_by(asker, @roster.organizer)) {
    @inboxes.deliver(id, ride.close_call(:lapsed, @roster.viewers(id, ride.substitute)))
  }
}

// Tells the people who couldn't see the ride in `before` of its open call.
fn State.call_newcomers(edit self, before: Roster, id: RideId) {
  claim @has_kept_all_notes(old self)
  claim identical(self, State { ..old self, inboxes: @inboxes })

  some((some(asker), substitute)) =
    @rides.read(id, ride => (copy ride.asker, copy ride.substitute)) else return
  newcomers = @roster.viewers(id, substitute).difference(before.viewers(id, substitute))
  @inboxes.deliver(id, Cover.wanted(asker).notices(newcomers))
}
