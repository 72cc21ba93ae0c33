// The rides in a span of dates that RIDES and UNCOVERED list, whether or not they're saved.
import ./access
import ./calendar { Span }
import ./caller { Caller }
import ./plan { RideId }
import ./rejection { Rejection }
import ./state { State }

const max_days = 31

pub type Listing = mine | uncovered

pub spec fn refusal(caller: Caller, span: Span) -> Rejection? {
  if span.refusal(caller.first_open) is some(reason) { return reason }
  if span.last.day_number() - span.first.day_number() >= 31 { :span } else { none }
}

// Returns them in order of date and then pool.
pub fn rides(state: State, caller: Caller, listing: Listing, span: Span) -> List<RideId> {
  dates = span.open_dates(caller.first_open)
  if dates.size > max_days { fail Rejection.span }

  pools = state.roster.pool_names()
  dates
    .flat_map(date => pools.map(pool => RideId { date, pool }))
    .filter(id => is_listed(state, caller, listing, id))
}

fn is_listed(state: State, caller: Caller, listing: Listing, id: RideId) -> Bool {
  ride = state.ride(id)
  match listing {
    :mine => ride.duty.holder() == caller.name or ride.audience.has(caller.name)
    :uncovered =>
      (ride.duty.needs_cover() or ride.asker is not none) and access.is_involved(state, caller, id)
  }
}
