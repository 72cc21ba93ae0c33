// The rides in a span of dates that RIDES and UNCOVERED list, whether or not they're saved.
import time { Date }
import ./access
import ./calendar { Span }
import ./caller { Caller }
import ./names { Name }
import ./plan { RideId }
import ./rejection { Rejection }
import ./state { State }

const max_days = 31

pub type Listing = mine | uncovered

pub spec fn refusal(caller: Caller, span: Span) -> Rejection? {
  if span.refusal(caller.first_open) is some(reason) { return reason }
  if span.last.day_number() - span.first.day_number() >= 31 { :span } else { none }
}

spec fn belongs(state: State, caller: Caller, listing: Listing, id: RideId) -> Bool {
  match listing {
    :mine => state.duty(id).holder() == caller.name or state.hears(caller.name, id)
    :uncovered => state.may_see(caller.name, id)
      and (state.duty(id) is :away(_) | :gone(_) or state.asker(id) is not none)
  }
}

// No list shows a ride to a stranger.
pub proof fn shows_only_own_pools(state: State, caller: Caller, listing: Listing, id: RideId) {
  claim if state.is_settled() and belongs(state, caller, listing, id) {
    state.may_see(caller.name, id)
  }
}

// Returns them in order of date and then pool.
pub fn rides(state: State, caller: Caller, listing: Listing, span: Span) -> List<RideId> {
  claim if refusal(caller, span) is some(reason) { fails e and e == reason } else { succeeds }
  claim if succeeds {
    every id: RideId {
      result.has(id)
        == (span.first <= id.date <= span.last
          and state.roster.has_pool(id.pool)
          and belongs(state, caller, listing, id))
    }
  }

  dates = span.open_dates(caller.first_open)
  if dates.size > max_days { fail Rejection.span }

  every_ride(dates, state.roster.pool_names()).filter(id => is_listed(state, caller, listing, id))
}

fn every_ride(dates: [Date], pools: [Name]) -> List<RideId> {
  claim every id: RideId {
    result.has(id) == (dates.has(id.date) and pools.has(id.pool))
  }

  dates.flat_map(date => pools.map(pool => RideId { date, pool }))
}

fn is_listed(state: State, caller: Caller, listing: Listing, id: RideId) -> Bool {
  claim result == belongs(state, caller, listing, id)

  ride = state.ride(id)
  match listing {
    :mine => ride.duty.holder() == caller.name or ride.audience.has(caller.name)
    :uncovered =>
      (ride.duty.needs_cover() or ride.asker is not none) and access.is_involved(state, caller, id)
  }
}
