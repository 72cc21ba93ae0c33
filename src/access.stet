// Who may see a ride or post to it. A stranger is told the same as for a name that doesn't exist,
// so that they can't find out which children the school has.
import time { Date }
import ./calendar
import ./caller { Caller }
import ./names { Name }
import ./plan { RideId }
import ./rejection { Rejection }
import ./state { State }

pub fn ride_of_child(state: State, caller: Caller, child: Name, date: Date) -> RideId {
  calendar.check_open(date, caller.first_open)
  ride = RideId { date, pool: state.roster.pool_of(child) else fail Rejection.child }
  if not is_involved(state, caller, ride) { fail Rejection.child }
  ride
}

pub fn ride_of_own_child(state: State, caller: Caller, child: Name, date: Date) -> RideId {
  ride = ride_of_child(state, caller, child, date)
  if not (caller.is_organizer() or state.roster.is_parent(caller.name, child)) {
    fail Rejection.parent
  }

  ride
}

pub fn ride_of_pool(state: State, caller: Caller, ride: RideId) -> RideId {
  calendar.check_open(ride.date, caller.first_open)
  if not (state.roster.has_pool(ride.pool) and is_involved(state, caller, ride)) {
    fail Rejection.pool
  }

  ride
}

fn is_involved(state: State, caller: Caller, ride: RideId) -> Bool {
  caller.is_organizer()
    or state.roster.is_member(caller.name, ride)
    or state.ride(ride).substitute == caller.name
}
