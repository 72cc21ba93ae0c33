// Who may see a ride, post to it or read its notes. A stranger is told the same as for a name that
// doesn't exist, so that they can't find out which children the school has.
import time { Date }
import ./calendar
import ./caller { Caller }
import ./names { Name }
import ./notes { Note }
import ./plan { RideId }
import ./rejection { Rejection }
import ./state { State }

// Why a request about a pool's ride is refused, if it is.
pub spec fn pool_refusal(state: State, caller: Caller, ride: RideId) -> Rejection? {
  if calendar.refusal(ride.date, caller.first_open) is some(reason) { return reason }
  if state.roster.has_pool(ride.pool) and state.may_see(caller.name, ride) { none } else { :pool }
}

// Why a request about a child's ride is refused, if it is.
pub spec fn child_refusal(state: State, caller: Caller, child: Name, date: Date) -> Rejection? {
  if calendar.refusal(date, caller.first_open) is some(reason) { return reason }
  pool = state.roster.pool_of(child) else return :child
  if state.may_see(caller.name, RideId { date, pool }) { none } else { :child }
}

// Why a request for a ride's notes is refused, if it is.
pub spec fn notes_refusal(state: State, caller: Caller, ride: RideId) -> Rejection? {
  if pool_refusal(state, caller, ride) is some(reason) { return reason }
  has_none_new = every number: Int {
    if state.notes.at(ride, number) is some(note) {
      note.sender == caller.name or state.inboxes.was_sent_note(caller.name, ride, number)
    }
  }

  if state.hears(caller.name, ride) or has_none_new { none } else { :audience }
}

pub fn ride_of_child(state: State, caller: Caller, child: Name, date: Date) -> RideId {
  claim if child_refusal(state, caller, child, date) is some(reason) {
    fails e and e == reason
  } else {
    succeeds and result.date == date and state.roster.pool_of(child) == result.pool
  }

  calendar.check_open(date, caller.first_open)
  ride = RideId { date, pool: state.roster.pool_of(child) else fail Rejection.child }
  if not is_involved(state, caller, ride) { fail Rejection.child }
  ride
}

pub fn ride_of_own_child(state: State, caller: Caller, child: Name, date: Date) -> RideId {
  ride = ride_of_child(state, caller, child, date)
  if not (state.roster.is_organizer(caller.name) or state.roster.is_parent(caller.name, child)) {
    fail Rejection.parent
  }

  ride
}

// Fails unless the ride is open, and the caller may see it.
pub fn check_ride(state: State, caller: Caller, ride: RideId) {
  claim if pool_refusal(state, caller, ride) is some(reason) {
    fails e and e == reason
  } else {
    succeeds
  }

  calendar.check_open(ride.date, caller.first_open)
  if not (state.roster.has_pool(ride.pool) and is_involved(state, caller, ride)) {
    fail Rejection.pool
  }
}

// Seeing a ride isn't enough, since a note reaches nobody outside its audience. Anyone else may
// only read again what they wrote or were sent, and is refused rather than given part of the list.
pub fn notes_of_ride(state: State, caller: Caller, ride: RideId) -> List<(Int, Note)> {
  claim if notes_refusal(state, caller, ride) is some(reason) {
    fails e and e == reason
  } else {
    succeeds and state.notes.is_list_of(ride, result)
  }

  // A list tells someone outside the audience nothing that they didn't write or have in their mail.
  claim if succeeds and not state.hears(caller.name, ride) {
    every (number, note) in result {
      note.sender == caller.name or state.inboxes.was_sent_note(caller.name, ride, number)
    }
  }

  check_ride(state, caller, ride)
  notes = state.notes.on_ride(ride)
  may_read = state.ride(ride).audience.has(caller.name) or notes.all(((number, note)) => {
    note.sender == caller.name or state.inboxes.has_copy(caller.name, ride, number)
  })

  if not may_read { fail Rejection.audience }
  notes
}

// Neither the driver nor a household in the car is ever refused the notes of an open ride.
pub proof fn audience_may_read_notes(state: State, caller: Caller, ride: RideId) {
  claim if state.is_settled()
      and calendar.refusal(ride.date, caller.first_open) is none
      and (state.duty(ride) == :driving(caller.name) or state.hears(caller.name, ride)) {
    notes_refusal(state, caller, ride) is none
  }
}

pub fn is_involved(state: State, caller: Caller, ride: RideId) -> Bool {
  claim result == state.may_see(caller.name, ride)

  state.roster.is_organizer(caller.name)
    or state.roster.is_member(caller.name, ride)
    or state.ride(ride).substitute == caller.name
}
