// The commands that write. Each one edits a draft of the State, which is discarded if the command
// is rejected, so a command doesn't have to undo its earlier edits.
import time { Date }
import ./access
import ./caller { Caller }
import ./covering
import ./names { Name }
import ./notes { Note, Notes }
import ./plan { RideId }
import ./protocol { Command, RosterChange }
import ./rejection { Rejection }
import ./roster { Roster }
import ./state { State }
import ./swapping
import ./wording

// What a caller is told who has no part in what a command is about. It's none for anyone else.
spec fn refusal(state: State, caller: Caller, command: Command) -> Rejection? {
  match command {
    :post(child, date, _) | :set_absent(child, date, _) =>
      access.child_refusal(state, caller, child, date)
    :offer(ride, _, _) | :set_asking(ride, _) | :volunteer(ride) =>
      access.pool_refusal(state, caller, ride)
    :accept(number) | :decline(number) => {
      terms = state.swaps.at(number)?.terms else return :swap
      if caller.name == terms.from or caller.name == terms.to { none } else { :swap }
    }
    :organize(_) => if state.roster.organizer == caller.name { none } else { :organizer }
    :set_away(_, _) => none
  }
}

// Returns the reply.
pub fn run(edit state: State, caller: Caller, command: Command) -> Text {
  // A stranger changes nothing, and is told the same as if there were no such child, pool or swap.
  claim if refusal(old state, caller, command) is some(reason) {
    fails e and e == reason and identical(state, old state)
  }

  claim (old state).roster.organizer == caller.name
    or state.roster.has_same_setup((old state).roster)

  // No one command passes a seated child, or a household, to a wholly different family.
  claim if succeeds { state.roster.has_kept_families((old state).roster) }

  // No command changes the organizer, gives anyone a token or takes one away.
  claim state.roster.organizer == (old state).roster.organizer
  claim every person: Name {
    state.roster.has_token(person) == (old state).roster.has_token(person)
  }

  // People speak only for themselves and for their own children.
  claim every person: Name, date: Date {
    person == caller.name
      or state.roster.is_away(person, date) == (old state).roster.is_away(person, date)
  }

  claim every child: Name, date: Date {
    state.roster.is_absent(child, date) == (old state).roster.is_absent(child, date)
      or (old state).roster.organizer == caller.name
      or (old state).roster.has_child(caller.name, child)
  }

  // No command but ACCEPT and VOLUNTEER hands a ride over.
  claim command is :accept(_) | :volunteer(_)
    or every id: RideId { state.substitute(id) == (old state).substitute(id) }

  // No call is opened in anyone's name but by their own ASK.
  claim every id: RideId {
    state.asker(id) is none
      or state.asker(id) == (old state).asker(id)
      or (command == :set_asking(id, true) and state.asker(id) == caller.name)
  }

  claim if succeeds and (old state).is_settled() { state.is_settled() }
  claim state.has_kept_all_notes(old state)

  // Most commands leave the families as they were, and none of those is empty.
  proof roster.unchanged_families_are_kept(state.roster)

  match command {
    :post(child, date, text) => {
      ride = access.ride_of_child(state, caller, child, date)
      number = state.post(ride, Note { sender: caller.name, child, text })
      absence = if state.roster.is_absent(child, date) { " absent" } else { "" }
      return "OK {number} {wording.duty(state.ride(ride).duty)}{absence}"
    }
    :set_absent(child, date, is_absent) => {
      ride = access.ride_of_own_child(state, caller, child, date)
      state.set_absent(ride, caller.name, child, is_absent)
      return "OK {wording.duty(state.ride(ride).duty)}"
    }
    :offer(ride, to, in_return) =>
      return "OK {swapping.offer(edit state, caller, ride, to, in_return)}"
    :accept(number) => swapping.accept(edit state, caller, number)
    :decline(number) => swapping.decline(edit state, caller, number)
    :set_asking(ride, is_asking) => covering.set_asking(edit state, caller, ride, is_asking)
    :volunteer(ride) => {
      if covering.volunteer(edit state, caller, ride) is some(number) { return "OK swap={number}" }
      return "OK {wording.duty(state.ride(ride).duty)}"
    }
    :organize(change) => {
      if not state.roster.is_organizer(caller.name) { fail Rejection.organizer }
      state.edit_roster(
        caller.name,
        caller.first_open,
        (roster, notes) => organize(edit roster, notes, caller, change),
      )
    }
    :set_away(span, is_away) => for date in span.open_dates(caller.first_open) {
      state.set_away(caller.name, date, is_away)
    }
  }

  "OK"
}

fn organize(edit roster: Roster, notes: Notes, caller: Caller, change: RosterChange) {
  claim every person: Name, date: Date {
    roster.is_away(person, date) == (old roster).is_away(person, date)
  }

  claim every person: Name { roster.has_token(person) == (old roster).has_token(person) }
  claim roster.organizer == (old roster).organizer
  claim if succeeds and (old roster).is_valid() { roster.is_valid() }
  claim if succeeds { roster.has_kept_families(old roster) }

  match change {
    :household(name, parents) => {
      roster.check_people(parents)
      roster.set_household(name, parents)
    }
    :turn(pool, first, drivers) => {
      if drivers is some(people) { roster.check_people(people) }
      roster.set_turn(pool, first, drivers)
    }
    :child(name, child) => roster.set_child(name, child, caller.first_open)
    :leave(child) => roster.remove_child(child, notes.last_date_about(child))
    :set_holiday(span, is_holiday) => for date in span.open_dates(caller.first_open) {
      roster.set_holiday(date, is_holiday)
    }
  }
}
