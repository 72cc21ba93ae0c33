// The stored data, and the ways to change it.
part state_calls, state_news, state_rules, state_swaps

import time { Date }
import server/saved_state
import server/store
import ./inbox { Inboxes, Mail }
import ./names { Name }
import ./news
import ./notes { Note, Notes, absent_text, present_text }
import ./plan { Duty, RideId }
import ./ride { Cover, Notice, Ride }
import ./roster { Roster }
import ./swap { Agreed, Swap }
import ./swaps { Swaps }

pub type State {
  pub readonly roster: Roster = Roster(),
  rides: store.Table<RideId, Ride> = store.Table(),  // Most rides have no row, and need none.
  pub readonly notes: Notes = Notes(),
  pub readonly swaps: Swaps = Swaps(),
  pub readonly inboxes: Inboxes = Inboxes(),
  ended: RideId? = none,  // A ride whose row has been removed, but not yet all of its mail.
}

pub State is store.Tables

pub const database = saved_state.Database<State>.new()

pub fn State.new() -> State { State {} }

// ## Rides and their notes

pub spec fn State.substitute(self, id: RideId) -> Name? { @rides.row(id)?.substitute }

pub spec fn State.duty(self, id: RideId) -> Duty {
  @rides.row(id)?.duty else @roster.duty(id, none)
}

pub spec fn State.hears(self, person: Name, id: RideId) -> Bool {
  if @rides.row(id) is some(ride) {
    ride.audience.has(person)
  } else {
    @roster.hears(person, id, none)
  }
}

pub spec fn State.may_see(self, person: Name, id: RideId) -> Bool {
  @roster.may_see(person, id, @substitute(id))
}

// A ride is its holder's to give, and the organizer's while they're gone.
pub spec fn State.may_give(self, person: Name, id: RideId) -> Bool {
  @duty(id).holder() == person or (@duty(id) is :gone(_) and @roster.organizer == person)
}

// Whether the ride's driver and audience are what the roster and its latest swap say, and any call
// is from someone who may give it.
pub spec fn State.follows_roster(self, id: RideId) -> Bool {
  @duty(id) == @roster.duty(id, @substitute(id))
    and (if @asker(id) is some(asker) { @may_give(asker, id) })
    and every person: Name {
      @hears(person, id) == @roster.hears(person, id, @substitute(id))
    }
}

// A ride's row holds its driver and audience, and this says that no row is out of date.
pub spec fn State.is_settled(self) -> Bool {
  @roster.is_valid() and every id: RideId { @follows_roster(id) }
}

// Whether the ride has the driver and the audience that it had in `before`.
pub spec fn State.has_same_people(self, before: State, id: RideId) -> Bool {
  @substitute(id) == before.substitute(id)
    and @duty(id) == before.duty(id)
    and every person: Name { @hears(person, id) == before.hears(person, id) }
}

// The same, and its call is as it was too.
pub spec fn State.has_same_ride(self, before: State, id: RideId) -> Bool {
  @has_same_people(before, id) and @asker(id) == before.asker(id)
}

// Whether the ride's notes, and everyone's copies of them, are all still there.
pub spec fn State.has_kept_notes(self, before: State, id: RideId) -> Bool {
  @notes.has_kept(before.notes, id) and @inboxes.has_kept_notes(before.inboxes, id)
}

pub spec fn State.has_kept_all_notes(self, before: State) -> Bool {
  every id: RideId { @has_kept_notes(before, id) }
}

pub fn State.ride(self, id: RideId) -> Ride {
  claim result.substitute == @substitute(id) and result.duty == @duty(id)
  claim result.asker == @asker(id)
  claim every person: Name { result.audience.has(person) == @hears(person, id) }
  claim if @rides.row(id) is some(ride) {
    identical(result, ride)
  } else {
    result.senders.is_empty()
  }

  @rides.get(id) else Ride(@roster.plan(id, none))
}

// Returns the note's number. A repeat of the ride's latest note is taken for a client's retry.
pub fn State.post(edit self, id: RideId, note: Note) -> Int {
  claim @has_kept_all_notes(old self)
  claim every other: RideId { @has_same_ride(old self, other) }
  claim identical(self, State { ..old self, rides: @rides, notes: @notes, inboxes: @inboxes })

  if @notes.get(id, @notes.count(id)) != note {
    @notes.check_quota(id, note.sender)
    @add_note(id, note)
  }

  @notes.count(id)
}

fn State.add_note(edit self, id: RideId, note: Note) {
  claim @has_kept_all_notes(old self)
  claim every other: RideId { @has_same_ride(old self, other) }
  claim identical(self, State { ..old self, rides: @rides, notes: @notes, inboxes: @inboxes })

  var ride = @ride(id)
  @notes.add(id, note)
  @inboxes.deliver(id, ride.post(note.sender))
  @rides.put(id, ride)
}

// ## The roster

// Every ride is worked out again afterward, so no edit can leave one with the wrong audience. Any
// notes that the edit calls for are from `editor`.
pub fn State.edit_roster<E>(
  edit self,
  editor: Name,
  first_open: Date,
  make_edit: fn(edit Roster, Notes) fails E,
) {
  before = copy @roster
  make_edit(edit @roster, @notes)
  @add_away_rides(before, first_open)
  @settle_all(before)
  @correct_absence_notes(before, editor, first_open)
}

// Takes in who has a token now, and who the organizer is. Each ride stays its holder's, in case
// their token comes back.
pub fn State.set_people(edit self, people: [Name], organizer: Name) {
  claim every person: Name { @roster.has_token(person) == people.has(person) }
  claim @roster.organizer == organizer
  claim if (old @roster).is_valid() { @is_settled() }
  claim @has_no_new_calls(old self)

  // No note and no agreed swap is lost.
  claim @has_kept_all_notes(old self)
  claim every id: RideId { @substitute(id) == (old self).substitute(id) }

  before = copy @roster
  @roster.set_people(people, organizer)
  @settle_all(before)
}

// A ride that has fallen to someone who is away needs a row, so that its households are told.
fn State.add_away_rides(edit self, before: Roster, first_open: Date) {
  claim every id: RideId { @substitute(id) == (old self).substitute(id) }
  claim @has_no_new_calls(old self)
  claim identical(self, State { ..old self, rides: @rides })

  for id in @roster.away_rides_since(before, first_open) {
    if not @rides.has(id) { @rides.insert(id, Ride(before.plan(id, none))) }
  }
}

fn State.settle_all(edit self, before: Roster) {
  claim @has_kept_all_notes(old self) and @has_no_new_calls(old self)
  claim every id: RideId {
    @follows_roster(id) and @substitute(id) == (old self).substitute(id)
  }

  claim identical(self, State { ..old self, rides: @rides, swaps: @swaps, inboxes: @inboxes })

  out_of_pool = @roster.out_of_pool_since(before)
  ids = @rides.all().keys()
  for done, id in ids {
    invariant every other: RideId { @substitute(other) == (old self).substitute(other) }
    invariant every other: RideId { @follows_roster(other) or ids[done..].has(other) }

    @settle(id, @ride(id))
    @call_newcomers(before, id)
    @return_notes_about(out_of_pool.filter(child => before.pool_of(child) == id.pool), id)
  }
}

// An absence follows its child and a note doesn't, so a pool that a child comes back to may have
// notes that are untrue by now. No quota holds up the true ones.
fn State.correct_absence_notes(edit self, before: Roster, sender: Name, first_open: Date) {
  claim @has_kept_all_notes(old self)
  claim every id: RideId { @has_same_ride(old self, id) }
  claim identical(self, State { ..old self, rides: @rides, notes: @notes, inboxes: @inboxes })

  for (child, pool) in @roster.new_to_pool_since(before) {
    for id in @rides.all().keys().filter(ride => ride.pool == pool and ride.date >= first_open) {
      is_absent = @roster.is_absent(child, id.date)
      if @notes.says_absent(id, child) is some(said) and said != is_absent {
        text = if is_absent { absent_text } else { present_text }
        @add_note(id, Note { sender, child, text })
      }
    }
  }
}

// These notes stay with the old pool, so the child's new driver won't see them.
fn State.return_notes_about(edit self, children: [Name], id: RideId) {
  claim @has_kept_all_notes(old self)
  claim identical(self, State { ..old self, inboxes: @inboxes })

  if children.is_empty() { return }
  notices = @notes.on_ride(id)
    .filter(((_, note)) => children.has(note.child))
    .map(((number, note)) => Notice { to: note.sender, event: :stranded(number) })
  @inboxes.deliver(id, notices)
}

// The households are told even if the ride isn't saved yet.
pub fn State.set_away(edit self, person: Name, date: Date, is_away: Bool) {
  claim @has_kept_all_notes(old self) and @has_no_new_calls(old self)
  claim @roster.has_same_setup(old @roster)
  claim every name: Name, day: Date {
    @roster.is_away(name, day)
        == (if name == person and day == date { is_away } else { (old @roster).is_away(name, day) })
      and @roster.is_absent(name, day) == (old @roster).is_absent(name, day)
  }

  claim every id: RideId { @substitute(id) == (old self).substitute(id) }
  claim if (old self).is_settled() { @is_settled() }

  if @roster.is_away(person, date) == is_away { return }
  held = @rides_held_by(person, date)
  @roster.set_away(person, date, is_away)
  prove every id: RideId {
    if (old self).is_settled() { @follows_roster(id) or held.any(entry => entry.0 == id) }
  } by {
    // So looking at each pool's ride has missed none of theirs.
    roster.only_pools_have_rides(old @roster, id, @substitute(id))
  }

  for done, (id, ride) in held {
    invariant every other: RideId {
      if (old self).is_settled() {
        @follows_roster(other) or held[done..].any(entry => entry.0 == other)
      }
    }

    @settle(id, ride)
  }
}

fn State.rides_held_by(self, person: Name, date: Date) -> List<(RideId, Ride)> {
  claim every id: RideId {
    if id.date == date and @roster.has_pool(id.pool) and @duty(id).holder() == person {
      result.any(entry => entry.0 == id)
    }
  }

  claim every (id, ride) in result {
    ride.substitute == @substitute(id) and ride.asker == @asker(id)
  }

  var held = List<(RideId, Ride)>()
  pools = @roster.pool_names()
  for done, pool in pools {
    invariant every id: RideId {
      if id.date == date and pools[..done].has(id.pool) and @duty(id).holder() == person {
        held.any(entry => entry.0 == id)
      }
    }

    id = RideId { date, pool }
    ride = @ride(id)
    if ride.duty.holder() == person { held.push((id, ride)) }
  }

  held
}

// Leaves a note too, so that whoever ends up driving knows whether to wait. It's posted while the
// child counts as riding, so that their own household gets it.
pub fn State.set_absent(edit self, id: RideId, sender: Name, child: Name, is_absent: Bool) {
  proved require @roster.pool_of(child) == id.pool
  claim @has_kept_all_notes(old self) and @has_no_new_calls(old self)
  claim every other: RideId { @substitute(other) == (old self).substitute(other) }
  claim @roster.has_same_setup(old @roster)
  claim if succeeds and (old self).is_settled() { @is_settled() }

  // The two can differ, since an absence follows its child to another pool and its note doesn't.
  says_absent = @notes.says_absent(id, child) else false
  if @roster.is_absent(child, id.date) == is_absent and says_absent == is_absent { return }

  if is_absent { _ = @post(id, Note { sender, child, text: absent_text }) }

  ride = @ride(id)
  @roster.set_absent(child, id.date, is_absent)
  @settle(id, ride)
  if not is_absent { _ = @post(id, Note { sender, child, text: present_text }) }
}

// ## Keeping a ride up to date

// Saves a ride as the roster now has it. Every change to a ride's driver or audience goes through
// here, so that none can skip its mail, or leave an offer or a call open that should have lapsed.
fn State.settle(edit self, id: RideId, take ride: Ride) {
  claim @has_kept_all_notes(old self)
  claim @substitute(id) == (old ride).substitute and @follows_roster(id)

  // A call lasts just as long as its ride has the same holder, and is its asker's to give.
  claim @asker(id)
    == if (old ride).asker is some(asker)
        and @duty(id).holder() == (old ride).duty.holder()
        and @may_give(asker, id) {
          some(asker)
        } else {
          none
        }

  claim @rides.row(id) is not none and @rides.differs_only_at(old @rides, id)
  claim identical(self, State { ..old self, rides: @rides, swaps: @swaps, inboxes: @inboxes })

  former = copy ride.duty
  notices =
    ride.follow(@roster.plan(id, ride.substitute), person => @inboxes.last_heard(person, id))
  @inboxes.deliver(id, notices)
  @lapse_offers(id, former, ride.duty)
  @lapse_call(id, former, edit ride)
  if @rides.get(id) != ride { @rides.put(id, ride) }
}

// ## Rides that are over

pub fn State.has_any_before(self, date: Date) -> Bool {
  @ended is not none or @earliest_ride_before(date) is not none or @roster.has_any_before(date)
}

// A ride's notes and swaps go after the mail that refers to them. The earliest ride goes first,
// since a trade is removed with either of its rides, and its mail is kept under the earlier one.
pub fn State.remove_some_before(edit self, date: Date) {
  // It takes nothing from a later ride, unless an earlier call had already found that it was over.
  claim every id: RideId {
    id.date < date
      or id == old @ended
      or (@has_kept_notes(old self, id) and @has_same_ride(old self, id))
  }

  claim if @ended is some(id) { id.date < date or id == old @ended }
  claim if (old self).is_settled() { @is_settled() }

  id = @ended else @earliest_ride_before(date) else return @roster.remove_some_before(date)
  @rides.remove(id)
  @ended = id
  if @inboxes.remove_some(id) {
    @notes.remove_ride(id)
    @swaps.remove_ride(id)
    @ended = none
  }
}

fn State.earliest_ride_before(self, date: Date) -> RideId? {
  claim if result is some(id) {
    id.date < date
  } else {
    every id: RideId { @rides.row(id) is none or id.date >= date }
  }

  @rides.all().limit(1).keys().first_where(id => id.date < date)
}
