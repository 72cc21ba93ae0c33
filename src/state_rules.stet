// The rules that every change to the stored data has to follow.
part of state

pub State is saved_state.Stored {
  // This runs after every change, and nothing is saved if a rule is broken.
  fn rules(before: State, after: State, edit tx: saved_state.Tx) {
    all_copied = after.rides.all_changes(before.rides, (id, _, changed) => {
      ride = changed else return true
      ride.audience.all(person => after.inboxes.count_copies(person, id) == after.notes.count(id))
    })

    tx.guard_rule("everyone in a ride's audience has all of its notes", all_copied)

    all_accepted = after.rides.all_changes(before.rides, (id, was, changed) => {
      ride = changed else return true
      was?.substitute == ride.substitute
        or (ride.substitute is some(taker)
          and (was_just_accepted(before, after, id, taker)
            or was_just_covered(before, after, id, taker)))
    })

    tx.guard_rule("a ride changes hands only by an accepted swap or as cover", all_accepted)

    tx.guard_rule(
      "a swap keeps its terms, and never reopens",
      after.swaps.are_honored(before.swaps),
    )

    var viewers = Map<RideId, Set<Name>>()
    all_theirs = after.inboxes.all_added(before.inboxes, (person, mail) => {
      is_for(before, after, person, mail, edit viewers)
    })

    tx.guard_rule("mail goes only to the people whom it's for", all_theirs)

    all_real = after.inboxes.all_added(before.inboxes, (_, mail) => {
      match mail.event {
        :changed(:driving(driver)) | :cover(:taken(driver)) => after.roster.has_token(driver)
        else => true
      }
    })

    tx.guard_rule("new mail names no driver who can't sign in", all_real)

    all_told = after.rides.all_changes(before.rides, (id, was, changed) => {
      ride = changed else return true
      former = (was?.duty else before.ride(id).duty).driver()
      was_released(before, after, id, former, ride.duty)
        and were_returned(before, after, id, former, ride.duty)
    })

    tx.guard_rule("a former driver is released, and a note with no driver is returned", all_told)

    tx.guard_rule("an audience's latest CHANGED is true", leaves_news_true(before, after))

    // This one is proved for every change, and never runs.
    if not tx.skips_proof {
      proved require if before.is_settled() { after.is_settled() }
    }
  }
}

pub proof fn new_state_is_settled() { claim State {}.is_settled() }

pub proof fn every_driver_can_sign_in(state: State, id: RideId) {
  claim if state.is_settled() and state.duty(id) is :driving(driver) {
    state.roster.has_token(driver)
  }
}

// So a volunteer never takes a ride on the word of someone who has since lost it.
pub proof fn every_asker_may_give_the_ride(state: State, id: RideId) {
  claim if state.is_settled() and state.asker(id) is some(asker) { state.may_give(asker, id) }
}

fn was_just_accepted(before: State, after: State, id: RideId, taker: Name) -> Bool {
  duty = before.ride(id).duty
  after.swaps.on_ride(id).any(((number, swap)) => {
    swap.status is :agreed
      and before.swaps.get(number)?.status is some(:offered)
      and swap.terms.handovers().any(handover => {
        handover.ride == id
          and handover.taker == taker
          and (duty.holder() == handover.giver
            or (duty is :gone(_) and swap.terms.in_return is none))
      })
  })
}

// The taker could see the ride, and has used up its call, or is the organizer and its driver was
// gone.
fn was_just_covered(before: State, after: State, id: RideId, taker: Name) -> Bool {
  ride = before.ride(id)
  before.roster.viewers(id, ride.substitute).has(taker)
    and after.ride(id).asker is none
    and (ride.asker is not none or (ride.duty is :gone(_) and before.roster.organizer == taker))
}

// `viewers` remembers who may see each ride, since hundreds of people can get the same COVER mail.
fn is_for(
  before: State,
  after: State,
  person: Name,
  mail: Mail,
  edit viewers: Map<RideId, Set<Name>>,
) -> Bool {
  id = mail.ride
  match mail.event {
    :note(number) => after.is_in_audience(person, id)
      // A household gets its own note that its child is absent, as it drops out.
      or (before.is_in_audience(person, id)
        and number > before.notes.count(id)
        and not before.is_driving(person, id))
    :changed(_) => after.is_in_audience(person, id) or before.is_in_audience(person, id)
    :released => before.is_driving(person, id) and not after.is_driving(person, id)
    :returned(number, _) | :stranded(number) => after.notes.get(id, number)?.sender == person
    :swap(number) => after.swaps.get(number) is some(swap) and swap.is_between(person)
    :cover(news) => viewers
        .get_or_insert_by(id, () => after.roster.viewers(id, after.ride(id).substitute))
        .has(person)
      or (news is not :wanted(_) and before.ride(id).asker == person)
  }
}

// News can become untrue only as it's sent, as its ride's duty changes or as its reader joins. What
// an older build left untrue is put right by a start.
fn leaves_news_true(before: State, after: State) -> Bool {
  all_new_true = after.inboxes.all_added(before.inboxes, (_, mail) => {
    mail.event is not :changed(_) or mail.event == :changed(after.duty_of(mail.ride))
  })

  all_new_true and after.rides.all_changes(before.rides, (id, was, changed) => {
    ride = changed else return true
    ride.audience.all(person => {
      (was is some(former) and former.duty == ride.duty and former.audience.has(person))
        or (after.inboxes.last_heard(person, id) else ride.duty) == ride.duty
    })
  })
}

// These don't copy the ride, since a change may send a great deal of mail.
fn State.is_in_audience(self, person: Name, id: RideId) -> Bool {
  @rides.read(id, ride => ride.audience.has(person)) else @ride(id).audience.has(person)
}

fn State.duty_of(self, id: RideId) -> Duty {
  @rides.read(id, ride => copy ride.duty) else @ride(id).duty
}

fn State.is_driving(self, person: Name, id: RideId) -> Bool { @duty_of(id) == :driving(person) }

fn was_released(before: State, after: State, id: RideId, former: Name?, duty: Duty) -> Bool {
  driver = former else return true
  duty == :driving(driver)
    or after.inboxes.was_sent_since(before.inboxes, driver, Mail { ride: id, event: :released })
}

// If the ride had no driver before either, only its new notes are returned.
fn were_returned(before: State, after: State, id: RideId, former: Name?, duty: Duty) -> Bool {
  if duty is :driving(_) { return true }
  first = if former is none { before.notes.count(id) + 1 } else { 1 }
  for number in first..=after.notes.count(id) {
    note = after.notes.get(id, number) else return false
    mail = Mail { ride: id, event: :returned(number, duty) }
    if not after.inboxes.was_sent_since(before.inboxes, note.sender, mail) { return false }
  }

  true
}
