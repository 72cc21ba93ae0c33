// These tests break each rule in `State.rules` on purpose, which the commands never do.
import ./helpers { broker_with_note, oak_broker, thursday }
import ./ride { Event }

fn broken_rule(before: State, after: State) -> Text? {
  var tx = saved_state.fake_tx("", Moment.epoch())
  saved_state.run_rules(before, after, edit tx)
  tx.broken_rule.map(rule => "{rule.text()}")
}

test "a change that leaves someone in the audience without a note is refused" {
  before = broker_with_note().state
  var after = copy before, ride = before.ride(thursday)
  _ = ride.follow(plan.Plan { duty: :driving("pat") }, _ => none)
  after.rides.put(thursday, ride)
  expect broken_rule(before, after) == "everyone in a ride's audience has all of its notes"
}

const needs_swap: Text = "a ride changes hands only by an accepted swap or as cover"

test "a handover is refused unless its swap was on offer before the change" {
  var broker = broker_with_note()
  was_offered = each(true, false)
  if was_offered {
    expect broker.send("gran", "SWAP oak 2027-03-04 pat") == "OK 1"
  }

  var after = copy broker.state, swap = Swap.offer("gran", "pat", thursday, none)
  agreed = swap.accept("pat")
  after.save_swap(1, swap)
  after.hand_over(agreed)
  expect broken_rule(broker.state, after) == if was_offered { none } else { some(needs_swap) }
}

test "a volunteer's taking of a ride is refused unless they could see it, and its call is used up" {
  var broker = broker_with_note()
  (was_asked, is_still_asked, taker, is_refused) = each<(Bool, Bool, Name, Bool)>(
    (true, false, "bob", false),
    (true, false, "pat", true),
    (true, true, "bob", true),
    (false, false, "bob", true),
    (false, false, "olga", true),
  )
  if was_asked { expect broker.send("gran", "ASK oak 2027-03-04") == "OK" }

  var after = copy broker.state
  after.ask(thursday, "gran")
  after.take_over(thursday, taker)
  if is_still_asked { after.ask(thursday, taker) }
  expect broken_rule(broker.state, after) == if is_refused { some(needs_swap) } else { none }
}

test "a change that undoes an agreed swap is refused" {
  var broker = oak_broker()
  expect broker.send("gran", "SWAP oak 2027-03-04 pat") == "OK 1"
  expect broker.send("pat", "ACCEPT 1") == "OK"
  var after = copy broker.state
  after.rides.put(thursday, Ride(after.roster.plan(thursday, none)))
  expect broken_rule(broker.state, after) == needs_swap
}

test "a change that saves another offer under a swap's number is refused" {
  var broker = oak_broker()
  expect broker.send("gran", "SWAP oak 2027-03-04 pat") == "OK 1"
  (is_declined, to) = each<(Bool, Name)>((false, "sam"), (true, "pat"))
  if is_declined { expect broker.send("pat", "DECLINE 1") == "OK" }

  var after = copy broker.state
  after.save_swap(1, Swap.offer("gran", to, thursday, none))
  expect broken_rule(broker.state, after) == "a swap keeps its terms, and never reopens"
}

test "a change that sends mail to the wrong person is refused" {
  var broker = broker_with_note()
  expect broker.send("gran", "SWAP oak 2027-03-04 pat") == "OK 1"
  notice = each(
    Notice { to: "pat", event: :note(1) },
    Notice { to: "pat", event: :changed(:holiday) },
    Notice { to: "gran", event: :released },
    Notice { to: "bob", event: :released },
    Notice { to: "bob", event: :returned(1, :holiday) },
    Notice { to: "bob", event: :stranded(1) },
    Notice { to: "bob", event: :swap(1) },
    Notice { to: "pat", event: :cover(:wanted("gran")) },
    Notice { to: "pat", event: :cover(:lapsed) },
  )
  var after = copy broker.state
  after.inboxes.deliver(thursday, [notice])
  expect broken_rule(broker.state, after) == "mail goes only to the people whom it's for"
}

test "a change that announces a driver who can't sign in is refused" {
  before = broker_with_note().state
  var after = copy before
  event: Event = each(:changed(:driving("zed")), :cover(:taken("zed")))
  after.inboxes.deliver(thursday, [Notice { to: "ann", event }])
  expect broken_rule(before, after) == "new mail names no driver who can't sign in"
}

const needs_true_news: Text = "an audience's latest CHANGED is true"

test "a change that announces a duty that the ride doesn't have is refused" {
  before = broker_with_note().state
  var after = copy before
  after.inboxes.deliver(thursday, [Notice { to: "ann", event: :changed(:driving("pat")) }])
  expect broken_rule(before, after) == needs_true_news
}

test "a change that leaves old news with a ride's audience, or with a newcomer, is refused" {
  var broker = broker_with_note()
  broker.organize(["TURN oak 2027-03-04 pat"])
  if each(false, true) { broker.organize(["LEAVE leo", "TURN oak 2027-03-04 gran"]) }

  var after = copy broker.state, ride = after.ride(thursday)
  notices = ride.follow(
    plan.Plan { duty: :driving("gran"), parents: Set.of<Name>(["ann", "bob"]) },
    _ => none,
  )
  after.inboxes.deliver(thursday, notices.filter(notice => notice.event is not :changed(_)))
  after.rides.put(thursday, ride)
  expect broken_rule(broker.state, after) == needs_true_news
}

const needs_telling: Text = "a former driver is released, and a note with no driver is returned"

test "a change that takes a ride's driver is refused if its release or a returned note is missing" {
  // The release and the returned note from an earlier day away don't count.
  var broker = broker_with_note()
  for word in ["AWAY", "BACK"] { expect broker.send("gran", "{word} 2027-03-04") == "OK" }

  var after = copy broker.state, ride = after.ride(thursday)
  after.roster.set_away("gran", thursday.date, true)
  lost: Event = each(:released, :returned(1, :away("gran")))
  notices = ride.follow(after.roster.plan(thursday, none), _ => none)
  after.inboxes.deliver(thursday, notices.filter(notice => notice.event != lost))
  after.rides.put(thursday, ride)
  expect broken_rule(broker.state, after) == needs_telling
}

test "a note on a ride with no driver is refused unless it's returned" {
  var broker = broker_with_note()
  expect broker.send("gran", "AWAY 2027-03-04") == "OK"
  var after = copy broker.state, ride = after.ride(thursday)
  after.notes.add(thursday, Note { sender: "bob", child: "leo", text: "Gate" })
  after.inboxes.deliver(thursday, ride.post("bob").filter(notice => notice.event is :note(_)))
  after.rides.put(thursday, ride)
  expect broken_rule(broker.state, after) == needs_telling
}
