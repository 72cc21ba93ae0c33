import sim
import ./helpers { Broker, broker_with_note, oak_broker, people, thursday }
import ./ride { Event }

test "when the turns change, the new driver gets the notes and the former one is released" {
  var broker = broker_with_note()
  broker.read_all_mail()
  broker.organize(["TURN oak 2027-03-04 pat"])
  expect broker.events("pat") == ["CHANGED driver=pat", "NOTE 1 mia ann Cello"]
  expect broker.events("gran") == ["CHANGED driver=pat", "RELEASED"]
  expect broker.events("bob") == ["CHANGED driver=pat"]
}

test "a parent who joins a household gets the standing notes, and one who leaves gets no more" {
  var broker = broker_with_note()
  broker.read_all_mail()
  broker.organize(["HOUSEHOLD kim bob,cat", "HOUSEHOLD kim cat"])
  expect broker.send("cat", "POST leo 2027-03-04 Gate") == "OK 2 driver=gran"
  expect broker.events("cat") == ["NOTE 1 mia ann Cello", "NOTE 2 leo cat Gate"]
  expect broker.events("bob").is_empty()
}

test "a note is reported back when its ride loses its driver, and isn't copied again later" {
  var broker = broker_with_note()
  broker.read_all_mail()
  expect broker.send("gran", "AWAY 2027-03-04") == "OK"
  expect broker.events("ann") == ["CHANGED no-driver=away:gran", "RETURNED 1 no-driver=away:gran"]
  expect broker.events("gran") == ["CHANGED no-driver=away:gran", "RELEASED"]

  expect broker.send("bob", "POST leo 2027-03-04 Gate") == "OK 2 no-driver=away:gran"
  expect broker.send("gran", "BACK 2027-03-04") == "OK"
  expect broker.events("gran") == ["CHANGED driver=gran", "NOTE 2 leo bob Gate"]
}

test "a holiday, or the end of the turns, takes a ride's driver too" {
  var broker = broker_with_note()
  broker.read_all_mail()
  (line, reason) = each(("HOLIDAY 2027-03-04", "holiday"), ("TURN oak 2027-03-04 -", "no-turn"))
  broker.organize([line])
  expect broker.events("ann") == ["CHANGED no-driver={reason}", "RETURNED 1 no-driver={reason}"]
}

test "the households hear that their driver is away, even if the ride has no notes" {
  var broker = oak_broker()
  expect broker.send("gran", "AWAY 2027-03-01 2027-03-14") == "OK"
  expect broker.events("bob") == ["CHANGED no-driver=away:gran"]
}

test "the households hear that their driver is away, even if that was said before the ride was theirs" {
  var broker = oak_broker()
  (before, after) = each(
    ("TURN oak 2027-03-04 pat", "TURN oak 2027-03-04 gran"),
    ("HOLIDAY 2027-03-04", "SCHOOLDAY 2027-03-04"),
    ("LEAVE leo", "CHILD leo oak kim"),
  )
  broker.organize([before])
  expect broker.send("gran", "AWAY 2027-03-04") == "OK"
  broker.organize([after])
  expect broker.events("bob") == ["CHANGED no-driver=away:gran"]
}

test "a new turn warns of a driver who is away on the first open day or the last" {
  var broker = oak_broker()
  date = each("2027-03-01", "2028-03-01")
  expect broker.send("pat", "AWAY {date}") == "OK"
  broker.organize(["TURN oak {date} pat"])
  expect broker.news("bob") == ["oak {date} CHANGED no-driver=away:pat"]
}

test "BACK from someone who wasn't away doesn't make later turns send mail" {
  var broker = oak_broker()
  expect broker.send("gran", "BACK 2027-03-01 2028-03-01") == "OK"
  broker.organize(["TURN oak 2027-03-04 pat"])
  expect broker.news("bob").size == 0
}

test "an absent child's household drops out, and catches up if the child rides after all" {
  var broker = broker_with_note()
  broker.read_all_mail()
  for _ in 0..2 {
    expect broker.send("bob", "ABSENT leo 2027-03-04") == "OK driver=gran"
  }

  expect broker.send("bob", "RIDE leo 2027-03-04").ends_with(" riders=mia audience=ann,gran")
  expect broker.send("ann", "POST mia 2027-03-04 Gate") == "OK 3 driver=gran"
  expect broker.events("gran") == ["NOTE 2 leo bob (won't be riding)", "NOTE 3 mia ann Gate"]
  expect broker.events("bob") == ["NOTE 2 leo bob (won't be riding)"]

  expect broker.send("bob", "PRESENT leo 2027-03-04") == "OK driver=gran"
  expect broker.events("bob") == ["NOTE 3 mia ann Gate", "NOTE 4 leo bob (is riding after all)"]
}

test "an ABSENT that was returned when its child moved can be sent again to the new driver" {
  var broker = oak_broker()
  expect broker.send("ann", "ABSENT mia 2027-03-04") == "OK driver=gran"
  broker.organize(["TURN elm 2027-03-04 pat", "CHILD mia elm lee"])
  expect broker.events("ann").last() == "RETURNED 1 no-driver=left-pool"

  for _ in 0..2 {
    expect broker.send("ann", "ABSENT mia 2027-03-04") == "OK driver=pat"
  }

  expect broker.news("pat") == ["elm 2027-03-04 NOTE 1 mia ann (won't be riding)"]
}

type Errand = absent | present | move | sibling_absent | post

test "after ABSENT or PRESENT, the last that the driver has heard of the child is what was said" (
  errands: List<Errand>,
) {
  var broker = oak_broker(), pool = "oak", driver: Name = "gran"
  var heard_absent = Set<Name>()  // The drivers who think that Mia won't be riding.
  broker.organize(["TURN elm 2027-03-04 pat"])
  for errand in errands.first_items(30) {
    if errand is :move {
      (pool, driver) = if pool == "oak" { ("elm", "pat") } else { ("oak", "gran") }
    }

    (person, line) = match errand {
      :absent => ("ann", "ABSENT mia 2027-03-04")
      :present => ("ann", "PRESENT mia 2027-03-04")
      :move => ("olga", "CHILD mia {pool} lee")
      :sibling_absent => ("bob", "ABSENT leo 2027-03-04")
      :post => ("ann", "POST mia 2027-03-04 Cello")
    }

    expect broker.send(person, line).starts_with("OK")

    for news in broker.news(driver) {
      if not news.contains(" mia ") { continue }
      if news.ends_with(" (won't be riding)") { heard_absent.add(driver) }
      if news.ends_with(" (is riding after all)") { heard_absent.swap_remove(driver) }
    }

    if errand is :absent | :present { expect heard_absent.has(driver) == (errand is :absent) }
  }
}

test "only a child's households and the organizer can say that the child is absent" {
  var broker = oak_broker()
  expect broker.send(each("ann", "gran"), "ABSENT leo 2027-03-04") == "ERR parent"
  expect broker.send("pat", "ABSENT leo 2027-03-04") == "ERR child"
  expect broker.send("olga", "ABSENT leo 2027-03-04") == "OK driver=gran"
}

test "the notes about a child who leaves the pool are reported back to their senders" {
  var broker = broker_with_note()
  broker.read_all_mail()
  broker.organize([
    "TURN elm 2027-03-04 pat",
    "CHILD mia oak lee",
    "CHILD zoe oak kim",
    "LEAVE zoe",
  ])
  expect broker.events("ann").is_empty()

  broker.organize([each("LEAVE mia", "CHILD mia elm lee")])
  expect broker.send("bob", "POST leo 2027-03-04 Gate") == "OK 2 driver=gran"
  expect broker.events("ann") == ["RETURNED 1 no-driver=left-pool"]
}

test "only the latest news of a driver is kept" {
  var broker = broker_with_note()
  broker.read_all_mail()
  for _ in 0..5 {
    for word in ["AWAY", "BACK"] { expect broker.send("gran", "{word} 2027-03-04") == "OK" }
  }

  expect broker.events("bob") == ["CHANGED driver=gran"]
  expect broker.events("gran") == ["RELEASED", "CHANGED driver=gran"]
}

test "nothing about a ride that's over is delivered, whether or not it has been removed yet" {
  var broker = oak_broker()
  expect broker.send("bob", "POST leo 2027-03-04 Coat") == "OK 1 driver=gran"
  expect broker.send("bob", "POST leo 2027-03-11 Gate") == "OK 1 driver=ann"
  expect broker.send("gran", "SWAP oak 2027-03-04 ann 2027-03-11") == "OK 1"

  broker.first_open = helpers.date("2027-03-05")
  if each(true, false) { broker.sweep() }
  expect broker.news("ann") == ["oak 2027-03-11 NOTE 1 leo bob Gate"]
  expect broker.news("gran").is_empty()
  expect broker.send("ann", "ACCEPT 1") == "ERR swap"
}

test "a listener gets past whole batches of mail about a ride that's over" {
  var broker = oak_broker()
  for sender in ["ann", "bob", "gran", "olga"] {
    for n in 0..50 {
      expect broker.send(sender, "POST leo 2027-03-04 {n}").starts_with("OK ")
    }
  }

  expect broker.send("bob", "POST leo 2027-03-18 Gate") == "OK 1 driver=gran"
  broker.first_open = helpers.date("2027-03-05")
  if each(true, false) { broker.sweep() }
  expect broker.mail("gran") == ["MAIL 201 oak 2027-03-18 NOTE 1 leo bob Gate"]
}

test "the second half of a trade outlasts the first" {
  var broker = oak_broker()
  expect broker.send("gran", "SWAP oak 2027-03-04 ann 2027-03-11") == "OK 1"
  expect broker.send("ann", "ACCEPT 1") == "OK"
  broker.first_open = helpers.date("2027-03-11")
  broker.sweep()
  expect broker.news("gran") == ["oak 2027-03-11 CHANGED driver=gran"]
  expect broker.send("bob", "POST leo 2027-03-11 Gate") == "OK 1 driver=gran"
}

test "a ride with much mail is removed in steps, and the roster can change between them" {
  var broker = oak_broker()
  parents: List<Name> = ["ann", "bob", "cat", "dan", "pat", "sam"]
  broker.organize(["HOUSEHOLD kim {parents.join(",")}"])
  for parent in parents {
    for n in 0..50 {
      expect broker.send(parent, "POST leo 2027-03-04 {n}").starts_with("OK ")
    }
  }

  broker.first_open = helpers.date("2027-03-05")
  broker.state.remove_some_before(broker.first_open)
  expect broker.state.has_any_before(broker.first_open)
  broker.organize(["TURN oak 2027-03-04 olga"])
  broker.sweep()
  expect broker.state.notes.count(thursday) == 0
  for parent in parents {
    expect broker.state.inboxes.mail_after(parent, 0, 1).is_empty()
  }
}

test "holidays and absences are removed once their day is over, and no sooner" {
  var broker = oak_broker()
  (person, line) = each<(Name, Str)>(("olga", "HOLIDAY"), ("pat", "AWAY"), ("bob", "ABSENT leo"))
  expect broker.send(person, "{line} 2027-03-04").starts_with("OK")
  for (today, is_kept) in [("2027-03-04", true), ("2027-03-05", false)] {
    broker.first_open = helpers.date(today)
    broker.sweep()
    expect broker.state.roster.has_any_before(helpers.date("2028-01-01")) == is_kept
  }
}

const thursdays: List<RideId> =
  ["2027-03-04", "2027-03-11"].map(day => { RideId { date: helpers.date(day), pool: "oak" } })

// Makes a random change as the first build did, which saved no ride for a change to the roster, and
// sent CHANGED only as a ride's duty changed.
fn State.change_as_first_build(edit self) {
  (id, driver) = (sim.one_of(thursdays), sim.one_of<Name>(["gran", "pat"]))
  match Sim.below(6) {
    0 => _ = @post(id, Note { sender: "ann", child: "mia", text: "Cello" })
    1 => @set_away(driver, id.date, Sim.below(3) > 0)
    2..=3 => @roster.set_turn("oak", id.date, [driver])
    4 => @roster.set_absent(sim.one_of<Name>(["mia", "leo"]), id.date, Sim.below(2) == 0)
    else => @roster.set_holiday(id.date, Sim.below(3) == 0)
  }

  for saved in @rides.all().keys() {
    var ride = @ride(saved)
    former = copy ride.duty
    notices = ride
      .follow(@roster.plan(saved, none), _ => none)
      .filter(notice => notice.event is not :changed(_) or ride.duty != former)
    @inboxes.deliver(saved, notices)
    @rides.put(saved, ride)
  }
}

// Starts again, and expects just the CHANGED mail that's missing, going by CAR and LISTEN 0.
fn Broker.expect_start_sends_missing_news(edit self) {
  @listen_from_start()
  var missing = List<(Name, Text)>()
  for person in people {
    inbox = @news(person)
    for id in thursdays {
      car = @send("olga", "CAR oak {id.date}")
      ["OK", _, _, duty, _, audience] = car.words().list()[..] else continue
      heard = inbox.filter_map(line => line.strip_prefix("oak {id.date} CHANGED ")).last()
      is_missing = if heard is some(last) { last != duty } else { duty.contains("=away:") }
      if is_missing and audience.trim_prefix("audience=").split(',').has(person) {
        missing.push((person, "oak {id.date} CHANGED {duty}"))
      }
    }
  }

  sent_before = people.sum(person => @state.inboxes.last_number(person))
  @restart(people)
  expect people.flat_map(person => @news(person).map(line => (person, line))) == missing

  // Nor is there any about a ride that's over, which a listener wouldn't see.
  expect people.sum(person => @state.inboxes.last_number(person)) == sent_before + missing.size
}

test "whatever the first build saved, a start sends each CHANGED that's missing, and no other mail" {
  simulate(() => {
    var broker = oak_broker()
    for _ in 0..Sim.below(25) { broker.state.change_as_first_build() }
    broker.first_open = helpers.date(sim.one_of(["2027-03-04", "2027-03-05"]))
    for _ in 0..2 { broker.expect_start_sends_missing_news() }

    // Whoever joins a ride later is told too.
    broker.organize(["HOUSEHOLD ray cat", "CHILD zoe oak ray"])
    if broker.send("cat", "CAR oak 2027-03-11").contains("=away:") {
      expect broker.news("cat")
        .any(line => line.starts_with("oak 2027-03-11 CHANGED no-driver=away"))
    }
  })
}

test "households that never heard that their driver was away hear if his token has gone too" {
  var broker = oak_broker()
  expect broker.send("pat", "AWAY 2027-03-04") == "OK"
  broker.state.roster.set_turn("oak", thursday.date, ["pat"])
  broker.restart_without(["pat"])
  expect broker.events("bob") == ["CHANGED no-driver=gone:pat"]
}

// These tests break each rule in `State.rules` on purpose, which the commands never do.

fn broken_rule(before: State, after: State) -> Text? {
  var tx = saved_state.fake_tx("", Moment.epoch())
  saved_state.run_rules(before, after, edit tx)
  tx.broken_rule.map(rule => "{rule.text()}")
}

test "a change that leaves someone in the audience without a note is refused" {
  before = broker_with_note().state
  var after = copy before, ride = before.ride(thursday)
  _ = ride.follow(plan.Plan { duty: :driving("pat") }, _ => none)
  after.rides.put(thursday, ride)
  expect broken_rule(before, after) == "everyone in a ride's audience has all of its notes"
}

const needs_swap: Text = "a ride changes hands only by an accepted swap or as cover"

test "a handover is refused unless its swap was on offer before the change" {
  var broker = broker_with_note()
  was_offered = each(true, false)
  if was_offered {
    expect broker.send("gran", "SWAP oak 2027-03-04 pat") == "OK 1"
  }

  var after = copy broker.state, swap = Swap.offer("gran", "pat", thursday, none)
  agreed = swap.accept("pat")
  after.save_swap(1, swap)
  after.hand_over(agreed)
  expect broken_rule(broker.state, after) == if was_offered { none } else { some(needs_swap) }
}

test "a volunteer's taking of a ride is refused unless they could see it, and its call is used up" {
  var broker = broker_with_note()
  (was_asked, is_still_asked, taker, is_refused) = each<(Bool, Bool, Name, Bool)>(
    (true, false, "bob", false),
    (true, false, "pat", true),
    (true, true, "bob", true),
    (false, false, "bob", true),
    (false, false, "olga", true),
  )
  if was_asked { expect broker.send("gran", "ASK oak 2027-03-04") == "OK" }

  var after = copy broker.state
  after.ask(thursday, "gran")
  after.take_over(thursday, taker)
  if is_still_asked { after.ask(thursday, taker) }
  expect broken_rule(broker.state, after) == if is_refused { some(needs_swap) } else { none }
}

test "a change that undoes an agreed swap is refused" {
  var broker = oak_broker()
  expect broker.send("gran", "SWAP oak 2027-03-04 pat") == "OK 1"
  expect broker.send("pat", "ACCEPT 1") == "OK"
  var after = copy broker.state
  after.rides.put(thursday, Ride(after.roster.plan(thursday, none)))
  expect broken_rule(broker.state, after) == needs_swap
}

test "a change that saves another offer under a swap's number is refused" {
  var broker = oak_broker()
  expect broker.send("gran", "SWAP oak 2027-03-04 pat") == "OK 1"
  (is_declined, to) = each<(Bool, Name)>((false, "sam"), (true, "pat"))
  if is_declined { expect broker.send("pat", "DECLINE 1") == "OK" }

  var after = copy broker.state
  after.save_swap(1, Swap.offer("gran", to, thursday, none))
  expect broken_rule(broker.state, after) == "a swap keeps its terms, and never reopens"
}

test "a change that sends mail to the wrong person is refused" {
  var broker = broker_with_note()
  expect broker.send("gran", "SWAP oak 2027-03-04 pat") == "OK 1"
  notice = each(
    Notice { to: "pat", event: :note(1) },
    Notice { to: "pat", event: :changed(:holiday) },
    Notice { to: "gran", event: :released },
    Notice { to: "bob", event: :released },
    Notice { to: "bob", event: :returned(1, :holiday) },
    Notice { to: "bob", event: :stranded(1) },
    Notice { to: "bob", event: :swap(1) },
    Notice { to: "pat", event: :cover(:wanted("gran")) },
    Notice { to: "pat", event: :cover(:lapsed) },
  )
  var after = copy broker.state
  after.inboxes.deliver(thursday, [notice])
  expect broken_rule(broker.state, after) == "mail goes only to the people whom it's for"
}

test "a change that announces a driver who can't sign in is refused" {
  before = broker_with_note().state
  var after = copy before
  event: Event = each(:changed(:driving("zed")), :cover(:taken("zed")))
  after.inboxes.deliver(thursday, [Notice { to: "ann", event }])
  expect broken_rule(before, after) == "new mail names no driver who can't sign in"
}

const needs_true_news: Text = "an audience's latest CHANGED is true"

test "a change that announces a duty that the ride doesn't have is refused" {
  before = broker_with_note().state
  var after = copy before
  after.inboxes.deliver(thursday, [Notice { to: "ann", event: :changed(:driving("pat")) }])
  expect broken_rule(before, after) == needs_true_news
}

test "a change that leaves old news with a ride's audience, or with a newcomer, is refused" {
  var broker = broker_with_note()
  broker.organize(["TURN oak 2027-03-04 pat"])
  if each(false, true) { broker.organize(["LEAVE leo", "TURN oak 2027-03-04 gran"]) }

  var after = copy broker.state, ride = after.ride(thursday)
  notices = ride.follow(
    plan.Plan { duty: :driving("gran"), parents: Set.of<Name>(["ann", "bob"]) },
    _ => none,
  )
  after.inboxes.deliver(thursday, notices.filter(notice => notice.event is not :changed(_)))
  after.rides.put(thursday, ride)
  expect broken_rule(broker.state, after) == needs_true_news
}

const needs_telling: Text = "a former driver is released, and a note with no driver is returned"

test "a change that takes a ride's driver is refused if its release or a returned note is missing" {
  // The release and the returned note from an earlier day away don't count.
  var broker = broker_with_note()
  for word in ["AWAY", "BACK"] { expect broker.send("gran", "{word} 2027-03-04") == "OK" }

  var after = copy broker.state, ride = after.ride(thursday)
  after.roster.set_away("gran", thursday.date, true)
  lost: Event = each(:released, :returned(1, :away("gran")))
  notices = ride.follow(after.roster.plan(thursday, none), _ => none)
  after.inboxes.deliver(thursday, notices.filter(notice => notice.event != lost))
  after.rides.put(thursday, ride)
  expect broken_rule(broker.state, after) == needs_telling
}

test "a note on a ride with no driver is refused unless it's returned" {
  var broker = broker_with_note()
  expect broker.send("gran", "AWAY 2027-03-04") == "OK"
  var after = copy broker.state, ride = after.ride(thursday)
  after.notes.add(thursday, Note { sender: "bob", child: "leo", text: "Gate" })
  after.inboxes.deliver(thursday, ride.post("bob").filter(notice => notice.event is :note(_)))
  after.rides.put(thursday, ride)
  expect broken_rule(broker.state, after) == needs_telling
}
