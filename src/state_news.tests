// The CHANGED mail that a start sends, tried on imitations of the first build's data.
import sim
import ./helpers { Broker, oak_broker, people, thursday }

const thursdays: List<RideId> =
  ["2027-03-04", "2027-03-11"].map(day => { RideId { date: helpers.date(day), pool: "oak" } })

// Makes a random change as the first build did, which saved no ride for a change to the roster, and
// sent CHANGED only as a ride's duty changed.
fn State.change_as_first_build(edit self) {
  (id, driver) = (sim.one_of(thursdays), sim.one_of<Name>(["gran", "pat"]))
  match Sim.below(6) {
    0 => _ = @post(id, Note { sender: "ann", child: "mia", text: "Cello" })
    1 => @set_away(driver, id.date, Sim.below(3) > 0)
    2..=3 => @roster.set_turn("oak", id.date, [driver])
    4 => @roster.set_absent(sim.one_of<Name>(["mia", "leo"]), id.date, Sim.below(2) == 0)
    else => @roster.set_holiday(id.date, Sim.below(3) == 0)
  }

  for saved in @rides.all().keys() {
    var ride = @ride(saved)
    former = copy ride.duty
    notices = ride
      .follow(@roster.plan(saved, none), _ => none)
      .filter(notice => notice.event is not :changed(_) or ride.duty != former)
    @inboxes.deliver(saved, notices)
    @rides.put(saved, ride)
  }
}

// Starts again, and expects just the CHANGED mail that's missing, going by CAR and LISTEN 0.
fn Broker.expect_start_sends_missing_news(edit self) {
  @listen_from_start()
  var missing = List<(Name, Text)>()
  for person in people {
    inbox = @news(person)
    for id in thursdays {
      car = @send("olga", "CAR oak {id.date}")
      ["OK", _, _, duty, _, audience] = car.words().list()[..] else continue
      heard = inbox.filter_map(line => line.strip_prefix("oak {id.date} CHANGED ")).last()
      is_missing = if heard is some(last) { last != duty } else { duty.contains("=away:") }
      if is_missing and audience.trim_prefix("audience=").split(',').has(person) {
        missing.push((person, "oak {id.date} CHANGED {duty}"))
      }
    }
  }

  sent_before = people.sum(person => @state.inboxes.last_number(person))
  @restart(people)
  expect people.flat_map(person => @news(person).map(line => (person, line))) == missing

  // Nor is there any about a ride that's over, which a listener wouldn't see.
  expect people.sum(person => @state.inboxes.last_number(person)) == sent_before + missing.size
}

test "whatever the first build saved, a start sends each CHANGED that's missing, and no other mail" {
  simulate(() => {
    var broker = oak_broker()
    for _ in 0..Sim.below(25) { broker.state.change_as_first_build() }
    broker.first_open = helpers.date(sim.one_of(["2027-03-04", "2027-03-05"]))
    for _ in 0..2 { broker.expect_start_sends_missing_news() }

    // Whoever joins a ride later is told too.
    broker.organize(["HOUSEHOLD ray cat", "CHILD zoe oak ray"])
    if broker.send("cat", "CAR oak 2027-03-11").contains("=away:") {
      expect broker.news("cat")
        .any(line => line.starts_with("oak 2027-03-11 CHANGED no-driver=away"))
    }
  })
}

test "households that never heard that their driver was away hear if his token has gone too" {
  var broker = oak_broker()
  expect broker.send("pat", "AWAY 2027-03-04") == "OK"
  broker.state.roster.set_turn("oak", thursday.date, ["pat"])
  broker.restart_without(["pat"])
  expect broker.events("bob") == ["CHANGED no-driver=gone:pat"]
}
