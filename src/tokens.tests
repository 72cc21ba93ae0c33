// Starts that have other tokens than the last one.
import ./helpers { Broker, broker_with_note, oak_broker }
import ./model { Car, Model, Request }
import ./names { Name }
import ./traffic

// This goes by the broker's own replies and mail, and uses the model only to draw requests that
// make sense.
type School {
  broker: Broker = Broker(),
  known: Model = Model(),
  copies: Set<(Name, Text)> = Set(),  // Each note that each person has been sent.
}

fn School.expect_driver_has_token(self, line: Str) {
  driver = line.words().filter_map(word => word.strip_prefix("driver=")).first() else return
  expect (line, @broker.tokens.any(person => person == driver)) == (line, true)
}

fn School.read_mail(edit self) {
  for person in model.people {
    for line in @broker.news(person) {
      @expect_driver_has_token(line)
      if line.contains(" NOTE ") {
        expect (person, line, @copies.add((person, line))) == (person, line, true)
      }
    }
  }
}

fn School.send(edit self, person: Name, request: Request) -> Text {
  _ = @known.send(person, request)
  reply = @broker.send(person, traffic.line(request))
  @expect_driver_has_token(reply)
  reply
}

fn School.restart(edit self, people: [Name]) {
  @broker.restart(people)
  _ = @known.restart(people, "olga")
  @read_mail()
}

fn School.rides(edit self) -> List<Text> {
  traffic.everyone.pools.flat_map(pool => {
    model.days.map(day => @send("olga", :car(Car { pool, day })))
  })
}

test "whichever tokens a start has, nobody drives without one, and nothing is lost or sent twice" {
  simulate(() => {
    var school = School {}, car = traffic.everyone.any_car()
    for change in traffic.oak + traffic.elm { _ = school.send("olga", :organize(change)) }

    for step in 1..=60 {
      if traffic.one_in(8) { car = traffic.everyone.any_car() }
      (person, request) = traffic.everyone.draw(school.known, car)
      if school.broker.tokens.has(person) { _ = school.send(person, request) }
      school.read_mail()

      if step % 15 == 0 {
        // A start with mistaken tokens is put right, and every ride is as it was.
        (people, rides) = (copy school.broker.tokens, school.rides())
        school.restart(traffic.draw_tokens())
        _ = school.rides()
        school.restart(people)
        expect school.rides() == rides

        school.restart(traffic.draw_tokens())
      }
    }

    // Everyone still has each note that they were sent.
    school.broker.listen_from_start()
    kept = model.people.flat_map(person => school.broker.news(person).map(line => (person, line)))
    expect Set.of(kept).has_all(school.copies)
  })
}

test "gone outranks away, and a holiday or the end of the turns outranks gone" {
  var broker = oak_broker()
  expect broker.send("gran", "AWAY 2027-03-04") == "OK"
  broker.restart_without(["gran"])
  expect broker.news("bob") == ["oak 2027-03-04 CHANGED no-driver=gone:gran"]

  (line, reason) = each(("HOLIDAY 2027-03-04", "holiday"), ("TURN oak 2027-03-04 -", "no-turn"))
  broker.organize([line])
  expect broker.news("bob") == ["oak 2027-03-04 CHANGED no-driver={reason}"]
}

test "a driver whose token comes back was released, and gets only the notes that they missed" {
  var broker = broker_with_note()
  broker.restart_without(["gran"])
  expect broker.send("ann", "POST mia 2027-03-04 Inhaler") == "OK 2 no-driver=gone:gran"
  broker.restart_without([])
  expect broker.news("gran") == [
    "oak 2027-03-04 NOTE 1 mia ann Cello",
    "oak 2027-03-04 RELEASED",
    "oak 2027-03-04 CHANGED driver=gran",
    "oak 2027-03-04 NOTE 2 mia ann Inhaler",
  ]
}

test "the households hear that a driver whose token comes back is away, even after a holiday" {
  var broker = oak_broker()
  broker.organize(["HOLIDAY 2027-03-04"])
  expect broker.send("gran", "AWAY 2027-03-04") == "OK"
  broker.restart_without(["gran"])
  broker.organize(["SCHOOLDAY 2027-03-04"])
  broker.restart_without([])
  expect broker.news("bob") == ["oak 2027-03-04 CHANGED no-driver=away:gran"]
}

test "a household that joins a saved ride hears that its driver is gone" {
  var broker = broker_with_note()
  broker.restart_without(["gran"])
  broker.organize(["HOUSEHOLD kim bob,cat", "HOUSEHOLD kim cat"])
  expect broker.news("cat").first() == "oak 2027-03-04 CHANGED no-driver=gone:gran"
}
