// Who may see and change what. The first test runs random requests in two worlds, one with the pool
// Oak and one without it. Sam, who belongs to Elm alone, has to get the same replies and mail in
// both.
import sim
import ./helpers { Broker, oak_broker }
import ./model { Car, Model, Request }
import ./traffic { Cast }

// Oak's own requests never name Sam, who would then be a stranger no more.
const oak: Cast = Cast {
  pools: ["oak"],
  children: ["mia", "leo"],
  households: ["lee", "kim"],
  people: ["olga", "ann", "bob", "cat", "gran", "pat"],
}

const elm: Cast = Cast { pools: ["elm"], children: ["zoe", "kit"], households: ["ray", "fox"] }

// `known` follows the world that has Oak, so that most requests make sense there.
type Worlds { with_oak: Broker = Broker(), without: Broker = Broker(), known: Model = Model() }

fn Worlds.send_to_both(edit self, person: Name, request: Request) {
  line = traffic.line(request)
  _ = @known.send(person, request)
  replies = (@with_oak.send(person, line), @without.send(person, line))
  if person == "sam" { expect (line, replies.0) == (line, replies.1) }
}

fn Worlds.send_secretly(edit self, person: Name, request: Request) {
  offer_count = @known.offers.size
  _ = @known.send(person, request)
  _ = @with_oak.send(person, traffic.line(request))

  // Offers are numbered across the school (NOTES.md), so the other world uses up that number too.
  if @known.offers.size > offer_count {
    number = @known.offers.size
    expect @without.send("dan", "SWAP ash 2027-04-01 olga") == "OK {number}"
    expect @without.send("dan", "DECLINE {number}") == "OK"
  }
}

// Holidays and days away aren't any one pool's, and nor are the offers of other pools.
fn Worlds.is_about_oak(self, request: Request) -> Bool {
  match request {
    :organize(:holiday(_, _, _)) | :away(_, _, _) => false
    :answer(number, _) => @known.offers.get(number - 1)?.car.pool == "oak"
    else => true
  }
}

test "a stranger's replies and mail don't depend on a pool's children, rides and notes" {
  simulate(() => {
    var worlds = Worlds {}, day = sim.one_of(model.days)
    worlds.without.organize(["TURN ash 2027-04-01 dan"])
    for change in traffic.oak { worlds.send_secretly("olga", :organize(change)) }
    for change in traffic.elm { worlds.send_to_both("olga", :organize(change)) }

    for step in 1..=40 {
      if traffic.one_in(8) { day = sim.one_of(model.days) }
      (oaks_car, elms_car) = (Car { pool: "oak", day }, Car { pool: "elm", day })

      (member, secret) = oak.draw(worlds.known, oaks_car)
      if worlds.is_about_oak(secret) {
        worlds.send_secretly(member, secret)
      } else {
        worlds.send_to_both(member, secret)
      }

      (person, request) = elm.draw(worlds.known, elms_car)
      if request is :answer(_, _) and worlds.is_about_oak(request) and person != "sam" {
        worlds.send_secretly(person, request)
      } else {
        worlds.send_to_both(person, request)
      }

      // Sam tries every kind of request, on either pool.
      worlds.send_to_both(
        "sam",
        traffic.everyone.draw(worlds.known, sim.one_of([oaks_car, elms_car])).1,
      )
      expect worlds.with_oak.mail("sam") == worlds.without.mail("sam")

      if step == 25 {
        worlds.known.today = 4
        worlds.with_oak.first_open = helpers.date(model.date(4))
        worlds.without.first_open = worlds.with_oak.first_open
      }

      if step == 30 {
        worlds.with_oak.sweep()
        worlds.without.sweep()
      }
    }
  })
}

test "a driver who has only a turn or a swap can't see the pool's other rides" {
  var broker = oak_broker()
  broker.organize(["TURN oak 2027-03-05 sam"])
  expect broker.send("gran", "SWAP oak 2027-03-04 pat") == "OK 1"
  expect broker.send("pat", "ACCEPT 1") == "OK"
  for (person, own, other) in [("sam", "05", "04"), ("pat", "04", "11")] {
    expect broker.send(person, "CAR oak 2027-03-{own}").starts_with("OK ")
    expect broker.send(person, "CAR oak 2027-03-{other}") == "ERR pool"
    expect broker.send(person, "POST mia 2027-03-{other} hello") == "ERR child"
  }
}

test "a ride's viewers are the people whose CAR is answered, whoever the organizer is" {
  var broker = oak_broker()
  broker.organize(["HOUSEHOLD ray cat", "CHILD leo oak kim,ray 2027-03-04"])
  expect broker.send("gran", "SWAP oak 2027-03-04 pat") == "OK 1"
  expect broker.send("pat", "ACCEPT 1") == "OK"
  broker.restart_without([], organizer: each("olga", "dan"))

  ride = RideId { pool: "oak", date: helpers.date(each("2027-03-04", "2027-03-05", "2027-03-11")) }
  answered = helpers.people.filter(name => broker.send(name, "CAR oak {ride.date}") != "ERR pool")
  expect broker.state.roster.viewers(ride, broker.state.ride(ride).substitute) == Set.of(answered)
}

test "only the organizer changes the roster" {
  var broker = oak_broker()
  line = each(
    "HOUSEHOLD kim ann",
    "TURN oak 2027-03-04 ann",
    "CHILD leo oak lee",
    "LEAVE leo",
    "HOLIDAY 2027-03-04",
    "SCHOOLDAY 2027-03-04",
  )
  expect broker.send("ann", line) == "ERR organizer"
}

test "a stranger can't tell a pool or a child from one that doesn't exist" {
  var broker = oak_broker()
  expect broker.send("pat", "RIDE {each("mia", "zoe")} 2027-03-04") == "ERR child"
  expect broker.send("pat", "CAR {each("oak", "elm")} 2027-03-04") == "ERR pool"
}
