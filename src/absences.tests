// The notes that say whether a child is riding, and that they stay true.
import ./helpers { Broker, oak_broker }
import ./names { Name }

const absent = "(won't be riding)"
const present = "(is riding after all)"

// Elm rides on Thursdays too, and Pat drives it.
fn two_pools() -> Broker {
  var broker = oak_broker()
  broker.organize(["TURN elm 2027-03-04 pat"])
  broker
}

fn Broker.expect_ok(edit self, person: Name, line: Str) {
  reply = @send(person, line)
  expect (line, reply, reply.starts_with("OK")) == (line, reply, true)
}

test "a child who comes back to a pool has their untrue notes put right by the organizer, once" {
  var broker = two_pools()
  for date in ["2027-03-04", "2027-03-11"] { broker.expect_ok("ann", "ABSENT mia {date}") }
  broker.organize(["CHILD mia elm lee"])
  broker.expect_ok("ann", "PRESENT mia 2027-03-04")
  for _ in 0..2 {
    broker.organize(["CHILD mia oak lee"])
    expect broker.send("gran", "NOTES oak 2027-03-04")
      == "OK 2\nNOTE 1 mia ann {absent}\nNOTE 2 mia olga {present}"
    expect broker.send("bob", "NOTES oak 2027-03-11") == "OK 1\nNOTE 1 mia ann {absent}"
  }

  for person in ["gran", "ann", "bob"] {
    expect broker.news(person).count(line => line == "oak 2027-03-04 NOTE 2 mia olga {present}")
      == 1
  }

  broker.expect_ok("ann", "ABSENT mia 2027-03-04")
  broker.organize(["CHILD mia elm lee"])
  expect broker.send("pat", "NOTES elm 2027-03-04")
    == "OK 2\nNOTE 1 mia ann {present}\nNOTE 2 mia olga {absent}"
  expect broker.send("pat", "NOTES elm 2027-03-11") == "OK 0"
}

// Mia is in Elm, and is riding on 2027-03-04, though Oak's note for that day says that she won't
// be.
fn with_outdated_note() -> Broker {
  var broker = two_pools()
  broker.expect_ok("ann", "ABSENT mia 2027-03-04")
  broker.organize(["CHILD mia elm lee"])
  broker.expect_ok("ann", "PRESENT mia 2027-03-04")
  broker
}

test "the organizer's correction is returned to her if its ride has no driver" {
  var broker = with_outdated_note()
  broker.expect_ok("gran", "AWAY 2027-03-04")
  broker.organize(["CHILD mia oak lee"])
  expect broker.news("olga") == ["oak 2027-03-04 RETURNED 2 no-driver=away:gran"]
  expect broker.news("bob").last() == "oak 2027-03-04 NOTE 2 mia olga {present}"
}

test "a ride is corrected until it's over" {
  var broker = with_outdated_note()
  (today, count) = each(("2027-03-04", 2), ("2027-03-05", 1))
  broker.first_open = helpers.date(today)
  broker.organize(["CHILD mia oak lee"])
  broker.first_open = helpers.date("2027-03-04")
  expect broker.send("gran", "NOTES oak 2027-03-04").starts_with("OK {count}\n")
}

test "a correction counts toward the organizer's quotas, and is never refused for them" {
  var broker = with_outdated_note()

  // She fills her quota for this ride or for all rides, or leaves room for one more note.
  (first_day, limit) = each((4, 50), (10, 500))
  for n in 0..limit - each(0, 1) {
    broker.expect_ok("olga", "POST leo 2027-03-{(first_day + n / 50).zero_pad(2)} {n}")
  }

  broker.organize(["CHILD mia oak lee"])
  expect broker.send("gran", "NOTES oak 2027-03-04").ends_with(" mia olga {present}")
  expect broker.send("olga", "POST leo 2027-03-04 more") == "ERR quota"
}
