// Who is sent CHANGED, and so what a ride's audience last heard about who is driving.
import ./helpers { broker_with_note, oak_broker }

test "the households hear that their driver is away, even if the ride has no notes" {
  var broker = oak_broker()
  expect broker.send("gran", "AWAY 2027-03-01 2027-03-14") == "OK"
  expect broker.events("bob") == ["CHANGED no-driver=away:gran"]
}

test "the households hear that their driver is away, even if that was said before the ride was theirs" {
  var broker = oak_broker()
  (before, after) = each(
    ("TURN oak 2027-03-04 pat", "TURN oak 2027-03-04 gran"),
    ("HOLIDAY 2027-03-04", "SCHOOLDAY 2027-03-04"),
    ("LEAVE leo", "CHILD leo oak kim"),
  )
  broker.organize([before])
  expect broker.send("gran", "AWAY 2027-03-04") == "OK"
  broker.organize([after])
  expect broker.events("bob") == ["CHANGED no-driver=away:gran"]
}

test "a new turn warns of a driver who is away on the first open day or the last" {
  var broker = oak_broker()
  date = each("2027-03-01", "2028-03-01")
  expect broker.send("pat", "AWAY {date}") == "OK"
  broker.organize(["TURN oak {date} pat"])
  expect broker.news("bob") == ["oak {date} CHANGED no-driver=away:pat"]
}

test "BACK from someone who wasn't away doesn't make later turns send mail" {
  var broker = oak_broker()
  expect broker.send("gran", "BACK 2027-03-01 2028-03-01") == "OK"
  broker.organize(["TURN oak 2027-03-04 pat"])
  expect broker.news("bob").size == 0
}

test "only the latest news of a driver is kept" {
  var broker = broker_with_note()
  broker.read_all_mail()
  for _ in 0..5 {
    for word in ["AWAY", "BACK"] { expect broker.send("gran", "{word} 2027-03-04") == "OK" }
  }

  expect broker.events("bob") == ["CHANGED driver=gran"]
  expect broker.events("gran") == ["RELEASED", "CHANGED driver=gran"]
}

test "a household that rejoins a ride hears who drives now, if it last heard of someone else" {
  var broker = oak_broker()
  broker.expect_ok("olga", "HOUSEHOLD lee ann,cat")
  broker.expect_ok("gran", "SWAP oak 2027-03-04 pat")
  broker.expect_ok("pat", "ACCEPT 1")
  broker.expect_ok("ann", "ABSENT mia 2027-03-04")
  broker.expect_ok("pat", "SWAP oak 2027-03-04 sam")
  broker.expect_ok("sam", "ACCEPT 2")
  broker.expect_ok("ann", "PRESENT mia 2027-03-04")
  for parent in ["cat", "ann"] {
    expect broker.events(parent, "CHANGED") == ["CHANGED driver=sam"]
  }

  broker.read_all_mail()
  broker.expect_ok("ann", "ABSENT mia 2027-03-04")
  broker.expect_ok("ann", "PRESENT mia 2027-03-04")
  broker.expect_ok("olga", "HOUSEHOLD kim bob,olga")
  expect broker.news("olga") == [
    "oak 2027-03-04 NOTE 1 mia ann (won't be riding)",
    "oak 2027-03-04 NOTE 2 mia ann (is riding after all)",
    "oak 2027-03-04 NOTE 3 mia ann (won't be riding)",
    "oak 2027-03-04 NOTE 4 mia ann (is riding after all)",
  ]
  for person in helpers.people { expect broker.events(person, "CHANGED").is_empty() }
}

test "a household that rejoins a ride hears that its driver is back" {
  var broker = oak_broker()
  (drop_out, rejoin) =
    each(("ABSENT mia 2027-03-04", "PRESENT mia 2027-03-04"), ("LEAVE mia", "CHILD mia oak lee"))
  broker.expect_ok("gran", "AWAY 2027-03-04")
  broker.expect_ok("olga", drop_out)
  broker.expect_ok("gran", "BACK 2027-03-04")
  expect broker.events("ann", "CHANGED") == ["CHANGED no-driver=away:gran"]
  broker.expect_ok("olga", rejoin)
  broker.listen_from_start()
  expect broker.events("ann", "CHANGED") == ["CHANGED driver=gran"]
}
