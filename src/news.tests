// What a ride's audience last heard about who is driving.
import ./helpers { oak_broker }

test "a household that rejoins a ride hears who drives now, if it last heard of someone else" {
  var broker = oak_broker()
  broker.expect_ok("olga", "HOUSEHOLD lee ann,cat")
  broker.expect_ok("gran", "SWAP oak 2027-03-04 pat")
  broker.expect_ok("pat", "ACCEPT 1")
  broker.expect_ok("ann", "ABSENT mia 2027-03-04")
  broker.expect_ok("pat", "SWAP oak 2027-03-04 sam")
  broker.expect_ok("sam", "ACCEPT 2")
  broker.expect_ok("ann", "PRESENT mia 2027-03-04")
  for parent in ["cat", "ann"] {
    expect broker.events(parent, "CHANGED") == ["CHANGED driver=sam"]
  }

  broker.read_all_mail()
  broker.expect_ok("ann", "ABSENT mia 2027-03-04")
  broker.expect_ok("ann", "PRESENT mia 2027-03-04")
  broker.expect_ok("olga", "HOUSEHOLD kim bob,olga")
  expect broker.news("olga") == [
    "oak 2027-03-04 NOTE 1 mia ann (won't be riding)",
    "oak 2027-03-04 NOTE 2 mia ann (is riding after all)",
    "oak 2027-03-04 NOTE 3 mia ann (won't be riding)",
    "oak 2027-03-04 NOTE 4 mia ann (is riding after all)",
  ]
  for person in helpers.people { expect broker.events(person, "CHANGED").is_empty() }
}

test "a household that rejoins a ride hears that its driver is back" {
  var broker = oak_broker()
  (drop_out, rejoin) =
    each(("ABSENT mia 2027-03-04", "PRESENT mia 2027-03-04"), ("LEAVE mia", "CHILD mia oak lee"))
  broker.expect_ok("gran", "AWAY 2027-03-04")
  broker.expect_ok("olga", drop_out)
  broker.expect_ok("gran", "BACK 2027-03-04")
  expect broker.events("ann", "CHANGED") == ["CHANGED no-driver=away:gran"]
  broker.expect_ok("olga", rejoin)
  broker.listen_from_start()
  expect broker.events("ann", "CHANGED") == ["CHANGED driver=gran"]
}
