// Rides that are over, before the sweep has removed them and after.
import ./helpers { oak_broker, thursday }
import ./names { Name }

test "nothing about a ride that's over is delivered, whether or not it has been removed yet" {
  var broker = oak_broker()
  expect broker.send("bob", "POST leo 2027-03-04 Coat") == "OK 1 driver=gran"
  expect broker.send("bob", "POST leo 2027-03-11 Gate") == "OK 1 driver=ann"
  expect broker.send("gran", "SWAP oak 2027-03-04 ann 2027-03-11") == "OK 1"

  broker.first_open = helpers.date("2027-03-05")
  if each(true, false) { broker.sweep() }
  expect broker.news("ann") == ["oak 2027-03-11 NOTE 1 leo bob Gate"]
  expect broker.news("gran").is_empty()
  expect broker.send("ann", "ACCEPT 1") == "ERR swap"
}

test "a listener gets past whole batches of mail about a ride that's over" {
  var broker = oak_broker()
  for sender in ["ann", "bob", "gran", "olga"] {
    for n in 0..50 {
      expect broker.send(sender, "POST leo 2027-03-04 {n}").starts_with("OK ")
    }
  }

  expect broker.send("bob", "POST leo 2027-03-18 Gate") == "OK 1 driver=gran"
  broker.first_open = helpers.date("2027-03-05")
  if each(true, false) { broker.sweep() }
  expect broker.mail("gran") == ["MAIL 201 oak 2027-03-18 NOTE 1 leo bob Gate"]
}

test "the second half of a trade outlasts the first" {
  var broker = oak_broker()
  expect broker.send("gran", "SWAP oak 2027-03-04 ann 2027-03-11") == "OK 1"
  expect broker.send("ann", "ACCEPT 1") == "OK"
  broker.first_open = helpers.date("2027-03-11")
  broker.sweep()
  expect broker.news("gran") == ["oak 2027-03-11 CHANGED driver=gran"]
  expect broker.send("bob", "POST leo 2027-03-11 Gate") == "OK 1 driver=gran"
}

test "a ride with much mail is removed in steps, and the roster can change between them" {
  var broker = oak_broker()
  parents: List<Name> = ["ann", "bob", "cat", "dan", "pat", "sam"]
  broker.organize(["HOUSEHOLD kim {parents.join(",")}"])
  for parent in parents {
    for n in 0..50 {
      expect broker.send(parent, "POST leo 2027-03-04 {n}").starts_with("OK ")
    }
  }

  broker.first_open = helpers.date("2027-03-05")
  broker.state.remove_some_before(broker.first_open)
  expect broker.state.has_any_before(broker.first_open)
  broker.organize(["TURN oak 2027-03-04 olga"])
  broker.sweep()
  expect broker.state.notes.count(thursday) == 0
  for parent in parents {
    expect broker.state.inboxes.mail_after(parent, 0, 1).is_empty()
  }
}

test "holidays and absences are removed once their day is over, and no sooner" {
  var broker = oak_broker()
  (person, line) = each<(Name, Str)>(("olga", "HOLIDAY"), ("pat", "AWAY"), ("bob", "ABSENT leo"))
  expect broker.send(person, "{line} 2027-03-04").starts_with("OK")
  for (today, is_kept) in [("2027-03-04", true), ("2027-03-05", false)] {
    broker.first_open = helpers.date(today)
    broker.sweep()
    expect broker.state.roster.has_any_before(helpers.date("2028-01-01")) == is_kept
  }
}
