import ./helpers { Broker, oak_broker }
import ./names { Name }

// Everyone has read their mail about the call.
fn Broker.ask(edit self, asker: Name) {
  expect @send(asker, "ASK oak 2027-03-04") == "OK"
  for person in ["ann", "bob", "gran", "olga"] {
    expect @events(person, "COVER") == ["COVER wanted by={asker}"]
  }
}

test "a further ASK does nothing, and nor does UNASK with no call open" {
  var broker = oak_broker()
  expect broker.send("gran", "UNASK oak 2027-03-04") == "OK"
  broker.organize(["TURN oak 2027-03-04 pat", "TURN oak 2027-03-04 gran,ann"])
  expect broker.news("bob").is_empty()

  broker.ask("gran")
  for line in ["ASK oak", "AWAY", "BACK"] {
    expect broker.send("gran", "{line} 2027-03-04") == "OK"
  }

  expect broker.events("bob", "COVER").is_empty()
  for expected in [["COVER withdrawn"], List<Text>()] {
    expect broker.send("gran", "UNASK oak 2027-03-04") == "OK"
    expect broker.events("bob", "COVER") == expected
  }
}

test "ASK and UNASK get SWAP's refusals" {
  var broker = oak_broker()
  broker.organize(["HOLIDAY 2027-03-18"])
  for (person, ride, rejection) in [
    ("ann", "oak 2027-03-04", "turn"),
    ("olga", "oak 2027-03-04", "turn"),
    ("gran", "oak 2027-03-18", "turn"),
    ("pat", "oak 2027-03-04", "pool"),
    ("gran", "elm 2027-03-04", "pool"),
    ("gran", "oak 2027-02-25", "over"),
    ("gran", "oak 2028-03-02", "far"),
  ] {
    for line in ["SWAP {ride} sam", "ASK {ride}", "UNASK {ride}"] {
      expect broker.send(person, line) == "ERR {rejection}"
    }
  }
}

test "whoever comes to see a ride is told of its call, and one who no longer can hears no more" {
  var broker = oak_broker()
  broker.ask("gran")
  (join, leave) = each(
    ("HOUSEHOLD kim bob,cat", "HOUSEHOLD kim bob"),
    ("TURN oak 2027-03-04 gran,ann,cat", "TURN oak 2027-03-04 gran,ann"),
    ("CHILD leo oak kim,ray 2027-03-04", "CHILD leo oak kim"),
  )
  broker.organize(["HOUSEHOLD ray cat"])
  for _ in 0..2 {
    broker.organize([join, leave])
    expect broker.events("cat", "COVER") == ["COVER wanted by=gran"]
      and broker.events("bob", "COVER").is_empty()
  }

  expect broker.send("gran", "UNASK oak 2027-03-04") == "OK"
  broker.listen_from_start()
  expect broker.events("cat", "COVER") == ["COVER wanted by=gran"]
    and broker.events("bob", "COVER") == ["COVER withdrawn"]
}

test "someone who was out of the pool when a call closed comes back to its old mail, and no call" {
  var broker = oak_broker()
  expect broker.send("gran", "ASK oak 2027-03-04") == "OK"
  broker.organize(["LEAVE leo"])
  expect broker.send("gran", "UNASK oak 2027-03-04") == "OK"
  broker.organize(["CHILD leo oak kim"])
  expect broker.news("bob") == ["oak 2027-03-04 COVER wanted by=gran"]
  expect broker.news("ann") == ["oak 2027-03-04 COVER withdrawn"]
  expect broker.send("bob", "UNCOVERED 2027-03-04") == "OK 0"
  expect broker.send("bob", "VOLUNTEER oak 2027-03-04") == "ERR unneeded"
}

test "a call lapses when its ride goes to someone else, and its asker is told even as a stranger" {
  var broker = oak_broker()
  broker.ask("gran")
  if each(true, false) {
    broker.organize(["TURN oak 2027-03-04 pat"])
    expect broker.send("gran", "CAR oak 2027-03-04") == "ERR pool"
  } else {
    expect broker.send("gran", "SWAP oak 2027-03-04 pat") == "OK 1"
    expect broker.send("pat", "ACCEPT 1") == "OK"
  }

  for person in ["ann", "bob", "gran", "olga", "pat"] {
    expect broker.events(person, "COVER") == ["COVER lapsed"]
  }
}

test "a driver's own call stands while they're gone and after, and the organizer may withdraw it" {
  var broker = oak_broker()
  broker.ask("gran")
  for missing in [["gran"], List<Name>(), ["gran"]] {
    broker.restart_without(missing)
    if not missing.is_empty() { expect broker.send("olga", "ASK oak 2027-03-04") == "OK" }
    expect broker.events("bob", "COVER").is_empty()
  }

  expect broker.send("olga", "UNASK oak 2027-03-04") == "OK"
  expect broker.events("gran", "COVER") == ["COVER withdrawn"]
}

test "the organizer's call lapses when the driver is back, or when there's another organizer" {
  var broker = oak_broker()
  broker.restart_without(["gran"])
  broker.ask("olga")
  if each(true, false) {
    broker.restart_without([])
  } else {
    broker.restart_without(["gran"], organizer: "sam")
    expect broker.events("sam", "COVER") == ["COVER lapsed"]
  }

  for person in ["bob", "olga"] { expect broker.events(person, "COVER") == ["COVER lapsed"] }
}

test "a new organizer is told of an open call, and the former one isn't told how it ends" {
  var broker = oak_broker()
  broker.ask("gran")
  broker.restart_without([], organizer: "sam")
  expect broker.events("sam", "COVER") == ["COVER wanted by=gran"]
  expect broker.send("gran", "UNASK oak 2027-03-04") == "OK"
  expect broker.events("olga", "COVER").is_empty()
}

test "a call ends silently when its ride is over" {
  var broker = oak_broker()
  broker.ask("gran")
  broker.first_open = helpers.date("2027-03-05")
  if each(true, false) { broker.sweep() }
  broker.organize(["HOUSEHOLD kim bob,cat", "TURN oak 2027-03-04 pat"])
  broker.listen_from_start()
  for person in ["bob", "cat", "gran"] { expect broker.news(person).is_empty() }
}

test "a driver who volunteers for their own ride changes nothing, even if they've asked for cover" {
  var broker = oak_broker()
  broker.ask("gran")
  expect broker.send("gran", "VOLUNTEER oak 2027-03-04") == "OK driver=gran"
  expect broker.news("bob").is_empty()
  broker.organize(["TURN oak 2027-03-04 pat"])
  expect broker.send("bob", "CAR oak 2027-03-04").contains(" driver=pat ")
}

test "a volunteer gets the notes that they've missed, once, and none until they take the ride" {
  var broker = oak_broker()
  expect broker.send("bob", "ABSENT leo 2027-03-04") == "OK driver=gran"
  expect broker.send("ann", "POST mia 2027-03-04 Cello") == "OK 2 driver=gran"
  expect broker.send("gran", "ASK oak 2027-03-04") == "OK"
  expect broker.news("bob")
    == ["oak 2027-03-04 NOTE 1 leo bob (won't be riding)", "oak 2027-03-04 COVER wanted by=gran"]

  for _ in 0..2 {
    expect broker.send("bob", "VOLUNTEER oak 2027-03-04") == "OK driver=bob"
  }

  expect broker.news("bob") == [
    "oak 2027-03-04 COVER taken by=bob",
    "oak 2027-03-04 CHANGED driver=bob",
    "oak 2027-03-04 NOTE 2 mia ann Cello",
  ]
}

test "an asker who could see the ride only as its driver is told who took it, and no more" {
  var broker = oak_broker()
  expect broker.send("gran", "SWAP oak 2027-03-04 pat") == "OK 1"
  expect broker.send("pat", "ACCEPT 1") == "OK"
  broker.ask("pat")
  expect broker.send("bob", "VOLUNTEER oak 2027-03-04") == "OK driver=bob"
  expect broker.send("bob", "ASK oak 2027-03-04") == "OK"
  expect broker.events("pat", "COVER") == ["COVER taken by=bob"]

  // Taking it used no swap number.
  expect broker.send("bob", "SWAP oak 2027-03-04 pat") == "OK 2"
}

test "the organizer takes a ride whose driver is gone, with COVER mail only if it had a call" {
  var broker = oak_broker()
  broker.restart_without(["gran"])
  was_asked = each(true, false)
  if was_asked { broker.ask("olga") }
  expect broker.send("olga", "VOLUNTEER oak 2027-03-04") == "OK driver=olga"
  expect broker.events("bob", "COVER")
    == if was_asked { ["COVER taken by=olga"] } else { List<Text>() }
  broker.restart_without([])
  expect broker.send("bob", "CAR oak 2027-03-04").contains(" driver=olga ")
}

// Gran is away, and Bob has offered to take her ride.
fn broker_with_volunteer() -> Broker {
  var broker = oak_broker()
  expect broker.send("gran", "AWAY 2027-03-04") == "OK"
  expect broker.send("bob", "VOLUNTEER oak 2027-03-04") == "OK swap=1"
  broker
}

test "either driver may decline a volunteer's offer, and volunteering again makes a new one" {
  var broker = broker_with_volunteer()
  expect broker.send(each("bob", "gran"), "DECLINE 1") == "OK"
  expect broker.news("bob").last()
    == "oak 2027-03-04 SWAP 1 declined from=gran to=bob date=2027-03-04"
  expect broker.send("gran", "ACCEPT 1") == "ERR closed"
  expect broker.send("bob", "VOLUNTEER oak 2027-03-04") == "OK swap=2"
}

test "a driver's offer and a volunteer's don't accept each other, and only the volunteer's lapses" {
  var broker = broker_with_volunteer()
  expect broker.send("gran", "SWAP oak 2027-03-04 bob") == "OK 2"
  expect broker.send("bob", "VOLUNTEER oak 2027-03-04") == "OK swap=1"
  if each(true, false) {
    expect broker.send("gran", "BACK 2027-03-04") == "OK"
  } else {
    broker.restart_without(["gran"])
  }

  expect broker.send("bob", "DECLINE 1") == "ERR closed"
  expect broker.send("bob", "ACCEPT 2") == "OK"
}

test "a volunteer can't be given the ride while they're away or have no token" {
  var broker = broker_with_volunteer()
  expect broker.send("bob", "AWAY 2027-03-04") == "OK"
  expect broker.send("gran", "ACCEPT 1") == "ERR away"
  expect broker.send("bob", "BACK 2027-03-04") == "OK"
  broker.restart_without(["bob"])
  expect broker.send("gran", "ACCEPT 1") == "ERR person"
  broker.restart_without([])
  expect broker.send("gran", "ACCEPT 1") == "OK"
}

test "a volunteer's offer to the organizer is for that organizer alone" {
  var broker = oak_broker()
  broker.restart_without(["gran"])
  expect broker.send("bob", "VOLUNTEER oak 2027-03-04") == "OK swap=1"
  broker.restart_without(["gran"], organizer: "sam")
  expect broker.send("olga", "ACCEPT 1") == "ERR turn"
  expect broker.send("sam", "ACCEPT 1") == "ERR swap"
  expect broker.send("bob", "VOLUNTEER oak 2027-03-04") == "OK swap=2"
  expect broker.send("sam", "ACCEPT 2") == "OK"
}

test "a volunteer's offers fill their own quota, which doesn't keep them from answering a call" {
  var broker = broker_with_volunteer()
  for number in 2..=500 {
    expect broker.send("gran", "DECLINE {number - 1}") == "OK"
    expect broker.send("bob", "VOLUNTEER oak 2027-03-04") == "OK swap={number}"
  }

  expect broker.send("bob", "VOLUNTEER oak 2027-03-04") == "OK swap=500"
  expect broker.send("gran", "DECLINE 500") == "OK"
  expect broker.send("bob", "VOLUNTEER oak 2027-03-04") == "ERR quota"
  expect broker.send("gran", "SWAP oak 2027-03-04 pat") == "OK 501"
  expect broker.send("gran", "ASK oak 2027-03-04") == "OK"
  expect broker.send("bob", "VOLUNTEER oak 2027-03-04") == "OK driver=bob"
}
