import ./helpers { Broker, broker_with_note, oak_broker }

// Gran has offered her ride, which has a note on it, to Pat. Everyone has read their mail.
fn broker_with_offer() -> Broker {
  var broker = broker_with_note()
  expect broker.send("gran", "SWAP oak 2027-03-04 pat") == "OK 1"
  broker.read_all_mail()
  broker
}

test "an offer changes nothing until the other driver accepts it" {
  var broker = oak_broker()
  for _ in 0..2 {
    expect broker.send("gran", "SWAP oak 2027-03-04 pat") == "OK 1"
  }

  expect broker.send("gran", "ACCEPT 1") == "ERR theirs"
  for person in ["ann", "olga"] {
    for word in ["ACCEPT", "DECLINE"] { expect broker.send(person, "{word} 1") == "ERR swap" }
  }

  expect broker.send("ann", "POST mia 2027-03-04 Cello") == "OK 1 driver=gran"
  expect broker.news("pat") == ["oak 2027-03-04 SWAP 1 offered from=gran to=pat date=2027-03-04"]
  expect broker.send("pat", "RIDE mia 2027-03-04") == "ERR child"
}

test "once it's accepted, the new driver gets the standing notes and the former one is released" {
  var broker = broker_with_offer()
  for _ in 0..2 { expect broker.send("pat", "ACCEPT 1") == "OK" }
  expect broker.send("pat", "POST leo 2027-03-04 Blue van") == "OK 2 driver=pat"
  expect broker.news("pat") == [
    "oak 2027-03-04 SWAP 1 agreed from=gran to=pat date=2027-03-04",
    "oak 2027-03-04 CHANGED driver=pat",
    "oak 2027-03-04 NOTE 1 mia ann Cello",
    "oak 2027-03-04 NOTE 2 leo pat Blue van",
  ]
  expect broker.events("gran")
    == ["SWAP 1 agreed from=gran to=pat date=2027-03-04", "CHANGED driver=pat", "RELEASED"]
  expect broker.send("gran", "DECLINE 1") == "ERR closed"
  expect broker.send("bob", "RIDE leo 2027-03-18").contains(" driver=gran ")
}

test "a driver who gets a ride back is sent only the notes that they missed" {
  var broker = broker_with_offer()
  expect broker.send("pat", "ACCEPT 1") == "OK"
  expect broker.send("bob", "POST leo 2027-03-04 Gate") == "OK 2 driver=pat"
  expect broker.send("pat", "SWAP oak 2027-03-04 gran") == "OK 2"
  expect broker.send("gran", "ACCEPT 2") == "OK"
  expect broker.events("gran", "NOTE") == ["NOTE 2 leo bob Gate"]

  // A late repeat of the first acceptance doesn't take the ride again.
  expect broker.send("pat", "ACCEPT 1") == "OK"
  expect broker.send("bob", "RIDE leo 2027-03-04").contains(" driver=gran ")
}

test "in a trade both rides change hands, and a parent who had the notes doesn't get them again" {
  var broker = oak_broker()
  expect broker.send("bob", "POST leo 2027-03-11 Gate") == "OK 1 driver=ann"
  expect broker.send("bob", "POST leo 2027-03-04 Coat") == "OK 1 driver=gran"
  expect broker.send("ann", "SWAP oak 2027-03-11 gran 2027-03-04") == "OK 1"
  expect broker.news("gran").last()
    == "oak 2027-03-04 SWAP 1 offered from=ann to=gran date=2027-03-11 return=2027-03-04"
  _ = broker.news("ann")

  expect broker.send("gran", "ACCEPT 1") == "OK"
  expect broker.news("ann") == [
    "oak 2027-03-04 SWAP 1 agreed from=ann to=gran date=2027-03-11 return=2027-03-04",
    "oak 2027-03-11 CHANGED driver=gran",
    "oak 2027-03-11 RELEASED",
    "oak 2027-03-04 CHANGED driver=ann",
  ]
  expect broker.news("gran").has("oak 2027-03-11 NOTE 1 leo bob Gate")

  // Ann's child is still in the car.
  expect broker.send("bob", "POST leo 2027-03-11 Boots") == "OK 2 driver=gran"
  expect broker.news("ann") == ["oak 2027-03-11 NOTE 2 leo bob Boots"]
}

test "a driver who is away can find cover, but nobody can take a ride while they're away" {
  var broker = broker_with_offer()
  for person in ["gran", "pat"] { expect broker.send(person, "AWAY 2027-03-04") == "OK" }
  expect broker.send("pat", "ACCEPT 1") == "ERR away"
  expect broker.send("pat", "BACK 2027-03-04") == "OK"
  expect broker.send("pat", "ACCEPT 1") == "OK"
  expect broker.news("pat").last() == "oak 2027-03-04 NOTE 1 mia ann Cello"
}

test "an offer that either driver has declined can't be accepted" {
  var broker = broker_with_offer()
  person: Name = each("gran", "pat")
  for _ in 0..2 { expect broker.send(person, "DECLINE 1") == "OK" }
  expect broker.send("pat", "ACCEPT 1") == "ERR closed"
  expect broker.news("gran") == ["oak 2027-03-04 SWAP 1 declined from=gran to=pat date=2027-03-04"]
}

test "an offer lapses for good when its ride goes to someone else" {
  var broker = broker_with_offer()
  expect broker.send("gran", "SWAP oak 2027-03-04 sam") == "OK 2"
  expect broker.send("sam", "ACCEPT 2") == "OK"
  expect broker.send("sam", "SWAP oak 2027-03-04 gran") == "OK 3"
  expect broker.send("gran", "ACCEPT 3") == "OK"
  expect broker.send("pat", "ACCEPT 1") == "ERR closed"
  expect broker.news("pat") == ["oak 2027-03-04 SWAP 1 lapsed from=gran to=pat date=2027-03-04"]
}

test "a trade lapses if the ride that it asks for in return is called off" {
  var broker = oak_broker()
  expect broker.send("gran", "SWAP oak 2027-03-04 ann 2027-03-11") == "OK 1"
  broker.organize(["HOLIDAY 2027-03-11", "SCHOOLDAY 2027-03-11"])
  expect broker.send("ann", "ACCEPT 1") == "ERR closed"
}

test "an agreed swap outlasts a change of turns, but doesn't make a ride where there's none" {
  var broker = broker_with_offer()
  expect broker.send("pat", "ACCEPT 1") == "OK"
  for (line, duty) in [
    ("TURN oak 2027-03-04 sam", "driver=pat"),
    ("HOLIDAY 2027-03-04", "no-driver=holiday"),
    ("SCHOOLDAY 2027-03-04", "driver=pat"),
    ("TURN oak 2027-03-04 -", "no-driver=no-turn"),
  ] {
    broker.organize([line])
    expect broker.send("pat", "CAR oak 2027-03-04").contains(" {duty} ")
  }
}

test "a swap outlasts its taker's leaving the pool, and the organizer can't give the ride away" {
  var broker = oak_broker()
  expect broker.send("gran", "SWAP oak 2027-03-04 bob") == "OK 1"
  expect broker.send("bob", "ACCEPT 1") == "OK"
  broker.organize(["LEAVE leo", "TURN oak 2027-03-04 ann"])
  expect broker.send("ann", "POST mia 2027-03-04 Cello") == "OK 1 driver=bob"
  expect broker.send("bob", "NOTES oak 2027-03-04") == "OK 1\nNOTE 1 mia ann Cello"
  expect broker.send("bob", "CAR oak 2027-03-11") == "ERR pool"
  expect broker.send("olga", "SWAP oak 2027-03-04 pat") == "ERR turn"
  expect broker.send("olga", "ASK oak 2027-03-04") == "ERR turn"
  expect broker.send("olga", "VOLUNTEER oak 2027-03-04") == "ERR unneeded"
}

test "only a ride's own driver can offer it, for a ride of the other driver's" {
  var broker = oak_broker()
  for (person, rest, rejection) in [
    ("ann", "2027-03-04 pat", "turn"),
    ("olga", "2027-03-04 pat", "turn"),
    ("pat", "2027-03-04 ann", "pool"),
    ("gran", "2027-03-04 gran", "same"),
    ("gran", "2027-03-04 zed", "person"),
    ("gran", "2027-03-04 ann 2027-03-04", "turn"),
    ("gran", "2027-03-04 pat 2027-03-11", "turn"),
    ("gran", "2027-03-04 ann 2027-02-25", "over"),
  ] {
    expect broker.send(person, "SWAP oak {rest}") == "ERR {rejection}"
  }
}

test "a person may make 500 offers on rides that aren't over" {
  var broker = oak_broker()
  for number in 1..=500 {
    expect broker.send("gran", "SWAP oak 2027-03-04 pat") == "OK {number}"
    expect broker.send("pat", "DECLINE {number}") == "OK"
  }

  expect broker.send("gran", "SWAP oak 2027-03-18 pat") == "ERR quota"
  expect broker.send("ann", "SWAP oak 2027-03-11 pat") == "OK 501"
}

test "a ride whose driver is gone can't be traded, or offered by anyone but the organizer" {
  var broker = oak_broker()
  broker.organize(["TURN oak 2027-03-25 olga"])
  broker.restart_without(["gran"])
  for (person, rest, rejection) in [
    ("ann", "2027-03-04 pat", "turn"),
    ("ann", "2027-03-11 olga 2027-03-04", "turn"),
    ("olga", "2027-03-04 ann 2027-03-11", "turn"),
    ("olga", "2027-03-25 ann 2027-03-04", "turn"),
    ("olga", "2027-03-04 gran", "person"),
    ("olga", "2027-03-04 olga", "same"),
  ] {
    expect broker.send(person, "SWAP oak {rest}") == "ERR {rejection}"
  }
}

test "a driver's own offer stands while they're gone and after, though the organizer's lapses" {
  var broker = broker_with_offer()
  if each(true, false) { expect broker.send("gran", "AWAY 2027-03-04") == "OK" }
  broker.restart_without(["gran"])
  expect broker.send("olga", "SWAP oak 2027-03-04 sam") == "OK 2"
  if each(true, false) {
    broker.restart_without([])
    expect broker.send("sam", "ACCEPT 2") == "ERR closed"
  }

  expect broker.send("pat", "ACCEPT 1") == "OK"
  expect broker.send("sam", "ACCEPT 2") == "ERR closed"
}

test "an organizer's offer of someone else's ride can't be accepted once there's another organizer" {
  var broker = oak_broker()
  broker.restart_without(["gran"])
  expect broker.send("olga", "SWAP oak 2027-03-04 pat") == "OK 1"
  broker.restart_without(["gran"], organizer: "ann")
  expect broker.send("pat", "ACCEPT 1") == "ERR turn"
}
