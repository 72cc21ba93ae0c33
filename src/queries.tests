// What NOTES tells a member of the pool who isn't in the ride's audience.
import ./helpers { broker_with_note, oak_broker }
import ./names { Name }

const request = "NOTES oak 2027-03-04"
const cello = "OK 1\nNOTE 1 mia ann Cello"

test "the organizer, and another week's driver or household, can't read a ride's notes" {
  var broker = oak_broker()
  broker.organize(["TURN oak 2027-03-04 gran,pat", "HOUSEHOLD ray cat"])
  broker.organize(["CHILD leo oak kim,ray 2027-03-04"])
  person = each<Name>("olga", "pat", "cat")
  expect broker.send(person, request) == "OK 0"

  expect broker.send("ann", "POST mia 2027-03-04 Cello") == "OK 1 driver=gran"
  expect broker.send(person, "CAR oak 2027-03-04").starts_with("OK ")
  expect broker.send(person, request) == "ERR audience"

  // A note of their own doesn't let them in.
  expect broker.send(person, "POST mia 2027-03-04 Gate") == "OK 2 driver=gran"
  expect broker.send(person, request) == "ERR audience"
}

test "a driver who has handed a ride over, or is away, reads no note that came later" {
  var broker = broker_with_note()
  if each(true, false) {
    expect broker.send("gran", "SWAP oak 2027-03-04 pat") == "OK 1"
    expect broker.send("pat", "ACCEPT 1") == "OK"
  } else {
    expect broker.send("gran", "AWAY 2027-03-04") == "OK"
  }

  expect broker.send("gran", request) == cello
  expect broker.send("bob", "POST leo 2027-03-04 Gate").starts_with("OK 2 ")
  expect broker.send("gran", request) == "ERR audience"
}

test "an absent child's household reads later notes only if the child rides after all" {
  var broker = oak_broker()
  expect broker.send("bob", "ABSENT leo 2027-03-04") == "OK driver=gran"
  expect broker.send("bob", request) == "OK 1\nNOTE 1 leo bob (won't be riding)"
  expect broker.send("ann", "POST mia 2027-03-04 Cello") == "OK 2 driver=gran"
  expect broker.send("bob", request) == "ERR audience"

  expect broker.send("bob", "PRESENT leo 2027-03-04") == "OK driver=gran"
  expect broker.send("bob", request).lines()[2] == "NOTE 2 mia ann Cello"
}

test "a volunteer reads no note until the ride is theirs" {
  var broker = broker_with_note()
  expect broker.send("gran", "AWAY 2027-03-04") == "OK"
  expect broker.send("olga", "VOLUNTEER oak 2027-03-04") == "OK swap=1"
  expect broker.send("olga", request) == "ERR audience"
  expect broker.send("gran", "ACCEPT 1") == "OK"
  expect broker.send("olga", request) == cello
}

test "a ride that's called off shows people only what they wrote or were sent" {
  var broker = broker_with_note()
  broker.organize([each("HOLIDAY 2027-03-04", "TURN oak 2027-03-04 -")])
  expect broker.send("bob", request) == cello

  expect broker.send("ann", "POST mia 2027-03-04 Gate").starts_with("OK 2 no-driver=")
  expect broker.send("ann", request) == "OK 2\nNOTE 1 mia ann Cello\nNOTE 2 mia ann Gate"
  expect broker.send("bob", request) == "ERR audience"
}
