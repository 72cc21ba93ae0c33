// A second family that has the same name as one on the roster, or whose child has.
import ./helpers { broker_with_note, oak_broker }

test "a seated child or a household goes to another family only in two steps" {
  var broker = broker_with_note()
  broker.organize(["HOUSEHOLD fox cat", "TURN elm 2027-03-04 pat"])
  for (line, word) in [
    ("CHILD mia elm fox", "taken"),
    ("CHILD mia oak fox", "taken"),
    ("HOUSEHOLD lee cat", "taken"),
    ("CHILD mia ash fox", "pool"),
    ("CHILD mia elm nobody", "household"),
    ("HOUSEHOLD lee nobody", "person"),
  ] {
    expect (line, broker.send("olga", line)) == (line, "ERR {word}")
  }

  expect broker.news("cat").is_empty()
  expect broker.send("olga", "CAR oak 2027-03-04")
    == "OK oak 2027-03-04 driver=gran riders=leo,mia audience=ann,bob,gran"

  broker.organize([
    "CHILD mia oak lee,fox 2027-03-04",
    "CHILD mia oak fox",
    "HOUSEHOLD kim bob,sam",
    "HOUSEHOLD kim sam",
  ])
  expect broker.send("olga", "CAR oak 2027-03-04").ends_with(" audience=cat,gran,sam")
}

test "a household isn't free for another family while its parents have no token" {
  var broker = oak_broker()
  broker.restart_without(["ann"])
  expect broker.send("olga", "HOUSEHOLD lee cat") == "ERR taken"
  expect broker.send("olga", "HOUSEHOLD lee ann,cat") == "ERR person"
  broker.organize(["HOUSEHOLD fox cat", "CHILD mia oak lee,fox 2027-03-04", "CHILD mia oak fox"])
}

test "a name that's taken is refused for that, even in a pool with no seat left" {
  var broker = oak_broker()
  broker.organize(["HOUSEHOLD fox cat", "TURN elm 2027-03-04 pat"])
  for number in 1..=8 { broker.organize(["CHILD child-{number} elm fox"]) }
  expect broker.send("olga", "CHILD mia elm fox") == "ERR taken"
  expect broker.send("olga", "CHILD mia elm lee") == "ERR seats"
}
