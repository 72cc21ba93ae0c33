import ./helpers { oak_broker }

test "a list is in order of date and then pool, whatever order the pools were made in" {
  var broker = oak_broker()
  for ride in ["oak2 2027-03-04", "oak-b 2027-03-04", "ash 2027-03-05", "yew 2027-03-03"] {
    broker.organize(["TURN {ride} gran"])
  }

  expect broker.send("gran", "RIDES 2027-03-01 2027-03-07").lines() == [
    "OK 5",
    "RIDE yew 2027-03-03 driver=gran riders=- asked=-",
    "RIDE oak 2027-03-04 driver=gran riders=leo,mia asked=-",
    "RIDE oak-b 2027-03-04 driver=gran riders=- asked=-",
    "RIDE oak2 2027-03-04 driver=gran riders=- asked=-",
    "RIDE ash 2027-03-05 driver=gran riders=- asked=-",
  ]
}

test "a driver who has only a swap lists that ride, and none of the pool's others" {
  var broker = oak_broker()
  expect broker.send("gran", "SWAP oak 2027-03-04 pat") == "OK 1"
  expect broker.send("pat", "ACCEPT 1") == "OK"
  for person in ["gran", "pat"] {
    expect broker.send(person, "AWAY 2027-03-01 2027-03-31") == "OK"
  }

  expect broker.send("pat", "{each("RIDES", "UNCOVERED")} 2027-03-01 2027-03-31")
    == "OK 1\nRIDE oak 2027-03-04 no-driver=away:pat riders=leo,mia asked=-"
}

test "a list's dates are checked as for AWAY, before its span is" {
  var broker = oak_broker()
  word = each("RIDES", "UNCOVERED")
  for (dates, reply) in [
    ("", "ERR args"),
    ("2027-03-01 2027-03-02 2027-03-03", "ERR args"),
    ("soon", "ERR date"),
    ("2027-02-28 2027-01-01", "ERR order"),
    ("2027-02-28 2027-06-01", "ERR over"),
    ("2027-03-01 2028-03-02", "ERR far"),
    ("2027-03-01 2027-04-01", "ERR span"),
    ("2027-03-01 2027-03-31", "OK 0"),
    ("2028-03-01", "OK 0"),
  ] {
    expect broker.send("sam", "{word} {dates}") == reply
  }
}
