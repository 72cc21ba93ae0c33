// Posting notes, and who gets them as a ride's driver and audience change.
import ./helpers { broker_with_note, oak_broker }

test "a note goes to the driver and the households in the car, and to nobody else" {
  var broker = oak_broker()
  expect broker.send("ann", "POST mia 2027-03-04 Her  cello is in room 4 🎻") == "OK 1 driver=gran"
  for person in ["ann", "bob", "gran"] {
    expect broker.news(person) == ["oak 2027-03-04 NOTE 1 mia ann Her  cello is in room 4 🎻"]
  }

  expect broker.send("bob", "POST leo 2027-03-11 Side gate") == "OK 1 driver=ann"
  expect broker.news("ann") == ["oak 2027-03-11 NOTE 1 leo bob Side gate"]
  for person in ["gran", "olga", "pat"] { expect broker.news(person).is_empty() }
}

test "a note about a ride with no driver is reported back to its sender" {
  var broker = oak_broker()
  broker.organize(["HOLIDAY 2027-03-11"])
  expect broker.send("gran", "AWAY 2027-03-04") == "OK"
  expect broker.send("bob", "POST leo 2027-03-04 a") == "OK 1 no-driver=away:gran"
  expect broker.send("bob", "POST leo 2027-03-05 b") == "OK 1 no-driver=no-turn"
  expect broker.send("bob", "POST leo 2027-03-11 c") == "OK 1 no-driver=holiday"
  expect broker.news("bob").last_items(4) == [
    "oak 2027-03-04 NOTE 1 leo bob a",
    "oak 2027-03-04 RETURNED 1 no-driver=away:gran",
    "oak 2027-03-05 RETURNED 1 no-driver=no-turn",
    "oak 2027-03-11 RETURNED 1 no-driver=holiday",
  ]
  expect not broker.news("gran").any(line => line.contains("NOTE"))
}

test "a repeat of a ride's latest note is taken for a retry, but not a repeat of an earlier one" {
  var broker = oak_broker()
  for (person, text, number) in [
    ("ann", "go", 1),
    ("ann", "go", 1),
    ("bob", "go", 2),
    ("ann", "go", 3),
  ] {
    expect broker.send(person, "POST mia 2027-03-04 {text}") == "OK {number} driver=gran"
  }

  expect broker.news("gran").size == 3
}

test "a note can't come from a stranger, be too long or pass for another line" {
  var broker = oak_broker()
  expect broker.send("pat", "POST mia 2027-03-04 hello") == "ERR child"
  expect broker.send("ann", "POST mia 2027-03-04  ") == "ERR args"
  expect broker.send("ann", "POST mia 2027-02-25 hello") == "ERR over"
  for text in ["a\rMAIL 9", "a\u{1b}[2J", "a\u{2028}b", "x".repeat(1_001)] {
    expect broker.send("ann", "POST mia 2027-03-04 {text}") == "ERR text"
  }

  expect broker.news("gran").is_empty()
  expect broker.send("ann", " POST  mia  2027-03-04  {"x".repeat(1_000)} ") == "OK 1 driver=gran"
}

test "a Hebrew or Arabic note is delivered with its invisible marks" {
  var broker = oak_broker()
  text = "שלום{each("\u{200e}", "\u{200f}", "\u{61c}")} ok"
  expect broker.send("ann", "POST mia 2027-03-04 {text}") == "OK 1 driver=gran"
  expect broker.news("gran") == ["oak 2027-03-04 NOTE 1 mia ann {text}"]
  for refused in ["\u{202e}", "\t", "\r"] {
    expect broker.send("ann", "POST mia 2027-03-04 {text}{refused}ok") == "ERR text"
  }
}

test "a sender may have 50 notes on a ride and 500 in all, whatever others have sent" {
  var broker = oak_broker()
  for day in 10..20 {
    for n in 1..=50 {
      expect broker.send("ann", "POST mia 2027-03-{day} {n}").starts_with("OK {n} ")
    }

    expect broker.send("ann", "POST mia 2027-03-{day} more") == "ERR quota"
  }

  expect broker.send("ann", "POST mia 2027-03-20 more") == "ERR quota"
  expect broker.send("bob", "POST leo 2027-03-11 more") == "OK 51 driver=ann"
}

test "when the turns change, the new driver gets the notes and the former one is released" {
  var broker = broker_with_note()
  broker.read_all_mail()
  broker.organize(["TURN oak 2027-03-04 pat"])
  expect broker.events("pat") == ["CHANGED driver=pat", "NOTE 1 mia ann Cello"]
  expect broker.events("gran") == ["CHANGED driver=pat", "RELEASED"]
  expect broker.events("bob") == ["CHANGED driver=pat"]
}

test "a parent who joins a household gets the standing notes, and one who leaves gets no more" {
  var broker = broker_with_note()
  broker.read_all_mail()
  broker.organize(["HOUSEHOLD kim bob,cat", "HOUSEHOLD kim cat"])
  expect broker.send("cat", "POST leo 2027-03-04 Gate") == "OK 2 driver=gran"
  expect broker.events("cat") == ["NOTE 1 mia ann Cello", "NOTE 2 leo cat Gate"]
  expect broker.events("bob").is_empty()
}

test "a note is reported back when its ride loses its driver, and isn't copied again later" {
  var broker = broker_with_note()
  broker.read_all_mail()
  expect broker.send("gran", "AWAY 2027-03-04") == "OK"
  expect broker.events("ann") == ["CHANGED no-driver=away:gran", "RETURNED 1 no-driver=away:gran"]
  expect broker.events("gran") == ["CHANGED no-driver=away:gran", "RELEASED"]

  expect broker.send("bob", "POST leo 2027-03-04 Gate") == "OK 2 no-driver=away:gran"
  expect broker.send("gran", "BACK 2027-03-04") == "OK"
  expect broker.events("gran") == ["CHANGED driver=gran", "NOTE 2 leo bob Gate"]
}

test "a holiday, or the end of the turns, takes a ride's driver too" {
  var broker = broker_with_note()
  broker.read_all_mail()
  (line, reason) = each(("HOLIDAY 2027-03-04", "holiday"), ("TURN oak 2027-03-04 -", "no-turn"))
  broker.organize([line])
  expect broker.events("ann") == ["CHANGED no-driver={reason}", "RETURNED 1 no-driver={reason}"]
}
