// ABSENT and PRESENT, the notes that they leave, and that those stay true.
import sim
import ./helpers { Broker, broker_with_note, oak_broker }
import ./names { Name }

const absent = "(won't be riding)"
const present = "(is riding after all)"

// Elm rides on Thursdays too, and Pat drives it.
fn two_pools() -> Broker {
  var broker = oak_broker()
  broker.organize(["TURN elm 2027-03-04 pat"])
  broker
}

test "only a child's households and the organizer can say that the child is absent" {
  var broker = oak_broker()
  expect broker.send(each("ann", "gran"), "ABSENT leo 2027-03-04") == "ERR parent"
  expect broker.send("pat", "ABSENT leo 2027-03-04") == "ERR child"
  expect broker.send("olga", "ABSENT leo 2027-03-04") == "OK driver=gran"
}

test "an absent child's household drops out, and catches up if the child rides after all" {
  var broker = broker_with_note()
  broker.read_all_mail()
  for _ in 0..2 {
    expect broker.send("bob", "ABSENT leo 2027-03-04") == "OK driver=gran"
  }

  expect broker.send("bob", "RIDE leo 2027-03-04").ends_with(" riders=mia audience=ann,gran")
  expect broker.send("ann", "POST mia 2027-03-04 Gate") == "OK 3 driver=gran"
  expect broker.events("gran") == ["NOTE 2 leo bob (won't be riding)", "NOTE 3 mia ann Gate"]
  expect broker.events("bob") == ["NOTE 2 leo bob (won't be riding)"]

  expect broker.send("bob", "PRESENT leo 2027-03-04") == "OK driver=gran"
  expect broker.events("bob") == ["NOTE 3 mia ann Gate", "NOTE 4 leo bob (is riding after all)"]
}

test "an ABSENT that was returned when its child moved can be sent again to the new driver" {
  var broker = oak_broker()
  expect broker.send("ann", "ABSENT mia 2027-03-04") == "OK driver=gran"
  broker.organize(["TURN elm 2027-03-04 pat", "CHILD mia elm lee"])
  expect broker.events("ann").last() == "RETURNED 1 no-driver=left-pool"

  for _ in 0..2 {
    expect broker.send("ann", "ABSENT mia 2027-03-04") == "OK driver=pat"
  }

  expect broker.news("pat") == ["elm 2027-03-04 NOTE 1 mia ann (won't be riding)"]
}

type Errand = absent | present | move | sibling_absent | post

test "after ABSENT or PRESENT, the last that the driver has heard of the child is what was said" (
  errands: List<Errand>,
) {
  var broker = oak_broker(), pool = "oak", driver: Name = "gran"
  var heard_absent = Set<Name>()  // The drivers who think that Mia won't be riding.
  broker.organize(["TURN elm 2027-03-04 pat"])
  for errand in errands.first_items(30) {
    if errand is :move {
      (pool, driver) = if pool == "oak" { ("elm", "pat") } else { ("oak", "gran") }
    }

    (person, line) = match errand {
      :absent => ("ann", "ABSENT mia 2027-03-04")
      :present => ("ann", "PRESENT mia 2027-03-04")
      :move => ("olga", "CHILD mia {pool} lee")
      :sibling_absent => ("bob", "ABSENT leo 2027-03-04")
      :post => ("ann", "POST mia 2027-03-04 Cello")
    }

    expect broker.send(person, line).starts_with("OK")

    for news in broker.news(driver) {
      if not news.contains(" mia ") { continue }
      if news.ends_with(" (won't be riding)") { heard_absent.add(driver) }
      if news.ends_with(" (is riding after all)") { heard_absent.swap_remove(driver) }
    }

    if errand is :absent | :present { expect heard_absent.has(driver) == (errand is :absent) }
  }
}

test "a child who comes back to a pool has their untrue notes put right by the organizer, once" {
  var broker = two_pools()
  for date in ["2027-03-04", "2027-03-11"] { broker.expect_ok("ann", "ABSENT mia {date}") }
  broker.organize(["CHILD mia elm lee"])
  broker.expect_ok("ann", "PRESENT mia 2027-03-04")
  for _ in 0..2 {
    broker.organize(["CHILD mia oak lee"])
    expect broker.send("gran", "NOTES oak 2027-03-04")
      == "OK 2\nNOTE 1 mia ann {absent}\nNOTE 2 mia olga {present}"
    expect broker.send("bob", "NOTES oak 2027-03-11") == "OK 1\nNOTE 1 mia ann {absent}"
  }

  for person in ["gran", "ann", "bob"] {
    expect broker.news(person).count(line => line == "oak 2027-03-04 NOTE 2 mia olga {present}")
      == 1
  }

  broker.expect_ok("ann", "ABSENT mia 2027-03-04")
  broker.organize(["CHILD mia elm lee"])
  expect broker.send("pat", "NOTES elm 2027-03-04")
    == "OK 2\nNOTE 1 mia ann {present}\nNOTE 2 mia olga {absent}"
  expect broker.send("pat", "NOTES elm 2027-03-11") == "OK 0"
}

// Mia is in Elm, and is riding on 2027-03-04, though Oak's note for that day says that she won't
// be.
fn with_outdated_note() -> Broker {
  var broker = two_pools()
  broker.expect_ok("ann", "ABSENT mia 2027-03-04")
  broker.organize(["CHILD mia elm lee"])
  broker.expect_ok("ann", "PRESENT mia 2027-03-04")
  broker
}

test "the organizer's correction is returned to her if its ride has no driver" {
  var broker = with_outdated_note()
  broker.expect_ok("gran", "AWAY 2027-03-04")
  broker.organize(["CHILD mia oak lee"])
  expect broker.news("olga") == ["oak 2027-03-04 RETURNED 2 no-driver=away:gran"]
  expect broker.news("bob").last() == "oak 2027-03-04 NOTE 2 mia olga {present}"
}

test "a ride is corrected until it's over" {
  var broker = with_outdated_note()
  (today, count) = each(("2027-03-04", 2), ("2027-03-05", 1))
  broker.first_open = helpers.date(today)
  broker.organize(["CHILD mia oak lee"])
  broker.first_open = helpers.date("2027-03-04")
  expect broker.send("gran", "NOTES oak 2027-03-04").starts_with("OK {count}\n")
}

test "a correction counts toward the organizer's quotas, and is never refused for them" {
  var broker = with_outdated_note()

  // She fills her quota for this ride or for all rides, or leaves room for one more note.
  (first_day, limit) = each((4, 50), (10, 500))
  for n in 0..limit - each(0, 1) {
    broker.expect_ok("olga", "POST leo 2027-03-{(first_day + n / 50).zero_pad(2)} {n}")
  }

  broker.organize(["CHILD mia oak lee"])
  expect broker.send("gran", "NOTES oak 2027-03-04").ends_with(" mia olga {present}")
  expect broker.send("olga", "POST leo 2027-03-04 more") == "ERR quota"
}

test "nobody can post the words of an absence note, though a longer note may have them" {
  var broker = oak_broker()
  person: Name = each("bob", "ann", "olga", "pat")
  text = "{each(absent, present)}{each("", "  ")}"
  expect broker.send(person, "POST mia 2027-03-04 {text}") == "ERR reserved"
  for name in helpers.people { expect broker.news(name).is_empty() }
  expect broker.send("ann", "POST mia 2027-03-04 Her cello {text}") == "OK 1 driver=gran"
}

test "a POST about an absent child says so, since their household may not get it" {
  var broker = oak_broker()
  broker.expect_ok("ann", "ABSENT mia 2027-03-04")
  for _ in 0..2 {
    expect broker.send("gran", "POST mia 2027-03-04 Mia left her inhaler in my car")
      == "OK 2 driver=gran absent"
  }

  for (person, count) in [("gran", 1), ("bob", 1), ("ann", 0)] {
    expect broker.news(person).count(line => line.contains(" NOTE 2 ")) == count
  }

  expect broker.send("gran", "POST leo 2027-03-04 Booster") == "OK 3 driver=gran"
  expect broker.send("gran", "POST mia 2027-03-11 Coat") == "OK 1 driver=ann"
  expect broker.send("ann", "PRESENT mia 2027-03-04") == "OK driver=gran"
  broker.listen_from_start()
  expect broker.news("ann").filter_map(line => line.strip_prefix("oak 2027-03-04 NOTE ")) == [
    "1 mia ann {absent}",
    "2 mia gran Mia left her inhaler in my car",
    "3 leo gran Booster",
    "4 mia ann {present}",
  ]
  expect broker.send("gran", "POST mia 2027-03-04 Cello") == "OK 5 driver=gran"
}

test "a POST says that its child is absent even if the ride has no driver" {
  var broker = oak_broker()
  broker.expect_ok("ann", "ABSENT mia 2027-03-04")
  (person, word, reason) =
    each<(Name, Str, Str)>(("gran", "AWAY", "away:gran"), ("olga", "HOLIDAY", "holiday"))
  broker.expect_ok(person, "{word} 2027-03-04")
  expect broker.send("bob", "POST mia 2027-03-04 Coat") == "OK 2 no-driver={reason} absent"
}

test "an absent child's household still gets the notes if it has another child in the car" {
  var broker = oak_broker()
  broker.organize(["CHILD ivy oak lee"])
  broker.expect_ok("ann", "ABSENT mia 2027-03-04")
  expect broker.send("gran", "POST mia 2027-03-04 Coat") == "OK 2 driver=gran absent"
  expect broker.news("ann")
    == ["oak 2027-03-04 NOTE 1 mia ann {absent}", "oak 2027-03-04 NOTE 2 mia gran Coat"]
  expect broker.send("ann", "CAR oak 2027-03-04")
    == "OK oak 2027-03-04 driver=gran riders=ivy,leo audience=ann,bob,gran"
}

test "a full quota refuses a parent's PRESENT, and the organizer can send it for them" {
  var broker = oak_broker()
  broker.expect_ok("ann", "ABSENT mia 2027-03-04")
  for n in 2..=50 { broker.expect_ok("ann", "POST leo 2027-03-04 {n}") }
  expect broker.send("ann", "PRESENT mia 2027-03-04") == "ERR quota"
  expect broker.send("ann", "CAR oak 2027-03-04")
    == "OK oak 2027-03-04 driver=gran riders=leo audience=bob,gran"

  expect broker.send("olga", "PRESENT mia 2027-03-04") == "OK driver=gran"
  expect broker.news("gran").last() == "oak 2027-03-04 NOTE 51 mia olga {present}"
  expect broker.news("ann").map(line => line.words().list()[2..4].join(" "))
    == List.filled_by(51, i => "NOTE {i + 1}")
}

// This goes only by what the ride's driver is told.
fn Broker.expect_true_notes(edit self, child: Str, date: Str) {
  car = @send("olga", "RIDE {child} {date}")
  ["OK", pool, _, duty, riders, _] = car.words().list()[..] else return
  driver = Name.of(duty.strip_prefix("driver=") else return) else panic("not a name")
  listed = @send(driver, "NOTES {pool} {date}")
  for line in reverse listed.lines()[1..] {
    words = line.words().list()
    text = words[4..].join(" ")
    if words[2] == child and (text == absent or text == present) {
      expect (car, line, text == present) == (car, line, riders.contains(child))
      return
    }
  }
}

table Child | household: Str | parent: Name {
  mia       | "lee"          | "ann"
  leo       | "kim"          | "bob"
}

const dates: [Str] = ["2027-03-04", "2027-03-11"]

fn padding() -> Str { sim.one_of(["", "", " ", "\t", "\r"]) }

// Returns a sender and a request about one of the children and dates.
fn draw_request() -> (Name, Text) {
  (child, date) = (sim.one_of(Child.all), sim.one_of(dates))
  match Sim.below(12) {
    0..=4 => (child.parent, "{sim.one_of(["ABSENT", "PRESENT"])} {child} {date}")
    5..=7 => ("olga", "CHILD {child} {sim.one_of(["oak", "elm"])} {child.household}")
    8 => ("olga", "LEAVE {child}")
    9 => ("olga", "{sim.one_of(["HOLIDAY", "SCHOOLDAY", "SCHOOLDAY"])} {date}")
    else => {
      text = "{padding()}{sim.one_of(["Cello", absent, present])}{padding()}"
      (sim.one_of<Name>(["ann", "bob", "olga"]), "POST {child} {date} {text}")
    }
  }
}

test "whatever is sent, a driver's latest note on whether a child rides is true" {
  simulate(() => {
    var broker = two_pools()
    for step in 1..=50 {
      (person, line) = draw_request()
      _ = broker.send(person, line)
      if step == 40 {
        broker.first_open = helpers.date("2027-03-05")
        broker.sweep()
      }

      for child in Child.all {
        for date in dates { broker.expect_true_notes(child.name, date) }
      }
    }
  })
}

test "whatever was sent before, a plain OK to a POST means that the child's household has the note" {
  simulate(() => {
    var broker = two_pools()
    for step in 1..=30 {
      (person, line) = draw_request()
      _ = broker.send(person, line)

      (child, date) = (sim.one_of(Child.all), sim.one_of(dates))
      reply = broker.send("olga", "POST {child} {date} Inhaler {step}")
      if not reply.contains(" driver=") { continue }

      car = broker.send("olga", "RIDE {child} {date}")
      expect (car, reply, reply.ends_with(" absent")) == (car, reply, not car.contains(child.name))
      mail = broker.news(child.parent)
      expect reply.ends_with(" absent") or mail.any(news => news.ends_with(" Inhaler {step}"))
    }
  })
}
