// Children who move or leave, and what becomes of their notes and their names.
import ./helpers { Broker, broker_with_note, oak_broker }

type Week = first | second

table Week.date(self) -> Str {
  :first  => "2027-03-04"
  :second => "2027-03-11"
}

type Home = lee | fox | both

table Home.households(self) -> Str {
  :lee  => "lee"
  :fox  => "fox"
  :both => "fox,lee"
}

type Pool = oak | elm

// `reseat` is LEAVE and then CHILD. A start with other settings can make `today` go back.
type Step = absent(Week) | post(Week) | move(Pool) | reseat(Pool, Home) | today(Week) | sweep

test "a child is left out of a car only for an absence of their own" (steps: List<Step>) {
  var broker = oak_broker(), home = Home.lee, is_seated = true
  var own_absences = Set<Week>()
  broker.organize(["HOUSEHOLD fox pat", "TURN elm 2027-03-04 sam"])
  for step in steps.first_items(30) {
    match step {
      :absent(week) => if broker.send("olga", "ABSENT mia {week.date()}").starts_with("OK") {
        own_absences.add(week)
      }
      :post(week) => _ = broker.send("olga", "POST mia {week.date()} Cello")
      :move(pool) => {
        broker.organize(["CHILD mia {pool} {home.households()} 2027-03-04"])
        is_seated = true
      }
      :reseat(pool, new_home) => {
        if is_seated { broker.organize(["LEAVE mia"]) }
        is_same_family = home == new_home or home is :both or new_home is :both
        reply = broker.send("olga", "CHILD mia {pool} {new_home.households()} 2027-03-04")
        expect reply == "OK" or (reply == "ERR taken" and not is_same_family)
        is_seated = reply == "OK"
        if is_seated {
          home = new_home
          if not is_same_family { own_absences.clear() }
        }
      }
      :today(week) => broker.first_open = helpers.date(week.date())
      :sweep => broker.sweep()
    }

    for week in Week.all {
      reply = broker.send("olga", "RIDE mia {week.date()}")
      if reply.starts_with("OK") and not reply.contains("mia") { expect own_absences.has(week) }
    }
  }
}

test "a name is free at once if no ride has a note about it, and otherwise once they're all over" {
  var broker = oak_broker()
  expect broker.send("ann", "ABSENT mia 2027-03-04") == "OK driver=gran"
  broker.organize(["HOUSEHOLD fox pat", "LEAVE leo", "CHILD leo oak fox", "LEAVE mia"])
  is_swept = each(true, false)
  for (today, reply) in [("2027-03-04", "ERR taken"), ("2027-03-05", "OK")] {
    broker.first_open = helpers.date(today)
    if is_swept { broker.sweep() }
    expect broker.send("olga", "CHILD mia oak fox") == reply
  }
}

test "any note reserves a name until its ride is over, even one that was left in a former pool" {
  var broker = oak_broker()
  broker.organize(["TURN elm 2027-03-04 pat"])
  expect broker.send("bob", "POST mia 2027-03-11 Her coat is here") == "OK 1 driver=ann"
  broker.organize(["CHILD mia elm lee"])
  expect broker.send("ann", "POST mia 2027-03-04 Cello") == "OK 1 driver=pat"
  broker.organize(["LEAVE mia"])
  broker.first_open = helpers.date("2027-03-11")
  broker.sweep()
  expect broker.send("olga", "CHILD mia elm kim") == "ERR taken"
}

test "a child who comes back to one of their last households is the same child" {
  var broker = oak_broker()
  expect broker.send("ann", "ABSENT mia 2027-03-04") == "OK driver=gran"
  broker.organize(["HOUSEHOLD fox pat", "CHILD mia oak lee,kim 2027-03-04"])
  broker.organize(["CHILD mia oak kim,fox 2027-03-04", "LEAVE mia"])
  expect broker.send("olga", "CHILD mia oak lee") == "ERR taken"
  broker.organize(["CHILD mia oak lee,fox 2027-03-04"])
  expect broker.send("olga", "CAR oak 2027-03-04").contains(" riders=leo ")
}

test "a name's reservation is removed once its last noted ride is over" {
  var broker = broker_with_note()
  broker.organize(["LEAVE mia"])
  for (today, is_kept) in [("2027-03-04", true), ("2027-03-05", false)] {
    broker.first_open = helpers.date(today)
    broker.sweep()
    expect broker.state.roster.has_any_before(helpers.date("2028-01-01")) == is_kept
  }
}

test "the notes about a child who leaves the pool are reported back to their senders" {
  var broker = broker_with_note()
  broker.read_all_mail()
  broker.organize([
    "TURN elm 2027-03-04 pat",
    "CHILD mia oak lee",
    "CHILD zoe oak kim",
    "LEAVE zoe",
  ])
  expect broker.events("ann").is_empty()

  broker.organize([each("LEAVE mia", "CHILD mia elm lee")])
  expect broker.send("bob", "POST leo 2027-03-04 Gate") == "OK 2 driver=gran"
  expect broker.events("ann") == ["RETURNED 1 no-driver=left-pool"]
}

test "CHILD moves a child at once, whatever its date, and their notes stay behind" {
  var broker = broker_with_note()
  broker.organize(["TURN elm 2027-03-04 pat", "CHILD mia elm lee 2027-05-13"])
  expect broker.send("ann", "RIDE mia 2027-03-04")
    == "OK elm 2027-03-04 driver=pat riders=mia audience=ann,pat"
  expect broker.news("ann")
    == ["oak 2027-03-04 NOTE 1 mia ann Cello", "oak 2027-03-04 RETURNED 1 no-driver=left-pool"]
  expect broker.news("gran") == ["oak 2027-03-04 NOTE 1 mia ann Cello"]
  expect broker.news("pat").is_empty()
}
