// Children who leave, and what becomes of their names.
import ./helpers { Broker, oak_broker }

type Week = first | second

table Week.date(self) -> Str {
  :first  => "2027-03-04"
  :second => "2027-03-11"
}

type Home = lee | fox | both

table Home.households(self) -> Str {
  :lee  => "lee"
  :fox  => "fox"
  :both => "fox,lee"
}

type Pool = oak | elm

// `reseat` is LEAVE and then CHILD. A start with other settings can make `today` go back.
type Step = absent(Week) | post(Week) | move(Pool) | reseat(Pool, Home) | today(Week) | sweep

test "a child is left out of a car only for an absence of their own" (steps: List<Step>) {
  var broker = oak_broker(), home = Home.lee, is_seated = true
  var own_absences = Set<Week>()
  broker.organize(["HOUSEHOLD fox pat", "TURN elm 2027-03-04 sam"])
  for step in steps.first_items(30) {
    match step {
      :absent(week) => if broker.send("olga", "ABSENT mia {week.date()}").starts_with("OK") {
        own_absences.add(week)
      }
      :post(week) => _ = broker.send("olga", "POST mia {week.date()} Cello")
      :move(pool) => {
        broker.organize(["CHILD mia {pool} {home.households()} 2027-03-04"])
        is_seated = true
      }
      :reseat(pool, new_home) => {
        if is_seated { broker.organize(["LEAVE mia"]) }
        is_same_family = home == new_home or home is :both or new_home is :both
        reply = broker.send("olga", "CHILD mia {pool} {new_home.households()} 2027-03-04")
        expect reply == "OK" or (reply == "ERR taken" and not is_same_family)
        is_seated = reply == "OK"
        if is_seated {
          home = new_home
          if not is_same_family { own_absences.clear() }
        }
      }
      :today(week) => broker.first_open = helpers.date(week.date())
      :sweep => broker.sweep()
    }

    for week in Week.all {
      reply = broker.send("olga", "RIDE mia {week.date()}")
      if reply.starts_with("OK") and not reply.contains("mia") { expect own_absences.has(week) }
    }
  }
}
