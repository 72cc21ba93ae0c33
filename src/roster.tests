import ./helpers { Broker, oak_broker }

fn Broker.duty(edit self, date: Str) -> Text {
  @send("olga", "CAR oak {date}").words().get(3) else panic("no duty")
}

test "a ride has this week's driver, and the households of the children in the car" {
  var broker = oak_broker()
  expect broker.send("bob", "RIDE mia 2027-03-04")
    == "OK oak 2027-03-04 driver=gran riders=leo,mia audience=ann,bob,gran"
  expect broker.send("gran", "CAR oak 2027-03-11")
    == "OK oak 2027-03-11 driver=ann riders=leo,mia audience=ann,bob"
  expect broker.send("bob", "RIDE mia 2027-03-05")
    == "OK oak 2027-03-05 no-driver=no-turn riders=- audience=-"
}

test "weeks still alternate across a year that has 53 of them" {
  var broker = oak_broker()
  broker.first_open = helpers.date("2026-12-01")
  broker.organize(["TURN oak 2026-12-24 ann,bob"])
  expect ["2026-12-24", "2026-12-31", "2027-01-07", "2027-01-14"].map(day => broker.duty(day))
    == ["driver=ann", "driver=bob", "driver=ann", "driver=bob"]
}

test "a turn replaces its weekday's turns from its date on, and leaves earlier weeks alone" {
  var broker = oak_broker()
  broker.organize(["TURN oak 2027-04-01 -", "TURN oak 2027-03-18 bob,cat,dan"])
  expect ["03-04", "03-11", "03-18", "03-25", "04-01", "04-08"].map(d => broker.duty("2027-{d}"))
    == ["gran", "ann", "bob", "cat", "dan", "bob"].map(name => "driver={name}")

  broker.organize(["TURN oak 2027-03-25 -", "TURN oak 2027-03-12 sam"])
  expect ["03-05", "03-12", "03-18", "03-25"].map(day => broker.duty("2027-{day}"))
    == ["no-driver=no-turn", "driver=sam", "driver=bob", "no-driver=no-turn"]
}

test "a child's households alternate by week, before and after the week that was named" {
  var broker = oak_broker()
  broker.organize(["HOUSEHOLD ray cat,dan", "CHILD leo oak kim,ray 2027-03-14"])
  expect broker.send("bob", "RIDE leo 2027-03-04").ends_with(" audience=ann,cat,dan,gran")
  expect broker.send("cat", "RIDE leo 2027-03-11").ends_with(" audience=ann,bob")
  expect broker.send("cat", "RIDE leo 2027-03-18").ends_with(" audience=ann,cat,dan,gran")
}

test "nobody rides on a holiday, and the weeks go on alternating through it" {
  var broker = oak_broker()
  broker.organize(["HOLIDAY 2027-03-04 2027-03-18", "SCHOOLDAY 2027-03-11"])
  expect broker.send("bob", "RIDE leo 2027-03-04")
    == "OK oak 2027-03-04 no-driver=holiday riders=- audience=-"
  expect ["03-11", "03-18", "03-25"].map(day => broker.duty("2027-{day}"))
    == ["driver=ann", "no-driver=holiday", "driver=ann"]
}

test "a ride has no driver while the person whose turn it is is away" {
  var broker = oak_broker()
  expect broker.send("gran", "AWAY 2027-03-01 2027-03-18") == "OK"
  expect broker.send("bob", "RIDE leo 2027-03-04")
    == "OK oak 2027-03-04 no-driver=away:gran riders=leo,mia audience=ann,bob"
  expect broker.send("gran", "BACK 2027-03-04") == "OK"
  expect ["03-04", "03-11", "03-18"].map(day => broker.duty("2027-{day}"))
    == ["driver=gran", "driver=ann", "no-driver=away:gran"]
}

test "a rejected request is told why" {
  var broker = oak_broker()
  for (line, rejection) in [
    ("ride mia 2027-03-04", "unknown"),
    ("RIDE mia", "args"),
    ("RIDE Mia 2027-03-04", "name"),
    ("RIDE mia 2027-02-30", "date"),
    ("RIDE mia 2027-02-28", "over"),
    ("RIDE mia 2028-03-02", "far"),
    ("CAR elm 2027-03-04", "pool"),
    ("HOUSEHOLD lee ann,", "name"),
    ("HOUSEHOLD lee ann,bob,cat,dan,gran,pat,sam", "many"),
    ("TURN oak 2027-03-04 zed", "person"),
    ("TURN elm 2027-03-04 -", "pool"),
    ("CHILD zoe elm lee", "pool"),
    ("CHILD zoe oak ray", "household"),
    ("CHILD zoe oak lee,kim", "week"),
    ("LEAVE zoe", "child"),
    ("HOLIDAY", "args"),
    ("HOLIDAY 2027-03-05 2027-03-04", "order"),
    ("AWAY 2027-02-28 2027-03-04", "over"),
    ("AWAY 2027-03-04 9999-12-31", "far"),
  ] {
    expect broker.send("olga", line) == "ERR {rejection}"
  }

  expect broker.send("olga", "RIDE mia 2028-03-01").starts_with("OK ")
}

test "a pool has eight seats" {
  var broker = oak_broker()
  for number in 3..=8 { broker.organize(["CHILD child-{number} oak lee"]) }
  expect broker.send("olga", "CHILD zoe oak lee") == "ERR seats"
  expect broker.send("olga", "CHILD mia oak kim,lee 2027-03-04") == "OK"
}

test "twelve names may take turns" {
  var broker = oak_broker()
  (start, name, end) =
    each(("TURN oak 2027-03-04", "ann", ""), ("CHILD mia oak", "lee", "2027-03-04"))
  for (count, reply) in [(12, "OK"), (13, "ERR many")] {
    expect broker.send("olga", "{start} {List.filled(count, name).join(",")} {end}") == reply
  }
}

type Entry = household | pool | turn

fn Roster.add_numbered(edit self, entry: Entry, number: Int) {
  name = Name.of("name-{number}") else panic("not a name")
  date = helpers.date("2027-03-04").plus_days(number) else panic("too late")
  match entry {
    :household => @set_household(name, ["ann"])
    :pool => @set_turn(name, date, ["ann"])
    :turn => @set_turn("oak", date, ["ann"])
  }
}

test "a full roster refuses another household, pool or turn, but still lets one be replaced" {
  var roster = Roster()
  (entry, limit) = each<(Entry, Int)>((:household, 5_000), (:pool, 200), (:turn, 1_000))
  for number in 1..=limit { roster.add_numbered(entry, number) }
  expect roster.add_numbered(entry, limit + 1) fails :full
  expect roster.add_numbered(entry, limit) succeeds
}

test "a name that left before names were reserved is free, and its absences don't come with it" {
  var broker = oak_broker()
  expect broker.send("ann", "ABSENT mia 2027-03-04") == "OK driver=gran"
  broker.state.edit_roster("olga", broker.first_open, (roster, _) => roster.children.remove("mia"))
  broker.organize(["HOUSEHOLD fox pat", "CHILD mia oak fox"])
  expect broker.send("pat", "CAR oak 2027-03-04").ends_with(" riders=leo,mia audience=bob,gran,pat")
  expect broker.news("gran").last() == "oak 2027-03-04 NOTE 2 mia olga (is riding after all)"
}
