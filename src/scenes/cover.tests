// Calls for cover and volunteers, through restarts, races and crashes.
import tasks
import server/scenarios
import ./steps {
  expect_refused, inbox, lines_of, people, reconnect, restart_without, send, with_oak,
}

with scenarios

fn duty_on(date: Str) -> Text {
  send("olga", "CAR oak {date}").words().get(3) else panic("no duty")
}

test "a call reaches everyone who may see the ride, outlasts a restart and goes to a volunteer" {
  with_oak(() => {
    expect send("olga", "HOUSEHOLD fox pat") == "OK"  // That alone doesn't let Pat see the ride.
    expect send("ann", "POST mia 2027-03-04 Cello") == "OK 1 driver=gran"
    expect send("gran", "ASK oak 2027-03-04") == "OK"
    for person in ["ann", "bob", "gran"] {
      expect inbox(person)
        == ["oak 2027-03-04 NOTE 1 mia ann Cello", "oak 2027-03-04 COVER wanted by=gran"]
    }

    expect inbox("olga") == ["oak 2027-03-04 COVER wanted by=gran"]
    expect inbox("pat").is_empty() and inbox("zed").is_empty()
    expect duty_on("2027-03-04") == "driver=gran"
    for word in ["ASK", "UNASK"] { expect_refused("bob", "{word} oak 2027-03-04", "turn") }
    expect_refused("pat", "VOLUNTEER oak 2027-03-04", "pool")

    restart_without([])
    expect send("olga", "CHILD ivy oak fox") == "OK"
    expect inbox("pat", "COVER") == ["oak 2027-03-04 COVER wanted by=gran"]
    expect send("olga", "VOLUNTEER oak 2027-03-04") == "OK driver=olga"
    expect inbox("olga", "NOTE") == ["oak 2027-03-04 NOTE 1 mia ann Cello"]
    expect inbox("gran").has("oak 2027-03-04 RELEASED")
    for person in ["ann", "bob", "gran", "olga", "pat"] {
      expect inbox(person, "COVER") == ["oak 2027-03-04 COVER taken by=olga"]
    }

    mail = people.map(person => send(person, "LISTEN 0"))
    expect send("olga", "VOLUNTEER oak 2027-03-04") == "OK driver=olga"
    expect people.map(person => send(person, "LISTEN 0")) == mail
  })
}

test "when three people answer a call at once, one gets the ride, and keeps it through a new turn" {
  with_oak(() => {
    expect send("gran", "SWAP oak 2027-03-04 zed") == "OK 1"
    expect send("gran", "ASK oak 2027-03-04") == "OK"
    names = ["ann", "bob", "olga"]
    replies =
      simulate(only: [], () => tasks.map(names, name => send(name, "VOLUNTEER oak 2027-03-04")))
    index = replies.find_where(reply => reply.starts_with("OK")) else panic("nobody got the ride")
    expect replies[index] == "OK driver={names[index]}"
    expect replies.count(reply => reply.starts_with("ERR unneeded ")) == 2

    expect inbox("zed") == ["oak 2027-03-04 SWAP 1 lapsed from=gran to=zed date=2027-03-04"]
    expect_refused("gran", "UNASK oak 2027-03-04", "turn")
    expect send("olga", "TURN oak 2027-03-04 pat") == "OK"
    expect duty_on("2027-03-04") == "driver={names[index]}"
  })
}

test "a call that's withdrawn, or lapses on a holiday, can't be answered" {
  with_oak(() => {
    for word in ["ASK", "UNASK"] { expect send("gran", "{word} oak 2027-03-04") == "OK" }
    expect inbox("bob") == ["oak 2027-03-04 COVER withdrawn"]
    expect_refused("bob", "VOLUNTEER oak 2027-03-04", "unneeded")

    expect send("gran", "ASK oak 2027-03-04") == "OK"
    expect send("bob", "AWAY 2027-03-04") == "OK"
    expect_refused("bob", "VOLUNTEER oak 2027-03-04", "away")

    expect send("olga", "HOLIDAY 2027-03-04") == "OK"
    expect inbox("ann", "COVER") == ["oak 2027-03-04 COVER lapsed"]
    expect send("olga", "SCHOOLDAY 2027-03-04") == "OK"
    expect duty_on("2027-03-04") == "driver=gran"
    expect_refused("ann", "VOLUNTEER oak 2027-03-04", "unneeded")
  })
}

test "whatever fails, a call is answered whole or not at all, and a retry sends no note twice" {
  with_oak(() => {
    expect send("ann", "POST mia 2027-03-04 Cello") == "OK 1 driver=gran"
    expect send("gran", "ASK oak 2027-03-04") == "OK"
    reply = simulate(() => send("olga", "VOLUNTEER oak 2027-03-04"))

    reconnect("olga")
    was_saved = duty_on("2027-03-04") == "driver=olga"
    expect was_saved or reply != "OK driver=olga"
    expect inbox("olga").has("oak 2027-03-04 COVER wanted by=gran") != was_saved
    expect send("olga", "VOLUNTEER oak 2027-03-04") == "OK driver=olga"
    expect inbox("olga") == [
      "oak 2027-03-04 COVER taken by=olga",
      "oak 2027-03-04 CHANGED driver=olga",
      "oak 2027-03-04 NOTE 1 mia ann Cello",
    ]
  })
}

test "volunteers offer to take the ride of a driver who is away, and that driver chooses one" {
  with_oak(() => {
    expect send("gran", "AWAY 2027-03-04") == "OK"
    for (person, number) in [("bob", 1), ("bob", 1), ("ann", 2)] {
      expect send(person, "VOLUNTEER oak 2027-03-04") == "OK swap={number}"
    }

    for person in ["gran", "bob"] {
      expect inbox(person).has("oak 2027-03-04 SWAP 1 volunteered from=gran to=bob date=2027-03-04")
    }

    expect duty_on("2027-03-04") == "no-driver=away:gran"
    expect_refused("bob", "ACCEPT 1", "theirs")
    expect_refused("olga", "ACCEPT 1", "swap")

    expect send("gran", "ACCEPT 1") == "OK"
    expect duty_on("2027-03-04") == "driver=bob"
    expect inbox("bob", "SWAP") == ["oak 2027-03-04 SWAP 1 agreed from=gran to=bob date=2027-03-04"]
    expect inbox("ann", "SWAP") == ["oak 2027-03-04 SWAP 2 lapsed from=gran to=ann date=2027-03-04"]
  })
}

test "ASK doesn't accept a volunteer's offer, and BACK ends the offer but not the call" {
  with_oak(() => {
    expect send("gran", "AWAY 2027-03-04") == "OK"
    expect send("bob", "VOLUNTEER oak 2027-03-04") == "OK swap=1"
    expect send("gran", "ASK oak 2027-03-04") == "OK"
    expect duty_on("2027-03-04") == "no-driver=away:gran"

    expect send("gran", "BACK 2027-03-04") == "OK"
    expect inbox("bob", "SWAP") == ["oak 2027-03-04 SWAP 1 lapsed from=gran to=bob date=2027-03-04"]
    expect_refused("gran", "ACCEPT 1", "closed")
    expect send("ann", "VOLUNTEER oak 2027-03-04") == "OK driver=ann"
  })
}

test "when a driver accepts one volunteer as another answers her call, just one gets the ride" {
  with_oak(() => {
    expect send("gran", "AWAY 2027-03-04") == "OK"
    expect send("bob", "VOLUNTEER oak 2027-03-04") == "OK swap=1"
    expect send("gran", "ASK oak 2027-03-04") == "OK"
    requests = [("gran", "ACCEPT 1"), ("ann", "VOLUNTEER oak 2027-03-04")]
    replies = simulate(only: [], () => tasks.map(requests, ((name, line)) => send(name, line)))

    (driver, ending) = if replies[0] == "OK" {
      expect replies[1].starts_with("ERR unneeded ")
      ("bob", "lapsed")
    } else {
      expect replies[0].starts_with("ERR closed ") and replies[1] == "OK driver=ann"
      ("ann", "taken by=ann")
    }

    expect duty_on("2027-03-04") == "driver={driver}"
    expect inbox("olga") == ["oak 2027-03-04 COVER {ending}"]
  })
}

test "the organizer finds the rides of a driver who is gone, and covers them" {
  with_oak(() => {
    restart_without(["gran"])
    expect lines_of("olga", "UNCOVERED 2027-03-04 2027-03-18") == [
      "OK 2",
      "RIDE oak 2027-03-04 no-driver=gone:gran riders=leo,mia asked=-",
      "RIDE oak 2027-03-18 no-driver=gone:gran riders=leo,mia asked=-",
    ]

    expect send("bob", "VOLUNTEER oak 2027-03-04") == "OK swap=1"
    for person in ["bob", "olga"] {
      expect inbox(person) == ["oak 2027-03-04 SWAP 1 volunteered from=olga to=bob date=2027-03-04"]
    }

    expect send("olga", "ACCEPT 1") == "OK"
    expect duty_on("2027-03-04") == "driver=bob"
    expect send("olga", "VOLUNTEER oak 2027-03-18") == "OK driver=olga"
    expect send("olga", "UNCOVERED 2027-03-04 2027-03-18") == "OK 0"

    expect send("olga", "ASK oak 2027-04-01") == "OK"
    restart_without([])
    expect inbox("ann", "COVER") == ["oak 2027-04-01 COVER lapsed"]
    expect ["2027-04-01", "2027-03-04", "2027-03-18"].map(date => duty_on(date))
      == ["driver=gran", "driver=bob", "driver=olga"]
  })
}
