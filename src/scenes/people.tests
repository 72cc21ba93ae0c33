// Starts with other tokens, or another organizer.
import server/scenarios { checkpoint, send_sigterm, set_disk_fault, start }
import ./steps {
  expect_ok, expect_refused, flags, inbox, lines_of, people, reconnect, restart_without, send,
  tokens_setting, with_oak,
}

with scenarios

// Zed took Gran's ride, which has a note on it, and the server has restarted without his token.
fn with_zed_gone(scenario: fn()) {
  with_oak(() => {
    expect send("gran", "SWAP oak 2027-03-04 zed") == "OK 1"
    expect send("zed", "ACCEPT 1") == "OK"
    expect send("ann", "POST mia 2027-03-04 Cello") == "OK 1 driver=zed"
    restart_without(["zed"])
    scenario()
  })
}

test "a ride has no driver once its driver's token is gone, and its households are told once" {
  with_zed_gone(() => {
    expect send("bob", "CAR oak 2027-03-04")
      == "OK oak 2027-03-04 no-driver=gone:zed riders=leo,mia audience=ann,bob"
    expect inbox("bob").last() == "oak 2027-03-04 CHANGED no-driver=gone:zed"
    expect send("ann", "POST mia 2027-03-04 Inhaler") == "OK 2 no-driver=gone:zed"
    expect inbox("ann") == [
      "oak 2027-03-04 NOTE 1 mia ann Cello",
      "oak 2027-03-04 CHANGED no-driver=gone:zed",
      "oak 2027-03-04 RETURNED 1 no-driver=gone:zed",
      "oak 2027-03-04 NOTE 2 mia ann Inhaler",
      "oak 2027-03-04 RETURNED 2 no-driver=gone:zed",
    ]

    others = people.filter(person => person != "zed")
    mail = others.map(person => send(person, "LISTEN 0"))
    restart_without(["zed"])
    expect others.map(person => send(person, "LISTEN 0")) == mail
  })
}

test "the organizer can offer a ride whose driver is gone, and it stays with whoever accepts" {
  with_zed_gone(() => {
    expect send("ann", "POST mia 2027-03-04 Inhaler") == "OK 2 no-driver=gone:zed"
    expect send("bob", "SWAP oak 2027-03-04 pat").starts_with("ERR turn ")
    expect send("olga", "SWAP oak 2027-03-04 pat") == "OK 2"
    expect inbox("pat") == ["oak 2027-03-04 SWAP 2 offered from=olga to=pat date=2027-03-04"]
    expect send("bob", "CAR oak 2027-03-04").contains(" no-driver=gone:zed ")

    expect send("pat", "ACCEPT 2") == "OK"
    expect inbox("pat")[1..] == [
      "oak 2027-03-04 CHANGED driver=pat",
      "oak 2027-03-04 NOTE 1 mia ann Cello",
      "oak 2027-03-04 NOTE 2 mia ann Inhaler",
    ]

    restart_without([])
    expect send("bob", "CAR oak 2027-03-04").contains(" driver=pat ")
    expect not inbox("zed").any(line => line.contains("NOTE 2"))
  })
}

test "a driver whose token comes back has their ride again, and the organizer's offer lapses" {
  with_zed_gone(() => {
    expect send("ann", "POST mia 2027-03-04 Inhaler") == "OK 2 no-driver=gone:zed"
    expect send("olga", "SWAP oak 2027-03-04 pat") == "OK 2"
    restart_without([])
    expect send("bob", "CAR oak 2027-03-04").contains(" driver=zed ")
    expect inbox("zed", "NOTE")
      == ["oak 2027-03-04 NOTE 1 mia ann Cello", "oak 2027-03-04 NOTE 2 mia ann Inhaler"]
    for person in ["olga", "pat"] {
      expect inbox(person) == ["oak 2027-03-04 SWAP 2 lapsed from=olga to=pat date=2027-03-04"]
    }

    expect send("pat", "ACCEPT 2").starts_with("ERR closed ")
    expect send("olga", "SWAP oak 2027-03-04 pat").starts_with("ERR turn ")
  })
}

test "a trade can't hand a ride to someone whose token is gone, and a new turn replaces them" {
  with_oak(() => {
    expect send("gran", "SWAP oak 2027-03-04 ann 2027-03-11") == "OK 1"
    restart_without(["gran"])
    expect send("ann", "ACCEPT 1").starts_with("ERR person ")
    expect send("ann", "CAR oak 2027-03-11").contains(" driver=ann ")
    for date in ["2027-03-04", "2027-03-18"] {
      expect send("ann", "CAR oak {date}").contains(" no-driver=gone:gran ")
    }

    expect inbox("bob") == ["oak 2027-03-04 CHANGED no-driver=gone:gran"]
    expect send("olga", "TURN oak 2027-03-04 pat,ann") == "OK"
    for date in ["2027-03-04", "2027-03-18"] {
      expect send("ann", "CAR oak {date}").contains(" driver=pat ")
    }
  })
}

test "whatever fails as the server starts without a token, its ride's households are told once" {
  with_oak(() => {
    expect send("ann", "POST mia 2027-03-04 Cello") == "OK 1 driver=gran"
    simulate(() => start([tokens_setting(["olga", "ann", "bob"])]))
    reconnect("ann")
    expect send("ann", "LISTEN 1").lines() == [
      "OK",
      "MAIL 2 oak 2027-03-04 CHANGED no-driver=gone:gran",
      "MAIL 3 oak 2027-03-04 RETURNED 1 no-driver=gone:gran",
    ]
  })
}

test "a start that can't save who has a token answers nobody, and the next one does it" {
  with_oak(() => {
    send_sigterm()
    set_disk_fault(:full)
    since = checkpoint()
    start([tokens_setting(["olga", "ann", "bob"])])
    expect since.exit_codes() == [1]

    set_disk_fault(:ok)
    start([])
    reconnect("ann")
    expect send("ann", "CAR oak 2027-03-04").contains(" no-driver=gone:gran ")
  })
}

test "a start that changes only the organizer ends the former one's call" {
  with_zed_gone(() => {
    expect send("olga", "ASK oak 2027-03-04") == "OK"
    expect send("ann", "ASK oak 2027-03-11") == "OK"
    start(flags(organizer: "pat"))
    for person in ["olga", "pat"] { reconnect(person) }
    expect inbox("pat") == ["oak 2027-03-04 COVER lapsed", "oak 2027-03-11 COVER wanted by=ann"]
    expect inbox("olga").last() == "oak 2027-03-04 COVER lapsed"
  })
}

test "after a start with another organizer, the new one has all of her rights and she has none" {
  with_oak(() => {
    expect_ok("ann", "ABSENT mia 2027-03-04")
    for line in ["TURN elm 2027-03-04 zed", "CHILD mia elm lee"] { expect_ok("olga", line) }
    start(flags(organizer: "cy"))
    for person in people { reconnect(person) }

    expect_refused("olga", "CHILD mia oak lee", "organizer")
    expect_refused("olga", "CAR oak 2027-03-04", "pool")
    expect_refused("olga", "PRESENT mia 2027-03-04", "child")
    expect send("cy", "PRESENT mia 2027-03-04") == "OK driver=zed"
    expect send("cy", "CHILD mia oak lee") == "OK"
    expect lines_of("gran", "NOTES oak 2027-03-04")
      == ["OK 2", "NOTE 1 mia ann (won't be riding)", "NOTE 2 mia cy (is riding after all)"]
  })
}
