// The lists of rides that RIDES and UNCOVERED give.
import tasks
import server/scenarios
import ./steps { expect_refused, lines_of, send, with_oak }

with scenarios

test "each person's lists have their own rides, and the uncovered ones that they may see" {
  with_oak(() => {
    for line in ["HOUSEHOLD fox pat", "TURN elm 2027-03-04 pat,gran", "CHILD ivy elm fox"] {
      expect send("olga", line) == "OK"
    }

    expect send("gran", "AWAY 2027-03-11") == "OK"
    expect send("ann", "ASK oak 2027-03-11") == "OK"
    span = "2027-03-04 2027-03-11"
    elm = "RIDE elm 2027-03-11 no-driver=away:gran riders=ivy asked=-"
    oak = "RIDE oak 2027-03-11 driver=ann riders=leo,mia asked=ann"
    expect lines_of("gran", "RIDES {span}")
      == ["OK 2", "RIDE oak 2027-03-04 driver=gran riders=leo,mia asked=-", elm]
    expect lines_of("olga", "UNCOVERED {span}") == ["OK 2", elm, oak]
    expect lines_of("bob", "UNCOVERED {span}") == ["OK 1", oak]
    expect lines_of("pat", "UNCOVERED {span}") == ["OK 1", elm]
    expect send("zed", "UNCOVERED {span}") == "OK 0"
    expect send("olga", "RIDES {span}") == "OK 0"

    expect send("bob", "ABSENT leo 2027-03-04") == "OK driver=gran"
    expect lines_of("bob", "RIDES {span}") == ["OK 1", oak]
  })
}

test "a list covers up to 31 days, and a refusal leaves the connection open" {
  with_oak(() => {
    expect lines_of("ann", "RIDES 2027-03-04 2027-04-03") == [
      "OK 5",
      "RIDE oak 2027-03-04 driver=gran riders=leo,mia asked=-",
      "RIDE oak 2027-03-11 driver=ann riders=leo,mia asked=-",
      "RIDE oak 2027-03-18 driver=gran riders=leo,mia asked=-",
      "RIDE oak 2027-03-25 driver=ann riders=leo,mia asked=-",
      "RIDE oak 2027-04-01 driver=gran riders=leo,mia asked=-",
    ]

    expect send("olga", "HOLIDAY 2027-03-11") == "OK"
    expect send("ann", "RIDES 2027-03-04 2027-04-03").starts_with("OK 4\n")
    expect_refused("ann", "RIDES 2027-03-04 2027-04-04", "span")
    expect_refused("ann", "UNCOVERED 2027-03-11 2027-03-04", "order")
    expect_refused("ann", "RIDES 2027-02-28", "over")
    for date in ["2027-03-05", "2027-03-11"] {
      expect_refused("ann", "VOLUNTEER oak {date}", "unneeded")
    }

    // Listing them saved no ride, so the holiday sent no mail.
    expect send("ann", "LISTEN 0") == "OK"
  })
}

test "a listener's list shows a trade whole or not at all, with no mail among its lines" {
  with_oak(() => {
    expect send("gran", "SWAP oak 2027-03-04 ann 2027-03-11") == "OK 1"
    expect send("bob", "LISTEN 0") == "OK"
    requests = [("ann", "ACCEPT 1"), ("bob", "RIDES 2027-03-04 2027-03-11")]
    replies = simulate(only: [], () => tasks.map(requests, ((name, line)) => send(name, line)))
    expect [("gran", "ann"), ("ann", "gran")].any(
      ((first, second)) => replies[1].contains(
        "OK 2\nRIDE oak 2027-03-04 driver={first} riders=leo,mia asked=-\n"
          + "RIDE oak 2027-03-11 driver={second} riders=leo,mia asked=-"
      )
    )
  })
}
