// Swaps that are accepted at once, or through a crash.
import tasks
import server/scenarios
import ./steps { reconnect, send, with_oak }

with scenarios

test "when two drivers accept a ride at once while a note is posted, one gets the ride and each note" {
  with_oak(() => {
    expect send("ann", "POST mia 2027-03-04 Cello") == "OK 1 driver=gran"
    expect send("gran", "SWAP oak 2027-03-04 pat") == "OK 1"
    expect send("gran", "SWAP oak 2027-03-04 olga") == "OK 2"
    requests = [("pat", "ACCEPT 1"), ("olga", "ACCEPT 2"), ("bob", "POST leo 2027-03-04 Gate")]
    replies = simulate(only: [], () => tasks.map(requests, ((name, line)) => send(name, line)))
    expect replies[..2].sorted() == ["ERR closed that swap is no longer on offer", "OK"]

    (winner, loser) = if replies[0] == "OK" { ("pat", "olga") } else { ("olga", "pat") }
    mail = send(winner, "LISTEN 0")
    expect mail.count("NOTE 1 mia ann Cello") == 1 and mail.count("NOTE 2 leo bob Gate") == 1
    expect not send(loser, "LISTEN 0").contains("NOTE")
  })
}

test "whatever fails, a trade happens whole or not at all, and a confirmed one is kept" {
  with_oak(() => {
    expect send("bob", "POST leo 2027-03-11 Gate") == "OK 1 driver=ann"
    expect send("ann", "SWAP oak 2027-03-11 gran 2027-03-04") == "OK 1"
    reply = simulate(() => send("gran", "ACCEPT 1"))

    reconnect("gran")
    was_saved = send("gran", "CAR oak 2027-03-11").contains("driver=gran")
    expect send("gran", "CAR oak 2027-03-04").contains("driver=ann") == was_saved
    expect was_saved or reply != "OK"
    expect send("gran", "ACCEPT 1") == "OK"
    expect send("gran", "LISTEN 0").count("NOTE 1 leo bob Gate") == 1
  })
}
