// Notes that are posted at once, or through a crash.
import tasks
import server/scenarios { power_loss, start }
import ./steps { receive, reconnect, send, with_oak }

with scenarios

test "notes that are posted at once each reach the driver once, in the order of their numbers" {
  with_oak(() => {
    expect send("gran", "LISTEN 0") == "OK"
    senders = ["ann", "bob", "olga"]
    replies =
      simulate(only: [], () => tasks.map(senders, name => send(name, "POST mia 2027-03-04 hi")))
    lines = List.filled_by(3, i => {
      sender = replies.find("OK {i + 1} driver=gran") else panic("a number was skipped")
      "MAIL {i + 1} oak 2027-03-04 NOTE {i + 1} mia {senders[sender]} hi"
    })

    expect receive("gran") == lines.join("\n")
  })
}

test "after a power failure, a listener carries on from its last number" {
  with_oak(() => {
    for n in 1..=2 {
      expect send("ann", "POST mia 2027-03-04 {n}") == "OK {n} driver=gran"
    }

    power_loss()
    start([])
    reconnect("gran")
    expect send("gran", "LISTEN 3").starts_with("ERR ahead ")
    expect send("gran", "LISTEN -1").starts_with("ERR number ")
    expect send("gran", "LISTEN 1") == "OK\nMAIL 2 oak 2027-03-04 NOTE 2 mia ann 2"
  })
}

test "whatever fails, a confirmed note is kept, and a retry doesn't post it twice" {
  with_oak(() => {
    reply = simulate(() => send("ann", "POST mia 2027-03-04 Cello"))
    for person in ["ann", "gran"] { reconnect(person) }
    if reply != "OK 1 driver=gran" {
      expect send("ann", "POST mia 2027-03-04 Cello") == "OK 1 driver=gran"
    }

    expect send("gran", "LISTEN 0") == "OK\nMAIL 1 oak 2027-03-04 NOTE 1 mia ann Cello"
  })
}
