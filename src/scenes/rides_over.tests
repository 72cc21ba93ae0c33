// When a ride is over, as time passes and as the settings change.
import server/scenarios { count_files_containing, day, move_clock, start, wait }
import ./steps { flags, reconnect, restart_with, send, with_oak }

with scenarios

test "a note stands until its day ends, and is then erased from the disk" {
  with_oak(() => {
    expect send("ann", "POST mia 2027-03-04 Cello") == "OK 1 driver=gran"
    move_clock(day * 3 + 14h + 55m)
    wait(2m)
    expect send("gran", "LISTEN 0") == "OK\nMAIL 1 oak 2027-03-04 NOTE 1 mia ann Cello"
    expect count_files_containing("Cello") > 0

    wait(5m)
    expect send("gran", "LISTEN 0") == "OK"
    expect send("gran", "POST mia 2027-03-04 Late").starts_with("ERR over ")
    wait(day * 2, jumps: 10)
    expect count_files_containing("Cello") == 0
  })
}

test "a ride keeps its notes and its swap through a start with a mistaken --over-at" {
  with_oak(() => {
    expect send("ann", "POST mia 2027-03-04 Cello") == "OK 1 driver=gran"
    expect send("gran", "SWAP oak 2027-03-04 pat") == "OK 1"
    expect send("pat", "ACCEPT 1") == "OK"

    move_clock(day * 3)  // It's 09:00 on the day of the ride.
    restart_with(["--zone", "UTC", "--over-at", "06:00"])
    expect send("ann", "RIDE mia 2027-03-04").starts_with("ERR over ")

    restart_with(["--zone", "UTC", "--over-at", "18:00"])
    expect send("ann", "POST mia 2027-03-04 Gate") == "OK 2 driver=pat"
    expect send("pat", "LISTEN 0").contains("NOTE 1 mia ann Cello")
    expect not send("gran", "LISTEN 0").contains("Gate")
  })
}

test "whatever settings the server has run with, a ride is either over or has all that it had" {
  zones: [Text] = ["Pacific/Kiritimati", "UTC", "Etc/GMT+12"]  // The first, a middle and the last.
  earlier: List<Text> = ["--zone", each(zones)] + each<List<Text>>([], ["--over-at", "00:00"])
  with_oak(() => {
    expect send("bob", "ABSENT leo 2027-03-04") == "OK driver=gran"
    expect send("gran", "SWAP oak 2027-03-04 pat") == "OK 1"
    expect send("pat", "ACCEPT 1") == "OK"

    // These are the hours since the ride's date began in UTC, where it's now 09:00 three days
    // before.
    var last_hour = -63
    for hour in [-15, -13, 1, 11, 13, 25, 35, 37] {
      move_clock(1h * (hour - last_hour))
      last_hour = hour
      restart_with(earlier)
      restart_with(["--zone", "Etc/GMT+12"])
      ride = send("olga", "CAR oak 2027-03-04")
      if hour < 36 {
        expect ride == "OK oak 2027-03-04 driver=pat riders=mia audience=ann,pat"
        expect send("pat", "LISTEN 0").contains("NOTE 1 leo bob (won't be riding)")
      } else {
        expect ride.starts_with("ERR over ")
      }
    }
  })
}

test "a start that opens a ride again warns of a driver who is away, once, whatever fails" {
  with_oak(() => {
    expect send("pat", "AWAY 2027-03-01") == "OK"
    restart_with(["--zone", "UTC", "--over-at", "06:00"])
    expect send("olga", "TURN oak 2027-03-01 pat") == "OK"

    simulate(() => start(flags()))
    reconnect("bob")
    expect send("bob", "LISTEN 0") == "OK\nMAIL 1 oak 2027-03-01 CHANGED no-driver=away:pat"
  })
}
