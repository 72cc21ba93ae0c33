// These tests run the real main on a simulated network, disk and clock.
import json
import tasks
import server/scenarios {
  checkpoint, close, count_files_containing, day, move_clock, power_loss, program_is_running,
  send_sigterm, set_disk_fault, start, stored_rows, wait, write_bytes,
}
import ./helpers

with scenarios

const people: [Str] = ["olga", "ann", "bob", "cy", "gran", "pat", "zed"]

fn token_of(person: Str) -> Text { "{person}-0123456789abcdef" }

fn tokens_setting(names: [Str]) -> Text {
  "TOKENS={names.map(person => "{person}:{token_of(person)}").join(",")}"
}

fn with_server(scenario: fn()) { with_server_on([], scenario) }

fn with_server_on(files: [(Str, [u8])], scenario: fn()) {
  scenarios.run(
    main,
    settings: [
      "--listen",
      "127.0.0.1:8090",
      "--organizer",
      "olga",
      "--zone",
      "UTC",
      tokens_setting(people),
    ],
    files: files,
    scenario,
  )
}

// Sends a line on the named connection, which stays open, and returns the lines that come back.
fn send(connection: Str, line: Str) -> Text {
  write_bytes(connection, "{line}\n", 2s).bytes().utf8_lossy().trim_end()
}

// Opens a connection that's named after the person.
fn sign_in(person: Str) {
  expect send(person, "LOGIN {token_of(person)}") == "OK {person}"
}

fn receive(connection: Str) -> Text {
  write_bytes(connection, "", 1s).bytes().utf8_lossy().trim_end()
}

fn reconnect(person: Str) {
  close(person)
  sign_in(person)
}

// Starts the server on Monday 2027-03-01, with the pool oak, and with everyone signed in.
fn with_oak(scenario: fn()) {
  with_server(() => {
    for person in people { sign_in(person) }
    for line in helpers.oak { expect send("olga", line) == "OK" }
    scenario()
  })
}

test "nothing runs until a client has signed in" {
  with_server(() => {
    for (first_line, code) in [("HOUSEHOLD lee ann", "login"), ("LOGIN olga", "token")] {
      reply = write_bytes(code, "{first_line}\nLOGIN {token_of("olga")}\n", 1s)
      expect reply.bytes().starts_with("ERR {code} ") and reply.bytes().count(c => c == '\n') == 1
      expect reply.is_closed()
    }
  })
}

test "only the organizer sets up a household, from people who can sign in" {
  with_server(() => {
    sign_in("olga")
    sign_in("ann")
    expect send("ann", "HOUSEHOLD lee ann") == "ERR organizer only the organizer may do that"
    expect send("olga", "HOUSEHOLD lee ann,sam").starts_with("ERR person ")
    expect send("olga", "\r\nHOUSEHOLD lee ann,bob\r") == "OK"
  })
}

test "a line that isn't a command, or is too long, closes the connection" {
  with_server(() => {
    sign_in("olga")
    unknown = write_bytes("olga", "HELLO\nHOUSEHOLD lee ann\n", 1s)
    expect unknown.bytes() == "ERR unknown there's no such command\n" and unknown.is_closed()

    sign_in("ann")
    expect send("ann", "x".repeat(3_000)) == "BYE long"
  })
}

test "a note in the wrong encoding is refused, and the connection stays open" {
  with_oak(() => {
    latin_1 = concat(["POST mia 2027-03-04 caf", [0xe9, '\n']])
    expect write_bytes("ann", latin_1, 1s).bytes().starts_with("ERR encoding ")
    expect send("ann", "POST mia 2027-03-04 café") == "OK 1 driver=gran"

    unknown = write_bytes("ann", "GET / HTTP/1.1\n", 1s)
    expect unknown.bytes().starts_with("ERR unknown ") and unknown.is_closed()
  })
}

test "the words of an absence note are refused with advice, and the connection stays open" {
  with_oak(() => {
    expect send("ann", "POST mia 2027-03-04 (is riding after all)")
      == "ERR reserved use ABSENT or PRESENT to say whether a child is riding"
    expect send("ann", "POST mia 2027-03-04 Her cello (won't be riding)") == "OK 1 driver=gran"
  })
}

test "a change that can't be saved is reported, and works once there's room" {
  with_server(() => {
    sign_in("olga")
    set_disk_fault(:full)
    expect send("olga", "HOUSEHOLD lee ann").starts_with("ERR unsaved ")
    set_disk_fault(:ok)
    expect send("olga", "HOUSEHOLD lee ann") == "OK"
  })
}

test "a shutdown doesn't wait for an idle client" {
  with_server(() => {
    sign_in("ann")
    since = checkpoint()
    send_sigterm()
    expect since.exit_codes() == [0]
    expect checkpoint().at - since.at < 1000
  })
}

test "a listener gets the mail that was waiting, and then new mail however long it takes" {
  with_oak(() => {
    expect send("ann", "POST mia 2027-03-04 Cello") == "OK 1 driver=gran"
    expect send("gran", "LISTEN 0") == "OK\nMAIL 1 oak 2027-03-04 NOTE 1 mia ann Cello"
    expect send("pat", "LISTEN 0") == "OK"

    wait(10m)
    expect receive("bob") == "BYE idle"
    reconnect("bob")
    expect send("bob", "POST leo 2027-03-04 Side gate") == "OK 2 driver=gran"
    expect receive("gran") == "MAIL 2 oak 2027-03-04 NOTE 2 leo bob Side gate"
    expect receive("pat") == ""
    expect send("gran", "POST leo 2027-03-04 Fine")
      == "OK 3 driver=gran\nMAIL 3 oak 2027-03-04 NOTE 3 leo gran Fine"
  })
}

test "after a power failure, a listener carries on from its last number" {
  with_oak(() => {
    for n in 1..=2 {
      expect send("ann", "POST mia 2027-03-04 {n}") == "OK {n} driver=gran"
    }

    power_loss()
    start([])
    reconnect("gran")
    expect send("gran", "LISTEN 3").starts_with("ERR ahead ")
    expect send("gran", "LISTEN -1").starts_with("ERR number ")
    expect send("gran", "LISTEN 1") == "OK\nMAIL 2 oak 2027-03-04 NOTE 2 mia ann 2"
  })
}

test "notes that are posted at once each reach the driver once, in the order of their numbers" {
  with_oak(() => {
    expect send("gran", "LISTEN 0") == "OK"
    senders = ["ann", "bob", "olga"]
    replies =
      simulate(only: [], () => tasks.map(senders, name => send(name, "POST mia 2027-03-04 hi")))
    lines = List.filled_by(3, i => {
      sender = replies.find("OK {i + 1} driver=gran") else panic("a number was skipped")
      "MAIL {i + 1} oak 2027-03-04 NOTE {i + 1} mia {senders[sender]} hi"
    })

    expect receive("gran") == lines.join("\n")
  })
}

test "whatever fails, a confirmed note is kept, and a retry doesn't post it twice" {
  with_oak(() => {
    reply = simulate(() => send("ann", "POST mia 2027-03-04 Cello"))
    for person in ["ann", "gran"] { reconnect(person) }
    if reply != "OK 1 driver=gran" {
      expect send("ann", "POST mia 2027-03-04 Cello") == "OK 1 driver=gran"
    }

    expect send("gran", "LISTEN 0") == "OK\nMAIL 1 oak 2027-03-04 NOTE 1 mia ann Cello"
  })
}

test "when two drivers accept a ride at once while a note is posted, one gets the ride and each note" {
  with_oak(() => {
    expect send("ann", "POST mia 2027-03-04 Cello") == "OK 1 driver=gran"
    expect send("gran", "SWAP oak 2027-03-04 pat") == "OK 1"
    expect send("gran", "SWAP oak 2027-03-04 olga") == "OK 2"
    requests = [("pat", "ACCEPT 1"), ("olga", "ACCEPT 2"), ("bob", "POST leo 2027-03-04 Gate")]
    replies = simulate(only: [], () => tasks.map(requests, ((name, line)) => send(name, line)))
    expect replies[..2].sorted() == ["ERR closed that swap is no longer on offer", "OK"]

    (winner, loser) = if replies[0] == "OK" { ("pat", "olga") } else { ("olga", "pat") }
    mail = send(winner, "LISTEN 0")
    expect mail.count("NOTE 1 mia ann Cello") == 1 and mail.count("NOTE 2 leo bob Gate") == 1
    expect not send(loser, "LISTEN 0").contains("NOTE")
  })
}

test "whatever fails, a trade happens whole or not at all, and a confirmed one is kept" {
  with_oak(() => {
    expect send("bob", "POST leo 2027-03-11 Gate") == "OK 1 driver=ann"
    expect send("ann", "SWAP oak 2027-03-11 gran 2027-03-04") == "OK 1"
    reply = simulate(() => send("gran", "ACCEPT 1"))

    reconnect("gran")
    was_saved = send("gran", "CAR oak 2027-03-11").contains("driver=gran")
    expect send("gran", "CAR oak 2027-03-04").contains("driver=ann") == was_saved
    expect was_saved or reply != "OK"
    expect send("gran", "ACCEPT 1") == "OK"
    expect send("gran", "LISTEN 0").count("NOTE 1 leo bob Gate") == 1
  })
}

test "a note stands until its day ends, and is then erased from the disk" {
  with_oak(() => {
    expect send("ann", "POST mia 2027-03-04 Cello") == "OK 1 driver=gran"
    move_clock(day * 3 + 14h + 55m)
    wait(2m)
    expect send("gran", "LISTEN 0") == "OK\nMAIL 1 oak 2027-03-04 NOTE 1 mia ann Cello"
    expect count_files_containing("Cello") > 0

    wait(5m)
    expect send("gran", "LISTEN 0") == "OK"
    expect send("gran", "POST mia 2027-03-04 Late").starts_with("ERR over ")
    wait(day * 2, jumps: 10)
    expect count_files_containing("Cello") == 0
  })
}

// Restarts the server with other settings for when rides are over, and lets it sweep.
fn restart_with(calendar: [Text]) {
  common: List<Text> = ["--listen", "127.0.0.1:8090", "--organizer", "olga"]
  start(common + calendar)
  wait(1s)
  for person in people { reconnect(person) }
}

test "a ride keeps its notes and its swap through a start with a mistaken --over-at" {
  with_oak(() => {
    expect send("ann", "POST mia 2027-03-04 Cello") == "OK 1 driver=gran"
    expect send("gran", "SWAP oak 2027-03-04 pat") == "OK 1"
    expect send("pat", "ACCEPT 1") == "OK"

    move_clock(day * 3)  // It's 09:00 on the day of the ride.
    restart_with(["--zone", "UTC", "--over-at", "06:00"])
    expect send("ann", "RIDE mia 2027-03-04").starts_with("ERR over ")

    restart_with(["--zone", "UTC", "--over-at", "18:00"])
    expect send("ann", "POST mia 2027-03-04 Gate") == "OK 2 driver=pat"
    expect send("pat", "LISTEN 0").contains("NOTE 1 mia ann Cello")
    expect not send("gran", "LISTEN 0").contains("Gate")
  })
}

test "whatever settings the server has run with, a ride is either over or has all that it had" {
  zones: [Text] = ["Pacific/Kiritimati", "UTC", "Etc/GMT+12"]  // The first, a middle and the last.
  earlier: List<Text> = ["--zone", each(zones)] + each<List<Text>>([], ["--over-at", "00:00"])
  with_oak(() => {
    expect send("bob", "ABSENT leo 2027-03-04") == "OK driver=gran"
    expect send("gran", "SWAP oak 2027-03-04 pat") == "OK 1"
    expect send("pat", "ACCEPT 1") == "OK"

    // These are the hours since the ride's date began in UTC, where it's now 09:00 three days
    // before.
    var last_hour = -63
    for hour in [-15, -13, 1, 11, 13, 25, 35, 37] {
      move_clock(1h * (hour - last_hour))
      last_hour = hour
      restart_with(earlier)
      restart_with(["--zone", "Etc/GMT+12"])
      ride = send("olga", "CAR oak 2027-03-04")
      if hour < 36 {
        expect ride == "OK oak 2027-03-04 driver=pat riders=mia audience=ann,pat"
        expect send("pat", "LISTEN 0").contains("NOTE 1 leo bob (won't be riding)")
      } else {
        expect ride.starts_with("ERR over ")
      }
    }
  })
}

// Restarts the server with a token for everyone else, and signs them in.
fn restart_without(missing: [Str]) {
  others = people.filter(person => not missing.has(person))
  start([tokens_setting(others)])
  for person in others { reconnect(person) }
}

// All of the person's mail, without "MAIL" and the numbers. With a `kind`, it leaves out the rest.
fn inbox(person: Str, kind: Str? = none) -> List<Text> {
  lines = send(person, "LISTEN 0").lines().map(line => line.words().list())
  reconnect(person)
  helpers.of_kind(lines[1..].map(words => words[2..].join(" ")), kind)
}

// Zed took Gran's ride, which has a note on it, and the server has restarted without his token.
fn with_zed_gone(scenario: fn()) {
  with_oak(() => {
    expect send("gran", "SWAP oak 2027-03-04 zed") == "OK 1"
    expect send("zed", "ACCEPT 1") == "OK"
    expect send("ann", "POST mia 2027-03-04 Cello") == "OK 1 driver=zed"
    restart_without(["zed"])
    scenario()
  })
}

test "a ride has no driver once its driver's token is gone, and its households are told once" {
  with_zed_gone(() => {
    expect send("bob", "CAR oak 2027-03-04")
      == "OK oak 2027-03-04 no-driver=gone:zed riders=leo,mia audience=ann,bob"
    expect inbox("bob").last() == "oak 2027-03-04 CHANGED no-driver=gone:zed"
    expect send("ann", "POST mia 2027-03-04 Inhaler") == "OK 2 no-driver=gone:zed"
    expect inbox("ann") == [
      "oak 2027-03-04 NOTE 1 mia ann Cello",
      "oak 2027-03-04 CHANGED no-driver=gone:zed",
      "oak 2027-03-04 RETURNED 1 no-driver=gone:zed",
      "oak 2027-03-04 NOTE 2 mia ann Inhaler",
      "oak 2027-03-04 RETURNED 2 no-driver=gone:zed",
    ]

    others = people.filter(person => person != "zed")
    mail = others.map(person => send(person, "LISTEN 0"))
    restart_without(["zed"])
    expect others.map(person => send(person, "LISTEN 0")) == mail
  })
}

test "the organizer can offer a ride whose driver is gone, and it stays with whoever accepts" {
  with_zed_gone(() => {
    expect send("ann", "POST mia 2027-03-04 Inhaler") == "OK 2 no-driver=gone:zed"
    expect send("bob", "SWAP oak 2027-03-04 pat").starts_with("ERR turn ")
    expect send("olga", "SWAP oak 2027-03-04 pat") == "OK 2"
    expect inbox("pat") == ["oak 2027-03-04 SWAP 2 offered from=olga to=pat date=2027-03-04"]
    expect send("bob", "CAR oak 2027-03-04").contains(" no-driver=gone:zed ")

    expect send("pat", "ACCEPT 2") == "OK"
    expect inbox("pat")[1..] == [
      "oak 2027-03-04 CHANGED driver=pat",
      "oak 2027-03-04 NOTE 1 mia ann Cello",
      "oak 2027-03-04 NOTE 2 mia ann Inhaler",
    ]

    restart_without([])
    expect send("bob", "CAR oak 2027-03-04").contains(" driver=pat ")
    expect not inbox("zed").any(line => line.contains("NOTE 2"))
  })
}

test "a driver whose token comes back has their ride again, and the organizer's offer lapses" {
  with_zed_gone(() => {
    expect send("ann", "POST mia 2027-03-04 Inhaler") == "OK 2 no-driver=gone:zed"
    expect send("olga", "SWAP oak 2027-03-04 pat") == "OK 2"
    restart_without([])
    expect send("bob", "CAR oak 2027-03-04").contains(" driver=zed ")
    expect inbox("zed", "NOTE")
      == ["oak 2027-03-04 NOTE 1 mia ann Cello", "oak 2027-03-04 NOTE 2 mia ann Inhaler"]
    for person in ["olga", "pat"] {
      expect inbox(person) == ["oak 2027-03-04 SWAP 2 lapsed from=olga to=pat date=2027-03-04"]
    }

    expect send("pat", "ACCEPT 2").starts_with("ERR closed ")
    expect send("olga", "SWAP oak 2027-03-04 pat").starts_with("ERR turn ")
  })
}

test "a trade can't hand a ride to someone whose token is gone, and a new turn replaces them" {
  with_oak(() => {
    expect send("gran", "SWAP oak 2027-03-04 ann 2027-03-11") == "OK 1"
    restart_without(["gran"])
    expect send("ann", "ACCEPT 1").starts_with("ERR person ")
    expect send("ann", "CAR oak 2027-03-11").contains(" driver=ann ")
    for date in ["2027-03-04", "2027-03-18"] {
      expect send("ann", "CAR oak {date}").contains(" no-driver=gone:gran ")
    }

    expect inbox("bob") == ["oak 2027-03-04 CHANGED no-driver=gone:gran"]
    expect send("olga", "TURN oak 2027-03-04 pat,ann") == "OK"
    for date in ["2027-03-04", "2027-03-18"] {
      expect send("ann", "CAR oak {date}").contains(" driver=pat ")
    }
  })
}

test "whatever fails as the server starts without a token, its ride's households are told once" {
  with_oak(() => {
    expect send("ann", "POST mia 2027-03-04 Cello") == "OK 1 driver=gran"
    simulate(() => start([tokens_setting(["olga", "ann", "bob"])]))
    reconnect("ann")
    expect send("ann", "LISTEN 1").lines() == [
      "OK",
      "MAIL 2 oak 2027-03-04 CHANGED no-driver=gone:gran",
      "MAIL 3 oak 2027-03-04 RETURNED 1 no-driver=gone:gran",
    ]
  })
}

test "the name of a child who left with an absence is kept for their family, through a restart" {
  with_oak(() => {
    expect send("ann", "ABSENT mia 2027-03-04") == "OK driver=gran"
    for line in ["HOUSEHOLD fox pat", "LEAVE mia"] { expect send("olga", line) == "OK" }
    expect send("olga", "CHILD mia oak fox").starts_with("ERR taken ")
    restart_without([])
    expect send("olga", "CHILD mia oak fox").starts_with("ERR taken ")

    for line in ["CHILD mia-f oak fox", "CHILD mia oak lee"] { expect send("olga", line) == "OK" }
    expect send("olga", "CAR oak 2027-03-04").ends_with(" riders=leo,mia-f audience=bob,gran,pat")
  })
}

test "a name that another family has is refused with advice" {
  with_oak(() => {
    for line in ["CHILD mia oak kim", "HOUSEHOLD lee bob"] {
      expect send("olga", line)
        == "ERR taken that name is kept for another family, so choose another name"
    }
  })
}

test "a start that can't save who has a token answers nobody, and the next one does it" {
  with_oak(() => {
    send_sigterm()
    set_disk_fault(:full)
    since = checkpoint()
    start([tokens_setting(["olga", "ann", "bob"])])
    expect since.exit_codes() == [1]

    set_disk_fault(:ok)
    start([])
    reconnect("ann")
    expect send("ann", "CAR oak 2027-03-04").contains(" no-driver=gone:gran ")
  })
}

// Starts the server with this TOKENS, and returns its log if it exits as for a bad setting.
fn refusal_of(setting: Str) -> Text? {
  if program_is_running() { send_sigterm() }
  since = checkpoint()
  start(["TOKENS={setting}"])
  if since.exit_codes().is_empty() { return none }
  expect since.exit_codes() == [2]
  since.log_lines().join("\n")
}

fn with_grans_token(token: Str) -> Text { "olga:{token_of("olga")},gran:{token}" }

test "a start with a token that has a space or is over 2,000 bytes names its owner, and saves nothing" {
  with_oak(() => {
    expect send("ann", "POST mia 2027-03-04 Cello") == "OK 1 driver=gran"
    rows = stored_rows()
    for token in ["purple cello garden gate", "purple".pad_end(2_001, 'x')] {
      log = refusal_of(with_grans_token(token)) else panic("it started")
      expect log.contains("gran") and not log.contains("purple")
    }

    restart_without([])
    expect stored_rows() == rows

    longest = "purple".pad_end(2_000, 'x')
    expect refusal_of(with_grans_token(longest)) is none
    close("gran")
    expect send("gran", "LOGIN {longest}") == "OK gran"
    expect send("gran", "LISTEN 0") == "OK\nMAIL 1 oak 2027-03-04 NOTE 1 mia ann Cello"
  })
}

// Every printable ASCII character, some others, and sizes around the limits of a token and a line.
fn odd_tokens() -> List<Text> {
  printable = List.filled_by(95, i => "{Char(u8(32 + i))}")
  others: List<Text> = ["\t", "\r", "\n", "\u{c}", "\u{1}", "é", "\u{a0}", "\u{2028}"]
  (printable + others).map(middle => "purple{middle}0123456789")
    + [
      " purple-0123456789",
      "purple-0123456789 ",
      "purple: 0123456789",
      "purple{"é".repeat(1_000)}",
    ]
    + [2_000, 2_001, 2_042, 2_043, 3_000, 20_000].map(size => "purple".pad_end(size, 'x'))
}

test "whatever her token is, a driver can sign in with it or the broker doesn't start" {
  is_json = each(false, true)
  with_server(() => {
    for token in odd_tokens() {
      setting = if is_json {
        "\{\"{token_of("olga")}\":\"olga\",{json.quote(token).replace("}", `\u007d`)}:\"gran\"}"
      } else {
        with_grans_token(token)
      }

      is_ruled_out = token.contains(" ") or token.size > 2_000
      if refusal_of(setting) is some(log) {
        expect not log.contains("purple")
        if is_ruled_out {
          expect log.contains("gran")
        } else {
          // TOKENS itself can't hold these.
          expect token.char_list()
            .any(c => c.is_unsafe_to_print() or (c is ',' | '"' and not is_json))
        }
      } else {
        expect (token, send("gran", "LOGIN {token}")) == (token, "OK gran")
        close("gran")
        expect not is_ruled_out
      }
    }
  })
}

test "a start that changes only the organizer ends the former one's call" {
  with_zed_gone(() => {
    expect send("olga", "ASK oak 2027-03-04") == "OK"
    expect send("ann", "ASK oak 2027-03-11") == "OK"
    start(["--listen", "127.0.0.1:8090", "--organizer", "pat", "--zone", "UTC"])
    for person in ["olga", "pat"] { reconnect(person) }
    expect inbox("pat") == ["oak 2027-03-04 COVER lapsed", "oak 2027-03-11 COVER wanted by=ann"]
    expect inbox("olga").last() == "oak 2027-03-04 COVER lapsed"
  })
}

test "after a start with another organizer, the new one has all of her rights and she has none" {
  with_oak(() => {
    expect_ok("ann", "ABSENT mia 2027-03-04")
    for line in ["TURN elm 2027-03-04 zed", "CHILD mia elm lee"] { expect_ok("olga", line) }
    start(["--listen", "127.0.0.1:8090", "--organizer", "cy", "--zone", "UTC"])
    for person in people { reconnect(person) }

    expect_refused("olga", "CHILD mia oak lee", "organizer")
    expect_refused("olga", "CAR oak 2027-03-04", "pool")
    expect_refused("olga", "PRESENT mia 2027-03-04", "child")
    expect send("cy", "PRESENT mia 2027-03-04") == "OK driver=zed"
    expect send("cy", "CHILD mia oak lee") == "OK"
    expect lines_of("gran", "NOTES oak 2027-03-04")
      == ["OK 2", "NOTE 1 mia ann (won't be riding)", "NOTE 2 mia cy (is riding after all)"]
  })
}

// ## Data from older builds

// The store's log as the build at f8579a4 left it, after `helpers.oak`, Pat's `AWAY 2027-03-04` and
// Olga's `TURN oak 2027-03-04 pat`.
const first_build_log: [u8] = embed "older_data/first_build.log"

// The same, after the build at 3ec4ca6 had run on it, and Ann had sent `POST mia 2027-03-04 Cello`.
const noted_log: [u8] = embed "older_data/first_build_then_note.log"

test "a start on the first build's data tells the households that their driver is away, once" {
  is_noted = each(false, true)
  with_server_on([("data/state.1", if is_noted { noted_log } else { first_build_log })], () => {
    var expected: List<Text> = ["oak 2027-03-04 CHANGED no-driver=away:pat"]
    if is_noted { expected.insert(0, "oak 2027-03-04 NOTE 1 mia ann Cello") }

    for person in people { sign_in(person) }
    expect inbox("bob") == expected
    expect inbox("ann", "CHANGED") == expected.last_items(1)

    mail = people.map(person => send(person, "LISTEN 0"))
    restart_without([])
    expect people.map(person => send(person, "LISTEN 0")) == mail
  })
}

test "a start that opens a ride again warns of a driver who is away, once, whatever fails" {
  with_oak(() => {
    expect send("pat", "AWAY 2027-03-01") == "OK"
    restart_with(["--zone", "UTC", "--over-at", "06:00"])
    expect send("olga", "TURN oak 2027-03-01 pat") == "OK"

    simulate(() => start(["--listen", "127.0.0.1:8090", "--organizer", "olga", "--zone", "UTC"]))
    reconnect("bob")
    expect send("bob", "LISTEN 0") == "OK\nMAIL 1 oak 2027-03-01 CHANGED no-driver=away:pat"
  })
}

// ## Finding cover

// Pat has a household too, but no child in Oak.
fn with_fox(scenario: fn()) {
  with_oak(() => {
    expect send("olga", "HOUSEHOLD fox pat") == "OK"
    scenario()
  })
}

fn expect_refused(person: Str, line: Str, word: Str) {
  reply = send(person, line)
  expect (line, reply, reply.starts_with("ERR {word} ")) == (line, reply, true)
}

fn duty_on(date: Str) -> Text {
  send("olga", "CAR oak {date}").words().get(3) else panic("no duty")
}

test "a call reaches everyone who may see the ride, outlasts a restart and goes to a volunteer" {
  with_fox(() => {
    expect send("ann", "POST mia 2027-03-04 Cello") == "OK 1 driver=gran"
    expect send("gran", "ASK oak 2027-03-04") == "OK"
    for person in ["ann", "bob", "gran"] {
      expect inbox(person)
        == ["oak 2027-03-04 NOTE 1 mia ann Cello", "oak 2027-03-04 COVER wanted by=gran"]
    }

    expect inbox("olga") == ["oak 2027-03-04 COVER wanted by=gran"]
    expect inbox("pat").is_empty() and inbox("zed").is_empty()
    expect duty_on("2027-03-04") == "driver=gran"
    for word in ["ASK", "UNASK"] { expect_refused("bob", "{word} oak 2027-03-04", "turn") }
    expect_refused("pat", "VOLUNTEER oak 2027-03-04", "pool")

    restart_without([])
    expect send("olga", "CHILD ivy oak fox") == "OK"
    expect inbox("pat", "COVER") == ["oak 2027-03-04 COVER wanted by=gran"]
    expect send("olga", "VOLUNTEER oak 2027-03-04") == "OK driver=olga"
    expect inbox("olga", "NOTE") == ["oak 2027-03-04 NOTE 1 mia ann Cello"]
    expect inbox("gran").has("oak 2027-03-04 RELEASED")
    for person in ["ann", "bob", "gran", "olga", "pat"] {
      expect inbox(person, "COVER") == ["oak 2027-03-04 COVER taken by=olga"]
    }

    mail = people.map(person => send(person, "LISTEN 0"))
    expect send("olga", "VOLUNTEER oak 2027-03-04") == "OK driver=olga"
    expect people.map(person => send(person, "LISTEN 0")) == mail
  })
}

test "when three people answer a call at once, one gets the ride, and keeps it through a new turn" {
  with_fox(() => {
    expect send("gran", "SWAP oak 2027-03-04 zed") == "OK 1"
    expect send("gran", "ASK oak 2027-03-04") == "OK"
    names = ["ann", "bob", "olga"]
    replies =
      simulate(only: [], () => tasks.map(names, name => send(name, "VOLUNTEER oak 2027-03-04")))
    index = replies.find_where(reply => reply.starts_with("OK")) else panic("nobody got the ride")
    expect replies[index] == "OK driver={names[index]}"
    expect replies.count(reply => reply.starts_with("ERR unneeded ")) == 2

    expect inbox("zed") == ["oak 2027-03-04 SWAP 1 lapsed from=gran to=zed date=2027-03-04"]
    expect_refused("gran", "UNASK oak 2027-03-04", "turn")
    expect send("olga", "TURN oak 2027-03-04 pat") == "OK"
    expect duty_on("2027-03-04") == "driver={names[index]}"
  })
}

test "a call that's withdrawn, or lapses on a holiday, can't be answered" {
  with_fox(() => {
    for word in ["ASK", "UNASK"] { expect send("gran", "{word} oak 2027-03-04") == "OK" }
    expect inbox("bob") == ["oak 2027-03-04 COVER withdrawn"]
    expect_refused("bob", "VOLUNTEER oak 2027-03-04", "unneeded")

    expect send("gran", "ASK oak 2027-03-04") == "OK"
    expect send("bob", "AWAY 2027-03-04") == "OK"
    expect_refused("bob", "VOLUNTEER oak 2027-03-04", "away")

    expect send("olga", "HOLIDAY 2027-03-04") == "OK"
    expect inbox("ann", "COVER") == ["oak 2027-03-04 COVER lapsed"]
    expect send("olga", "SCHOOLDAY 2027-03-04") == "OK"
    expect duty_on("2027-03-04") == "driver=gran"
    expect_refused("ann", "VOLUNTEER oak 2027-03-04", "unneeded")
  })
}

test "whatever fails, a call is answered whole or not at all, and a retry sends no note twice" {
  with_fox(() => {
    expect send("ann", "POST mia 2027-03-04 Cello") == "OK 1 driver=gran"
    expect send("gran", "ASK oak 2027-03-04") == "OK"
    reply = simulate(() => send("olga", "VOLUNTEER oak 2027-03-04"))

    reconnect("olga")
    was_saved = duty_on("2027-03-04") == "driver=olga"
    expect was_saved or reply != "OK driver=olga"
    expect inbox("olga").has("oak 2027-03-04 COVER wanted by=gran") != was_saved
    expect send("olga", "VOLUNTEER oak 2027-03-04") == "OK driver=olga"
    expect inbox("olga") == [
      "oak 2027-03-04 COVER taken by=olga",
      "oak 2027-03-04 CHANGED driver=olga",
      "oak 2027-03-04 NOTE 1 mia ann Cello",
    ]
  })
}

test "volunteers offer to take the ride of a driver who is away, and that driver chooses one" {
  with_fox(() => {
    expect send("gran", "AWAY 2027-03-04") == "OK"
    for (person, number) in [("bob", 1), ("bob", 1), ("ann", 2)] {
      expect send(person, "VOLUNTEER oak 2027-03-04") == "OK swap={number}"
    }

    for person in ["gran", "bob"] {
      expect inbox(person).has("oak 2027-03-04 SWAP 1 volunteered from=gran to=bob date=2027-03-04")
    }

    expect duty_on("2027-03-04") == "no-driver=away:gran"
    expect_refused("bob", "ACCEPT 1", "theirs")
    expect_refused("olga", "ACCEPT 1", "swap")

    expect send("gran", "ACCEPT 1") == "OK"
    expect duty_on("2027-03-04") == "driver=bob"
    expect inbox("bob", "SWAP") == ["oak 2027-03-04 SWAP 1 agreed from=gran to=bob date=2027-03-04"]
    expect inbox("ann", "SWAP") == ["oak 2027-03-04 SWAP 2 lapsed from=gran to=ann date=2027-03-04"]
  })
}

test "ASK doesn't accept a volunteer's offer, and BACK ends the offer but not the call" {
  with_fox(() => {
    expect send("gran", "AWAY 2027-03-04") == "OK"
    expect send("bob", "VOLUNTEER oak 2027-03-04") == "OK swap=1"
    expect send("gran", "ASK oak 2027-03-04") == "OK"
    expect duty_on("2027-03-04") == "no-driver=away:gran"

    expect send("gran", "BACK 2027-03-04") == "OK"
    expect inbox("bob", "SWAP") == ["oak 2027-03-04 SWAP 1 lapsed from=gran to=bob date=2027-03-04"]
    expect_refused("gran", "ACCEPT 1", "closed")
    expect send("ann", "VOLUNTEER oak 2027-03-04") == "OK driver=ann"
  })
}

test "when a driver accepts one volunteer as another answers her call, just one gets the ride" {
  with_fox(() => {
    expect send("gran", "AWAY 2027-03-04") == "OK"
    expect send("bob", "VOLUNTEER oak 2027-03-04") == "OK swap=1"
    expect send("gran", "ASK oak 2027-03-04") == "OK"
    requests = [("gran", "ACCEPT 1"), ("ann", "VOLUNTEER oak 2027-03-04")]
    replies = simulate(only: [], () => tasks.map(requests, ((name, line)) => send(name, line)))

    (driver, ending) = if replies[0] == "OK" {
      expect replies[1].starts_with("ERR unneeded ")
      ("bob", "lapsed")
    } else {
      expect replies[0].starts_with("ERR closed ") and replies[1] == "OK driver=ann"
      ("ann", "taken by=ann")
    }

    expect duty_on("2027-03-04") == "driver={driver}"
    expect inbox("olga") == ["oak 2027-03-04 COVER {ending}"]
  })
}

fn lines_of(person: Str, request: Str) -> List<Text> {
  send(person, request).lines().map(line => "{line}")
}

test "the organizer finds the rides of a driver who is gone, and covers them" {
  with_fox(() => {
    restart_without(["gran"])
    expect lines_of("olga", "UNCOVERED 2027-03-04 2027-03-18") == [
      "OK 2",
      "RIDE oak 2027-03-04 no-driver=gone:gran riders=leo,mia asked=-",
      "RIDE oak 2027-03-18 no-driver=gone:gran riders=leo,mia asked=-",
    ]

    expect send("bob", "VOLUNTEER oak 2027-03-04") == "OK swap=1"
    for person in ["bob", "olga"] {
      expect inbox(person) == ["oak 2027-03-04 SWAP 1 volunteered from=olga to=bob date=2027-03-04"]
    }

    expect send("olga", "ACCEPT 1") == "OK"
    expect duty_on("2027-03-04") == "driver=bob"
    expect send("olga", "VOLUNTEER oak 2027-03-18") == "OK driver=olga"
    expect send("olga", "UNCOVERED 2027-03-04 2027-03-18") == "OK 0"

    expect send("olga", "ASK oak 2027-04-01") == "OK"
    restart_without([])
    expect inbox("ann", "COVER") == ["oak 2027-04-01 COVER lapsed"]
    expect ["2027-04-01", "2027-03-04", "2027-03-18"].map(date => duty_on(date))
      == ["driver=gran", "driver=bob", "driver=olga"]
  })
}

test "each person's lists have their own rides, and the uncovered ones that they may see" {
  with_fox(() => {
    for line in ["TURN elm 2027-03-04 pat,gran", "CHILD ivy elm fox"] {
      expect send("olga", line) == "OK"
    }

    expect send("gran", "AWAY 2027-03-11") == "OK"
    expect send("ann", "ASK oak 2027-03-11") == "OK"
    span = "2027-03-04 2027-03-11"
    elm = "RIDE elm 2027-03-11 no-driver=away:gran riders=ivy asked=-"
    oak = "RIDE oak 2027-03-11 driver=ann riders=leo,mia asked=ann"
    expect lines_of("gran", "RIDES {span}")
      == ["OK 2", "RIDE oak 2027-03-04 driver=gran riders=leo,mia asked=-", elm]
    expect lines_of("olga", "UNCOVERED {span}") == ["OK 2", elm, oak]
    expect lines_of("bob", "UNCOVERED {span}") == ["OK 1", oak]
    expect lines_of("pat", "UNCOVERED {span}") == ["OK 1", elm]
    expect send("zed", "UNCOVERED {span}") == "OK 0"
    expect send("olga", "RIDES {span}") == "OK 0"

    expect send("bob", "ABSENT leo 2027-03-04") == "OK driver=gran"
    expect lines_of("bob", "RIDES {span}") == ["OK 1", oak]
  })
}

test "a list covers up to 31 days, and a refusal leaves the connection open" {
  with_fox(() => {
    expect lines_of("ann", "RIDES 2027-03-04 2027-04-03") == [
      "OK 5",
      "RIDE oak 2027-03-04 driver=gran riders=leo,mia asked=-",
      "RIDE oak 2027-03-11 driver=ann riders=leo,mia asked=-",
      "RIDE oak 2027-03-18 driver=gran riders=leo,mia asked=-",
      "RIDE oak 2027-03-25 driver=ann riders=leo,mia asked=-",
      "RIDE oak 2027-04-01 driver=gran riders=leo,mia asked=-",
    ]

    expect send("olga", "HOLIDAY 2027-03-11") == "OK"
    expect send("ann", "RIDES 2027-03-04 2027-04-03").starts_with("OK 4\n")
    expect_refused("ann", "RIDES 2027-03-04 2027-04-04", "span")
    expect_refused("ann", "UNCOVERED 2027-03-11 2027-03-04", "order")
    expect_refused("ann", "RIDES 2027-02-28", "over")
    for date in ["2027-03-05", "2027-03-11"] {
      expect_refused("ann", "VOLUNTEER oak {date}", "unneeded")
    }

    // Listing them saved no ride, so the holiday sent no mail.
    expect send("ann", "LISTEN 0") == "OK"
  })
}

test "a listener's list shows a trade whole or not at all, with no mail among its lines" {
  with_fox(() => {
    expect send("gran", "SWAP oak 2027-03-04 ann 2027-03-11") == "OK 1"
    expect send("bob", "LISTEN 0") == "OK"
    requests = [("ann", "ACCEPT 1"), ("bob", "RIDES 2027-03-04 2027-03-11")]
    replies = simulate(only: [], () => tasks.map(requests, ((name, line)) => send(name, line)))
    expect [("gran", "ann"), ("ann", "gran")].any(
      ((first, second)) => replies[1].contains(
        "OK 2\nRIDE oak 2027-03-04 driver={first} riders=leo,mia asked=-\n"
          + "RIDE oak 2027-03-11 driver={second} riders=leo,mia asked=-"
      )
    )
  })
}

// ## Reading notes again

const notes_request = "NOTES oak 2027-03-04"

fn expect_ok(person: Str, line: Str) {
  reply = send(person, line)
  expect (line, reply, reply.starts_with("OK")) == (line, reply, true)
}

test "NOTES lists one ride's notes in order, through a restart, and leaves the mail as it was" {
  with_oak(() => {
    expect_ok("ann", "POST mia 2027-03-04 Cello in room 4")
    expect_ok("bob", "POST leo 2027-03-18 Dentist")
    expect_ok("bob", "POST leo 2027-03-04 Needs his booster")
    for is_restarted in [false, true] {
      if is_restarted { restart_without([]) }
      for person in ["gran", "ann", "bob"] {
        expect lines_of(person, notes_request)
          == ["OK 2", "NOTE 1 mia ann Cello in room 4", "NOTE 2 leo bob Needs his booster"]
      }

      expect lines_of("gran", "NOTES oak 2027-03-18") == ["OK 1", "NOTE 1 leo bob Dentist"]
    }

    expect lines_of("gran", "LISTEN 0") == [
      "OK",
      "MAIL 1 oak 2027-03-04 NOTE 1 mia ann Cello in room 4",
      "MAIL 2 oak 2027-03-18 NOTE 1 leo bob Dentist",
      "MAIL 3 oak 2027-03-04 NOTE 2 leo bob Needs his booster",
    ]
  })
}

test "reading the notes of a ride that has none doesn't save it" {
  with_oak(() => {
    expect send("ann", "NOTES oak 2027-03-11") == "OK 0"
    expect send("olga", "HOLIDAY 2027-03-11") == "OK"
    for person in people { expect send(person, "LISTEN 0") == "OK" }
  })
}

test "a driver who took a swap lists its notes, with those that ABSENT and PRESENT leave" {
  with_oak(() => {
    expect_ok("ann", "POST mia 2027-03-04 Cello")
    expect_ok("gran", "SWAP oak 2027-03-04 zed")
    expect_ok("zed", "ACCEPT 1")
    expect lines_of("zed", notes_request) == ["OK 1", "NOTE 1 mia ann Cello"]

    for word in ["ABSENT", "PRESENT"] { expect_ok("bob", "{word} leo 2027-03-04") }
    notes: List<Text> = [
      "NOTE 1 mia ann Cello",
      "NOTE 2 leo bob (won't be riding)",
      "NOTE 3 leo bob (is riding after all)",
    ]

    expect send("zed", notes_request) == "OK 3\n{notes.join("\n")}"
    expect inbox("zed", "NOTE") == notes.map(note => "oak 2027-03-04 {note}")
  })
}

test "a note is listed though it was returned, or its child has left the pool" {
  with_oak(() => {
    listed = "OK 1\nNOTE 1 mia ann Cello"
    expect send("gran", "AWAY 2027-03-04") == "OK"
    expect send("ann", "POST mia 2027-03-04 Cello") == "OK 1 no-driver=away:gran"
    expect send("bob", notes_request) == listed
    expect send("gran", "BACK 2027-03-04") == "OK"
    expect send("gran", notes_request) == listed

    for line in ["TURN elm 2027-03-04 pat", "CHILD mia elm lee"] { expect_ok("olga", line) }
    expect send("gran", notes_request) == listed
    expect send("pat", "NOTES elm 2027-03-04") == "OK 0"
  })
}

test "NOTES refuses what CAR does in the same words, and the connection stays open" {
  with_oak(() => {
    expect_ok("ann", "POST mia 2027-03-04 Cello")
    expect send("zed", notes_request) == send("ann", "NOTES ash 2027-03-04")
    for (person, arguments, word) in [
      ("zed", "oak 2027-03-04", "pool"),
      ("ann", "ash 2027-03-04", "pool"),
      ("gran", "oak", "args"),
      ("gran", "oak 2027-03-04 2027-03-11", "args"),
      ("gran", "Oak thursday", "name"),
      ("gran", "oak thursday", "date"),
      ("gran", "oak 2027-02-28", "over"),
      ("gran", "oak 2028-03-09", "far"),
    ] {
      expect_refused(person, "NOTES {arguments}", word)
      expect send(person, "NOTES {arguments}") == send(person, "CAR {arguments}")
    }
  })
}

// A note of 1,000 bytes.
fn long_text(number: Int) -> Text { number.zero_pad(1_000) }

// Ann posts the first 50 notes, and Bob the rest.
fn long_note(number: Int) -> Text {
  "NOTE {number} {if number <= 50 { "mia ann" } else { "leo bob" }} {long_text(number)}"
}

test "a listener's lists are whole while notes are posted, with no mail among their lines" {
  with_oak(() => {
    for n in 1..=50 { expect_ok("ann", "POST mia 2027-03-04 {long_text(n)}") }

    var lines = lines_of("gran", "LISTEN 0")
    expect lines.remove(0) == "OK"
    for n in 51..=100 {
      requests: List<(Str, Text)> = [
        ("bob", "POST leo 2027-03-04 {long_text(n)}"),
        ("gran", notes_request),
      ]
      replies = tasks.map(requests, ((name, line)) => lines_of(name, line))
      expect replies[0] == ["OK {n} driver=gran"]
      lines.extend(replies[1])
    }

    var mail = List<Text>(), list_count = 0, at = 0
    while at < lines.size {
      if lines[at].strip_prefix("OK ")?.to_int() is some(count) {
        expect 50 <= count <= 100
        for n in 1..=count { expect lines[at + n] == long_note(n) }
        list_count += 1
        at += count
      } else {
        mail.push(lines[at])
      }

      at += 1
    }

    expect list_count == 50
    expect mail == List.filled_by(100, i => "MAIL {i + 1} oak 2027-03-04 {long_note(i + 1)}")
  })
}
