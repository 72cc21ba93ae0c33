// The list of a ride's notes that NOTES gives.
import tasks
import server/scenarios
import ./steps {
  expect_ok, expect_refused, inbox, lines_of, people, restart_without, send, with_oak,
}

with scenarios

const notes_request = "NOTES oak 2027-03-04"

// A note of 1,000 bytes.
fn long_text(number: Int) -> Text { number.zero_pad(1_000) }

// Ann posts the first 50 notes, and Bob the rest.
fn long_note(number: Int) -> Text {
  "NOTE {number} {if number <= 50 { "mia ann" } else { "leo bob" }} {long_text(number)}"
}

test "NOTES lists one ride's notes in order, through a restart, and leaves the mail as it was" {
  with_oak(() => {
    expect_ok("ann", "POST mia 2027-03-04 Cello in room 4")
    expect_ok("bob", "POST leo 2027-03-18 Dentist")
    expect_ok("bob", "POST leo 2027-03-04 Needs his booster")
    for is_restarted in [false, true] {
      if is_restarted { restart_without([]) }
      for person in ["gran", "ann", "bob"] {
        expect lines_of(person, notes_request)
          == ["OK 2", "NOTE 1 mia ann Cello in room 4", "NOTE 2 leo bob Needs his booster"]
      }

      expect lines_of("gran", "NOTES oak 2027-03-18") == ["OK 1", "NOTE 1 leo bob Dentist"]
    }

    expect lines_of("gran", "LISTEN 0") == [
      "OK",
      "MAIL 1 oak 2027-03-04 NOTE 1 mia ann Cello in room 4",
      "MAIL 2 oak 2027-03-18 NOTE 1 leo bob Dentist",
      "MAIL 3 oak 2027-03-04 NOTE 2 leo bob Needs his booster",
    ]
  })
}

test "reading the notes of a ride that has none doesn't save it" {
  with_oak(() => {
    expect send("ann", "NOTES oak 2027-03-11") == "OK 0"
    expect send("olga", "HOLIDAY 2027-03-11") == "OK"
    for person in people { expect send(person, "LISTEN 0") == "OK" }
  })
}

test "a driver who took a swap lists its notes, with those that ABSENT and PRESENT leave" {
  with_oak(() => {
    expect_ok("ann", "POST mia 2027-03-04 Cello")
    expect_ok("gran", "SWAP oak 2027-03-04 zed")
    expect_ok("zed", "ACCEPT 1")
    expect lines_of("zed", notes_request) == ["OK 1", "NOTE 1 mia ann Cello"]

    for word in ["ABSENT", "PRESENT"] { expect_ok("bob", "{word} leo 2027-03-04") }
    notes: List<Text> = [
      "NOTE 1 mia ann Cello",
      "NOTE 2 leo bob (won't be riding)",
      "NOTE 3 leo bob (is riding after all)",
    ]

    expect send("zed", notes_request) == "OK 3\n{notes.join("\n")}"
    expect inbox("zed", "NOTE") == notes.map(note => "oak 2027-03-04 {note}")
  })
}

test "a note is listed though it was returned, or its child has left the pool" {
  with_oak(() => {
    listed = "OK 1\nNOTE 1 mia ann Cello"
    expect send("gran", "AWAY 2027-03-04") == "OK"
    expect send("ann", "POST mia 2027-03-04 Cello") == "OK 1 no-driver=away:gran"
    expect send("bob", notes_request) == listed
    expect send("gran", "BACK 2027-03-04") == "OK"
    expect send("gran", notes_request) == listed

    for line in ["TURN elm 2027-03-04 pat", "CHILD mia elm lee"] { expect_ok("olga", line) }
    expect send("gran", notes_request) == listed
    expect send("pat", "NOTES elm 2027-03-04") == "OK 0"
  })
}

test "NOTES refuses what CAR does in the same words, and the connection stays open" {
  with_oak(() => {
    expect_ok("ann", "POST mia 2027-03-04 Cello")
    expect send("zed", notes_request) == send("ann", "NOTES ash 2027-03-04")
    for (person, arguments, word) in [
      ("zed", "oak 2027-03-04", "pool"),
      ("ann", "ash 2027-03-04", "pool"),
      ("gran", "oak", "args"),
      ("gran", "oak 2027-03-04 2027-03-11", "args"),
      ("gran", "Oak thursday", "name"),
      ("gran", "oak thursday", "date"),
      ("gran", "oak 2027-02-28", "over"),
      ("gran", "oak 2028-03-09", "far"),
    ] {
      expect_refused(person, "NOTES {arguments}", word)
      expect send(person, "NOTES {arguments}") == send(person, "CAR {arguments}")
    }
  })
}

test "a listener's lists are whole while notes are posted, with no mail among their lines" {
  with_oak(() => {
    for n in 1..=50 { expect_ok("ann", "POST mia 2027-03-04 {long_text(n)}") }

    var lines = lines_of("gran", "LISTEN 0")
    expect lines.remove(0) == "OK"
    for n in 51..=100 {
      requests: List<(Str, Text)> = [
        ("bob", "POST leo 2027-03-04 {long_text(n)}"),
        ("gran", notes_request),
      ]
      replies = tasks.map(requests, ((name, line)) => lines_of(name, line))
      expect replies[0] == ["OK {n} driver=gran"]
      lines.extend(replies[1])
    }

    var mail = List<Text>(), list_count = 0, at = 0
    while at < lines.size {
      if lines[at].strip_prefix("OK ")?.to_int() is some(count) {
        expect 50 <= count <= 100
        for n in 1..=count { expect lines[at + n] == long_note(n) }
        list_count += 1
        at += count
      } else {
        mail.push(lines[at])
      }

      at += 1
    }

    expect list_count == 50
    expect mail == List.filled_by(100, i => "MAIL {i + 1} oak 2027-03-04 {long_note(i + 1)}")
  })
}
