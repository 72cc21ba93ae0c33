// These tests run the real main on a simulated network, disk and clock.
import server/scenarios { checkpoint, send_sigterm, set_disk_fault, write_bytes }

with scenarios

const people: [Str] = ["olga", "ann", "bob", "gran", "pat"]

fn token_of(person: Str) -> Text { "{person}-0123456789abcdef" }

fn with_server(scenario: fn()) {
  tokens = people.map(person => "{person}:{token_of(person)}").join(",")
  scenarios.run(
    main,
    settings: [
      "--listen",
      "127.0.0.1:8090",
      "--organizer",
      "olga",
      "--zone",
      "UTC",
      "TOKENS={tokens}",
    ],
    scenario,
  )
}

// Sends a line on the named connection, which stays open, and returns the lines that come back.
fn send(connection: Str, line: Str) -> Text {
  write_bytes(connection, "{line}\n", 2s).bytes().utf8_lossy().trim_end()
}

// Opens a connection that's named after the person.
fn sign_in(person: Str) {
  expect send(person, "LOGIN {token_of(person)}") == "OK {person}"
}

test "nothing runs until a client has signed in" {
  with_server(() => {
    for (first_line, code) in [("HOUSEHOLD lee ann", "login"), ("LOGIN olga", "token")] {
      reply = write_bytes(code, "{first_line}\nLOGIN {token_of("olga")}\n", 1s)
      expect reply.bytes().starts_with("ERR {code} ") and reply.bytes().count(c => c == '\n') == 1
      expect reply.is_closed()
    }
  })
}

test "only the organizer sets up a household, from people who can sign in" {
  with_server(() => {
    sign_in("olga")
    sign_in("ann")
    expect send("ann", "HOUSEHOLD lee ann") == "ERR organizer only the organizer may do that"
    expect send("olga", "HOUSEHOLD lee ann,zed").starts_with("ERR person ")
    expect send("olga", "\r\nHOUSEHOLD lee ann,bob\r") == "OK"
  })
}

test "a line that isn't a command, or is too long, closes the connection" {
  with_server(() => {
    sign_in("olga")
    unknown = write_bytes("olga", "HELLO\nHOUSEHOLD lee ann\n", 1s)
    expect unknown.bytes() == "ERR unknown there's no such command\n" and unknown.is_closed()

    sign_in("ann")
    expect send("ann", "x".repeat(3_000)) == "BYE long"
  })
}

test "a change that can't be saved is reported, and works once there's room" {
  with_server(() => {
    sign_in("olga")
    set_disk_fault(:full)
    expect send("olga", "HOUSEHOLD lee ann").starts_with("ERR unsaved ")
    set_disk_fault(:ok)
    expect send("olga", "HOUSEHOLD lee ann") == "OK"
  })
}

test "a shutdown doesn't wait for an idle client" {
  with_server(() => {
    sign_in("ann")
    since = checkpoint()
    send_sigterm()
    expect since.exit_codes() == [0]
    expect checkpoint().at - since.at < 1000
  })
}
