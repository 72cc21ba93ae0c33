// The steps that scenes share: starting the server, and talking to it as its clients do.
import server/scenarios { close, start, wait, write_bytes }
import /src/helpers
import /src/main

// ## Starting the server

pub const people: [Str] = ["olga", "ann", "bob", "cy", "gran", "pat", "zed"]

pub fn token_of(person: Str) -> Text { "{person}-0123456789abcdef" }

pub fn tokens_setting(names: [Str]) -> Text {
  "TOKENS={names.map(person => "{person}:{token_of(person)}").join(",")}"
}

pub fn flags(organizer: Text = "olga", calendar: List<Text> = ["--zone", "UTC"]) -> List<Text> {
  ["--listen", "127.0.0.1:8090", "--organizer", organizer] + calendar
}

pub fn with_server(scenario: fn()) { with_server_on([], scenario) }

pub fn with_server_on(files: [(Str, [u8])], scenario: fn()) {
  main.run_scene(flags() + [tokens_setting(people)], files, scenario)
}

// Starts the server on Monday 2027-03-01, with the pool oak, and with everyone signed in.
pub fn with_oak(scenario: fn()) {
  with_server(() => {
    for person in people { sign_in(person) }
    for line in helpers.oak { expect send("olga", line) == "OK" }
    scenario()
  })
}

// Restarts the server with other settings for when rides are over, and lets it sweep.
pub fn restart_with(calendar: [Text]) {
  start(flags(calendar: calendar))
  wait(1s)
  for person in people { reconnect(person) }
}

// Restarts the server with a token for everyone else, and signs them in.
pub fn restart_without(missing: [Str]) {
  others = people.filter(person => not missing.has(person))
  start([tokens_setting(others)])
  for person in others { reconnect(person) }
}

// ## Clients

// Sends a line on the named connection, which stays open, and returns the lines that come back.
pub fn send(connection: Str, line: Str) -> Text {
  write_bytes(connection, "{line}\n", 2s).bytes().utf8_lossy().trim_end()
}

pub fn lines_of(person: Str, request: Str) -> List<Text> {
  send(person, request).lines().map(line => "{line}")
}

pub fn receive(connection: Str) -> Text {
  write_bytes(connection, "", 1s).bytes().utf8_lossy().trim_end()
}

// Opens a connection that's named after the person.
pub fn sign_in(person: Str) {
  expect send(person, "LOGIN {token_of(person)}") == "OK {person}"
}

pub fn reconnect(person: Str) {
  close(person)
  sign_in(person)
}

pub fn expect_ok(person: Str, line: Str) {
  reply = send(person, line)
  expect (line, reply, reply.starts_with("OK")) == (line, reply, true)
}

pub fn expect_refused(person: Str, line: Str, word: Str) {
  reply = send(person, line)
  expect (line, reply, reply.starts_with("ERR {word} ")) == (line, reply, true)
}

// All of the person's mail, without "MAIL" and the numbers. With a `kind`, it leaves out the rest.
pub fn inbox(person: Str, kind: Str? = none) -> List<Text> {
  lines = send(person, "LISTEN 0").lines().map(line => line.words().list())
  reconnect(person)
  helpers.of_kind(lines[1..].map(words => words[2..].join(" ")), kind)
}
