// A broker with no network or disk, for tests of what requests do.
import time { Date }
import server/saved_state
import ./caller { Caller }
import ./commands
import ./names { Name }
import ./plan { RideId }
import ./protocol
import ./queries
import ./state { State }

pub fn date(text: Str) -> Date { Date.parse(text) else panic("not a date") }

pub const people: List<Name> = ["olga", "ann", "bob", "cat", "dan", "gran", "pat", "sam"]

fn first_state() -> State {
  var state = State()
  state.set_people(people, "olga")
  state
}

// It begins on Monday 2027-03-01, with an empty roster that olga keeps.
pub type Broker {
  pub state: State = first_state(),
  pub first_open: Date = date("2027-03-01"),
  pub readonly tokens: List<Name> = people,  // Who was given a token at the last start.
  positions: Map<Name, Int> = Map(),         // How far each person has read.
}

pub fn Broker.new() -> Broker { Broker {} }

// ## Requests

// Handles a request as talk.stet does. Returns the reply, without the message if it's an ERR.
pub fn Broker.send(edit self, name: Name, line: Str) -> Text {
  caller = Caller { name, first_open: @first_open }
  var draft = copy @state
  reply = match protocol.parse(line) {
    :query(query) => queries.run(draft, caller, query)
    :command(command) => commands.run(edit draft, caller, command)
    :listen(_) => panic("LISTEN needs a connection")
  } catch reason {
    return "ERR {reason.name}"
  }

  @commit(draft)
  reply
}

fn Broker.commit(edit self, take draft: State) {
  var tx = saved_state.fake_tx("", Moment.epoch())
  saved_state.run_rules(@state, draft, edit tx)
  expect tx.broken_rule is none
  @state = draft
}

pub fn Broker.expect_ok(edit self, person: Name, line: Str) {
  reply = @send(person, line)
  expect (line, reply, reply.starts_with("OK")) == (line, reply, true)
}

pub fn Broker.organize(edit self, lines: [Str]) {
  for line in lines { expect @send("olga", line) == "OK" }
}

// ## Mail

// Returns the person's mail since the last call, as a listener gets it.
pub fn Broker.mail(edit self, name: Name) -> List<Text> {
  caller = Caller { name, first_open: @first_open }
  var position = @positions.get(name) else 0, text = ""
  while position < @state.inboxes.last_number(name) {
    text.add(queries.next_mail(@state, caller, edit position))
  }

  // A client carries on from its last number, so the numbers have to rise.
  var last = @positions.get(name) else 0
  for line in text.lines() {
    number = line.words().get(1)?.to_int() else panic("no number")
    expect last < number <= position
    last = number
  }

  @positions[name] = position
  text.lines().map(line => "{line}")
}

// The same, without "MAIL" and the numbers.
pub fn Broker.news(edit self, name: Name) -> List<Text> {
  @mail(name).map(line => "{line.trim_prefix("MAIL ").cut(' ').1 else panic("no number")}")
}

// The same, without the ride too, which has to be `thursday`. With a `kind`, it leaves out the
// rest.
pub fn Broker.events(edit self, name: Name, kind: Str? = none) -> List<Text> {
  of_kind(@news(name), kind)
    .map(line => "{line.strip_prefix("oak 2027-03-04 ") else panic("another ride")}")
}

// Keeps the news of one kind, such as COVER, or all of it if there's no `kind`.
pub fn of_kind(news: [Text], kind: Str?) -> List<Text> {
  news.filter(line => kind is none or line.words().get(2) == kind)
}

// Everyone reads the mail that's waiting, so that a test sees only what comes later.
pub fn Broker.read_all_mail(edit self) {
  for person in people { _ = @mail(person) }
}

// Everyone sends LISTEN 0, so that their mail comes again from the start.
pub fn Broker.listen_from_start(edit self) { @positions.clear() }

// ## Starts and time

// Starts again with tokens for just these people.
pub fn Broker.restart(edit self, names: [Name], organizer: Name = "olga") {
  @tokens = names
  var draft = copy @state
  draft.set_people(names, organizer)
  for id in draft.rides_missing_news(@first_open) { draft.send_missing_news(id) }
  @commit(draft)
}

pub fn Broker.restart_without(edit self, missing: [Name], organizer: Name = "olga") {
  @restart(people.filter(person => not missing.has(person)), organizer)
}

// Does all that the sweeper would.
pub fn Broker.sweep(edit self) {
  while @state.has_any_before(@first_open) {
    var draft = copy @state
    draft.remove_some_before(@first_open)
    @commit(draft)
  }
}

// ## The pool that most tests begin with

// Ann's Mia and Bob's Leo ride on Thursdays. Gran and Ann take turns, and Gran has 2027-03-04.
pub const oak: [Str] = [
  "HOUSEHOLD lee ann",
  "HOUSEHOLD kim bob",
  "TURN oak 2027-03-04 gran,ann",
  "CHILD mia oak lee",
  "CHILD leo oak kim",
]

// Gran's first ride.
pub const thursday: RideId = RideId { date: date("2027-03-04"), pool: "oak" }

pub fn oak_broker() -> Broker {
  var broker = Broker {}
  broker.organize(oak)
  broker
}

// Ann has left a note on Gran's ride, and nobody has read it yet.
pub fn broker_with_note() -> Broker {
  var broker = oak_broker()
  expect broker.send("ann", "POST mia 2027-03-04 Cello") == "OK 1 driver=gran"
  broker
}
