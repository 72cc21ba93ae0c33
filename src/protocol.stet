// Parses a line into a request. README.md lists the commands.
import time { Date }
import ./calendar { Span }
import ./listing { Listing }
import ./names { Name, NoteText }
import ./notes { PostText }
import ./plan { RideId }
import ./rejection { Rejection }
import ./roster { Child, Parents }
import ./rota { Rota, RotaNames }

pub type Request = query(Query) | command(Command) | listen(after: Int)

pub type Query = ride(child: Name, date: Date) | car(RideId) | notes(RideId) | list(Listing, Span)

// A request that changes something.
pub type Command =
  | post(child: Name, date: Date, text: PostText)
  | set_absent(child: Name, date: Date, is_absent: Bool)
  | offer(ride: RideId, to: Name, in_return: Date?)
  | accept(number: Int)
  | decline(number: Int)
  | set_asking(ride: RideId, is_asking: Bool)
  | volunteer(ride: RideId)
  | organize(RosterChange)
  | set_away(Span, is_away: Bool)

pub type RosterChange =
  | household(name: Name, parents: Parents)
  | turn(pool: Name, first: Date, drivers: RotaNames?)
  | child(name: Name, child: Child)
  | leave(child: Name)
  | set_holiday(Span, is_holiday: Bool)

// Returns the token, if the line is a LOGIN.
pub fn parse_login(line: [u8]) -> Str? {
  ["LOGIN", token] = (try line.utf8()).words().list()[..] else return none
  token
}

pub fn parse(line: [u8]) -> Request {
  if not (line.words().first()?.utf8() is some(word) and is_command(word)) {
    fail Rejection.unknown
  }

  text = line.utf8() else fail Rejection.encoding
  words = text.words().list()
  match words[..] {
    ["LISTEN", after] => :listen(parse_number(after))
    ["RIDE", child, date] => :query(:ride(parse_name(child), parse_date(date)))
    ["CAR", pool, date] => :query(:car(parse_ride(pool, date)))
    ["NOTES", pool, date] => :query(:notes(parse_ride(pool, date)))
    ["RIDES", ..] => :query(:list(:mine, parse_span(words[1..])))
    ["UNCOVERED", ..] => :query(:list(:uncovered, parse_span(words[1..])))
    ["POST", child, date, _, ..] => {
      note = NoteText.of(after_words(text, 3)) else fail Rejection.text
      posted = PostText.of(note) else fail Rejection.reserved
      :command(:post(parse_name(child), parse_date(date), posted))
    }
    ["ABSENT", child, date] => :command(:set_absent(parse_name(child), parse_date(date), true))
    ["PRESENT", child, date] => :command(:set_absent(parse_name(child), parse_date(date), false))
    ["SWAP", pool, date, to] => :command(:offer(parse_ride(pool, date), parse_name(to), none))
    ["SWAP", pool, date, to, in_return] =>
      :command(:offer(parse_ride(pool, date), parse_name(to), parse_date(in_return)))
    ["ACCEPT", number] => :command(:accept(parse_number(number)))
    ["DECLINE", number] => :command(:decline(parse_number(number)))
    ["ASK", pool, date] => :command(:set_asking(parse_ride(pool, date), true))
    ["UNASK", pool, date] => :command(:set_asking(parse_ride(pool, date), false))
    ["VOLUNTEER", pool, date] => :command(:volunteer(parse_ride(pool, date)))
    ["HOUSEHOLD", name, parents] => organize(:household(parse_name(name), parse_parents(parents)))
    ["TURN", pool, first, "-"] => organize(:turn(parse_name(pool), parse_date(first), none))
    ["TURN", pool, first, drivers] =>
      organize(:turn(parse_name(pool), parse_date(first), parse_rota_names(drivers)))
    ["CHILD", name, pool, households] => parse_child(name, pool, households, none)
    ["CHILD", name, pool, households, week] => parse_child(name, pool, households, parse_date(week))
    ["LEAVE", child] => organize(:leave(parse_name(child)))
    ["HOLIDAY", ..] => organize(:set_holiday(parse_span(words[1..]), true))
    ["SCHOOLDAY", ..] => organize(:set_holiday(parse_span(words[1..]), false))
    ["AWAY", ..] => :command(:set_away(parse_span(words[1..]), true))
    ["BACK", ..] => :command(:set_away(parse_span(words[1..]), false))
    else => fail Rejection.args
  }
}

// `parse` can't go by its own patterns for this. An unknown command closes the connection, while a
// known one that isn't UTF-8, or has the wrong arguments, matches no pattern either and leaves it
// open. So a new command goes both here and there.
fn is_command(word: Str) -> Bool {
  word is "LISTEN" | "RIDE" | "CAR" | "POST" | "ABSENT" | "PRESENT" | "SWAP" | "ACCEPT" | "DECLINE"
    | "HOUSEHOLD" | "TURN" | "CHILD" | "LEAVE" | "HOLIDAY" | "SCHOOLDAY" | "AWAY" | "BACK" | "ASK"
    | "UNASK" | "VOLUNTEER" | "RIDES" | "UNCOVERED" | "NOTES"
}

// Returns the rest of a line, with the spacing inside it as it was written.
fn after_words(line: Str, count: Int) -> Str {
  var rest = line.trim()
  for word in line.words().list().first_items(count) { rest = rest.trim_prefix(word).trim_start() }
  rest
}

fn organize(take change: RosterChange) -> Request { :command(:organize(change)) }

fn parse_child(name: Str, pool: Str, households: Str, week: Date?) -> Request {
  names = parse_rota_names(households)
  if week is none and names.size > 1 { fail Rejection.week }

  // A single household has every week, so any date can anchor it.
  rota = Rota { names, anchor: week else time.date(Moment.epoch()) }
  organize(:child(parse_name(name), Child { pool: parse_name(pool), households: rota }))
}

fn parse_name(word: Str) -> Name { Name.of(word) else fail Rejection.name }

fn parse_names(word: Str) -> List<Name> { word.split(',').list().map(part => parse_name(part)) }

fn parse_parents(word: Str) -> Parents { Parents.of(parse_names(word)) else fail Rejection.many }

fn parse_rota_names(word: Str) -> RotaNames {
  RotaNames.of(parse_names(word)) else fail Rejection.many
}

fn parse_number(word: Str) -> Int { word.parse_digits(10) else fail Rejection.number }

fn parse_date(word: Str) -> Date { Date.parse(word) else fail Rejection.date }

fn parse_span(words: [Str]) -> Span {
  match words {
    [only] => Span { first: parse_date(only), last: parse_date(only) }
    [first, last] => Span { first: parse_date(first), last: parse_date(last) }
    else => fail Rejection.args
  }
}

fn parse_ride(pool: Str, date: Str) -> RideId {
  RideId { pool: parse_name(pool), date: parse_date(date) }
}
