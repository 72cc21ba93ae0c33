// A plain model of SPEC.md, NOTES.md and README.md, which shares no code with the broker. It knows
// a date by the days since Monday 2027-03-01, and leaves out the quotas.
import ./names { Name }

pub const people: List<Name> = ["olga", "ann", "bob", "cat", "gran", "pat", "sam"]

// Three Thursdays, and the Mondays between them.
pub const days: [Int] = [3, 7, 10, 14, 17]

pub fn date(day: Int) -> Text { "2027-03-{(day + 1).zero_pad(2)}" }

pub data Car { pool: Name, day: Int }

pub fn Car.words(self) -> Text { "{@pool} {date(@day)}" }

// The first of the households has the week that `day` is in.
pub data Seat { pool: Name, households: List<Name>, day: Int }

pub type Request =
  | post(child: Name, day: Int, text: Text)
  | absent(child: Name, day: Int, is_absent: Bool)
  | ride(child: Name, day: Int)
  | car(Car)
  | notes(Car)
  | offer(Car, to: Name, return_day: Int?)
  | answer(number: Int, accepts: Bool)
  | ask(Car, is_asking: Bool)
  | volunteer(Car)
  | rides(first: Int, last: Int)
  | uncovered(first: Int, last: Int)
  | away(first: Int, last: Int, is_away: Bool)
  | organize(RosterChange)

pub type RosterChange =
  | holiday(first: Int, last: Int, is_holiday: Bool)
  | turn(Car, drivers: List<Name>)
  | household(Name, parents: List<Name>)
  | child(Name, Seat)
  | leave(Name)

pub data Offer { from: Name, to: Name, car: Car, return_day: Int?, status: Text = "offered" }

fn Offer.is_open(self) -> Bool { @status == "offered" or @status == "volunteered" }

data Posted { car: Car, number: Int, sender: Name, child: Name, text: Text }

type Refused { word: Text }

pub type Model {
  pub today: Int = 0,
  pub readonly offers: List<Offer> = [],
  pub readonly tokens: List<Name> = people,
  pub readonly organizer: Name = "olga",
  pub readonly calls: Map<Car, Name> = Map(),  // The asker of each open call for cover.
  pub readonly households: Map<Name, List<Name>> = Map(),
  pools: Set<Name> = Set(),
  turns: Map<Car, List<Name>> = Map(),  // Each ride's drivers, beginning with that week's.
  seats: Map<Name, Seat> = Map(),
  left: Map<Name, List<Name>> = Map(),  // The households that each child had on leaving.
  holidays: Set<Int> = Set(),
  away: Set<(Int, Name)> = Set(),
  absent: Set<(Int, Name)> = Set(),
  // Whether each ride last heard that a child is absent.
  announced: Map<(Car, Name), Bool> = Map(),
  swapped: Map<Car, Name> = Map(),
  volunteered: Set<Int> = Set(),  // The numbers of the offers that volunteers made.
  in_use: Set<Car> = Set(),       // A change to the roster sends mail only about these rides.
  notes: List<Posted> = [],
  copies: Set<(Name, Car, Int)> = Set(),
  kept: Map<(Name, Car, Text), Text> = Map(),  // Each person's latest mail on each subject.
  news: List<Text> = [],  // What this step should send, each after its receiver's name.
}

pub fn Model.new() -> Model { Model {} }

fn list(names: [Name]) -> Text {
  if names.is_empty() { "-" } else { names.sorted().join(",") }
}

// ## Working out a ride

pub fn Model.pool_of(self, child: Name) -> Name? { @seats.get(child)?.pool }

pub fn Model.holder(self, car: Car) -> Name? {
  drivers = try @turns.get(car)
  if @holidays.has(car.day) { none } else { @swapped.get(car) else drivers[0] }
}

fn Model.driver(self, car: Car) -> Name? {
  holder = try @holder(car)
  if @tokens.has(holder) and not @away.has((car.day, holder)) { holder } else { none }
}

pub fn Model.is_driver_gone(self, car: Car) -> Bool {
  @holder(car) is some(holder) and not @tokens.has(holder)
}

fn Model.is_driver_missing(self, car: Car) -> Bool {
  @holder(car) is not none and @driver(car) is none
}

fn Model.duty(self, car: Car) -> Text {
  if @driver(car) is some(name) { return "driver={name}" }
  if @holder(car) is some(name) {
    return if @tokens.has(name) { "no-driver=away:{name}" } else { "no-driver=gone:{name}" }
  }

  if @holidays.has(car.day) { "no-driver=holiday" } else { "no-driver=no-turn" }
}

fn Model.riders(self, car: Car) -> List<Name> {
  @seats.keys().filter(child => {
    @pool_of(child) == car.pool and @holder(car) is not none and not @absent.has((car.day, child))
  })
}

fn Model.audience(self, car: Car) -> List<Name> {
  parents = @riders(car).flat_map(child => {
    seat = @seats[child]
    @households[seat.households[(car.day / 7 - seat.day / 7).floor_mod(seat.households.size)]]
  })

  people.filter(person => parents.has(person) or @driver(car) == person)
}

pub fn Model.parents(self, child: Name) -> List<Name> {
  seat = @seats.get(child) else return []
  seat.households.flat_map(household => @households[household])
}

fn Model.may_see(self, person: Name, car: Car) -> Bool {
  (person == @organizer and @pools.has(car.pool))
    or @swapped.get(car) == person
    or (@turns.get(car) is some(drivers) and drivers.has(person))
    or @seats.any((child, seat) => seat.pool == car.pool and @parents(child).has(person))
}

// ## Requests

// Returns the reply, and the mail that follows from the request.
pub fn Model.send(edit self, person: Name, request: Request) -> (Text, List<Text>) {
  before = copy self
  reply = @carry_out(person, request) catch refused { return ("ERR {refused.word}", []) }
  (reply, @mail_since(before))
}

// Returns the mail that follows from a start with these tokens and this organizer.
pub fn Model.restart(edit self, tokens: [Name], organizer: Name) -> List<Text> {
  before = copy self
  @organizer = organizer
  @tokens = tokens
  @mail_since(before)
}

fn Model.mail_since(edit self, before: Model) -> List<Text> {
  for car in @turns.keys() {
    if @holder(car) is some(holder) and @away.has((car.day, holder)) { @in_use.add(car) }
  }

  for car in @in_use.keys() { @follow(before, car) }
  replace(edit @news, [])
}

fn check(holds: Bool, word: Str) {
  if not holds { fail Refused { word } }
}

fn Model.car_of(self, person: Name, child: Name, day: Int) -> Car {
  check(day >= @today, "over")
  car = Car { pool: @pool_of(child) else fail Refused { word: "child" }, day }
  check(@may_see(person, car), "child")
  car
}

fn Model.check_car(self, person: Name, car: Car) {
  check(car.day >= @today, "over")
  check(@may_see(person, car), "pool")
}

fn Model.describe(self, car: Car) -> Text {
  "OK {car.words()} {@duty(car)} riders={list(@riders(car))} audience={list(@audience(car))}"
}

fn Model.list_cars(self, first: Int, last: Int, is_listed: fn(Car) -> Bool) -> Text {
  check(first >= @today, "over")
  var lines = List<Text>()
  for day in first..=last {
    for pool in @pools.keys().sorted() {
      car = Car { pool, day }
      if not is_listed(car) { continue }
      asker: Str = @calls.get(car) else "-"
      lines.push("\nRIDE {car.words()} {@duty(car)} riders={list(@riders(car))} asked={asker}")
    }
  }

  "OK {lines.size}{lines.join("")}"
}

fn Model.list_notes(self, person: Name, car: Car) -> Text {
  @check_car(person, car)
  lines = @notes.filter(note => note.car == car).map(note => {
    check(note.sender == person or @copies.has((person, car, note.number)), "audience")
    "\nNOTE {note.number} {note.child} {note.sender} {note.text}"
  })

  "OK {lines.size}{lines.join("")}"
}

fn Model.carry_out(edit self, person: Name, request: Request) -> Text {
  match request {
    :post(child, day, text) => {
      check(text != "(won't be riding)" and text != "(is riding after all)", "reserved")
      car = @car_of(person, child, day)
      reply = "OK {@post(car, person, child, text)} {@duty(car)}"
      return if @absent.has((day, child)) { "{reply} absent" } else { reply }
    }
    :absent(child, day, is_absent) => {
      car = @car_of(person, child, day)
      check(person == @organizer or @parents(child).has(person), "parent")
      was_announced = @announced.get((car, child)) == true
      if is_absent and not (@absent.has((day, child)) and was_announced) {
        @announce(car, person, child, true)
        @absent.add((day, child))
      } else if not is_absent and (@absent.has((day, child)) or was_announced) {
        @absent.swap_remove((day, child))
        @announce(car, person, child, false)
      }

      return "OK {@duty(car)}"
    }
    :ride(child, day) => return @describe(@car_of(person, child, day))
    :car(car) => {
      @check_car(person, car)
      return @describe(car)
    }
    :notes(car) => return @list_notes(person, car)
    :offer(car, to, return_day) => return "OK {@offer(Offer { from: person, to, car, return_day })}"
    :answer(number, accepts) => @answer(person, number, accepts)
    :ask(car, is_asking) => @ask(person, car, is_asking)
    :volunteer(car) => return @volunteer(person, car)
    :rides(first, last) =>
      return @list_cars(first, last, car => @holder(car) == person or @audience(car).has(person))
    :uncovered(first, last) => return @list_cars(first, last, car => {
      @may_see(person, car) and (@is_driver_missing(car) or @calls.has(car))
    })
    :away(first, last, is_away) => {
      check(first >= @today, "over")
      for day in first..=last {
        if is_away { @away.add((day, person)) } else { @away.swap_remove((day, person)) }
      }
    }
    :organize(change) => {
      check(person == @organizer, "organizer")
      @organize(change)
    }
  }

  "OK"
}

fn Model.post(edit self, car: Car, sender: Name, child: Name, text: Str) -> Int {
  number = @notes.count(note => note.car == car)
  if @notes.has(Posted { car, number, sender, child, text }) { return number }

  note = Posted { car, number: number + 1, sender, child, text }
  @notes.push(note)
  @in_use.add(car)
  @copy_notes(car)
  if @driver(car) is none { @tell(sender, car, "RETURNED {note.number} {@duty(car)}") }
  note.number
}

fn Model.announce(edit self, car: Car, sender: Name, child: Name, is_absent: Bool) {
  _ = @post(
    car,
    sender,
    child,
    if is_absent { "(won't be riding)" } else { "(is riding after all)" },
  )
  @announced[(car, child)] = is_absent
}

fn Model.organize(edit self, change: RosterChange) {
  match change {
    :holiday(first, last, is_holiday) => {
      check(first >= @today, "over")
      for day in first..=last {
        if is_holiday { @holidays.add(day) } else { @holidays.swap_remove(day) }
      }
    }
    :turn(first, drivers) => {
      check(drivers.all(driver => @tokens.has(driver)), "person")
      check(@pools.has(first.pool) or not drivers.is_empty(), "pool")
      @pools.add(first.pool)
      for weeks in 0..days.size {
        car = Car { ..first, day: first.day + 7 * weeks }
        if drivers.is_empty() {
          @turns.swap_remove(car)
        } else {
          @turns[car] = List.filled_by(drivers.size, i => drivers[(weeks + i) % drivers.size])
        }
      }
    }
    :household(name, parents) => {
      check(parents.all(parent => @tokens.has(parent)), "person")
      if @households.get(name) is some(had) { check(had.any(one => parents.has(one)), "taken") }
      @households[name] = parents
    }
    :child(name, seat) => {
      check(@pools.has(seat.pool), "pool")
      check(seat.households.all(household => @households.has(household)), "household")
      if @seats.get(name) is some(had) {
        check(had.households.any(household => seat.households.has(household)), "taken")
      } else if @notes.any(note => note.child == name and note.car.day >= @today) {
        check(@left[name].any(household => seat.households.has(household)), "taken")
      }

      @seats[name] = seat
      for day in days.filter(day => day >= @today) {
        (car, is_absent) = (Car { pool: seat.pool, day }, @absent.has((day, name)))
        if @announced.get((car, name)) == (not is_absent) {
          @announce(car, @organizer, name, is_absent)
        }
      }
    }
    :leave(name) => {
      seat = @seats.swap_remove(name) else fail Refused { word: "child" }
      @left[name] = seat.households
    }
  }
}

// ## Swaps

// Each ride that would change hands, with who gives it and who takes it.
fn Offer.legs(self) -> List<(Car, Name, Name)> {
  var legs: List<(Car, Name, Name)> = [(@car, @from, @to)]
  if @return_day is some(day) { legs.push((Car { ..@car, day }, @to, @from)) }
  legs
}

fn Offer.first_car(self) -> Car {
  Car { ..@car, day: min(@car.day, @return_day else @car.day) }
}

fn Model.check_possible(self, offer: Offer) {
  for (_, _, taker) in offer.legs() { check(@tokens.has(taker), "person") }
  for (car, giver, taker) in offer.legs() {
    check(car.day >= @today, "over")
    is_rescue = giver == @organizer and @is_driver_gone(car) and offer.return_day is none
    check(@holder(car) == giver or is_rescue, "turn")
    check(not @away.has((car.day, taker)), "away")
  }
}

fn Model.offer(edit self, offer: Offer) -> Int {
  @check_car(offer.from, offer.car)
  check(@tokens.has(offer.to), "person")
  check(offer.from != offer.to, "same")
  @check_possible(offer)
  @number_of(offer)
}

fn Model.number_of(edit self, offer: Offer) -> Int {
  if @offers.find(offer) is some(index) { return index + 1 }

  @offers.push(offer)
  for (car, _, _) in offer.legs() { @in_use.add(car) }
  @set_status(@offers.size, offer.status)
  @offers.size
}

pub fn Model.addressee(self, number: Int) -> Name {
  offer = @offers[number - 1]
  if @volunteered.has(number) { offer.from } else { offer.to }
}

fn Model.answer(edit self, person: Name, number: Int, accepts: Bool) {
  offer = copy @offers.get(number - 1) else fail Refused { word: "swap" }
  check([offer.from, offer.to].has(person) and offer.first_car().day >= @today, "swap")
  status = if accepts { "agreed" } else { "declined" }
  if offer.status == status { return }

  check(person == @addressee(number) or not accepts, "theirs")
  check(offer.is_open(), "closed")
  if accepts {
    @check_possible(offer)
    for (car, _, taker) in offer.legs() { @swapped[car] = taker }
  }

  @set_status(number, status)
}

fn Model.set_status(edit self, number: Int, status: Str) {
  @offers[number - 1].status = status
  offer = copy @offers[number - 1]
  var event = "SWAP {number} {status} from={offer.from} to={offer.to} date={date(offer.car.day)}"
  if offer.return_day is some(day) { event.add(" return={date(day)}") }
  for person in [offer.from, offer.to] { @tell(person, offer.first_car(), event) }
}

// ## Calls for cover

fn Model.may_offer(self, person: Name, car: Car) -> Bool {
  @holder(car) == person or (person == @organizer and @is_driver_gone(car))
}

fn Model.ask(edit self, person: Name, car: Car, is_asking: Bool) {
  @check_car(person, car)
  check(@may_offer(person, car), "turn")
  if not is_asking { return @close_call(car, "withdrawn") }
  if @calls.has(car) { return }
  @calls[car] = person
  @in_use.add(car)
}

fn Model.volunteer(edit self, person: Name, car: Car) -> Text {
  @check_car(person, car)
  check(not @away.has((car.day, person)), "away")
  if @driver(car) == person { return "OK driver={person}" }

  if @calls.has(car) or (@is_driver_gone(car) and person == @organizer) {
    @swapped[car] = person
    @in_use.add(car)
    @close_call(car, "taken by={person}")
    return "OK driver={person}"
  }

  check(@is_driver_missing(car), "unneeded")
  from = if @is_driver_gone(car) { @organizer } else { @holder(car) else panic("no holder") }
  number = @number_of(Offer { from, to: person, car, return_day: none, status: "volunteered" })
  @volunteered.add(number)
  "OK swap={number}"
}

fn Model.close_call(edit self, car: Car, ending: Str) {
  asker = @calls.swap_remove(car) else return
  for person in people {
    if person == asker or @may_see(person, car) { @tell(person, car, "COVER {ending}") }
  }
}

fn Model.follow_call(edit self, before: Model, car: Car) {
  asker = copy @calls.get(car) else return
  if @holder(car) != before.holder(car) or not @may_offer(asker, car) {
    return @close_call(car, "lapsed")
  }

  for person in people {
    if @may_see(person, car) and not (before.calls.has(car) and before.may_see(person, car)) {
      @tell(person, car, "COVER wanted by={asker}")
    }
  }
}

// ## Mail

fn Model.tell(edit self, person: Name, car: Car, event: Str) {
  if car.day < @today { return }
  @news.push("{person} {car.words()} {event}")
  @kept[(person, car, subject(event))] = "{car.words()} {event}"
}

fn subject(event: Str) -> Text {
  match event.words().list()[..] {
    ["CHANGED" | "RELEASED" | "COVER", ..] => event.cut(' ').0
    [_, _, "no-driver=left-pool"] => event
    [kind, number, ..] => "{kind} {number}"
    else => panic("not mail")
  }
}

// What someone gets who hasn't read any of their mail until now.
pub fn Model.inbox(self, person: Name) -> List<Text> {
  @kept.filter_map((key, line) => if key.0 == person and key.1.day >= @today { line } else { none })
}

fn Model.copy_notes(edit self, car: Car) {
  for note in @notes.filter(note => note.car == car) {
    for person in @audience(car) {
      if @copies.add((person, car, note.number)) {
        @tell(person, car, "NOTE {note.number} {note.child} {note.sender} {note.text}")
      }
    }
  }
}

// Works out what follows from a step.
fn Model.follow(edit self, before: Model, car: Car) {
  @copy_notes(car)
  @follow_call(before, car)
  if @duty(car) != before.duty(car) {
    for person in Set.of(before.audience(car) + @audience(car)) {
      @tell(person, car, "CHANGED {@duty(car)}")
    }
  } else {
    for person in Set.of(@audience(car)).difference(Set.of(before.audience(car))) {
      is_misinformed =
        @kept.get((person, car, "CHANGED")) is some(line) and not line.ends_with(" {@duty(car)}")
      if is_misinformed or @is_driver_missing(car) { @tell(person, car, "CHANGED {@duty(car)}") }
    }
  }

  former = before.driver(car)
  if former is some(person) and @driver(car) != person { @tell(person, car, "RELEASED") }
  for note in before.notes.filter(note => note.car == car) {
    if former is not none and @driver(car) is none {
      @tell(note.sender, car, "RETURNED {note.number} {@duty(car)}")
    }

    if before.pool_of(note.child) == car.pool and @pool_of(note.child) != car.pool {
      @tell(note.sender, car, "RETURNED {note.number} no-driver=left-pool")
    }
  }

  for index, offer in copy @offers {
    is_affected = @holder(car) != before.holder(car) and offer.legs().any(leg => leg.0 == car)
    is_back = before.is_driver_gone(car) and not @is_driver_gone(car)
    is_needless = is_back and offer.from != @holder(car) and offer.car == car
    is_outdated =
      @volunteered.has(index + 1) and offer.car == car and @duty(car) != before.duty(car)
    if (is_affected or is_needless or is_outdated) and offer.is_open() {
      @set_status(index + 1, "lapsed")
    }
  }
}
