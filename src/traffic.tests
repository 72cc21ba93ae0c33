// Random requests, for the broker and its model alike.
import sim
import ./model { Car, Model, Request, RosterChange, Seat, date, days }
import ./names { Name }

// The names that requests may use.
pub data Cast {
  pools: List<Name>,
  children: List<Name>,
  households: List<Name>,
  people: List<Name> = model.people,
}

pub const everyone: Cast = Cast {
  pools: ["oak", "elm"],
  children: ["mia", "leo", "zoe"],
  households: ["lee", "kim", "ray"],
}

// Oak rides on Thursdays and Mondays, and Elm on Thursdays.
pub const oak: List<RosterChange> = [
  :household("lee", ["ann"]),
  :household("kim", ["bob", "cat"]),
  :turn(Car { pool: "oak", day: 3 }, ["gran", "ann"]),
  :turn(Car { pool: "oak", day: 7 }, ["bob"]),
  :child("mia", Seat { pool: "oak", households: ["lee"], day: 0 }),
  :child("leo", Seat { pool: "oak", households: ["kim", "lee"], day: 3 }),
]

pub const elm: List<RosterChange> = [
  :household("ray", ["sam"]),
  :turn(Car { pool: "elm", day: 3 }, ["sam", "gran", "pat"]),
  :child("zoe", Seat { pool: "elm", households: ["ray"], day: 0 }),
]

pub fn line(request: Request) -> Text {
  match request {
    :post(child, day, text) => "POST {child} {date(day)} {text}"
    :absent(child, day, true) => "ABSENT {child} {date(day)}"
    :absent(child, day, false) => "PRESENT {child} {date(day)}"
    :ride(child, day) => "RIDE {child} {date(day)}"
    :car(car) => "CAR {car.words()}"
    :notes(car) => "NOTES {car.words()}"
    :offer(car, to, none) => "SWAP {car.words()} {to}"
    :offer(car, to, some(day)) => "SWAP {car.words()} {to} {date(day)}"
    :answer(number, true) => "ACCEPT {number}"
    :answer(number, false) => "DECLINE {number}"
    :ask(car, true) => "ASK {car.words()}"
    :ask(car, false) => "UNASK {car.words()}"
    :volunteer(car) => "VOLUNTEER {car.words()}"
    :rides(first, last) => "RIDES {date(first)} {date(last)}"
    :uncovered(first, last) => "UNCOVERED {date(first)} {date(last)}"
    :away(first, last, true) => "AWAY {date(first)} {date(last)}"
    :away(first, last, false) => "BACK {date(first)} {date(last)}"
    :organize(:holiday(first, last, true)) => "HOLIDAY {date(first)} {date(last)}"
    :organize(:holiday(first, last, false)) => "SCHOOLDAY {date(first)} {date(last)}"
    :organize(:turn(car, [])) => "TURN {car.words()} -"
    :organize(:turn(car, drivers)) => "TURN {car.words()} {drivers.join(",")}"
    :organize(:household(name, parents)) => "HOUSEHOLD {name} {parents.join(",")}"
    :organize(:child(name, seat)) =>
      "CHILD {name} {seat.pool} {seat.households.join(",")} {date(seat.day)}"
    :organize(:leave(name)) => "LEAVE {name}"
  }
}

pub fn one_in(count: Int) -> Bool { Sim.below(count) == 0 }

fn some_of(names: [Name], most: Int) -> List<Name> {
  List.filled_by(1 + Sim.below(most), _ => sim.one_of(names))
}

fn draw_text() -> Text {
  if one_in(10) {
    return sim.one_of<Text>(["(won't be riding)", "(is riding after all)"])
  }

  sim.one_of<Text>(["Cello", "Gate", "Coat"])
}

// The people who have tokens at a start. The organizer always has one.
pub fn draw_tokens(organizer: Name = "olga") -> List<Name> {
  model.people.filter(person => person == organizer or not one_in(4))
}

// Now and then it's someone else, who may well be refused.
fn Cast.usually(self, likely: Name?) -> Name {
  if likely is some(name) and not one_in(6) { name } else { sim.one_of(@people) }
}

pub fn Cast.any_car(self) -> Car { Car { pool: sim.one_of(@pools), day: sim.one_of(days) } }

// Returns a sender and a request, most often about this car, so that requests build on each other.
pub fn Cast.draw(self, known: Model, car: Car) -> (Name, Request) {
  in_car = @children.filter(child => known.pool_of(child) == car.pool)
  child = sim.one_of(if in_car.is_empty() or one_in(8) { @children } else { in_car })
  parent = @usually(known.parents(child).first())
  holder = @usually(if known.is_driver_gone(car) { known.organizer } else { known.holder(car) })
  match Sim.below(30) {
    0..=3 => (parent, :post(child, car.day, draw_text()))
    4..=5 => (parent, :absent(child, car.day, one_in(2)))
    6 => (@usually(none), if one_in(2) { :ride(child, car.day) } else { :car(car) })
    7..=8 => (holder, :offer(car, @usually(none), none))
    9 => {
      day = sim.one_of(days)
      (holder, :offer(car, @usually(known.holder(Car { ..car, day })), day))
    }
    10..=12 => @draw_answer(known)
    13..=14 => (holder, :away(car.day, car.day + sim.one_of([0, 0, 7]), one_in(2)))
    15..=17 => (holder, :ask(car, not one_in(4)))
    18..=20 => (if one_in(2) { parent } else { @usually(none) }, :volunteer(car))
    21 => (@usually(none), :rides(car.day, car.day + sim.one_of([0, 7])))
    22 => (@usually(none), :uncovered(car.day, car.day + sim.one_of([0, 7])))
    23..=24 => (sim.one_of([parent, holder, @usually(none)]), :notes(car))
    else => (@usually(known.organizer), :organize(@draw_change(known, car)))
  }
}

// It's about one of the latest offers.
fn Cast.draw_answer(self, known: Model) -> (Name, Request) {
  number = max(known.offers.size - sim.one_of([0, 0, 0, 1, 2]), 1)
  offer = known.offers.get(number - 1) else return (@usually(none), :answer(number, one_in(2)))
  person = if one_in(3) { sim.one_of([offer.from, offer.to]) } else { known.addressee(number) }
  (@usually(person), :answer(number, not one_in(4)))
}

fn Cast.draw_change(self, known: Model, car: Car) -> RosterChange {
  child = sim.one_of(@children)
  match Sim.below(12) {
    0..=2 => :holiday(car.day, car.day + sim.one_of([0, 0, 7]), one_in(3))
    3..=5 => :turn(car, some_of(@people, 3))
    6 => :turn(car, [])
    7 => {
      name = sim.one_of(@households)
      var parents = some_of(@people, 2)

      // It usually keeps a parent, since it's refused otherwise.
      if known.households.get(name) is some(had) and not one_in(4) { parents[0] = sim.one_of(had) }
      :household(name, parents)
    }
    8 => :leave(child)
    else =>
      :child(child, Seat { pool: car.pool, households: some_of(@households, 3), day: car.day })
  }
}
