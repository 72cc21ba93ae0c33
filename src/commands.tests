// Runs random requests on the broker and on a plain model of SPEC.md, which shares no code with it,
// and compares what everyone is sent after each one.
import sim
import ./helpers { Broker, oak_broker }
import ./names { Name }

// The model has one pool, and knows a ride by its position in this list.
const thursdays: [Str] = ["2027-03-04", "2027-03-11", "2027-03-18"]
const people: List<Name> = ["ann", "bob", "cat", "gran", "pat"]
const children: [Str] = ["mia", "leo"]

data Offer { from: Name, to: Name, week: Int, return_week: Int?, is_open: Bool = true }
data Posted { week: Int, number: Int, sender: Name, words: Text }

type Model {
  first_week: Int = 0,
  turns: List<Name> = ["gran", "ann", "gran"],
  swapped: Map<Int, Name> = Map(),
  holidays: Set<Int> = Set(),
  away: Set<(Int, Name)> = Set(),
  absent: Set<(Int, Int)> = Set(),  // The week and the child.
  leos_second_parent: Name = "cat",
  in_use: Set<Int> = Set(),  // A change to the roster sends mail only about these rides.
  offers: List<Offer> = [],
  notes: List<Posted> = [],
  copies: Set<(Name, Text)> = Set(),
  expected: List<Text> = [],  // What this step should send, each after its receiver's name.
}

fn Model.holder(self, week: Int) -> Name? {
  if @holidays.has(week) { none } else { @swapped.get(week) else @turns[week] }
}

fn Model.driver(self, week: Int) -> Name? {
  holder = try @holder(week)
  if @away.has((week, holder)) { none } else { holder }
}

// Leo is with Bob in the first and third weeks.
fn Model.parent(self, week: Int, child: Int) -> Name {
  if child == 0 { "ann" } else if week == 1 { @leos_second_parent } else { "bob" }
}

fn Model.hears(self, person: Name, week: Int) -> Bool {
  has_rider = [0, 1].any(child => @parent(week, child) == person and not @absent.has((week, child)))
  week >= @first_week and not @holidays.has(week) and (has_rider or @driver(week) == person)
}

fn Model.copy_notes(edit self) {
  for note in @notes {
    line = "oak {thursdays[note.week]} NOTE {note.number} {note.words}"
    for person in people {
      if @hears(person, note.week) and @copies.add((person, line)) {
        @expected.push("{person} {line}")
      }
    }
  }
}

fn Model.return_note(edit self, note: Posted) {
  @expected.push("{note.sender} oak {thursdays[note.week]} RETURNED {note.number}")
}

fn Model.post(edit self, week: Int, sender: Name, child: Int, text: Str) {
  number = @notes.count(note => note.week == week) + 1
  note = Posted { week, number, sender, words: "{children[child]} {sender} {text}" }
  @notes.push(note)
  @in_use.add(week)
  @copy_notes()
  if @driver(week) is none { @return_note(note) }
}

fn Model.is_possible(self, offer: Offer) -> Bool {
  offer.from != offer.to
    and @can_pass(offer.week, offer.from, offer.to)
    and (offer.return_week.map(week => @can_pass(week, offer.to, offer.from)) else true)
}

fn Model.can_pass(self, week: Int, giver: Name, taker: Name) -> Bool {
  week >= @first_week and @holder(week) == giver and not @away.has((week, taker))
}

// Works out what follows from a step.
fn Model.follow(edit self, before: Model) {
  @copy_notes()
  for week in @first_week..thursdays.size {
    if not @in_use.has(week) { continue }
    if before.driver(week) is some(former) and @driver(week) != former {
      @expected.push("{former} oak {thursdays[week]} RELEASED")
      for note in before.notes {
        if note.week == week and @driver(week) is none { @return_note(note) }
      }
    }

    if @holder(week) != before.holder(week) {
      for edit offer in @offers {
        if offer.week == week or offer.return_week == week { offer.is_open = false }
      }
    }
  }
}

fn anyone() -> Name { people[Sim.below(people.size)] }

fn Broker.succeeds_with(edit self, person: Name, line: Str) -> Bool {
  @send(person, line).starts_with("OK")
}

fn offer_swap(edit broker: Broker, edit model: Model, week: Int) {
  from = if Sim.below(4) == 0 { anyone() } else { model.holder(week) else anyone() }
  return_week: Int? = if Sim.below(3) == 0 { Sim.below(thursdays.size) } else { none }
  to = if return_week is some(other) { model.holder(other) else anyone() } else { anyone() }
  offer = Offer { from, to, week, return_week }
  in_return: Str = if return_week is some(other) { thursdays[other] } else { "" }
  reply = broker.send(from, "SWAP oak {thursdays[week]} {to} {in_return}")
  if not model.is_possible(offer) {
    expect reply.starts_with("ERR")
    return
  }

  model.in_use.extend([week, return_week else week])
  model.offers.push_unique(offer)
  expect reply == "OK {(model.offers.find(offer) else panic("just added")) + 1}"
}

// The replies aren't compared, since the rides' drivers are.
fn answer_swap(edit broker: Broker, edit model: Model, accepts: Bool) {
  if model.offers.is_empty() { return }
  index = model.offers.size - 1 - Sim.below(min(model.offers.size, 3))
  offer = copy model.offers[index]
  person = if Sim.below(3) == 0 { anyone() } else { offer.to }
  _ = broker.send(person, "{if accepts { "ACCEPT" } else { "DECLINE" }} {index + 1}")
  if not accepts {
    if person == offer.from or person == offer.to { model.offers[index].is_open = false }
  } else if person == offer.to and offer.is_open and model.is_possible(offer) {
    model.swapped[offer.week] = offer.to
    if offer.return_week is some(week) { model.swapped[week] = offer.from }
  }
}

type Action = post | offer | accept | decline | away | absent | holiday | turn | household

fn act(edit broker: Broker, edit model: Model, action: Action, step: Int) {
  week = model.first_week + Sim.below(thursdays.size - model.first_week)
  (date, child, person) = (thursdays[week], Sim.below(2), anyone())
  parent = model.parent(week, child)
  match action {
    :post => {
      reply = broker.send(parent, "POST {children[child]} {date} step {step}")
      expect reply.starts_with("OK") and reply.contains("no-driver") == (model.driver(week) is none)
      model.post(week, parent, child, "step {step}")
    }
    :offer => offer_swap(edit broker, edit model, week)
    :accept | :decline => answer_swap(edit broker, edit model, action is :accept)
    :away => {
      if not model.away.swap_remove((week, person)) { model.away.add((week, person)) }
      if model.holder(week) == person { model.in_use.add(week) }
      word = if model.away.has((week, person)) { "AWAY" } else { "BACK" }
      expect broker.succeeds_with(person, "{word} {date}")
    }
    :absent => if model.absent.swap_remove((week, child)) {
      expect broker.succeeds_with(parent, "PRESENT {children[child]} {date}")
      model.post(week, parent, child, "(is riding after all)")
    } else {
      expect broker.succeeds_with(parent, "ABSENT {children[child]} {date}")
      model.post(week, parent, child, "(won't be riding)")
      model.absent.add((week, child))
    }
    :holiday => {
      if not model.holidays.swap_remove(week) { model.holidays.add(week) }
      word = if model.holidays.has(week) { "HOLIDAY" } else { "SCHOOLDAY" }
      broker.organize(["{word} {date}"])
    }
    :turn => {
      pair = [person, anyone()]
      broker.organize(["TURN oak {date} {pair.join(",")}"])
      for later in week..thursdays.size { model.turns[later] = pair[(later - week) % 2] }
    }
    :household => {
      broker.organize(["HOUSEHOLD ray {person}"])
      model.leos_second_parent = person
    }
  }
}

// Returns the mail that the model knows about, without the reason for a returned note.
fn all_news(edit broker: Broker) -> List<Text> {
  var lines = List<Text>()
  for person in people + ["olga"] {
    for line in broker.news(person) {
      if not line.contains(" SWAP ") and not line.contains(" CHANGED ") {
        lines.push("{person} {line.cut_text(" no-driver=").0}")
      }
    }
  }

  lines
}

test "drivers, copies, releases and returned notes all agree with a plain model" {
  actions: List<Action> = copy Action.all + [:post, :post, :offer, :offer, :accept, :accept]
  simulate(() => {
    var broker = oak_broker(), model = Model {}
    broker.organize(["HOUSEHOLD ray cat", "CHILD leo oak kim,ray 2027-03-04"])
    for step in 1..=90 {
      before = copy model
      act(edit broker, edit model, actions[Sim.below(actions.size)], step)
      model.follow(before)
      expect all_news(edit broker).sorted() == replace(edit model.expected, []).sorted()
      for week in model.first_week..thursdays.size {
        duty = if model.driver(week) is some(name) { " driver={name} " } else { " no-driver=" }
        expect broker.send("olga", "CAR oak {thursdays[week]}").contains(duty)
      }

      if step == 60 {
        model.first_week = 1
        broker.first_open = helpers.date("2027-03-05")
      }

      if step == 75 { broker.sweep() }
    }
  })
}
