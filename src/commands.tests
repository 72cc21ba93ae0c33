// Runs random requests on the broker and on its model, and compares each reply and everyone's mail.
import sim
import ./helpers { Broker }
import ./model { Model, Request }
import ./names { Name }
import ./traffic

fn send_to_both(edit broker: Broker, edit plain: Model, person: Name, request: Request) {
  line = traffic.line(request)
  (reply, mail) = plain.send(person, request)
  expect (person, line, broker.send(person, line)) == (person, line, reply)
  expect (person, line, all_news(edit broker)) == (person, line, mail.sorted())
}

fn restart_both(edit broker: Broker, edit plain: Model, tokens: [Name], organizer: Name) {
  broker.restart(tokens, organizer)
  expect (tokens, all_news(edit broker)) == (tokens, plain.restart(tokens, organizer).sorted())
}

fn all_news(edit broker: Broker) -> List<Text> {
  model.people.flat_map(name => broker.news(name).map(event => "{name} {event}")).sorted()
}

fn compare_everything(edit broker: Broker, edit plain: Model) {
  broker.listen_from_start()
  var inboxes = Map<Name, List<Text>>()
  for person in model.people {
    inboxes[person] = broker.news(person).sorted()
    expect (person, inboxes[person]) == (person, plain.inbox(person).sorted())
  }

  for pool in traffic.everyone.pools {
    for day in model.days {
      car = model.Car { pool, day }
      send_to_both(edit broker, edit plain, plain.organizer, :car(car))
      reply = broker.send(plain.organizer, "CAR {car.words()}")
      expect_audience_knows_duty(reply, inboxes)
      expect_driver_lists_their_mail(edit broker, reply, inboxes)
    }
  }
}

// This goes by the broker's own reply to CAR, so it can't share a mistake with the model.
fn expect_audience_knows_duty(reply: Str, inboxes: Map<Name, List<Text>>) {
  ["OK", pool, date, duty, _, audience] = reply.words().list()[..] else return
  for person, inbox in inboxes {
    if not audience.trim_prefix("audience=").split(',').has(person) { continue }
    heard = inbox.filter_map(line => line.strip_prefix("{pool} {date} CHANGED "))
    if duty.starts_with("no-driver=away:") or not heard.is_empty() {
      expect (person, reply, heard) == (person, reply, [duty])
    }
  }
}

// So does this.
fn expect_driver_lists_their_mail(edit broker: Broker, reply: Str, inboxes: Map<Name, List<Text>>) {
  ["OK", pool, date, duty, ..] = reply.words().list()[..] else return
  driver = Name.of(duty.strip_prefix("driver=") else return) else panic("not a name")
  mailed = inboxes[driver]
    .filter_map(line => line.strip_prefix("{pool} {date} "))
    .filter(event => event.starts_with("NOTE "))
  listed = broker.send(driver, "NOTES {pool} {date}")
  expect listed.lines()[0] == "OK {mailed.size}" and listed.lines()[1..].sorted() == mailed
}

test "every reply and every piece of mail agrees with a plain model" {
  simulate(() => {
    var broker = Broker(), plain = Model(), car = traffic.everyone.any_car()
    for change in traffic.oak + traffic.elm {
      send_to_both(edit broker, edit plain, "olga", :organize(change))
    }

    for step in 1..=90 {
      if traffic.one_in(8) { car = traffic.everyone.any_car() }
      if traffic.one_in(20) {
        organizer: Name = if traffic.one_in(4) { sim.one_of(model.people) } else { "olga" }
        tokens = if traffic.one_in(2) { model.people } else { traffic.draw_tokens(organizer) }
        restart_both(edit broker, edit plain, tokens, organizer)
      }

      (person, request) = traffic.everyone.draw(plain, car)
      send_to_both(
        edit broker,
        edit plain,
        if plain.tokens.has(person) { person } else { plain.organizer },
        request,
      )
      send_to_both(edit broker, edit plain, plain.organizer, :car(car))

      if step % 30 == 0 {
        compare_everything(edit broker, edit plain)
        plain.today += 3
        broker.first_open = helpers.date(model.date(plain.today))
      }

      if step == 75 { broker.sweep() }
    }
  })
}
