// Runs random requests on the broker and on its model, and compares each reply and everyone's mail.
import ./helpers { Broker }
import ./model { Model, Request }
import ./names { Name }
import ./traffic

fn send_to_both(edit broker: Broker, edit plain: Model, person: Name, request: Request) {
  line = traffic.line(request)
  (reply, mail) = plain.send(person, request)
  expect (person, line, broker.send(person, line)) == (person, line, reply)

  news = model.people.flat_map(name => broker.news(name).map(event => "{name} {event}"))
  expect (person, line, news.sorted()) == (person, line, mail.sorted())
}

fn compare_everything(edit broker: Broker, edit plain: Model) {
  for pool in traffic.everyone.pools {
    for day in model.days {
      car = model.Car { pool, day }
      send_to_both(edit broker, edit plain, "olga", :car(car))
      expect_warned_if_driver_is_away(edit broker, car)
    }
  }

  // Everyone reads their mail again from the start.
  broker.positions.clear()
  for person in model.people {
    expect (person, broker.news(person).sorted()) == (person, plain.inbox(person).sorted())
  }
}

// Whether the person's inbox has this news, whether or not they've read it.
fn Broker.has_mail(edit self, person: Name, line: Str) -> Bool {
  position = @positions.swap_remove(person) else 0
  found = @news(person).any(news => news == line)
  @positions[person] = position
  found
}

// This goes by the broker's own replies, so it can't share a mistake with the model.
fn expect_warned_if_driver_is_away(edit broker: Broker, car: model.Car) {
  reply = broker.send("olga", "CAR {car.words()}")
  ["OK", _, _, duty, _, audience] = reply.words().list()[..] else return
  if not duty.starts_with("no-driver=away:") { return }
  for person in model.people {
    if audience.trim_prefix("audience=").split(',').has(person) {
      expect (person, reply, broker.has_mail(person, "{car.words()} CHANGED {duty}"))
        == (person, reply, true)
    }
  }
}

test "every reply and every piece of mail agrees with a plain model" {
  simulate(() => {
    var broker = Broker {}, plain = Model(), car = traffic.everyone.any_car()
    for change in traffic.oak + traffic.elm {
      send_to_both(edit broker, edit plain, "olga", :organize(change))
    }

    for step in 1..=90 {
      if traffic.one_in(8) { car = traffic.everyone.any_car() }
      (person, request) = traffic.everyone.draw(plain, car)
      send_to_both(edit broker, edit plain, person, request)
      send_to_both(edit broker, edit plain, "olga", :car(car))

      if step % 30 == 0 {
        compare_everything(edit broker, edit plain)
        plain.today += 3
        broker.first_open = helpers.date(model.date(plain.today))
      }

      if step == 75 { broker.sweep() }
    }
  })
}
