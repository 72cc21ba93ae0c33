// What a ride's audience last heard about who is driving.
import ./helpers { Broker, oak_broker }
import ./names { Name }

fn Broker.send_all(edit self, requests: [(Name, Str)]) {
  for (person, line) in requests {
    reply = @send(person, line)
    expect (line, reply, reply.starts_with("OK")) == (line, reply, true)
  }
}

// The CHANGED lines that a LISTEN 0 gets.
fn Broker.all_changed(edit self, person: Name) -> List<Text> {
  @positions.swap_remove(person)
  @news(person).filter(line => line.contains(" CHANGED "))
}

test "a household that rejoins a ride hears who drives now, if it last heard of someone else" {
  var broker = oak_broker()
  broker.send_all([
    ("olga", "HOUSEHOLD lee ann,cat"),
    ("gran", "SWAP oak 2027-03-04 pat"),
    ("pat", "ACCEPT 1"),
    ("ann", "ABSENT mia 2027-03-04"),
    ("pat", "SWAP oak 2027-03-04 sam"),
    ("sam", "ACCEPT 2"),
    ("ann", "PRESENT mia 2027-03-04"),
  ])
  for parent in ["cat", "ann"] {
    expect broker.all_changed(parent) == ["oak 2027-03-04 CHANGED driver=sam"]
  }

  for person in helpers.people { _ = broker.news(person) }
  broker.send_all([
    ("ann", "ABSENT mia 2027-03-04"),
    ("ann", "PRESENT mia 2027-03-04"),
    ("olga", "HOUSEHOLD kim bob,olga"),
  ])
  expect broker.news("olga") == [
    "oak 2027-03-04 NOTE 1 mia ann (won't be riding)",
    "oak 2027-03-04 NOTE 2 mia ann (is riding after all)",
    "oak 2027-03-04 NOTE 3 mia ann (won't be riding)",
    "oak 2027-03-04 NOTE 4 mia ann (is riding after all)",
  ]
  for person in helpers.people {
    expect not broker.news(person).any(line => line.contains("CHANGED"))
  }
}

test "a household that rejoins a ride hears that its driver is back" {
  var broker = oak_broker()
  (drop_out, rejoin) =
    each(("ABSENT mia 2027-03-04", "PRESENT mia 2027-03-04"), ("LEAVE mia", "CHILD mia oak lee"))
  broker.send_all([("gran", "AWAY 2027-03-04"), ("olga", drop_out), ("gran", "BACK 2027-03-04")])
  expect broker.all_changed("ann") == ["oak 2027-03-04 CHANGED no-driver=away:gran"]
  broker.send_all([("olga", rejoin)])
  expect broker.all_changed("ann") == ["oak 2027-03-04 CHANGED driver=gran"]
}
