// Each person's mail, numbered in the order that it was sent. A number is never used again, so a
// client that remembers its last one misses nothing and gets nothing twice.
import server/store
import ./names { Name }
import ./plan { Duty, RideId }
import ./ride { Event, Notice }

const removals_per_change = 2_000

pub data Mail { ride: RideId, event: Event }

// The person, and the mail's number.
type MailKey = (Name, Int)

// What a piece of mail is about: its person, its ride, its kind and the number of its note or swap.
type Topic = (Name, RideId, Text, Int)

data MailIndexes { topic: store.Index<Topic>, ride: store.Index<RideId> }

MailIndexes is store.Indexes<MailKey, Mail> {
  fn add_keys(edit self, key: MailKey, mail: Mail) {
    // The store refuses any change that would give someone a second copy of a note.
    @topic.add_unique(topic_of(key.0, mail))
    @ride.add(mail.ride)
  }
}

fn topic_of(person: Name, mail: Mail) -> Topic {
  match mail.event {
    :note(number) => (person, mail.ride, "note", number)
    :returned(number, _) => (person, mail.ride, "returned", number)
    :stranded(number) => (person, mail.ride, "stranded", number)
    :swap(number) => (person, mail.ride, "swap", number)
    :changed(_) => (person, mail.ride, "changed", 0)
    :released => (person, mail.ride, "released", 0)
    :cover(_) => (person, mail.ride, "cover", 0)
  }
}

data Counter { last_number: Int }

pub type Inboxes {
  mail: store.Table<MailKey, Mail, store.InMemory, MailIndexes> = store.Table(),
  counters: store.Table<Name, Counter> = store.Table(),
}

pub Inboxes is store.Tables

pub fn Inboxes.new() -> Inboxes { Inboxes {} }

pub fn Inboxes.last_number(self, person: Name) -> Int { @counters.get(person)?.last_number else 0 }

// The piece of mail that has this number in the person's inbox.
pub spec fn Inboxes.at(self, person: Name, number: Int) -> Mail? { @mail.row((person, number)) }

// Whether two events are the same but for the duty that they name, or how a call stands.
pub spec fn is_same_news(one: Event, other: Event) -> Bool {
  match (one, other) {
    (:returned(number, _), :returned(other_number, _)) => number == other_number
    (:changed(_), :changed(_)) | (:cover(_), :cover(_)) => true
    else => one == other
  }
}

// Whether the notice is in its person's inbox, where a listener who had read all of `before` will
// get it.
pub spec fn Inboxes.has_new(self, before: Inboxes, ride: RideId, notice: Notice) -> Bool {
  any number: Int {
    before.last_number(notice.to) < number <= @last_number(notice.to)
      and @at(notice.to, number) is some(mail)
      and mail.ride == ride
      and is_same_news(mail.event, notice.event)
  }
}

// Whether all that's new since `before` is from these notices, and has a number that's new too.
pub spec fn Inboxes.has_only(self, before: Inboxes, ride: RideId, notices: [Notice]) -> Bool {
  every person: Name, number: Int {
    if @at(person, number) is some(mail) and before.at(person, number) != mail {
      before.last_number(person) < number <= @last_number(person)
        and mail.ride == ride
        and notices.has(Notice { to: person, event: mail.event })
    }
  }
}

// Whether all of `before`'s mail is still there, apart from news that these notices replace.
pub spec fn Inboxes.has_kept(self, before: Inboxes, ride: RideId, notices: [Notice]) -> Bool {
  every person: Name, number: Int {
    if before.at(person, number) is some(mail) and @at(person, number) != mail {
      mail.event is not :note(_) and mail.ride == ride and any notice in notices {
        notice.to == person and is_same_news(mail.event, notice.event)
      }
    }
  }
}

// Whether everyone still has each copy of the ride's notes that they had in `before`.
pub spec fn Inboxes.has_kept_notes(self, before: Inboxes, ride: RideId) -> Bool {
  every person: Name, number: Int {
    if before.at(person, number) is some(mail) and mail.ride == ride and mail.event is :note(_) {
      @at(person, number) == mail
    }
  }
}

pub fn Inboxes.deliver(edit self, ride: RideId, notices: [Notice]) {
  claim every notice in notices { @has_new(old self, ride, notice) }
  claim @has_only(old self, ride, notices) and @has_kept(old self, ride, notices)

  claim every id: RideId { @has_kept_notes(old self, id) }

  // Each notice takes one number, so none is delivered twice.
  claim every person: Name {
    @last_number(person)
      == (old self).last_number(person) + notices.count(notice => notice.to == person)
  }

  for done, notice in notices {
    invariant every person: Name {
      @last_number(person)
        == (old self).last_number(person) + notices[..done].count(sent => sent.to == person)
    }

    @add(notice.to, Mail { ride, event: notice.event })
  }
}

// News replaces older news on the same topic, so a driver who keeps changing their mind can't fill
// anyone's inbox.
fn Inboxes.add(edit self, to: Name, mail: Mail) {
  claim every person: Name {
    @last_number(person) == (old self).last_number(person) + Int(person == to)
  }

  claim @at(to, @last_number(to)) == mail
  claim every person: Name, number: Int {
    if @at(person, number) != (old self).at(person, number) {
      person == to
        and (number == @last_number(to) or @at(person, number) is none)
        and if (old self).at(person, number) is some(outdated) {
          outdated.event is not :note(_)
            and outdated.ride == mail.ride
            and is_same_news(outdated.event, mail.event)
        }
    }
  }

  if mail.event is not :note(_)
      and @mail.find(it => it.topic, topic_of(to, mail)) is some((outdated, _)) {
    @mail.remove(outdated)
  }

  number = @last_number(to) + 1
  @counters.put(to, Counter { last_number: number })
  @mail.insert((to, number), mail)
}

pub fn Inboxes.count_copies(self, person: Name, ride: RideId) -> Int {
  topic = topic_of(person, Mail { ride, event: :note(1) })
  @mail.all_by(it => it.topic).under((topic.0, topic.1, topic.2)).count()  // whatever the number
}

pub spec fn Inboxes.was_sent_note(self, person: Name, ride: RideId, number: Int) -> Bool {
  any position: Int { @at(person, position) == Mail { ride, event: :note(number) } }
}

pub fn Inboxes.has_copy(self, person: Name, ride: RideId, number: Int) -> Bool {
  claim result == @was_sent_note(person, ride, number)

  @mail.find(it => it.topic, topic_of(person, Mail { ride, event: :note(number) })) is not none
}

// Returns the duty that the person's latest CHANGED about the ride names, if they've had one.
pub fn Inboxes.last_heard(self, person: Name, ride: RideId) -> Duty? {
  any_changed = Mail { ride, event: :changed(:holiday) }  // Its duty is no part of its topic.
  (_, mail) = try @mail.find(it => it.topic, topic_of(person, any_changed))
  if mail.event is :changed(duty) { duty } else { panic("only a CHANGED has that topic") }
}

// Whether the person has been sent this mail since `before`, and still has it.
pub fn Inboxes.was_sent_since(self, before: Inboxes, person: Name, mail: Mail) -> Bool {
  (key, found) = @mail.find(it => it.topic, topic_of(person, mail)) else return false
  key.1 > before.last_number(person) and found == mail
}

// Whether `rule` holds of each piece of mail that this change has added, and its person.
pub fn Inboxes.all_added(self, before: Inboxes, rule: fn(Name, Mail) -> Bool) -> Bool {
  @mail.all_changes(before.mail, (key, _, added) => rule(key.0, added else return true))
}

pub fn Inboxes.mail_after(self, person: Name, after: Int, limit: Int) -> List<(Int, Mail)> {
  claim every (number, mail) in result { number > after and @at(person, number) == mail }
  claim every i in 1..result.size { result[i - 1].0 < result[i].0 }
  claim every number: Int {
    if number > after
        and @at(person, number) is some(mail)
        and (result.size < limit or (result.last() is some(last) and number <= last.0)) {
      result.has((number, mail))
    }
  }

  @mail.all()
    .under(person)
    .after((person, after))
    .limit(limit)
    .to_list()
    .map(((key, mail)) => (key.1, mail))
}

// Removes a batch of the mail about a ride, and returns whether that was the last of it.
pub fn Inboxes.remove_some(edit self, ride: RideId) -> Bool {
  claim every person: Name { @last_number(person) == (old self).last_number(person) }
  claim every person: Name, number: Int {
    @at(person, number) == (old self).at(person, number)
      or (@at(person, number) is none and (old self).at(person, number)?.ride == ride)
  }

  for key in @mail.all_with_key(it => it.ride, ride).limit(removals_per_change).keys() {
    @mail.remove(key)
  }

  @mail.count_by(it => it.ride, ride) == 0
}
