// Each person's mail, numbered in the order that it was sent. A number is never used again, so a
// client that remembers its last one misses nothing and gets nothing twice.
import server/store
import ./names { Name }
import ./plan { RideId }
import ./ride { Event, Notice }

const removals_per_change = 2_000

pub data Mail { ride: RideId, event: Event }

// The person, and the mail's number.
type MailKey = (Name, Int)

// What a piece of mail is about: its person, its ride, its kind and the number of its note or swap.
type Topic = (Name, RideId, Text, Int)

data MailIndexes { topic: store.Index<Topic>, ride: store.Index<RideId> }

MailIndexes is store.Indexes<MailKey, Mail> {
  fn add_keys(edit self, key: MailKey, mail: Mail) {
    // The store refuses any change that would give someone a second copy of a note.
    @topic.add_unique(topic_of(key.0, mail))
    @ride.add(mail.ride)
  }
}

fn topic_of(person: Name, mail: Mail) -> Topic {
  match mail.event {
    :note(number) => (person, mail.ride, "note", number)
    :returned(number, _) => (person, mail.ride, "returned", number)
    :stranded(number) => (person, mail.ride, "stranded", number)
    :swap(number) => (person, mail.ride, "swap", number)
    :changed(_) => (person, mail.ride, "changed", 0)
    :released => (person, mail.ride, "released", 0)
  }
}

data Counter { last_number: Int }

pub type Inboxes {
  mail: store.Table<MailKey, Mail, store.InMemory, MailIndexes> = store.Table(),
  counters: store.Table<Name, Counter> = store.Table(),
}

pub Inboxes is store.Tables

pub fn Inboxes.new() -> Inboxes { Inboxes {} }

pub fn Inboxes.last_number(self, person: Name) -> Int { @counters.get(person)?.last_number else 0 }

// News replaces older news on the same topic, so a driver who keeps changing their mind can't fill
// anyone's inbox.
pub fn Inboxes.deliver(edit self, ride: RideId, notices: [Notice]) {
  for notice in notices {
    mail = Mail { ride, event: notice.event }
    if mail.event is not :note(_)
        and @mail.find(it => it.topic, topic_of(notice.to, mail)) is some((outdated, _)) {
      @mail.remove(outdated)
    }

    number = @last_number(notice.to) + 1
    @counters.put(notice.to, Counter { last_number: number })
    @mail.insert((notice.to, number), mail)
  }
}

pub fn Inboxes.count_copies(self, person: Name, ride: RideId) -> Int {
  @mail.all_by(it => it.topic).under((person, ride, "note")).count()
}

pub fn Inboxes.mail_after(self, person: Name, after: Int, limit: Int) -> List<(Int, Mail)> {
  @mail.all()
    .under(person)
    .after((person, after))
    .limit(limit)
    .map(row => (row.key().1, row.value()))
}

// Removes a batch of the mail about a ride, and returns whether that was the last of it.
pub fn Inboxes.remove_some(edit self, ride: RideId) -> Bool {
  for key in @mail.all_with_key(it => it.ride, ride).limit(removals_per_change).keys() {
    @mail.remove(key)
  }

  @mail.count_by(it => it.ride, ride) == 0
}
