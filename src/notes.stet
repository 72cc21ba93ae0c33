// The words of the standing notes. Each is stored once, and mail refers to it by its number.
import time { Date }
import server/store
import ./names { Name, NoteText }
import ./plan { RideId }
import ./rejection { Rejection }

// Both limits are for each sender, so that nobody can use up anyone else's room.
const max_per_ride = 50
const max_standing = 500

pub data Note { sender: Name, child: Name, text: NoteText }

// The notes that ABSENT and PRESENT leave.
pub const absent_text: NoteText = "(won't be riding)"
pub const present_text: NoteText = "(is riding after all)"

fn is_absence_text(text: Str) -> Bool { text == absent_text or text == present_text }

// What a POST may say. A stored note is any NoteText, since older builds took those words too.
pub type PostText = NoteText where not is_absence_text(it)

type NoteKey = (RideId, Int)

data NoteIndexes { sender: store.Index<Name>, child: store.Index<Name> }

NoteIndexes is store.Indexes<NoteKey, Note> {
  fn add_keys(edit self, _key: NoteKey, note: Note) {
    @sender.add(note.sender)
    @child.add(note.child)
  }
}

pub type Notes { rows: store.Table<NoteKey, Note, store.InMemory, NoteIndexes> = store.Table() }

pub Notes is store.Tables

pub fn Notes.new() -> Notes { Notes {} }

pub spec fn Notes.at(self, ride: RideId, number: Int) -> Note? { @rows.row((ride, number)) }

// Whether each note that the ride had in `before` is still there, word for word.
pub spec fn Notes.has_kept(self, before: Notes, ride: RideId) -> Bool {
  every number: Int {
    if before.at(ride, number) is some(note) { @at(ride, number) == note }
  }
}

pub fn Notes.count(self, ride: RideId) -> Int { @rows.count_under(ride) }

pub fn Notes.get(self, ride: RideId, number: Int) -> Note? { @rows.get((ride, number)) }

// Whether `listed` has each of the ride's notes once, word for word, in order of their numbers, and
// nothing else.
pub spec fn Notes.is_list_of(self, ride: RideId, listed: [(Int, Note)]) -> Bool {
  (every i in 1..listed.size { listed[i - 1].0 < listed[i].0 })
    and every number: Int, note: Note { listed.has((number, note)) == (@at(ride, number) == note) }
}

pub fn Notes.on_ride(self, ride: RideId) -> List<(Int, Note)> {
  claim @is_list_of(ride, result)

  rows = @rows.all().under(ride).to_list()

  // The store matches a date by its day's number, which no other date has.
  prove every (key, _) in rows { key.0.date.stand_in() == ride.date.stand_in() }
  prove every (key, _) in rows { key.0.date == ride.date } by {
    time.epoch_day_round_trip(key.0.date)
    time.epoch_day_round_trip(ride.date)
  }

  prove every (key, note) in rows { key.0 == ride and @at(ride, key.1) == note }
  prove every i in 1..rows.size { rows[i - 1].0.1 < rows[i].0.1 }
  prove every number: Int {
    if @at(ride, number) is some(note) { rows.has(((ride, number), note)) }
  }

  rows.map(((key, note)) => (key.1, note))
}

// Returns the date of the last ride, in any pool, that has a note about the child.
pub fn Notes.last_date_about(self, child: Name) -> Date? {
  (ride, _) = try @rows.all_with_key(it => it.child, child).reversed().limit(1).keys().first()
  ride.date
}

// Whether the ride's latest note on whether the child rides says that they don't, if it has one.
pub fn Notes.says_absent(self, ride: RideId, child: Name) -> Bool? {
  for row in @rows.all_with_key(it => it.child, child).under(ride).reversed() {
    note = row.value()
    if is_absence_text(note.text) { return note.text == absent_text }
  }

  none
}

pub fn Notes.check_quota(self, ride: RideId, sender: Name) {
  on_this_ride = @rows.all_with_key(it => it.sender, sender).under(ride).count()
  if on_this_ride >= max_per_ride or @rows.count_by(it => it.sender, sender) >= max_standing {
    fail Rejection.quota
  }
}

pub fn Notes.add(edit self, ride: RideId, note: Note) {
  claim @at(ride, (old self).count(ride) + 1) == note
  claim every id: RideId { @has_kept(old self, id) }

  @rows.insert((ride, @count(ride) + 1), note)
}

pub fn Notes.remove_ride(edit self, ride: RideId) {
  claim every id: RideId { id == ride or @has_kept(old self, id) }

  _ = @rows.remove_range(:under(ride))
}
