// The words of the standing notes. Each is stored once, and mail refers to it by its number.
import server/store
import ./names { Name, NoteText }
import ./plan { RideId }
import ./rejection { Rejection }

// Both limits are for each sender, so that nobody can use up anyone else's room.
const max_per_ride = 50
const max_standing = 500

pub data Note { sender: Name, child: Name, text: NoteText }

type NoteKey = (RideId, Int)

data NoteIndexes { sender: store.Index<Name> }

NoteIndexes is store.Indexes<NoteKey, Note> {
  fn add_keys(edit self, _key: NoteKey, note: Note) { @sender.add(note.sender) }
}

pub type Notes { rows: store.Table<NoteKey, Note, store.InMemory, NoteIndexes> = store.Table() }

pub Notes is store.Tables

pub fn Notes.new() -> Notes { Notes {} }

pub fn Notes.count(self, ride: RideId) -> Int { @rows.count_under(ride) }

pub fn Notes.get(self, ride: RideId, number: Int) -> Note? { @rows.get((ride, number)) }

pub fn Notes.on_ride(self, ride: RideId) -> List<(Int, Note)> {
  @rows.all().under(ride).map(row => (row.key().1, row.value()))
}

pub fn Notes.add(edit self, ride: RideId, note: Note) {
  on_this_ride = @rows.all_with_key(it => it.sender, note.sender).under(ride).count()
  if on_this_ride >= max_per_ride or @rows.count_by(it => it.sender, note.sender) >= max_standing {
    fail Rejection.quota
  }

  @rows.insert((ride, @count(ride) + 1), note)
}

pub fn Notes.remove_ride(edit self, ride: RideId) { _ = @rows.remove_range(:under(ride)) }
