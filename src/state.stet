// The stored data, and the rules that every change to it has to follow.
import server/saved_state
import server/store
import ./inbox { Inboxes }
import ./notes { Note, Notes }
import ./plan { RideId }
import ./ride { Ride }
import ./roster { Roster }

pub type State {
  pub roster: Roster = Roster(),
  rides: store.Table<RideId, Ride> = store.Table(),  // Most rides have no row, and need none.
  pub readonly notes: Notes = Notes(),
  pub readonly inboxes: Inboxes = Inboxes(),
}

pub State is store.Tables

pub const database = saved_state.Database<State>.new()

pub fn State.new() -> State { State {} }

pub State is saved_state.Stored {
  fn rules(_before: State, _after: State, edit _tx: saved_state.Tx) {}
}

pub fn State.ride(self, id: RideId) -> Ride { @rides.get(id) else Ride(@roster.plan(id)) }

// Returns the note's number. A repeat of the ride's latest note is taken for a client's retry.
pub fn State.post(edit self, id: RideId, note: Note) -> Int {
  var ride = @ride(id)
  if @notes.get(id, ride.senders.size) != note {
    @notes.add(id, note)
    @inboxes.deliver(id, ride.post(note.sender))
    @rides.put(id, ride)
  }

  ride.senders.size
}
