// Removes what's stored about rides that are over. Requests go by the clock and not by what's
// stored, so a late sweep only delays the freeing of memory and quotas.
//
// It doesn't use the school's Calendar, since a restart with other settings can open a ride again.
import tasks
import server/rules
import ./calendar { first_open_anywhere }
import ./state { database }

pub fn run() {
  loop {
    sweep() catch e { Log.line("can't remove the rides that are over: {e}") }
    if tasks.sleep(1m) is not :woke { return }
  }
}

// Each step is a change of its own, so that requests don't wait for all of them.
fn sweep() {
  while database.state().has_any_before(first_open_anywhere(Clock.now())) {
    database.change(rules.no_caller(), (state, tx) => {
      tx.allow_when_full()
      state.remove_some_before(first_open_anywhere(tx.now))
    })
  }
}
