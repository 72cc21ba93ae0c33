// carpool --listen HOST:PORT --organizer NAME --zone ZONE [--over-at HH:MM] [--data DIR]
//
// A carpool broker, whose messages are addressed to a child's ride. TOKENS holds a name:token pair
// for each person, separated by commas. README.md lists the commands.
import cli
import net
import system
import tasks
import time
import tzdata
import server/config
import server/listener
import server/rules
import server/saved_state
import ./calendar { Calendar }
import ./names { Name }
import ./state { database }
import ./sweeper
import ./talk
import ./tokens_setting

const rides_per_change = 200

data Options is cli.Cli {
  listen: net.Address,       // where clients connect
  organizer: Text,           // the person who keeps the roster
  zone: Text,                // the school's time zone, such as America/New_York
  over_at: time.TimeOfDay?,  // when each day's rides are over (midnight by default)
  data: cli.File?,           // the folder that holds the broker's data (data by default)
}

// What the settings say about the school. A start saves the organizer, and `people`, who are
// everyone with a token, in the roster. Requests go by what it saved.
data School { organizer: Name, people: Set<Name>, calendar: Calendar }

fn read_school(options: Options, tokens: config.Tokens) -> School {
  var people = Set<Name>()
  for name in tokens.names() {
    people.add(Name.of(name) else fail config.exit_error(2, "{name} in TOKENS isn't a valid name"))
  }

  organizer = people.keys().first_where(name => name == options.organizer)
    else fail config.exit_error(2, "the organizer has no token in TOKENS")
  zone = tzdata.load(options.zone) else fail config.exit_error(2, "there's no such time zone")
  School { organizer, people, calendar: Calendar { zone, over_at: options.over_at } }
}

// A start with the same tokens and organizer as the last one saves nothing.
fn save_people(school: School) {
  roster = database.state().roster
  if roster.people_with_tokens() == school.people and roster.organizer == school.organizer {
    return
  }

  database.change(rules.no_caller(), (state, tx) => {
    tx.allow_when_full()
    state.set_people(school.people.keys(), school.organizer)
  }) catch e {
    fail config.exit_error(1, "can't save who has a token: {e}")
  }
}

// This takes several changes, since one that was too large to save would stop every start.
fn send_missing_news(school: School) {
  missing = database.state().rides_missing_news(school.calendar.first_open_date(Clock.now()))
  for rides in missing.chunks(rides_per_change) {
    database.change(rules.no_caller(), (state, tx) => {
      tx.allow_when_full()
      for id in rides { state.send_missing_news(id) }
    }) catch e {
      fail config.exit_error(1, "can't save the mail that an older build didn't send: {e}")
    }
  }
}

fn serve(address: net.Address, school: School, tokens: config.Tokens) {
  save_people(school)  // This comes first, so that no reply names a driver whose token is gone.
  send_missing_news(school)
  has_listened = listener.serve(
    address.host,
    address.port,
    talk.options,
    port => Console.line("listening on {address.line_with_port(port)}"),
    connection => talk.handle_connection(edit connection, school.calendar, tokens),
    talk.send_goodbye,
    background: sweeper.run,
  )
  if not has_listened { tasks.quit(1) }
}

// The exit code is 2 for a bad setting, 3 if the data is in use, 4 if it's damaged, and 1 for any
// other failure.
fn main() {
  system.private_file_modes()  // so that this machine's other users can't read what it saves
  options = cli.read<Options>("carpool")
  tokens = tokens_setting.read()
  school = read_school(options, tokens)
  folder: Path = options.data?.path() else "data"
  with saved_state.Store = database.open_in(folder) {
    database.upkeep().run(() => serve(options.listen, school, tokens))
  }
}
