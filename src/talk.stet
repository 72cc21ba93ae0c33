// Handles one connection. A write gets its reply only once it's on disk, and a read sees only
// what's on disk.
import error
import net
import server/auth_throttle
import server/config
import server/listener
import server/rules
import ./calendar { Calendar }
import ./caller { Caller }
import ./commands
import ./names { Name }
import ./protocol
import ./queries
import ./rejection { Rejection }
import ./state { database }

const max_line_size = 2_048

pub const options: listener.Options = listener.Options {
  idle_timeout: 5m,
  read_timeout: 30s,
  request_read_timeout: 60s,
  shutdown_timeout: 4s,
  files_per_connection: 0,
}

// A signed-in client. Once it has sent LISTEN, `position` is the number of the last mail that it
// has been sent.
type Session { person: Name, calendar: read Calendar, position: Int? = none }

pub fn handle_connection(
  edit connection: listener.Connection,
  calendar: Calendar,
  tokens: config.Tokens,
) {
  person = sign_in(edit connection, tokens) else return
  var session = Session { person, calendar }
  loop {
    line = session.next_line(edit connection) else continue
    if line.trim().is_empty() { continue }

    reply = session.respond(line) catch e {
      match e {
        // The client may be speaking another protocol, so its later lines mustn't run as commands.
        Rejection(:unknown) => return connection.send("{Rejection.unknown.reply()}\n")
        Rejection(reason) => reason.reply()
        error.Error(failure) => report_unsaved(failure)
      }
    }

    connection.send("{reply}\n")
  }
}

// Returns none if the client was turned away.
fn sign_in(edit connection: listener.Connection, tokens: config.Tokens) -> Name? {
  connection.mark_idle()
  line = connection.read_line(max_line_size)
  token = protocol.parse_login(line) else {
    connection.send("ERR login begin with LOGIN and your token\n")
    return none
  }

  match auth_throttle.verify_token_text(connection.socket, token, tokens) {
    :valid(name) => {
      connection.send("OK {name}\n")
      return Name.of(name) else panic("main checked every token's name")
    }
    :invalid => connection.send("ERR token that isn't anyone's token\n")
    :try_later => connection.send("ERR later try again later\n")
  }

  none
}

// Sends the mail that's waiting, and reads a request. Returns none if more mail comes first.
fn Session.next_line(edit self, edit connection: listener.Connection) -> List<u8>? {
  var position = @position else {
    connection.mark_idle()  // A shutdown doesn't wait for a connection that is between requests.
    return connection.read_line(max_line_size)
  }

  // Mail that arrives meanwhile waits for the next call, so that it can't hold up requests.
  last_waiting = database.state().inboxes.last_number(@person)
  while position < last_waiting {
    caller = Caller(@person, @calendar, Clock.now())
    lines = queries.next_mail(database.state(), caller, edit position)
    connection.send(lines)
  }

  @position = position
  news = database.watch(state => state.inboxes.last_number(@person) > position) catch _ {
    fail listener.EndReason.aborted
  }

  connection.idle_timeout = forever  // A client may only listen. TCP keepalive drops a dead one.
  connection.mark_idle()
  connection.read_line_or(max_line_size, news.key, () => news.is_due())
}

fn Session.respond(edit self, line: [u8]) -> Text {
  match protocol.parse(line) {
    :listen(after) => {
      if after > database.state().inboxes.last_number(@person) { fail Rejection.ahead }
      @position = after
      "OK"
    }
    :query(query) => queries.run(database.state(), Caller(@person, @calendar, Clock.now()), query)
    :command(command) => database.change(
      rules.no_caller(),
      (state, tx) => commands.run(edit state, Caller(@person, @calendar, tx.now), command),
    )
  }
}

fn report_unsaved(failure: error.Error) -> Text {
  Log.line("can't save a change: {failure}")
  if failure.had_no_effect() {
    "ERR unsaved that couldn't be saved, and nothing has changed"
  } else {
    "ERR unsure that may or may not have been saved"
  }
}

pub fn send_goodbye(socket: net.Conn, reason: listener.EndReason) {
  match reason {
    :full => _ = Net.write(socket, "BYE full\n")
    :draining => _ = Net.write(socket, "BYE stopping\n")
    :idle => _ = Net.write(socket, "BYE idle\n")
    :too_long => _ = Net.write(socket, "BYE long\n")
    :stopped(_) | :closed | :aborted => {}
  }
}
