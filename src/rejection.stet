// Why a request was rejected. The client gets "ERR", the case's name and its message.
pub table Rejection | message: Str {
  unknown           | "there's no such command"
  args              | "that command takes other arguments"
  name              | "a name is 1 to 32 of a-z, 0-9 and -, and doesn't begin with -"
  many              | "that's too many names"
  organizer         | "only the organizer may do that"
  person            | "nobody with that name can sign in"
  full              | "the roster is full"
}

pub fn Rejection.reply(self) -> Text { "ERR {@name} {@message}" }
