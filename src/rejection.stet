// Why a request was rejected. The client gets "ERR", the case's name and its message.
pub table Rejection | message: Str {
  unknown           | "there's no such command"
  encoding          | "that line isn't UTF-8, so set your program to send that and try again"
  args              | "that command takes other arguments"
  name              | "a name is 1 to 32 of a-z, 0-9 and -, and doesn't begin with -"
  many              | "that's too many names"
  organizer         | "only the organizer may do that"
  person            | "nobody with that name can sign in"
  full              | "the roster is full"
  date              | "a date is written as 2027-03-04"
  over              | "that day's rides are over"
  far               | "that's more than a year away"
  child             | "there's no such child in your pools"
  pool              | "you have no such pool"
  audience          | "that ride's notes are for its driver and the households in the car"
  household         | "there's no such household"
  week              | "add a date in the first household's week"
  seats             | "that pool has no seat left"
  taken             | "that name is kept for another family, so choose another name"
  order             | "the last date is before the first"
  span              | "a list may cover 31 days at most"
  text              | "a note is 1 to 1000 bytes, with no control characters"
  reserved          | "use ABSENT or PRESENT to say whether a child is riding"
  quota             | "you have too many on rides that aren't over"
  number            | "that isn't a whole number"
  ahead             | "you haven't been sent that much mail"
  parent            | "only that child's households may do that"
  same              | "a swap takes two drivers"
  turn              | "that ride isn't that driver's to give"
  away              | "the driver who would take that ride is away"
  swap              | "you have no such swap"
  theirs            | "it's for the other driver to accept"
  closed            | "that swap is no longer on offer"
  unneeded          | "that ride isn't waiting for a driver, and nobody is asking for cover"
}

pub fn Rejection.reply(self) -> Text { "ERR {@name} {@message}" }
