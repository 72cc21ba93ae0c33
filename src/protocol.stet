// Parses a line into a request. README.md lists the commands.
import ./names { Name }
import ./rejection { Rejection }
import ./roster { Parents }

pub type Request = command(Command)

// A request that changes something.
pub type Command = organize(RosterChange)

pub type RosterChange = household(name: Name, parents: Parents)

// Returns the token, if the line is a LOGIN.
pub fn parse_login(line: [u8]) -> Str? {
  ["LOGIN", token] = (try line.utf8()).words().list()[..] else return none
  token
}

pub fn parse(line: [u8]) -> Request {
  text = line.utf8() else fail Rejection.unknown
  words = text.words().list()
  match words[..] {
    ["HOUSEHOLD", name, parents] => {
      members = Parents.of(parse_names(parents)) else fail Rejection.many
      :command(:organize(:household(parse_name(name), members)))
    }
    [word, ..] if is_command(word) => fail Rejection.args
    else => fail Rejection.unknown
  }
}

fn is_command(word: Str) -> Bool { word is "HOUSEHOLD" }

fn parse_name(word: Str) -> Name { Name.of(word) else fail Rejection.name }

fn parse_names(word: Str) -> List<Name> { word.split(',').list().map(part => parse_name(part)) }
