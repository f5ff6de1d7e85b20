// Parses a line into a request. README.md lists the commands.
import ./refusal { Refusal }
import ./survey { Name }

pub type Request = query(Query)

// A question about what has been published.
pub type Query = height(marker: Name)

// Returns the token from a connection's first line, or none if that isn't a LOGIN.
pub fn parse_login(line: [u8]) -> Text? {
  ["LOGIN", token] = (try line.utf8()).words().list()[..] else return none
  token
}

pub fn parse(line: [u8]) -> Request {
  text = line.utf8() else fail Refusal(:unknown_command)
  words = text.words().list()
  command = words.first() else fail Refusal(:unknown_command)
  arguments = words[1..]
  match command {
    "HEIGHT" => :query(:height(only_name(arguments)))
    else => fail Refusal(:unknown_command)
  }
}

fn only_name(arguments: [Str]) -> Name {
  [word] = arguments else fail Refusal(:bad_arguments)
  parse_name(word)
}

fn parse_name(word: Str) -> Name { Name.of(word) else fail Refusal(:bad_arguments) }
