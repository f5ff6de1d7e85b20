// Parses a line into a request, and lays out a reply that has rows. README.md lists the commands.
import ./refusal { Refusal }
import ./reports { Report }
import ./survey { Height, Method, Name, Observation, Radius, Rise, Sigma }

// The most rows that one reply may have.
pub const max_rows = 1_000

pub type RowCount = Int where 1 <= it <= max_rows

pub type Request = query(Query) | command(Command) | fit(Method) | commit(title: Name)

// A request that only concerns the session.
pub type Command =
  | revise(Revision)
  | savepoint(Name)
  | rollback(Name)
  | release(Name)
  | open(cursor: Name, report: Report)
  | fetch(cursor: Name, count: RowCount)
  | close(cursor: Name)
  | carry_on  // CONTINUE
  | abort
  | status

// A change to the session's draft.
pub type Revision =
  | add(id: Name, observation: Observation)
  | drop(id: Name)
  | exclude(id: Name)
  | include(id: Name)
  | fix(marker: Name, height: Height)
  | free(marker: Name)
  | loosen(marker: Name, radius: Radius)
  | tighten(marker: Name)

// A question about what has been published. Without an edition, it's about the latest.
pub type Query =
  | height(marker: Name, edition: Int?)
  | observation(id: Name, edition: Int?)
  | edition(number: Int?)
  | markers(after: Name?)

// Returns the token from a connection's first line, or none if that isn't a LOGIN.
pub fn parse_login(line: [u8]) -> Text? {
  ["LOGIN", token] = (try line.utf8()).words().list()[..] else return none
  token
}

pub fn parse(line: [u8]) -> Request {
  text = line.utf8() else fail Refusal(:unknown_command)
  words = text.words().list()
  command = words.first() else fail Refusal(:unknown_command)
  arguments = words[1..]
  match command {
    "OBS" => :command(:revise(parse_observation(arguments)))
    "DROP" => :command(:revise(:drop(only_name(arguments))))
    "EXCLUDE" => :command(:revise(:exclude(only_name(arguments))))
    "INCLUDE" => :command(:revise(:include(only_name(arguments))))
    "FIX" => :command(:revise(parse_hold(arguments)))
    "FREE" => :command(:revise(:free(only_name(arguments))))
    "LOOSEN" => :command(:revise(parse_loosening(arguments)))
    "TIGHTEN" => :command(:revise(:tighten(only_name(arguments))))
    "SAVEPOINT" => :command(:savepoint(only_name(arguments)))
    "ROLLBACK" => :command(:rollback(only_name(arguments)))
    "RELEASE" => :command(:release(only_name(arguments)))
    "OPEN" => :command(parse_open(arguments))
    "FETCH" => :command(parse_fetch(arguments))
    "CLOSE" => :command(:close(only_name(arguments)))
    "CONTINUE" => with_no_arguments(arguments, :command(:carry_on))
    "ABORT" => with_no_arguments(arguments, :command(:abort))
    "STATUS" => with_no_arguments(arguments, :command(:status))
    "FIT" => :fit(parse_method(arguments))
    "COMMIT" => :commit(only_name(arguments))
    "HEIGHT" => :query(:height(first_name(arguments), optional_number(arguments[1..])))
    "OBSERVATION" => :query(:observation(first_name(arguments), optional_number(arguments[1..])))
    "EDITION" => :query(:edition(optional_number(arguments)))
    "MARKERS" => :query(:markers(if arguments.is_empty() { none } else { only_name(arguments) }))
    else => fail Refusal(:unknown_command)
  }
}

fn parse_observation(arguments: [Str]) -> Revision {
  [id, from, to, rise, sigma] = arguments else fail Refusal(:bad_arguments)
  if from == to { fail Refusal(:bad_arguments) }
  :add(parse_name(id), Observation {
    from: parse_name(from),
    to: parse_name(to),
    rise: Rise.of(parse_number(rise)) else fail Refusal(:bad_arguments),
    sigma: Sigma.of(parse_number(sigma)) else fail Refusal(:bad_arguments),
  })
}

fn parse_hold(arguments: [Str]) -> Revision {
  [marker, height] = arguments else fail Refusal(:bad_arguments)
  :fix(parse_name(marker), Height.of(parse_number(height)) else fail Refusal(:bad_arguments))
}

fn parse_loosening(arguments: [Str]) -> Revision {
  marker = first_name(arguments)
  radius = optional_number(arguments[1..]) else 0
  :loosen(marker, Radius.of(radius) else fail Refusal(:bad_arguments))
}

fn parse_open(arguments: [Str]) -> Command {
  [cursor, word] = arguments else fail Refusal(:bad_arguments)
  report = Report.from_name(word.lower_ascii()) else fail Refusal(:bad_arguments)
  :open(parse_name(cursor), report)
}

fn parse_fetch(arguments: [Str]) -> Command {
  [cursor, count] = arguments else fail Refusal(:bad_arguments)
  :fetch(parse_name(cursor), RowCount.of(parse_number(count)) else fail Refusal(:bad_arguments))
}

fn parse_method(arguments: [Str]) -> Method {
  match arguments {
    [] => :plain
    ["LOCAL"] => :local
    ["WITHOUT", marker] => :without(parse_name(marker))
    else => fail Refusal(:bad_arguments)
  }
}

fn with_no_arguments(arguments: [Str], take request: Request) -> Request {
  if not arguments.is_empty() { fail Refusal(:bad_arguments) }
  request
}

fn only_name(arguments: [Str]) -> Name {
  [word] = arguments else fail Refusal(:bad_arguments)
  parse_name(word)
}

fn first_name(arguments: [Str]) -> Name {
  parse_name(arguments.first() else fail Refusal(:bad_arguments))
}

fn optional_number(arguments: [Str]) -> Int? {
  if arguments.size > 1 { fail Refusal(:bad_arguments) }
  parse_number(try arguments.first())
}

fn parse_name(word: Str) -> Name { Name.of(word) else fail Refusal(:bad_arguments) }

fn parse_number(word: Str) -> Int { word.to_int() else fail Refusal(:bad_arguments) }

// The first line says how many rows follow.
pub fn listing(rows: [Text]) -> Text {
  var reply = "OK {rows.size}"
  for row in rows { reply.add("\n{row}") }
  reply
}
