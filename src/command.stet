// The first line of a connection, which says what the connection is for.
import ./plan { Cut, Plan, Side }
import ./search { Repeats }

pub type Command = control(Job) | join(side: Side, key: Text)

// What a control connection asks for.
pub type Job = hunt | replay(recipe: Plan, repeats: Repeats)

pub data BadCommand { reason: Text }

pub fn parse(line: Str) -> Command fails BadCommand {
  words = line.words().list()
  match words {
    ["hunt"] => :control(:hunt)
    ["replay", ..] => :control(parse_replay(words[1..]))
    ["client", key] => :join(:client, key)
    ["server", key] => :join(:server, key)
    else => refuse("unknown command")
  }
}

fn refuse(reason: Str) -> never { fail BadCommand { reason } }

fn parse_replay(words: [Str]) -> Job {
  var cuts = List<Cut>(), repeats = search.default_repeats
  for word in words {
    if word.strip_prefix("repeats=") is some(value) {
      repeats = parse_repeats(value)
    } else {
      cuts.push(
        plan.parse_cut(word) else refuse("a cut looks like client:12:20ms or server:0:close")
      )
    }
  }

  if cuts.is_empty() { refuse("a recipe needs at least one cut") }
  :replay(Plan { cuts }, repeats)
}

fn parse_repeats(value: Str) -> Repeats {
  Repeats.of(parse_number(value)) else refuse("repeats is from 2 to 100")
}

fn parse_number(value: Str) -> Int {
  value.parse_digits(10) else refuse("expected a whole number")
}
