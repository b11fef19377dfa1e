// The first line of a connection, which says what the connection is for.
import ./plan { Cut, Plan, Side }

pub type Command = hunt | replay(Plan) | join(side: Side, key: Text)

pub data BadCommand { reason: Text }

pub fn parse(line: Str) -> Command fails BadCommand {
  words = line.words().list()
  match words {
    ["hunt"] => :hunt
    ["replay", ..] => :replay(parse_recipe(words[1..]))
    ["client", key] => :join(:client, key)
    ["server", key] => :join(:server, key)
    else => fail BadCommand { reason: "unknown command" }
  }
}

fn parse_recipe(words: [Str]) -> Plan {
  if words.is_empty() {
    fail BadCommand { reason: "a recipe needs at least one cut" }
  }

  Plan { cuts: words.map(word => parse_cut(word)) }
}

fn parse_cut(word: Str) -> Cut {
  plan.parse_cut(word)
    else fail BadCommand { reason: "a cut looks like client:12:20ms or server:0:close" }
}
