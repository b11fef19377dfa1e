// The first line of a connection, which says what the connection is for.
import ./plan { Action, Cut, PauseMs, Plan, Side }
import ./planner { Menu, Tries }
import ./search { Repeats }
import ./survey { Span }
import ./sweep { Batch, Sweep }

pub type Command = control(Job) | join(side: Side, key: Text)

// What a control connection asks for.
pub type Job =
  | hunt(menu: Menu, repeats: Repeats)
  | sweep(sweep: Sweep, repeats: Repeats)
  | replay(recipe: Plan, repeats: Repeats)

pub data BadCommand { reason: Text }

pub fn parse(line: Str) -> Command fails BadCommand {
  words = line.words().list()
  match words {
    ["hunt", ..] => :control(parse_hunt(words[1..]))
    ["sweep", ..] => :control(parse_sweep(words[1..]))
    ["replay", ..] => :control(parse_replay(words[1..]))
    ["client", key] => :join(:client, key)
    ["server", key] => :join(:server, key)
    else => refuse("unknown command")
  }
}

fn refuse(reason: Str) -> never { fail BadCommand { reason } }

fn parse_hunt(words: [Str]) -> Job {
  var menu = Menu {}, repeats = search.default_repeats
  for word in words {
    (name, rest) = word.cut('=')
    value = rest else refuse("an option looks like tries=90")
    match name {
      "split" => menu.split = parse_pause(value)
      "stall" => menu.stall = parse_pause(value)
      "close" => menu.close = parse_switch(value)
      "tries" => menu.tries = Tries.of(parse_number(value)) else refuse("tries is from 1 to 1000")
      "seed" => menu.seed = parse_number(value)
      "repeats" => repeats = parse_repeats(value)
      else => refuse("the options are split, stall, close, tries, seed and repeats")
    }
  }

  if menu.is_empty() { refuse("a hunt needs at least one kind of cut") }
  :hunt(menu, repeats)
}

fn parse_sweep(words: [Str]) -> Job {
  var sweep = Sweep {}, repeats = search.default_repeats
  for word in words {
    (name, rest) = word.cut('=')
    value = rest else refuse("an option looks like batch=16")
    match name {
      "client" => sweep.choice.client = parse_span(value)
      "server" => sweep.choice.server = parse_span(value)
      "places" => sweep.choice.only_awkward = parse_only_awkward(value)
      "cut" =>
        sweep.action = plan.parse_action(value) else refuse("cut is close, or from 1ms to 600000ms")
      "batch" => sweep.batch = Batch.of(parse_number(value)) else refuse("batch is from 1 to 100")
      "repeats" => repeats = parse_repeats(value)
      else => refuse("the options are client, server, places, cut, batch and repeats")
    }
  }

  if sweep.choice.sides().is_empty() { refuse("a sweep needs at least one side") }
  :sweep(sweep, repeats)
}

fn parse_replay(words: [Str]) -> Job {
  var cuts = List<Cut>(), repeats = search.default_repeats
  for word in words {
    if word.strip_prefix("repeats=") is some(value) {
      repeats = parse_repeats(value)
    } else {
      cuts.push(
        plan.parse_cut(word) else refuse("a cut looks like client:12:20ms or server:0:close")
      )
    }
  }

  if cuts.is_empty() { refuse("a recipe needs at least one cut") }
  :replay(Plan { cuts }, repeats)
}

fn parse_pause(value: Str) -> PauseMs? {
  if value == "off" { return none }
  ms = plan.parse_pause(value) else refuse("a pause is off, or from 1ms to 600000ms")
  ms
}

fn parse_span(value: Str) -> Span? {
  if value == "off" { return none }
  if value == "all" { return survey.everywhere }
  [from, to] = value.split('-').list() else refuse("a side is all, off, or a range such as 10-20")
  span = Span { from: parse_number(from), to: parse_number(to) }
  if span.from > span.to { refuse("a range can't start above its end") }
  span
}

fn parse_only_awkward(value: Str) -> Bool {
  match value {
    "awkward" => true
    "all" => false
    else => refuse("places is all or awkward")
  }
}

fn parse_switch(value: Str) -> Bool {
  match value {
    "on" => true
    "off" => false
    else => refuse("close is on or off")
  }
}

fn parse_repeats(value: Str) -> Repeats {
  Repeats.of(parse_number(value)) else refuse("repeats is from 2 to 100")
}

fn parse_number(value: Str) -> Int {
  value.parse_digits(10) else refuse("expected a whole number")
}
