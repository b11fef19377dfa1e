// What the relay does to the streams of one run, and how that's written as a recipe.

// One end of a run. It also names the direction in which that end sends.
pub type Side = client | server

pub fn Side.other(self) -> Side {
  if self is :client { :server } else { :client }
}

pub const max_pause_ms = 600_000
pub type PauseMs = Int where 1 <= it <= max_pause_ms

// A split is a short pause, and a stall is a long one. A close ends just one direction.
pub type Action = pause(PauseMs) | close

// Takes place as soon as `offset` bytes of what `sender` sent have been delivered.
pub data Cut { sender: Side, offset: Size, action: Action }

// Cuts at the same place take place in the order that they're listed.
pub data Plan { cuts: List<Cut> = [] }

pub fn uncut() -> Plan { Plan {} }

pub fn Plan.is_uncut(self) -> Bool { @cuts.is_empty() }

pub fn Plan.closes(self, sender: Side) -> Bool {
  @cuts.any(cut => cut.sender == sender and cut.action is :close)
}

pub spec fn is_in_stream_order(cuts: [Cut]) -> Bool {
  every later in 0..cuts.size {
    every earlier in 0..later { cuts[earlier].offset <= cuts[later].offset }
  }
}

// Returns the cuts of one direction, in the order that the stream reaches them.
pub fn Plan.cuts_for(self, sender: Side) -> List<Cut> {
  claim is_in_stream_order(result)
  claim every cut: Cut { result.has(cut) == (@cuts.has(cut) and cut.sender == sender) }

  @cuts.filter(cut => cut.sender == sender).sorted_by(cut => cut.offset)
}

// Returns the plan without the cuts from index `start` up to `end`.
pub fn Plan.without(self, start: Size, end: Size) -> Plan {
  Plan { cuts: @cuts[..start] + @cuts[end..] }
}

pub fn Plan.total_pause(self) -> Duration {
  Duration.from_ms(@cuts.sum(cut => if cut.action is :pause(ms) { ms } else { 0 }))
}

pub fn Cut.recipe(self) -> Text {
  action = match @action {
    :pause(ms) => "{ms}ms"
    :close => "close"
  }

  "{@sender.name}:{@offset}:{action}"
}

pub fn Plan.recipe(self) -> Text {
  if @is_uncut() { "uncut" } else { @cuts.map(cut => cut.recipe()).join(" ") }
}

// Reads a length of time such as "20ms".
pub fn parse_pause(word: Str) -> PauseMs? {
  PauseMs.of(try (try word.strip_suffix("ms")).parse_digits(10))
}

pub fn parse_action(word: Str) -> Action? {
  if word == "close" { :close } else { :pause(try parse_pause(word)) }
}

// Reads one word of a recipe, such as "client:12:20ms" or "server:0:close".
pub fn parse_cut(word: Str) -> Cut? {
  [sender, offset, action] = word.split(':').list() else return none
  Cut {
    sender: try Side.from_name(sender),
    offset: try Size.of(try offset.parse_digits(10)),
    action: try parse_action(action),
  }
}
