// Finds the places where a stream could be cut, as it goes by.
//
// A stream may be any size, so a hunt only keeps a sample of each kind of place. It has the
// earliest ones, where the headers are, and an even draw from all the rest. A sweep keeps every
// place that it chose, up to a limit, and counts any others.
import random
import ./plan { Side }

const earliest_kept = 128
const max_kept = 256
pub const max_chosen = 100_000

// `weight` is how often a hunt goes for this kind of place, compared with the others.
pub table Kind | weight: Int | is_awkward: Bool | description: Str {
  number       | 3           | true             | "inside a number"
  line_ending  | 3           | true             | "at a line ending"
  character    | 3           | true             | "inside a multibyte character"
  edge         | 2           | false            | "at an end of the stream"
  plain        | 1           | false            | "between ordinary bytes"
}

pub data Place { sender: Side, offset: Size, kind: Kind }

fn kind_between(before: u8, after: u8) -> Kind {
  if before >= 0x80 and after is 0x80..=0xbf { return :character }
  if after is '\r' | '\n' { return :line_ending }
  if after.is_digit() and (before.is_digit() or before is '-' | '+' | '.') { return :number }
  if before.is_digit() and after == '.' { return :number }

  // A zero byte is most often part of a binary integer, such as a length.
  if before == 0 or after == 0 { :number } else { :plain }
}

// A lookup is much faster than those branches, which binary data makes unpredictable.
const kinds: List<Kind> =
  List.filled_by(256 * 256, pair => kind_between(u8(pair / 256), u8(pair % 256)))

// Both ends are included, and either may be outside the stream.
pub data Span { from: Int, to: Int }
pub const everywhere = Span { from: 0, to: Int.max_value() }

// The places that a sweep is for. A side that's none is off.
pub data Choice {
  client: Span? = everywhere,
  server: Span? = everywhere,
  only_awkward: Bool = false,
}

fn Choice.span(self, sender: Side) -> Span? {
  if sender is :client { @client } else { @server }
}

// Returns the sides that aren't off, the client first.
pub fn Choice.sides(self) -> List<Side> { Side.all.filter(side => @span(side) is not none) }

fn Choice.has(self, place: Place) -> Bool {
  span = @span(place.sender) else return false
  span.from <= place.offset <= span.to and (place.kind.is_awkward or not @only_awkward)
}

// Which places a survey keeps.
pub type Aim = sample(seed: Int) | chosen(Choice)

// `omitted` counts the chosen places that there was no room for.
pub data Found { places: List<Place> = [], omitted: Size = 0 }
  where omitted == 0 or places.size >= max_chosen

pub fn Found.count(self) -> Int { @places.size + @omitted }

fn Found.add(edit self, place: Place) {
  if @places.size < max_chosen { @places.push(place) } else { @omitted += 1 }
}

type Sample { offsets: List<Size> = [], seen: Size = 0 }

fn Sample.offer(edit self, offset: Size, edit rng: random.Rng) {
  @seen += 1
  if @offsets.size < max_kept { return @offsets.push(offset) }
  slot = earliest_kept + rng.below(@seen - earliest_kept)
  if slot < max_kept { @offsets[slot] = offset }
}

type Stream { sender: Side, size: Size = 0, last_byte: u8? = none }

// Visits the place before each of the stream's next bytes, apart from its very first.
fn Stream.scan(edit self, bytes: [u8], visit: fn(Place)) {
  for byte in bytes {
    if @last_byte is some(before) {
      visit(Place { sender: @sender, offset: @size, kind: kinds[Int(before) * 256 + byte] })
    }

    @last_byte = byte
    @size += 1
  }
}

type Keeper =
  | sampling(rng: random.Rng, samples: List<Sample>)  // one sample for each Kind
  | choosing(choice: Choice, found: Found)

pub type Survey { stream: Stream, keeper: Keeper }

pub fn Survey.new(sender: Side, aim: Aim) -> Survey {
  keeper: Keeper = match aim {
    :sample(seed) => :sampling(random.stream(seed, Int(sender)), Kind.all.map(_ => Sample {}))
    :chosen(choice) => :choosing(choice, Found {})
  }

  Survey { stream: Stream { sender }, keeper }
}

pub fn Survey.observe(edit self, bytes: [u8]) {
  match edit @keeper {
    :sampling(rng, samples) =>
      @stream.scan(bytes, place => samples[Int(place.kind)].offer(place.offset, edit rng))
    :choosing(choice, found) =>
      @stream.scan(bytes, place => if choice.has(place) { found.add(place) })
  }
}

// The places are in the stream's order.
pub fn Survey.found(self) -> Found {
  match @keeper {
    :sampling(_, samples) => Found { places: @stream.sampled_places(samples) }
    :choosing(_, found) => found
  }
}

// Returns the sampled places and both ends of the stream, in order.
fn Stream.sampled_places(self, samples: [Sample]) -> List<Place> {
  var places: List<Place> = [Place { sender: @sender, offset: 0, kind: :edge }]
  if @size > 0 {
    places.push(Place { sender: @sender, offset: @size, kind: :edge })
  }

  for kind in Kind.all {
    for offset in samples[Int(kind)].offsets {
      places.push(Place { sender: @sender, offset, kind })
    }
  }

  places.sorted_by(place => place.offset)
}
