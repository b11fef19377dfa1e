// Finds the places where a stream could be cut, as it goes by.
//
// A stream may be any size, so only a sample of each kind of place is kept. It has the earliest
// ones, where the headers are, and an even draw from all the rest.
import random
import ./plan { Side }

const earliest_kept = 128
const max_kept = 256

// `weight` is how often a hunt goes for this kind of place, compared with the others.
pub table Kind | weight: Int | description: Str {
  number       | 3           | "inside a number"
  line_ending  | 3           | "at a line ending"
  character    | 3           | "inside a multibyte character"
  edge         | 2           | "at an end of the stream"
  plain        | 1           | "between ordinary bytes"
}

pub data Spot { sender: Side, offset: Size, kind: Kind }

fn kind_between(before: u8, after: u8) -> Kind {
  if before >= 0x80 and after is 0x80..=0xbf { return :character }
  if after is '\r' | '\n' { return :line_ending }
  if after.is_digit() and (before.is_digit() or before is '-' | '+' | '.') { return :number }
  if before.is_digit() and after == '.' { return :number }

  // A zero byte is most often part of a binary integer, such as a length.
  if before == 0 or after == 0 { :number } else { :plain }
}

// A lookup is much faster than those branches, which binary data makes unpredictable.
const kinds: List<Kind> =
  List.filled_by(256 * 256, pair => kind_between(u8(pair / 256), u8(pair % 256)))

type Sample { offsets: List<Size> = [], seen: Size = 0 }

fn Sample.offer(edit self, offset: Size, edit rng: random.Rng) {
  @seen += 1
  if @offsets.size < max_kept { return @offsets.push(offset) }
  slot = earliest_kept + rng.below(@seen - earliest_kept)
  if slot < max_kept { @offsets[slot] = offset }
}

pub type Survey {
  sender: Side,
  rng: random.Rng,
  samples: List<Sample>,  // one for each Kind
  size: Size = 0,
  last_byte: u8? = none,
}

pub fn Survey.new(sender: Side, seed: Int) -> Survey {
  Survey { sender, rng: random.stream(seed, Int(sender)), samples: Kind.all.map(_ => Sample {}) }
}

pub fn Survey.observe(edit self, bytes: [u8]) {
  for byte in bytes {
    if @last_byte is some(before) {
      @samples[Int(kinds[Int(before) * 256 + byte])].offer(@size, edit @rng)
    }

    @last_byte = byte
    @size += 1
  }
}

// Returns the sampled places and both ends of the stream, in order.
pub fn Survey.spots(self) -> List<Spot> {
  var spots: List<Spot> = [Spot { sender: @sender, offset: 0, kind: :edge }]
  if @size > 0 {
    spots.push(Spot { sender: @sender, offset: @size, kind: :edge })
  }

  for kind in Kind.all {
    for offset in @samples[Int(kind)].offsets { spots.push(Spot { sender: @sender, offset, kind }) }
  }

  spots.sorted_by(spot => spot.offset)
}
