fn places_of(chunks: [List<u8>]) -> List<Place> {
  var survey = Survey(:client, :sample(1))
  for chunk in chunks { survey.observe(chunk) }
  survey.found().places
}

fn offsets(stream: [u8], kind: Kind) -> List<Size> {
  places_of([copy stream]).filter(place => place.kind == kind).map(place => place.offset)
}

expect offsets("x=-12.5 7", :number) == [3, 4, 5, 6]
expect offsets([0, 0, 1, 'h', 'i'], :number) == [1, 2]
expect offsets("a\r\nb\n", :line_ending) == [1, 2, 4]
expect offsets("é€😀", :character) == [1, 3, 4, 6, 7, 8]
expect offsets("é€😀", :plain) == [2, 5]
expect offsets("abc", :edge) == [0, 3]
expect offsets("", :edge) == [0]

test "a short stream has one place at each offset" (stream: List<u8>) {
  if stream.size > max_kept { return }
  expect places_of([stream]).map(place => Int(place.offset))
    == List.filled_by(stream.size + 1, i => i)
}

test "how a stream arrives doesn't change its places" (chunks: List<List<u8>>) {
  expect places_of(chunks) == places_of([chunks.flat_map(chunk => copy chunk)])
}

test "a long stream keeps its earliest places, some late ones, and the rare kinds" {
  stream = "7".repeat(50_000) + "é"
  numbers = offsets(stream, :number)
  expect numbers.size == 256
  expect numbers[127] == 128
  expect 40 < numbers.count(offset => offset > 25_000) < 90
  expect offsets(stream, :character) == [50_001]
}

fn chosen_in(chunks: [List<u8>], sender: Side, choice: Choice) -> Found {
  var survey = Survey(sender, :chosen(choice))
  for chunk in chunks { survey.observe(chunk) }
  survey.found()
}

type Near = Int where 0 <= it <= 40

test "a choice has exactly the places in its side's span, as a hunt would describe them" (
  chunks: List<List<u8>>,
  from: Near,
  to: Near,
  only_awkward: Bool,
) {
  // A hunt has every place this early in a stream.
  expected = places_of(chunks).filter(place => {
    from <= place.offset <= to
      and place.kind is not :edge
      and not (only_awkward and place.kind is :plain)
  })

  choice = Choice { client: Span { from, to }, server: none, only_awkward }
  expect chosen_in(chunks, :client, choice) == Found { places: expected }
  expect chosen_in(chunks, :server, choice) == Found {}
}

test "every awkward place is chosen, however late it comes" {
  stream = "é 12\r\n".repeat(1000)
  found = chosen_in([copy stream.bytes], :server, Choice { only_awkward: true })
  expect found.places.map(place => Int(place.offset))
    == List.filled_by(4000, at => at / 4 * 7 + [1, 4, 5, 6][at % 4])
}

test "chosen places beyond the limit are only counted" {
  (size, omitted) = each((100_001, 0), (100_002, 1), (300_000, 199_999))
  found = chosen_in([List.filled(size, u8('x'))], :client, Choice {})
  expect found.places.size == 100_000 and found.omitted == omitted and found.count() == size - 1
}
