fn spots_of(chunks: [List<u8>]) -> List<Spot> {
  var survey = Survey(:client, 1)
  for chunk in chunks { survey.observe(chunk) }
  survey.spots()
}

fn offsets(stream: [u8], kind: Kind) -> List<Size> {
  spots_of([copy stream]).filter(spot => spot.kind == kind).map(spot => spot.offset)
}

expect offsets("x=-12.5 7", :number) == [3, 4, 5, 6]
expect offsets([0, 0, 1, 'h', 'i'], :number) == [1, 2]
expect offsets("a\r\nb\n", :line_ending) == [1, 2, 4]
expect offsets("é€😀", :character) == [1, 3, 4, 6, 7, 8]
expect offsets("é€😀", :plain) == [2, 5]
expect offsets("abc", :edge) == [0, 3]
expect offsets("", :edge) == [0]

test "a short stream has one spot at each offset" (stream: List<u8>) {
  if stream.size > max_kept { return }
  expect spots_of([stream]).map(spot => Int(spot.offset)) == List.filled_by(stream.size + 1, i => i)
}

test "how a stream arrives doesn't change its spots" (chunks: List<List<u8>>) {
  expect spots_of(chunks) == spots_of([chunks.flat_map(chunk => copy chunk)])
}

test "a long stream keeps its earliest spots, some late ones, and the rare kinds" {
  stream = "7".repeat(50_000) + "é"
  numbers = offsets(stream, :number)
  expect numbers.size == 256
  expect numbers[127] == 128
  expect 40 < numbers.count(offset => offset > 25_000) < 90
  expect offsets(stream, :character) == [50_001]
}
