expect parse("hunt") == :control(:hunt(Menu {}, 5))

expect parse("hunt split=off stall=9ms close=off tries=1000 seed=0 repeats=2")
  == :control(:hunt(Menu { split: none, stall: 9, close: false, tries: 1000, seed: 0 }, 2))

expect parse("hunt close=on") == parse("hunt")

test "a bad option is refused" {
  options = each(
    "tries",
    "tries=0",
    "tries=1001",
    "repeats=1",
    "repeats=101",
    "seed=-1",
    "seed=99999999999999999999",
    "split=20",
    "stall=0ms",
    "close=maybe",
    "color=red",
    "split=off stall=off close=off",
  )
  expect parse("hunt {options}") fails BadCommand { .. }
}

test "any line is parsed or refused" (rest: Text) {
  _ = parse(each("", "hunt ", "hunt split=", "replay ", "replay client:") + rest) catch _ { return }
}
