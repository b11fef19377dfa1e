import ./survey { Choice }

expect parse("hunt") == :control(:hunt(Menu {}, 5))

expect parse("hunt split=off stall=9ms close=off tries=1000 seed=0 repeats=2")
  == :control(:hunt(Menu { split: none, stall: 9, close: false, tries: 1000, seed: 0 }, 2))

expect parse("hunt close=on") == parse("hunt")

test "a bad option is refused" {
  options = each(
    "tries",
    "tries=0",
    "tries=1001",
    "repeats=1",
    "repeats=101",
    "seed=-1",
    "seed=99999999999999999999",
    "split=20",
    "stall=0ms",
    "close=maybe",
    "color=red",
    "split=off stall=off close=off",
  )
  expect parse("hunt {options}") fails BadCommand { .. }
}

expect parse("sweep") == parse("sweep client=all server=all places=all cut=20ms batch=16 repeats=5")

test "a sweep's options may be at their limits" {
  choice = Choice {
    client: Span { from: 0, to: Int.max_value() },
    server: none,
    only_awkward: true,
  }

  expect parse(
    "sweep client=0-9223372036854775807 server=off places=awkward cut=600000ms batch=100 repeats=2"
  ) == :control(:sweep(Sweep { choice, action: :pause(600_000), batch: 100 }, 2))
}

test "a sweep's bad option is refused" {
  options = each(
    "batch",
    "batch=0",
    "cut=close batch=101",
    "repeats=1",
    "cut=off",
    "cut=0ms",
    "cut=600001ms",
    "places=some",
    "client=5",
    "client=5-",
    "client=-5",
    "client=1-2-3",
    "server=+1-2",
    "server=5-4",
    "server=1-9223372036854775808",
    "seed=1",
  )
  expect parse("sweep {options}") fails BadCommand { .. }
}

test "any line is parsed or refused" (rest: Text) {
  _ = parse(
    each("", "hunt ", "hunt split=", "sweep ", "sweep client=", "replay ", "replay client:") + rest
  ) catch _ {
    return
  }
}
