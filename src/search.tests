import random
import ./plan { Cut, parse_cut }

fn plan_of(recipe: Str) -> Plan {
  Plan { cuts: recipe.words().map(word => parse_cut(word) else panic("bad cut {word}")) }
}

fn describe(fault: Fault?) -> Text { fault.map(found => found.line()) else "no fault" }

// Confirms a recipe with three repeats, against a client whose reports are `p` and `f` in turn.
fn confirm_with(reports: Str) -> Text {
  var log = journal.new(), runs = List<Text>()
  fault = confirm(edit log, plan_of("client:1:5ms"), 3, tried => {
    runs.push(tried.recipe())
    if reports[runs.size - 1] == 'p' { :passed } else { :failed }
  })

  expect runs == ["client:1:5ms", "client:1:5ms", "client:1:5ms", "uncut"]
  describe(fault)
}

expect confirm_with("fffp") == "reliable client:1:5ms"
expect confirm_with("ffpp") == "flaky 2/3 client:1:5ms"
expect confirm_with("pfpp") == "flaky 1/3 client:1:5ms"
expect confirm_with("pppp") == "no fault"
expect confirm_with("ffff") == "broken client:1:5ms"
expect confirm_with("pppf") == "broken client:1:5ms"

test "a recipe that passed earlier in the hunt isn't reliable" {
  recipe = plan_of("server:2:close")
  var log = journal.new()
  _ = log.run(recipe, _ => :passed)
  fault = confirm(edit log, recipe, 2, tried => if tried.is_uncut() { :passed } else { :failed })
  expect fault == :flaky(recipe, 2, 3)
}

fn splits(offsets: [Size]) -> Plan {
  Plan { cuts: offsets.map(offset => Cut { sender: :client, offset, action: :pause(5) }) }
}

fn first_splits(count: Size) -> Plan { splits(List.filled_by(count, at => Size(at))) }

fn cuts_at(tried: Plan, offset: Int) -> Bool { tried.cuts.any(cut => cut.offset == offset) }

fn fails_if(is_bug: Bool) -> Verdict {
  if is_bug { :failed } else { :passed }
}

// Runs a plan that fails, and narrows it.
fn fail_and_narrow(edit log: Journal, failing: Plan, is_bug: fn(Plan) -> Bool) -> Plan {
  expect log.run(failing, tried => fails_if(is_bug(tried))) is :failed
  narrow(edit log, failing, tried => fails_if(is_bug(tried)))
}

test "one guilty cut in sixteen is found in a few runs" {
  guilty = each(0..16)
  var log = journal.new(), runs = 0
  recipe = fail_and_narrow(edit log, first_splits(16), tried => {
    runs += 1
    cuts_at(tried, guilty)
  })

  expect recipe == splits([guilty])
  expect runs - 1 <= 8  // The first is the run that failed.
}

test "a bug that needs two cuts keeps both" {
  first = each(0..7)
  second = each(7..13)
  var log = journal.new()
  recipe = fail_and_narrow(edit log, first_splits(13), tried => {
    cuts_at(tried, first) and cuts_at(tried, second)
  })

  expect recipe == splits([first, second])
}

// The bug is any rule at all about which of six cuts are there, so cuts may also mask each other.
fn is_failing(rule: u64, tried: Plan) -> Bool {
  subset = tried.cuts.sum(cut => 1 << cut.offset)
  subset == 63 or (subset != 0 and ((rule >> subset) & 1) == 1)
}

test "a narrowed recipe fails, and needs every one of its cuts" (seed: u32) {
  var rng = random.new(seed), log = journal.new()
  rule = rng.next()
  recipe = fail_and_narrow(edit log, first_splits(6), tried => is_failing(rule, tried))
  expect is_failing(rule, recipe)
  for needed in recipe.cuts {
    expect not is_failing(rule, Plan { cuts: recipe.cuts.filter(cut => cut != needed) })
  }
}

// Explores three plans, where `is_bug` is given each run's number and plan.
fn explore_with(is_bug: fn(Int, Plan) -> Bool) -> Text {
  var log = journal.new(), runs = 0
  fault = explore(edit log, [splits([1, 2]), splits([3, 4]), splits([5, 6])], 5, tried => {
    runs += 1
    fails_if(is_bug(runs, tried))
  })

  describe(fault)
}

expect explore_with((_, _) => false) == "no fault"
expect explore_with((_, tried) => cuts_at(tried, 4)) == "reliable client:4:5ms"

test "a stray failure doesn't hide a real bug, and alone is only flaky" {
  expect explore_with((run, tried) => run == 1 or cuts_at(tried, 6)) == "reliable client:6:5ms"
  expect explore_with((run, _) => run == 1) == "flaky 1/6 client:1:5ms client:2:5ms"
}

// Hunts through plans of one cut each. A plan fails in its first so many runs, and then passes.
fn explore_flaky(failures: [Int]) -> Text {
  var log = journal.new(), left = copy failures
  plans = List.filled_by(failures.size, at => splits([at]))
  fault = explore(edit log, plans, 5, tried => {
    [cut] = tried.cuts else return :passed
    left[cut.offset] -= 1
    fails_if(left[cut.offset] >= 0)
  })

  describe(fault)
}

test "the flaky recipe that failed most often is reported, of the first three" {
  expect explore_flaky([4, 2, 3]) == "flaky 4/6 client:0:5ms"
  expect explore_flaky([2, 4, 3]) == "flaky 4/6 client:1:5ms"
  expect explore_flaky([2, 0, 3, 4, 5]) == "flaky 4/6 client:3:5ms"
  expect explore_flaky([1, 1, 6]) == "reliable client:2:5ms"
  expect explore_flaky([1, 1, 2, 6]) == "flaky 2/6 client:2:5ms"
}

test "a server that stays down is blamed on the plan that first failed" {
  expect explore_with((run, _) => run >= 2) == "broken client:3:5ms client:4:5ms"
}

test "a bug that shows half the time is seldom called reliable" {
  var rng = random.new(1), mistakes = 0
  plans = List.filled_by(90, at => splits([0, at + 1, at + 100]))
  for _ in 0..100 {
    var log = journal.new()
    fault = explore(edit log, plans, 5, tried => fails_if(cuts_at(tried, 0) and rng.chance(0.5)))
    expect fault is :reliable(_) | :flaky(_, _, _)
    if fault is :reliable(_) { mistakes += 1 }
  }

  // Each of three suspects has one chance in 32.
  expect mistakes < 20
}

test "the last of 100,000 plans is reached and judged" {
  var log = journal.new()
  plans = List.filled_by(100_000, at => splits([at]))
  fault = explore(edit log, plans, 5, tried => fails_if(cuts_at(tried, 99_999)))
  expect fault == :reliable(splits([99_999]))
}

// Explores the plans with two repeats, against a client whose reports are `p`, `f` and `s` in turn.
// Returns the offsets in each run, and then the finding.
fn explore_reports(plans: [Plan], reports: Str) -> List<Text> {
  var log = journal.new(), runs = List<Text>()
  fault = explore(edit log, plans, 2, tried => {
    runs.push(tried.cuts.map(cut => "{cut.offset}").join(" "))
    report = reports[runs.size - 1]
    if report == 's' { none } else { fails_if(report == 'f') }
  })

  expect runs.size == reports.size
  runs + [describe(fault)]
}

test "a skipped plan is followed by the next one" {
  expect explore_reports([splits([1]), splits([2])], "sp") == ["1", "2", "no fault"]
  expect explore_reports([splits([1]), splits([2])], "ss") == ["1", "2", "no fault"]
}

test "a skipped plan that comes up again can still show its bug" {
  expect explore_reports([splits([1]), splits([1])], "sfffp")
    == ["1", "1", "1", "1", "", "reliable client:1:5ms"]
}

test "narrowing goes on past a skipped plan, and keeps one that really failed" {
  expect explore_reports([splits([1, 2])], "fsfffp")
    == ["1 2", "2", "1", "1", "1", "", "reliable client:1:5ms"]
  expect explore_reports([splits([1, 2])], "fssffp")
    == ["1 2", "2", "1", "1 2", "1 2", "", "reliable client:1:5ms client:2:5ms"]
}

test "a skipped run that was to confirm a recipe is made again, and isn't counted" {
  expect explore_reports([splits([1])], "fsfsfsp")
    == ["1", "1", "1", "1", "1", "", "", "reliable client:1:5ms"]
  expect explore_reports([splits([1])], "fsspfp")
    == ["1", "1", "1", "1", "1", "", "flaky 2/3 client:1:5ms"]
  expect explore_reports([splits([1])], "fffsf") == ["1", "1", "1", "", "", "broken client:1:5ms"]
}
