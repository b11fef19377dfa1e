import ./plan { parse_cut }

fn plan_of(recipe: Str) -> Plan {
  Plan { cuts: recipe.words().map(word => parse_cut(word) else panic("bad cut {word}")) }
}

// Confirms a recipe with three repeats, against a client whose reports are `p` and `f` in turn.
fn confirm_with(reports: Str) -> Text {
  var log = journal.new(), next = 0
  finding = confirm(edit log, plan_of("client:1:5ms"), 3, _ => {
    next += 1
    if reports[next - 1] == 'p' { :passed } else { :failed }
  })

  expect log.entries.map(entry => entry.plan.recipe())
    == ["client:1:5ms", "client:1:5ms", "client:1:5ms", "uncut"]
  finding.line()
}

expect confirm_with("fffp") == "reliable client:1:5ms"
expect confirm_with("ffpp") == "flaky 2/3 client:1:5ms"
expect confirm_with("pfpp") == "flaky 1/3 client:1:5ms"
expect confirm_with("pppp") == "clean"
expect confirm_with("ffff") == "broken client:1:5ms"
expect confirm_with("pppf") == "broken client:1:5ms"

test "a recipe that passed earlier in the hunt isn't reliable" {
  recipe = plan_of("server:2:close")
  var log = journal.new()
  _ = log.run(recipe, _ => :passed)
  finding = confirm(edit log, recipe, 2, tried => if tried.is_uncut() { :passed } else { :failed })
  expect finding == :flaky(recipe, 2, 3)
}
