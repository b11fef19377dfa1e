// Decides which plans to run, and what their verdicts show. `try_plan` makes one run.
import ./journal { Entry, Journal, Verdict }
import ./plan { Plan, uncut }

pub type Repeats = Int where 2 <= it <= 100
pub const default_repeats: Repeats = 5

pub type Finding =
  | reliable(recipe: Plan)
  | flaky(recipe: Plan, failures: Int, runs: Int)
  | broken(suspect: Plan)  // An uncut run failed, either at the start or after `suspect` did.
  | clean

pub fn Finding.line(self) -> Text {
  match self {
    :reliable(recipe) => "reliable {recipe.recipe()}"
    :flaky(recipe, failures, runs) => "flaky {failures}/{runs} {recipe.recipe()}"
    :broken(suspect) => "broken {suspect.recipe()}"
    :clean => "clean"
  }
}

// The journal ends with `repeats` failures of the recipe in a row, and then an uncut run that
// passed.
spec fn bears_out(entries: [Entry], recipe: Plan, repeats: Int) -> Bool {
  last = entries.size - 1
  repeats <= last
    and entries[last].plan.cuts.is_empty()
    and entries[last].verdict is :passed
    and every at in last - repeats..last {
      entries[at].plan == recipe and entries[at].verdict is :failed
    }
}

spec fn has_had(entries: [Entry], plan: Plan, verdict: Verdict) -> Bool {
  any entry in entries { entry.plan == plan and entry.verdict == verdict }
}

// The uncut run comes last, so that a server which an earlier run has wedged can't make an innocent
// recipe look reliable.
pub fn confirm<E>(
  edit journal: Journal,
  recipe: Plan,
  repeats: Repeats,
  try_plan: fn(Plan) -> Verdict fails E,
) -> Finding {
  claim if succeeds and result is :reliable(found) { found == recipe }
  claim if succeeds {
    (result is :reliable(_))
      == (bears_out(journal.entries, recipe, repeats)
        and not has_had(journal.entries, recipe, :passed))
  }

  for _ in 0..repeats { _ = journal.run(recipe, try_plan) }
  if journal.run(uncut(), try_plan) is :failed { return :broken(recipe) }

  failures = journal.count(recipe, :failed)
  passes = journal.count(recipe, :passed)
  if passes == 0 { return :reliable(recipe) }
  if failures == 0 { :clean } else { :flaky(recipe, failures, failures + passes) }
}

// Removes cuts from a plan that has failed, for as long as it goes on failing. It tries large
// blocks first, and ends when the plan has passed without each one of its remaining cuts.
fn narrow<E>(edit journal: Journal, failing: Plan, try_plan: fn(Plan) -> Verdict fails E) -> Plan {
  proved require has_had(journal.entries, failing, :failed) and not failing.cuts.is_empty()
  claim if succeeds {
    has_had(journal.entries, result, :failed) and not result.cuts.is_empty()
  }

  claim if succeeds {
    every cut in result.cuts { failing.cuts.has(cut) }
  }

  var recipe = failing, block = failing.cuts.size.ceil_div(2), at = 0
  while recipe.cuts.size > 1 {
    if at >= recipe.cuts.size {
      if block == 1 { break }
      block = block.ceil_div(2)
      at = 0
    }

    candidate = recipe.without(at, min(at + block, recipe.cuts.size))
    if still_fails(edit journal, candidate, try_plan) {
      recipe = candidate
      at = 0  // A cut that was needed may not be now.
    } else {
      at += block
    }
  }

  recipe
}

fn still_fails<E>(
  edit journal: Journal,
  plan: Plan,
  try_plan: fn(Plan) -> Verdict fails E,
) -> Bool {
  if plan.is_uncut() or journal.count(plan, :passed) > 0 { return false }
  journal.run(plan, try_plan) is :failed
}

// Each confirmation gives a flaky failure one more chance to look reliable by luck.
const max_suspects = 3

// Tries the plans in order, until one narrows to a reliable recipe. Failing that, it returns the
// flaky recipe that failed most often.
pub fn explore<E>(
  edit journal: Journal,
  plans: [Plan],
  repeats: Repeats,
  try_plan: fn(Plan) -> Verdict fails E,
) -> Finding {
  claim if succeeds and result is :reliable(recipe) { bears_out(journal.entries, recipe, repeats) }

  // Nobody is sent off to debug with a recipe that's empty, or has been seen not to work.
  claim if succeeds and result is :reliable(recipe) {
    not recipe.cuts.is_empty() and not has_had(journal.entries, recipe, :passed)
  }

  var best: Finding = :clean, most_failures = 0, suspects = 0
  for plan in plans {
    if not still_fails(edit journal, plan, try_plan) { continue }
    recipe = narrow(edit journal, plan, try_plan)
    finding = confirm(edit journal, recipe, repeats, try_plan)
    match finding {
      :reliable(_) => return finding
      :broken(_) => return :broken(plan)  // Narrowing against a wedged server means nothing.
      :flaky(_, failures, _) => if failures > most_failures {
        best = finding
        most_failures = failures
      }
      :clean => panic("a narrowed recipe has failed at least once")
    }

    suspects += 1
    if suspects == max_suspects { break }
  }

  best
}
