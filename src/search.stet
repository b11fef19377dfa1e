// Decides which plans to run, and what their verdicts show. `try_plan` makes one run, and returns
// none if the client skipped it.
import ./journal { Entry, Journal, Verdict }
import ./plan { Plan, uncut }

pub type Repeats = Int where 2 <= it <= 100
pub const default_repeats: Repeats = 5

// What the search can conclude from runs that failed.
pub type Fault =
  | reliable(recipe: Plan)
  | flaky(recipe: Plan, failures: Int, runs: Int)
  | broken(suspect: Plan)  // An uncut run failed, either at the start or after `suspect` did.

pub fn Fault.line(self) -> Text {
  match self {
    :reliable(recipe) => "reliable {recipe.recipe()}"
    :flaky(recipe, failures, runs) => "flaky {failures}/{runs} {recipe.recipe()}"
    :broken(suspect) => "broken {suspect.recipe()}"
  }
}

// The journal ends with `repeats` failures of the recipe in a row, and then an uncut run that
// passed.
spec fn bears_out(entries: [Entry], recipe: Plan, repeats: Int) -> Bool {
  last = entries.size - 1
  repeats <= last
    and entries[last].plan.cuts.is_empty()
    and entries[last].verdict is :passed
    and every at in last - repeats..last {
      entries[at].plan == recipe and entries[at].verdict is :failed
    }
}

spec fn has_had(entries: [Entry], plan: Plan, verdict: Verdict) -> Bool {
  any entry in entries { entry.plan == plan and entry.verdict == verdict }
}

spec fn times(entries: [Entry], plan: Plan, verdict: Verdict) -> Int {
  entries.count(entry => entry.plan == plan and entry.verdict == verdict)
}

// What each fault tells its reader about the runs. With no fault, they all passed.
pub spec fn shows(entries: [Entry], fault: Fault?, repeats: Int) -> Bool {
  match fault {
    some(:reliable(recipe)) =>
      bears_out(entries, recipe, repeats) and not has_had(entries, recipe, :passed)
    some(:flaky(recipe, failures, runs)) => 0 < failures < runs
      and failures == times(entries, recipe, :failed)
      and runs == failures + times(entries, recipe, :passed)
    some(:broken(_)) =>
      entries.last() is some(last) and last.plan.cuts.is_empty() and last.verdict is :failed
    none => all_passed(entries)
  }
}

pub spec fn all_passed(entries: [Entry]) -> Bool {
  every entry in entries { entry.verdict is :passed }
}

spec fn was_not_run(plan: Plan, before: [Entry], after: [Entry]) -> Bool {
  times(after, plan, :passed) == times(before, plan, :passed)
    and times(after, plan, :failed) == times(before, plan, :failed)
}

// The uncut run comes last, so that a server which an earlier run has wedged can't make an innocent
// recipe look reliable. The finding needs a verdict on every run, so one that's skipped is made
// again. Returns none if the recipe has never failed, and the uncut run passes.
pub fn confirm<E>(
  edit journal: Journal,
  recipe: Plan,
  repeats: Repeats,
  try_plan: fn(Plan) -> Verdict? fails E,
) -> Fault? {
  claim if succeeds and result is some(:reliable(found)) { found == recipe }
  claim if succeeds {
    (result is some(:reliable(_)))
      == (bears_out(journal.entries, recipe, repeats)
        and not has_had(journal.entries, recipe, :passed))
  }

  claim if succeeds and (result is not none or all_passed(old journal.entries)) {
    shows(journal.entries, result, repeats)
  }

  // No finding rests on fewer verdicts because some runs were skipped.
  claim if succeeds {
    journal.entries.size == old journal.entries.size + repeats + 1
  }

  claim every other: Plan {
    if succeeds and other != recipe and not other.cuts.is_empty() {
      was_not_run(other, old journal.entries, journal.entries)
    }
  }

  spec start = journal.entries.size
  for done in 0..repeats {
    invariant journal.entries.size == start + done
      and journal.entries[..start] == old journal.entries
    invariant every at in start..start + done { journal.entries[at].plan == recipe }

    _ = journal.run_until_judged(recipe, try_plan)
  }

  if journal.run_until_judged(uncut(), try_plan) is :failed { return :broken(recipe) }

  failures = journal.count(recipe, :failed)
  passes = journal.count(recipe, :passed)
  if passes == 0 { return :reliable(recipe) }
  if failures == 0 { none } else { :flaky(recipe, failures, failures + passes) }
}

// Removes cuts from a plan that has failed, for as long as it goes on failing. It tries large
// blocks first, and ends when the plan has passed, or been skipped, without each of its remaining
// cuts.
fn narrow<E>(edit journal: Journal, failing: Plan, try_plan: fn(Plan) -> Verdict? fails E) -> Plan {
  proved require has_had(journal.entries, failing, :failed) and not failing.cuts.is_empty()
  claim if succeeds {
    has_had(journal.entries, result, :failed) and not result.cuts.is_empty()
  }

  claim if succeeds {
    every cut in result.cuts { failing.cuts.has(cut) }
  }

  // A plan that has passed is neither run again nor returned.
  claim every plan: Plan {
    if succeeds and times(old journal.entries, plan, :passed) > 0 {
      was_not_run(plan, old journal.entries, journal.entries)
        and (result != plan or failing == plan)
    }
  }

  var recipe = failing, block = failing.cuts.size.ceil_div(2), at = 0
  while recipe.cuts.size > 1 {
    if at >= recipe.cuts.size {
      if block == 1 { break }
      block = block.ceil_div(2)
      at = 0
    }

    candidate = recipe.without(at, min(at + block, recipe.cuts.size))
    if still_fails(edit journal, candidate, try_plan) {
      recipe = candidate
      at = 0  // A cut that was needed may not be now.
    } else {
      at += block
    }
  }

  recipe
}

fn still_fails<E>(
  edit journal: Journal,
  plan: Plan,
  try_plan: fn(Plan) -> Verdict? fails E,
) -> Bool {
  claim if succeeds and result {
    not plan.cuts.is_empty()
      and times(old journal.entries, plan, :passed) == 0
      and journal.entries == old journal.entries + [Entry { plan, verdict: :failed }]
      and has_had(journal.entries, plan, :failed)
  }

  claim every other: Plan {
    if succeeds and times(old journal.entries, other, :passed) > 0 {
      was_not_run(other, old journal.entries, journal.entries)
    }
  }

  if plan.is_uncut() or journal.count(plan, :passed) > 0 { return false }
  journal.run(plan, try_plan) is some(:failed)
}

// Each confirmation gives a flaky failure one more chance to look reliable by luck.
const max_suspects = 3

// Tries the plans in order, until one narrows to a reliable recipe. Failing that, it returns the
// flaky recipe that failed most often, or none if no plan failed.
pub fn explore<E>(
  edit journal: Journal,
  plans: [Plan],
  repeats: Repeats,
  try_plan: fn(Plan) -> Verdict? fails E,
) -> Fault? {
  claim if succeeds and result is some(:reliable(recipe)) {
    bears_out(journal.entries, recipe, repeats)
  }

  // Nobody is sent off to debug with a recipe that's empty, or has been seen not to work.
  claim if succeeds and result is some(:reliable(recipe)) {
    not recipe.cuts.is_empty() and not has_had(journal.entries, recipe, :passed)
  }

  claim if succeeds and all_passed(old journal.entries) { shows(journal.entries, result, repeats) }

  // No other flaky recipe failed more often than the one that's reported.
  claim if succeeds and result is some(:flaky(_, most, _)) {
    every confirm(_, _, _, _) returned fault {
      if fault is some(:flaky(_, failures, _)) { failures <= most }
    }
  }

  var best: Fault? = none, most_failures = 0, suspects = 0
  for plan in plans {
    invariant (best is none and most_failures == 0)
      or (best is some(:flaky(kept, failures, _))
        and failures == most_failures
        and not kept.cuts.is_empty())

    // The later runs are of other plans, so the counts in `best` stay exact.
    invariant if all_passed(old journal.entries) { shows(journal.entries, best, repeats) }
    invariant every confirm(_, _, _, _) returned fault {
      if fault is some(:flaky(_, failures, _)) { failures <= most_failures }
    }

    spec earlier = journal.entries
    if not still_fails(edit journal, plan, try_plan) { continue }
    recipe = narrow(edit journal, plan, try_plan)

    // The flaky recipe in `best` has passed, so narrowing neither runs it nor ends at it.
    prove if best is some(:flaky(kept, _, _)) and times(earlier, kept, :passed) > 0 {
      kept != recipe and was_not_run(kept, earlier, journal.entries)
    }

    fault = confirm(edit journal, recipe, repeats, try_plan)

    match fault {
      some(:reliable(_)) => return fault
      some(:broken(_)) => return :broken(plan)  // Narrowing against a wedged server means nothing.
      some(:flaky(_, failures, _)) => if failures > most_failures {
        best = fault
        most_failures = failures
      }
      none => panic("a narrowed recipe has failed at least once")
    }

    suspects += 1
    if suspects == max_suspects { break }
  }

  best
}
