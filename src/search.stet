// Decides which plans to run, and what their verdicts show. `try_plan` makes one run.
import ./journal { Journal, Verdict }
import ./plan { Plan, uncut }

pub type Repeats = Int where 2 <= it <= 100
pub const default_repeats: Repeats = 5

pub type Finding =
  | reliable(recipe: Plan)
  | flaky(recipe: Plan, failures: Int, runs: Int)
  | broken(suspect: Plan)  // An uncut run failed, either at the start or after `suspect` did.
  | clean

pub fn Finding.line(self) -> Text {
  match self {
    :reliable(recipe) => "reliable {recipe.recipe()}"
    :flaky(recipe, failures, runs) => "flaky {failures}/{runs} {recipe.recipe()}"
    :broken(suspect) => "broken {suspect.recipe()}"
    :clean => "clean"
  }
}

// The uncut run comes last, so that a server which an earlier run has wedged can't make an innocent
// recipe look reliable.
pub fn confirm<E>(
  edit journal: Journal,
  recipe: Plan,
  repeats: Repeats,
  try_plan: fn(Plan) -> Verdict fails E,
) -> Finding {
  for _ in 0..repeats { _ = journal.run(recipe, try_plan) }
  if journal.run(uncut(), try_plan) is :failed { return :broken(recipe) }

  failures = journal.count(recipe, :failed)
  passes = journal.count(recipe, :passed)
  if passes == 0 { return :reliable(recipe) }
  if failures == 0 { :clean } else { :flaky(recipe, failures, failures + passes) }
}
