// Every run of a hunt that the client judged, with its verdict. Findings are drawn from this alone,
// so a skipped run has no say in one.
import ./plan { Plan }

pub type Verdict = passed | failed

pub data Entry { plan: Plan, verdict: Verdict }

// Running a plan is the only way to add an entry. A sweep may make 100,000 runs, and asks for a
// count before each, so only the counts are stored.
pub type Journal {
  pub readonly entries: ProofOnly<List<Entry>> = proof_only([]),
  counts: Map<Entry, Int> = Map(),
}
  claim every wanted: Entry {
    (@counts.get(wanted) else 0)
      == @entries.count(entry => entry.plan == wanted.plan and entry.verdict == wanted.verdict)
  }

pub fn new() -> Journal { Journal {} }

// Makes one run. Like `try_plan`, it returns none if that was skipped.
pub fn Journal.run<E>(edit self, plan: Plan, try_plan: fn(Plan) -> Verdict? fails E) -> Verdict? {
  claim if succeeds and result is some(verdict) {
    @entries == old @entries + [Entry { plan, verdict }]
  }

  claim if succeeds and result is none { @entries == old @entries }

  verdict = try try_plan(plan)
  @add(Entry { plan, verdict })
  verdict
}

// Makes the run again for as long as it's skipped. It's up to `try_plan` to give up, by failing.
pub fn Journal.run_until_judged<E>(
  edit self,
  plan: Plan,
  try_plan: fn(Plan) -> Verdict? fails E,
) -> Verdict {
  claim if succeeds { @entries == old @entries + [Entry { plan, verdict: result }] }

  loop {
    invariant @entries == old @entries

    if @run(plan, try_plan) is some(verdict) { return verdict }
  }
}

fn Journal.add(edit self, entry: Entry) {
  claim @entries == old @entries + [entry]

  @entries = proof_only(@entries + [entry])
  @counts.get_or_insert(entry, 0) += 1
}

pub fn Journal.count(self, plan: Plan, verdict: Verdict) -> Int {
  claim result == @entries.count(entry => entry.plan == plan and entry.verdict == verdict)

  @counts.get(Entry { plan, verdict }) else 0
}
