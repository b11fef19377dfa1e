// Every run of a hunt, with what the client said of it. Findings are drawn from this alone.
import ./plan { Plan }

pub type Verdict = passed | failed

pub data Entry { plan: Plan, verdict: Verdict }

// Running a plan is the only way to add an entry. A sweep may make 100,000 runs, and asks for a
// count before each, so only the counts are stored.
pub type Journal {
  pub readonly entries: ProofOnly<List<Entry>> = proof_only([]),
  counts: Map<Entry, Int> = Map(),
}
  claim every wanted: Entry {
    (@counts.get(wanted) else 0)
      == @entries.count(entry => entry.plan == wanted.plan and entry.verdict == wanted.verdict)
  }

pub fn new() -> Journal { Journal {} }

pub fn Journal.run<E>(edit self, plan: Plan, try_plan: fn(Plan) -> Verdict fails E) -> Verdict {
  claim if succeeds { @entries == old @entries + [Entry { plan, verdict: result }] }

  verdict = try_plan(plan)
  @add(Entry { plan, verdict })
  verdict
}

fn Journal.add(edit self, entry: Entry) {
  claim @entries == old @entries + [entry]

  @entries = proof_only(@entries + [entry])
  @counts.get_or_insert(entry, 0) += 1
}

pub fn Journal.count(self, plan: Plan, verdict: Verdict) -> Int {
  claim result == @entries.count(entry => entry.plan == plan and entry.verdict == verdict)

  @counts.get(Entry { plan, verdict }) else 0
}
