// Every run of a hunt, with what the client said of it. Findings are drawn from this alone.
import ./plan { Plan }

pub type Verdict = passed | failed

pub data Entry { plan: Plan, verdict: Verdict }

// Running a plan is the only way to add an entry.
pub type Journal { pub readonly entries: List<Entry> = [] }

pub fn new() -> Journal { Journal {} }

pub fn Journal.run<E>(edit self, plan: Plan, try_plan: fn(Plan) -> Verdict fails E) -> Verdict {
  claim if succeeds { @entries == old @entries + [Entry { plan, verdict: result }] }

  verdict = try_plan(plan)
  @entries.push(Entry { plan, verdict })
  verdict
}

pub fn Journal.count(self, plan: Plan, verdict: Verdict) -> Int {
  @entries.count(entry => entry.plan == plan and entry.verdict == verdict)
}
