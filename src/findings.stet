// What a hunt, a sweep or a replay ends with.
import ./journal { Entry }
import ./search { Fault, Repeats, all_passed, shows }

// If the search finds no fault, the finding depends on how much was tried.
pub type Finding =
  | fault(Fault)
  | partial  // No run failed, but a sweep missed places, or a hunt judged no plan.
  | clean

pub fn Finding.line(self) -> Text {
  match self {
    :fault(fault) => fault.line()
    :partial => "partial"
    :clean => "clean"
  }
}

// What each finding tells its reader about the runs.
pub spec fn is_true_of(finding: Finding, entries: [Entry], repeats: Int) -> Bool {
  match finding {
    :fault(fault) => shows(entries, fault, repeats)
    :partial | :clean => all_passed(entries)
  }
}

// A skipped run has no entry. So however many there were, nothing is blamed unless a run failed.
pub proof fn blame_needs_a_failure(finding: Finding, entries: [Entry], repeats: Repeats) {
  require is_true_of(finding, entries, repeats) and all_passed(entries)
  claim finding is :clean | :partial
}
