// Turns the chosen places of an uncut run into plans that try them all, and says which were
// covered.
import ./plan { Action, Cut, Plan, Side }
import ./survey { Choice, Place }

pub type Batch = Int where 1 <= it <= 100

// `action` is the cut to make at each place.
pub data Sweep { choice: Choice = Choice {}, action: Action = :pause(20), batch: Batch = 16 }

fn Sweep.cut_at(self, place: Place) -> Cut {
  Cut { sender: place.sender, offset: place.offset, action: @action }
}

// Deals the places around the plans like cards, which keeps neighbors apart.
pub fn Sweep.make_plans(self, places: [Place]) -> List<Plan> {
  batch = if @action is :close { 1 } else { @batch }  // A close hides whatever follows it.
  var plans = List.filled(places.size.ceil_div(batch), Plan {})
  for at, place in places { plans[at % plans.size].cuts.push(@cut_at(place)) }
  plans
}

// The cuts that a run which passed had made when its report came.
pub type Ledger { pub readonly cuts: Set<Cut> = Set() }

pub fn Ledger.new() -> Ledger { Ledger {} }

pub fn Ledger.add(edit self, made: [Cut]) {
  claim every cut: Cut { @cuts.has(cut) == ((old @cuts).has(cut) or made.has(cut)) }

  @cuts.extend(made)
}

pub fn Sweep.is_covered(self, place: Place, ledger: Ledger) -> Bool {
  ledger.cuts.has(@cut_at(place))
}

// How many of a side's places were chosen, and those of them that aren't covered.
pub data Coverage { side: Side, chosen: Int, missed: List<Place> }

pub fn Sweep.coverage(self, side: Side, places: [Place], ledger: Ledger) -> Coverage {
  Coverage {
    side,
    chosen: places.count(place => place.sender == side),
    missed: places.filter(place => place.sender == side and not @is_covered(place, ledger)),
  }
}

const max_missed_shown = 5

pub fn Coverage.line(self) -> Text {
  score = "covered {@side.name} {@chosen - @missed.size}/{@chosen}"
  if @missed.is_empty() { return score }
  lowest = @missed.first_items(max_missed_shown).map(place => "{place.offset}")
  "{score} missed {lowest.join(" ")}"
}
