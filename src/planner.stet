// Turns the places of an uncut run into plans to try.
import random
import ./plan { Action, Cut, PauseMs, Plan }
import ./survey { Kind, Place }

pub const max_tries = 1000
pub type Tries = Int where 1 <= it <= max_tries

// A kind of cut that's none or false is left out.
pub data Menu {
  split: PauseMs? = 20,
  stall: PauseMs? = 500,
  close: Bool = true,
  tries: Tries = 90,
  seed: Int = 1,
}

pub fn Menu.is_empty(self) -> Bool { @split is none and @stall is none and not @close }

// Splits are cheap, so a plan has many. Stalls are slow, and a close hides whatever follows it.
const max_splits = 16
const max_stalls = 3
const max_closes = 1

// Some bugs need a stall or a close to meet a message that's already in pieces.
const max_added_splits = 4

// Deals every place once before it repeats any, and tends to deal the awkward ones first.
type Deck { action: Action, max_cuts: Int, places: List<Place>, piles: List<List<Place>> = [] }

fn Deck.deal(edit self, edit rng: random.Rng) -> Cut {
  if @piles.is_empty() {
    @piles = Kind.all.map(kind => @places.filter(place => place.kind == kind))
    @piles.retain(pile => not pile.is_empty())
  }

  at = rng.weighted(@piles.map(pile => F64(pile[0].kind.weight))) else panic("a deck has places")
  place = @piles[at].swap_remove(rng.below(@piles[at].size))
  if @piles[at].is_empty() { _ = @piles.remove(at) }
  Cut { sender: place.sender, offset: place.offset, action: @action }
}

fn Deck.deal_up_to(edit self, limit: Int, edit rng: random.Rng, edit cuts: List<Cut>) {
  claim not cuts.is_empty()

  for dealt in 0..rng.below(limit) + 1 {
    invariant dealt == 0 or not cuts.is_empty()

    _ = cuts.push_unique(@deal(edit rng))
  }
}

// The tries are shared evenly among the kinds of cut, with the mildest first, so that a bug that a
// split can show isn't blamed on a close.
pub fn make_plans(menu: Menu, places: [Place]) -> List<Plan> {
  claim every plan in result { not plan.is_uncut() }

  inner_places = places.filter(place => place.kind is not :edge)
  var decks = List<Deck>()
  if menu.split is some(ms) {
    decks.push(Deck { action: :pause(ms), max_cuts: max_splits, places: inner_places })
  }

  if menu.stall is some(ms) {
    decks.push(Deck { action: :pause(ms), max_cuts: max_stalls, places })
  }

  if menu.close {
    decks.push(Deck { action: :close, max_cuts: max_closes, places })
  }

  decks.retain(deck => not deck.places.is_empty())
  if decks.is_empty() { return [] }
  has_splits = menu.split is not none and not inner_places.is_empty()

  var rng = random.new(menu.seed), plans = List<Plan>()
  for attempt in 0..menu.tries {
    deck_index = attempt * decks.size / menu.tries
    var cuts = List<Cut>()
    if has_splits and deck_index > 0 and rng.chance(0.5) {
      decks[0].deal_up_to(max_added_splits, edit rng, edit cuts)
    }

    decks[deck_index].deal_up_to(decks[deck_index].max_cuts, edit rng, edit cuts)
    plans.push(Plan { cuts: cuts.sorted_by(cut => (Int(cut.sender), cut.offset)) })
  }

  plans
}
