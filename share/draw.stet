// How a layout is drawn. Each draw is independent of the others, so someone who has seen the
// earlier layouts knows nothing about the next.
import ./chance
import ./trial { Layout, Plan, Standard, max_searches }

// Every number of boxes times every `empty_one_in` divides this, so no box gets an extra roll.
pub const sides = 50_400

pub type Roll = Int where 0 <= it < sides

pub fn layout_for(plan: Plan, roll: Roll) -> Layout {
  // The scent is never in a box that isn't in the row.
  claim if result is :scent_in(box) { box <= plan.boxes }

  if roll % plan.empty_one_in == 0 { return :all_empty }
  :scent_in(roll / plan.empty_one_in % plan.boxes + 1)
}

// The chance that this many searches include as many of each kind as the standard asks for.
fn chance_of_enough(plan: Plan, searches: Size) -> F64 {
  chance_of_enough_after(plan, Tally { scented: 0, empty: 0 }, searches)
}

// How many searches of each kind a dog is known to have had.
pub data Tally { scented: Size, empty: Size }

pub fn Tally.is_enough(self, standard: Standard) -> Bool {
  @scented >= standard.scented.searches and @empty >= standard.empty.searches
}

// The same, if these searches come on top of some whose layouts are known.
pub fn chance_of_enough_after(plan: Plan, known: Tally, searches: Size) -> F64 {
  fewest_empty = max(0, plan.standard.empty.searches - known.empty)
  most_empty = searches - max(0, plan.standard.scented.searches - known.scented)
  if most_empty < fewest_empty { return 0.0 }
  by_empty_count = chance.of_each_count(List.filled(searches, 1.0 / F64(plan.empty_one_in)))
  by_empty_count[fewest_empty..most_empty + 1].sum()
}

// The fewest searches that are enough nine times in ten, or none if a session can't have so many.
pub fn advised_searches(plan: Plan) -> Int? {
  for searches in 1..=max_searches {
    if chance_of_enough(plan, searches) >= 0.9 { return searches }
  }

  none
}
