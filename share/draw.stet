// How a layout is drawn. Each draw is independent of the others, so someone who has seen the
// earlier layouts knows nothing about the next.
import ./trial { Layout, Plan }

// Every number of boxes times every `empty_one_in` divides this, so no box gets an extra roll.
pub const sides = 50_400

pub type Roll = Int where 0 <= it < sides

pub fn layout_for(plan: Plan, roll: Roll) -> Layout {
  // The scent is never in a box that isn't in the row.
  claim if result is :scent_in(box) { box <= plan.boxes }

  if roll % plan.empty_one_in == 0 { return :all_empty }
  :scent_in(roll / plan.empty_one_in % plan.boxes + 1)
}
