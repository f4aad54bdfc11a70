import ./trial { usual_plan }

test "over every roll, the odds are the plan's, and each box is as likely as the others" {
  plan = Plan { ..usual_plan, boxes: each(3, 4, 5, 6, 7, 8), empty_one_in: each(2, 3, 4, 5) }
  var empty = 0, by_box = List.filled(plan.boxes, 0)
  for roll in 0..sides {
    match layout_for(plan, roll) {
      :all_empty => empty += 1
      :scent_in(box) => by_box[box - 1] += 1
    }
  }

  expect empty * plan.empty_one_in == sides
  expect by_box.all(count => count * plan.boxes == sides - empty)
}

test "the usual plan needs four scented and two empty, which takes about eleven searches" {
  expect chance_of_enough(usual_plan, each(0, 5)) == 0.0

  // Six searches have to have exactly two empty ones, which is 15 × 2⁴ of the 3⁶ ways.
  expect (chance_of_enough(usual_plan, 6) - 240.0 / 729.0).abs() < 1e-9

  // Ten are enough 87.6% of the time, and eleven 91.6%.
  expect advised_searches(usual_plan) == 11
}
