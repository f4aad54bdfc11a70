import ./trial { usual_plan }

test "over every roll, the odds are the plan's, and each box is as likely as the others" {
  plan = Plan { ..usual_plan, boxes: each(3, 4, 5, 6, 7, 8), empty_one_in: each(2, 3, 4, 5) }
  var empty = 0, by_box = List.filled(plan.boxes, 0)
  for roll in 0..sides {
    match layout_for(plan, roll) {
      :all_empty => empty += 1
      :scent_in(box) => by_box[box - 1] += 1
    }
  }

  expect empty * plan.empty_one_in == sides
  expect by_box.all(count => count * plan.boxes == sides - empty)
}

test "the usual plan needs four scented and two empty, which takes about eleven searches" {
  expect chance_of_enough(usual_plan, each(0, 5)) == 0.0

  // Six searches have to have exactly two empty ones, which is 15 × 2⁴ of the 3⁶ ways.
  expect (chance_of_enough(usual_plan, 6) - 240.0 / 729.0).abs() < 1e-9

  // Ten are enough 87.6% of the time, and eleven 91.6%.
  expect advised_searches(usual_plan) == 11
}

test "known searches count as they were, and the rest by the odds, as going through every draw shows" {
  (known, searches) =
    (Tally { scented: each(0, 3, 4, 9), empty: each(0, 1, 2, 5) }, each(0, 1, 2, 7))

  // Each digit in base 3 is one search, and a 0 is empty.
  ways = Int(3).pow(searches)
  var enough = 0
  for way in 0..ways {
    var empty = 0
    for place in 0..searches {
      if way / Int(3).pow(place) % 3 == 0 { empty += 1 }
    }

    if known.empty + empty >= 2 and known.scented + searches - empty >= 4 { enough += 1 }
  }

  expect (chance_of_enough_after(usual_plan, known, searches) - F64(enough) / F64(ways)).abs()
    < 1e-9
  expect known.is_enough(usual_plan.standard) == (known.scented >= 4 and known.empty >= 2)
}
