import ./trial { usual_plan }

test "over every roll, the odds are the plan's, and each box is as likely as the others" {
  plan = Plan { ..usual_plan, boxes: each(3, 4, 5, 6, 7, 8), empty_one_in: each(2, 3, 4, 5) }
  var empty = 0, by_box = List.filled(plan.boxes, 0)
  for roll in 0..sides {
    match layout_for(plan, roll) {
      :all_empty => empty += 1
      :scent_in(box) => by_box[box - 1] += 1
    }
  }

  expect empty * plan.empty_one_in == sides
  expect by_box.all(count => count * plan.boxes == sides - empty)
}
