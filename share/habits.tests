import random
import ./scoring { runs_of }
import ./trial { Call, Layout }

test "a dog that follows the scent has no habit, even if the scent is always in one box" {
  expect habits_in(runs_of("2>2 2>2 2>2 2>2 2>2 2>2 0>0"), 6) == []
  expect habits_in([], 6) == []
}

test "a pile of false alerts is a habit only if luck would seldom make it" {
  // With six boxes, luck puts three of four on one box 9.7% of the time, and three of five 21%.
  expect favored_boxes(runs_of("0>2 0>2 0>5 0>2"), 6) == [2]
  expect favored_boxes(runs_of("0>2 0>2 0>5 0>2 0>1"), 6) == []
  expect favored_boxes(runs_of("0>2 0>2"), 8) == []

  // With three, it's 11% for three of three, and 3.7% for four of four.
  expect favored_boxes(runs_of("0>3 0>3 0>3"), 3) == []
  expect favored_boxes(runs_of("0>3 0>3 0>3 0>3"), 3) == [3]

  // A scented search has only two wrong boxes of three, so four of four is then 19%.
  expect favored_boxes(runs_of("1>3 2>3 1>3 2>3"), 3) == []
}

test "a false alert that couldn't have been on the box doesn't count in its favor" {
  expect favored_boxes(runs_of("0>2 0>2 0>2 2>1 2>3 2>4"), 6) == [2]
}

test "a dog can favor both ends of the row" {
  expect favored_boxes(runs_of("0>1 0>8 0>1 0>8 0>1 0>8 0>1 0>8 0>1 0>8"), 8) == [1, 8]
}

test "alerting every time, or never, is a habit once it has been wrong a few times" {
  expect habits_in(runs_of("1>1 0>2 3>3 0>4"), 6) == [:always_alerts]
  expect habits_in(runs_of("1>1 0>2 3>3"), 6) == []
  expect habits_in(runs_of("1>0 2>0 3>0 0>0"), 6) == [:never_alerts]
  expect habits_in(runs_of("1>0 0>0 0>0 0>0"), 6) == []
}

test "no more than one in ten dogs that guess is said to favor a box" {
  (boxes, searches) = (each(3, 5, 8), each(8, 20))
  var dice = random.new(1), accused = 0
  for _ in 0..1_000 {
    runs = List.filled_by(searches, _ => Run {
      layout: if dice.below(3) == 0 {
        Layout.all_empty
      } else {
        Layout.scent_in(dice.below(boxes) + 1)
      },
      call: Call.alert(dice.below(boxes) + 1),
    })

    if not favored_boxes(runs, boxes).is_empty() { accused += 1 }
  }

  expect accused <= 100
}

test "a dog that alerts on one box every time favors it, after five calls with two false" {
  expect habits_in(runs_of("1>1 2>1 1>1 0>1 3>1 1>1"), 3) == [:favors(1)]
  expect habits_in(runs_of("1>1 1>1 2>1 1>1 0>1"), 3) == [:favors(1)]
  expect habits_in(runs_of("1>1 1>1 1>1 1>1 2>1"), 3) == []
  expect habits_in(runs_of("1>1 2>1 1>1 0>1"), 3) == []
  expect habits_in(runs_of("1>1 2>1 1>1 0>1 1>1 0>0"), 3) == []
  expect habits_in(runs_of("1>1 2>1 1>1 0>1 1>1 2>2"), 3) == []
}

test "a pile is put down to lingering odor only if two or more dogs had a false alert there" {
  expect lingering_odors([runs_of("0>2 0>2"), runs_of("0>2"), runs_of("0>0")], 6)
    == [Odor { box: 2, dogs: 2 }]
  expect lingering_odors([runs_of("0>2 0>2 0>2"), runs_of("2>2 0>0")], 6) == []
  expect lingering_odors([runs_of("0>2"), runs_of("0>2")], 6) == []
  expect lingering_odors([], 6) == []
}
