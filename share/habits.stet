// Looks for what a dog does in place of following the scent. This goes by its calls alone.
import ./chance
import ./scoring
import ./trial { BoxCount, BoxNumber, Run }

pub type Habit = favors(BoxNumber) | always_alerts | never_alerts

// Fewer false alerts than this on one box aren't a pile.
const smallest_pile = 3

// A pile of false alerts is put down to luck if that would make one more often than this.
const most_luck = 0.1

pub fn habits_in(runs: [Run], boxes: BoxCount) -> List<Habit> {
  var habits: List<Habit> = favored_boxes(runs, boxes).map(box => Habit.favors(box))
  clears = runs.count(run => run.call == :clear)
  empty = runs.count(run => run.layout is :all_empty)
  scented = runs.size - empty
  if clears == 0 and empty >= 2 { habits.push(:always_alerts) }
  if clears == runs.size and scented >= 3 { habits.push(:never_alerts) }
  habits
}

// One dog's favorites.
pub fn favored_boxes(runs: [Run], boxes: BoxCount) -> List<BoxNumber> {
  // A dog is never said to favor a box for finding the scent there, however often it's drawn.
  claim every box in result {
    runs.count(run => run.call == :alert(box) and run.layout != :scent_in(box))
      >= if runs.size >= 5 and runs.all(run => run.call == :alert(box)) { 2 } else { 3 }
  }

  // It's always said to if it made five calls or more, all alerts there, and two were false.
  claim every box: BoxNumber {
    if box <= boxes
        and runs.size >= 5
        and runs.all(run => run.call == :alert(box))
        and runs.count(run => run.layout != :scent_in(box)) >= 2 {
      result.has(box)
    }
  }

  if runs.size >= 5
      and runs[0].call is :alert(box)
      and runs.all(run => run.call == :alert(box))
      and false_alerts_at(runs, box) >= 2 {
    return [box]
  }

  boxes_with_piles(runs, boxes)
}

// A box that may smell of an earlier search, and how many dogs had a false alert there.
pub data Odor { key box: BoxNumber, dogs: Size }

// The class's favorites. One dog's habit isn't the class's, however strong it is.
pub fn lingering_odors(runs_by_dog: [List<Run>], boxes: BoxCount) -> List<Odor> {
  boxes_with_piles(runs_by_dog.flat_map(runs => runs), boxes)
    .map(box => Odor { box, dogs: runs_by_dog.count(runs => false_alerts_at(runs, box) > 0) })
    .filter(odor => odor.dogs >= 2)
}

// The boxes that drew more false alerts than luck would explain, from one dog or a whole class.
fn boxes_with_piles(runs: [Run], boxes: BoxCount) -> List<BoxNumber> {
  claim every box in result {
    runs.count(run => run.call == :alert(box) and run.layout != :scent_in(box)) >= 3
  }

  var piled = List<BoxNumber>()
  for box in 1..=boxes {
    if false_alerts_at(runs, box) >= smallest_pile and luck_of_pile(runs, boxes, box) <= most_luck {
      piled.push(box)
    }
  }

  piled
}

pub fn false_alerts_at(runs: [Run], box: BoxNumber) -> Size {
  runs.count(run => run.call == :alert(box) and run.layout != :scent_in(box))
}

pub fn finds_at(runs: [Run], box: BoxNumber) -> Size {
  runs.count(run => run.call == :alert(box) and run.layout == :scent_in(box))
}

// The chance that a dog with no favorite would put as many of its false alerts on this box. It's
// multiplied by the number of boxes, since a pile on any of them would have been noticed.
fn luck_of_pile(runs: [Run], boxes: BoxCount, box: BoxNumber) -> F64 {
  false_alerts = runs.filter(run => scoring.outcome(run) == :false_alert)
  chances = false_alerts.map(run => match run.layout {
    :all_empty => 1.0 / F64(boxes)
    :scent_in(hide) => if hide == box { 0.0 } else { 1.0 / F64(boxes - 1) }
  })

  chance.of_at_least(false_alerts_at(runs, box), chances) * F64(boxes)
}
