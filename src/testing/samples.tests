// A whole class, played out, for the tests that read a report.
import ./class { Class, Classmate, planned_class }
import ./scripts { play_searches }

pub data Saturday { birch: Class, ann: Classmate, bo: Classmate, cy: Classmate, di: Classmate }

// Each line is one word of a script, for Juniper, Moss, Pip and Wren. Juniper follows the scent,
// Moss favors box 2, Pip never comes away clear, and Wren arrives late.
const searches = """
  4 4 4 4 -
  0 0 2 5 -
  1 1 2 1 -
  0 h 2 2 -
  6 6 0 h -
  3 - - - -
  2 2 2 2 2
  0 0 0 6 0
  5 0 2 5 h
  3 3 h 3 3
  """

// Runs every search, and leaves the session open.
pub fn play_saturday() -> Saturday {
  birch = planned_class()
  (ann, bo) = (birch.with_handler("Ann", "Juniper"), birch.with_handler("Bo", "Moss"))
  (cy, di) = (birch.with_handler("Cy", "Pip"), birch.with_handler("Di", "Wren"))
  play_searches(
    birch,
    [copy ann, copy bo, copy cy, copy di],
    searches.replace(" ", "").lines().join(" "),
  )
  Saturday { birch, ann, bo, cy, di }
}
