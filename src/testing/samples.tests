// Classes that are ready to use, all with the same people.
import ./class { Class, Classmate, planned_class }
import ./scripts { play_searches }

// Ines is the instructor. Ann enters Juniper, Bo enters Moss and Cy enters Pip. Di and Hal begin
// with no dogs.
pub data Cast {
  birch: Class,
  ines: Classmate,
  ann: Classmate,
  bo: Classmate,
  cy: Classmate,
  di: Classmate,
  hal: Classmate,
}

// Everyone is in the session, and no search has been drawn.
pub fn full_class() -> Cast {
  birch = planned_class()
  cast_around(birch, birch.with_handler("Ann", "Juniper"))
}

// The others join a session that Ann is already in.
pub fn cast_around(birch: Class, ann: Classmate) -> Cast {
  (bo, cy) = (birch.with_handler("Bo", "Moss"), birch.with_handler("Cy", "Pip"))
  (di, hal) = (birch.with_member("Di"), birch.with_member("Hal"))
  Cast { ines: birch.instructor, birch, ann, bo, cy, di, hal }
}

// Each line is one word of a script, for Juniper, Moss, Pip and Wren. Juniper follows the scent,
// Moss favors box 2, Pip never comes away clear, and Wren arrives late.
const saturdays_searches = """
  4 4 4 4 -
  0 0 2 5 -
  1 1 2 1 -
  0 h 2 2 -
  6 6 0 h -
  3 - - - -
  2 2 2 2 2
  0 0 0 6 0
  5 0 2 5 h
  3 3 h 3 3
  """

// Runs every search, with Wren as Di's dog, and leaves the session open.
pub fn play_saturday() -> Cast {
  var cast = full_class()
  cast.di.dog = cast.birch.enter(cast.di, "Wren")
  script = saturdays_searches.replace(" ", "").lines().join(" ")
  play_searches(cast.birch, [cast.ann, cast.bo, cast.cy, cast.di], script)
  cast
}
