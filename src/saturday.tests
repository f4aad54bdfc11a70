// A whole class, played out, for the tests that read a report.
import ../share/trial { BoxNumber, Call, Layout }
import ./class { Class, Classmate, planned_class }

pub data Saturday { birch: Class, ann: Classmate, bo: Classmate, cy: Classmate, di: Classmate }

// Each line has the box with the scent, and then the calls for Juniper, Moss, Pip and Wren. A 0 is
// empty or clear, an h is for the handler who helped, a dash is a dog that was excused, and an n
// would be a no call. Ines helps with the rest. Juniper follows the scent, Moss favors box 2, Pip
// never comes away clear, and Wren arrives late.
const searches = """
  4 4 4 4 -
  0 0 2 5 -
  1 1 2 1 -
  0 h 2 2 -
  6 6 0 h -
  3 - - - -
  2 2 2 2 2
  0 0 0 6 0
  5 0 2 5 h
  3 3 h 3 3
  """

// Runs every search, and leaves the session open.
pub fn play_saturday() -> Saturday {
  birch = planned_class()
  (ann, bo) = (birch.with_handler("Ann", "Juniper"), birch.with_handler("Bo", "Moss"))
  (cy, di) = (birch.with_handler("Cy", "Pip"), birch.with_handler("Di", "Wren"))
  play_searches(birch, [copy ann, copy bo, copy cy, copy di], searches.lines())
  Saturday { birch, ann, bo, cy, di }
}

// Each line is written like those above, with a column for each handler.
pub fn play_searches(birch: Class, handlers: [Classmate], lines: [Str]) {
  for i, line in lines { play_search(birch, i + 1, handlers, line.replace(" ", "")) }
}

fn play_search(birch: Class, number: Int, handlers: [Classmate], line: Str) {
  helper = if line.find('h') is some(at) { handlers[at - 1] } else { birch.instructor }
  birch.start(number, helper, box_for(line[0]).map(box => Layout.scent_in(box)) else :all_empty)
  var excused = List<Classmate>(), no_call = List<Classmate>()
  for i, handler in handlers {
    match line[i + 1] {
      'h' => {}
      '-' => excused.push(handler)
      'n' => no_call.push(handler)
      digit => birch.call(number, handler, box_for(digit).map(box => Call.alert(box)) else :clear)
    }
  }

  birch.finish(number, excused: excused, no_call: no_call)
}

fn box_for(digit: u8) -> BoxNumber? { BoxNumber.of(Int(digit - '0')) }
