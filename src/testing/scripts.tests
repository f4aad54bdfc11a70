// Plays searches from a script, such as "44- 0hn", which has a word for each.
//
// A word begins with the box that has the scent, and then has a character for each handler. That's
// the box that they call, an h if they help, a dash if their dog is excused, or an n for a no call.
// A 0 is an empty row, or an all clear. The instructor helps if nobody else does.
import ../../share/trial { BoxNumber, Call, Layout }
import ./class { Class, Classmate }

// This begins with search 1, and leaves the session open.
pub fn play_searches(day: Class, handlers: [Classmate], script: Str) {
  for i, word in script.split(' ').list() { play_search(day, i + 1, handlers, word) }
}

// The same, for handlers who have yet to enter their dogs in this session.
pub fn play_day(day: Class, handlers: [Classmate], script: Str) {
  for handler in handlers { day.bring(handler) }
  play_searches(day, handlers, script)
}

fn play_search(day: Class, number: Int, handlers: [Classmate], word: Str) {
  helper = if word.find('h') is some(at) { handlers[at - 1] } else { day.instructor }
  day.start(number, helper, box_for(word[0]).map(box => Layout.scent_in(box)) else :all_empty)
  var excused = List<Classmate>(), no_call = List<Classmate>()
  for i, handler in handlers {
    match word[i + 1] {
      'h' => {}
      '-' => excused.push(handler)
      'n' => no_call.push(handler)
      digit => day.call(number, handler, box_for(digit).map(box => Call.alert(box)) else :clear)
    }
  }

  day.finish(number, excused: excused, no_call: no_call)
}

fn box_for(digit: u8) -> BoxNumber? { BoxNumber.of(Int(digit - '0')) }
