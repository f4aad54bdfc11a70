// Helpers for the tests that read a course's report.
import ./class { Class, Classmate, planned_class }
import ./scripts { play_day }

pub data Weekend { saturday: Class, sunday: Class, course_id: Text, handlers: List<Classmate> }

// Each team is a handler's name and their dog's. Saturday is played and closed, and Sunday planned.
pub fn weekend_after(teams: [(Str, Str)], saturdays_searches: Str) -> Weekend {
  saturday = planned_class()
  handlers = teams.map(((name, dog)) => saturday.with_handler(name, dog))
  play_day(saturday, handlers, saturdays_searches)
  saturday.close()
  sunday = saturday.plan_next("Sunday")
  Weekend { saturday, sunday, course_id: sunday.course_id() else panic("it has one"), handlers }
}

// Every dog runs on both days, and both are closed.
pub fn whole_weekend(teams: [(Str, Str)], saturdays: Str, sundays: Str) -> Weekend {
  weekend = weekend_after(teams, saturdays)
  play_day(weekend.sunday, weekend.handlers, sundays)
  weekend.sunday.close()
  weekend
}

// Ann runs Juniper on both days. Cy runs Pip on Saturday and leaves Sunday, and Di joins only
// Sunday and runs Wren. They're returned in that order.
pub fn mixed_weekend() -> Weekend {
  var weekend = weekend_after([("Ann", "Juniper"), ("Cy", "Pip")], "111 220 003")
  (sunday, ann, cy) = (weekend.sunday, weekend.handlers[0], weekend.handlers[1])
  sunday.leave(cy)
  di = sunday.with_handler("Di", "Wren")
  play_day(sunday, [ann, di], "444 000 55n")
  sunday.close()
  weekend.handlers.push(di)
  weekend
}
