// Plays a session whose searches go in any of the ways that they can for one dog, and checks that
// the screens account for them all.
import test_tabs { css }
import server/scenarios
import ./main { play }
import ./testing/class { Class, Classmate, planned_class }
import ./testing/screens { soon_shows }

// `runs` says that the boxes get ready, and `looks` that Bo sees the layout.
table Way           | runs: Bool | looks: Bool {
  right_call        | true       | false
  wrong_call        | true       | false
  no_call           | true       | false
  excused           | true       | false
  bo_helps          | true       | true
  bo_is_replaced    | true       | true
  bo_takes_over     | true       | true
  dropped           | false      | false
  dropped_once_seen | false      | true
}

type Ways = List<Way> where it.size <= 9

// Bo enters Moss between the two lists of searches, and is returned. The session is left open.
fn Class.play_around_entry(self, earlier: [Way], later: [Way]) -> Classmate {
  var bo = @with_member("Bo")
  for i, way in earlier { @play_search(i + 1, way, bo) }
  bo.dog = @enter(bo, "Moss")
  for i, way in later { @play_search(earlier.size + i + 1, way, bo) }
  bo
}

fn Class.play_search(self, number: Int, way: Way, bo: Classmate) {
  @draw(number, @instructor, if number % 2 == 0 { :all_empty } else { :scent_in(1) })
  if way is :bo_helps | :bo_is_replaced | :dropped_once_seen { @have_look(number, bo) }
  if way is :bo_is_replaced { @hand_over(number, @instructor) }
  if way.runs {
    @set_boxes(number, if way is :bo_helps { bo } else { @instructor })
  }

  if way is :bo_takes_over { @have_look(number, bo) }
  if way is :right_call | :wrong_call and bo.dog != "" {
    is_alert = (way is :right_call) == (number % 2 == 1)
    @call(number, bo, if is_alert { :alert(1) } else { :clear })
  }

  if way is :no_call { @finish(number, no_call: [bo]) } else { @finish(number, excused: [bo]) }
}

fn Class.have_look(self, number: Int, person: Classmate) {
  @hand_over(number, person)
  @look(number, person)
}

// Adds up the texts that are just a number.
fn sum_of_numbers(texts: [Text]) -> Int { texts.filter_map(text => text.to_int()).sum() }

fn check_counts_add_up(earlier: [Way], later: [Way]) {
  birch = planned_class()
  bo = birch.play_around_entry(earlier, later)
  birch.close()
  tab = birch.tab_for(bo)

  // Only a search that Bo had no hand in can go uncounted: one that never ran, or ran without Moss.
  searches = earlier.count(way => way.looks) + later.count(way => way.runs or way.looks)
  expect sum_of_numbers(tab.texts(css("tbody td"))) == searches
  calls = later.count(way => way is :right_call | :wrong_call)
  words = tab.texts(css(".mark-counts")).join(" ").split(' ').list().map(word => Text(word))
  expect sum_of_numbers(words) == searches - calls
}

test "a dog's row and its card account for each search that it ran or was kept out of" (
  earlier: Ways,
  first: Way,
  later: Ways,
) with scenarios, test_tabs {
  set_time_limit(2m)
  play(() => check_counts_add_up(earlier, [first] + later))
}

test "they do so with a search of every kind" with scenarios, test_tabs {
  play(() => check_counts_add_up(Way.all, Way.all))
}

test "they do so for a dog whose habit names a box" with scenarios, test_tabs {
  later: List<Way> = [:right_call, :wrong_call, :excused, :wrong_call, :wrong_call, :wrong_call]
  play(() => check_counts_add_up([], later))
}

fn check_so_far_matches_report(earlier: [Way], later: [Way]) {
  birch = planned_class()
  tab = birch.tab_for(birch.play_around_entry(earlier, later))
  so_far = tab.texts(css(".earlier .badge")).reversed().map(text => text.lower_ascii())
  expect so_far.size == earlier.size + later.size
  birch.close()
  expect soon_shows(tab, "Search by search")
  tab.click("See Moss's searches")

  // Where there's a call, the report's badge says what came of it, so the call is read from its
  // note.
  (notes, badges) = (tab.texts(css(".revealed small")), tab.texts(css(".revealed .badge")))
  reported = List.filled_by(notes.size, i => Text(notes[i].strip_prefix("Called ") else badges[i]))
  expect so_far == reported.map(part => "moss: {part.lower_ascii()}")
}

test "So far and the report say the same of a dog's part in each finished search" (
  earlier: Ways,
  first: Way,
  later: Ways,
) with scenarios, test_tabs {
  set_time_limit(2m)
  play(() => check_so_far_matches_report([first] + earlier, later))
}

test "they agree about a search of every kind" with scenarios, test_tabs {
  play(() => check_so_far_matches_report(Way.all, Way.all))
}
