// The searches in which a dog sat out are counted beside its verdict.
import test_tabs { css }
import server/scenarios
import ./main { play }
import ./testing/class { Classmate, planned_class }
import ./testing/screens { summary_in, table_rows }
import ./testing/scripts { play_searches }
import ./testing/weekend { whole_weekend }

test "a dog sits out whether its handler helped from the start or looked in place of calling"
    with scenarios, test_tabs {
  play(() => {
    birch = planned_class()
    (ann, hal) = (birch.with_handler("Ann", "Juniper"), birch.with_member("Hal"))
    ines = Classmate { ..birch.instructor, dog: birch.enter(birch.instructor, "Rex") }
    for number in 1..=4 {
      birch.start(number, if number == 3 { ines } else { hal }, :scent_in(number))
      birch.call(number, ann, :alert(number))
      if number == 1 { birch.call(1, ines, :alert(1)) }
      if number == 2 {
        birch.hand_over(2, ines)
        birch.look(2, ines)
      }

      birch.finish(number, excused: if number == 4 { [ines] } else { [] })
    }

    birch.close()
    tab = birch.tab_for(ann)
    expect tab.texts(css(".mark-counts")) == ["1 excused · 2 sat out"]
    expect tab.texts(css("thead th"))[3..7] == ["No calls", "Excused", "Sat out", "Finds"]
    expect table_rows(tab) == [
      "Juniper | Ann | Too few searches | 0 | 0 | 0 | 4 | 0 | 0 | 0 | None seen",
      "Rex | ines | Too few searches | 0 | 1 | 2 | 1 | 0 | 0 | 0 | None seen",
    ]
    tab.click("See Rex's searches")
    expect tab.texts(css(".mark-counts")) == ["1 excused · 2 sat out"]
  })
}

test "a dog that was only excused or sat out is said to have run no searches"
    with scenarios, test_tabs {
  play(() => {
    birch = planned_class()
    var bo = birch.with_member("Bo")
    bo.dog = birch.enter(bo, "Moss", breed: "Beagle")
    play_searches(birch, [bo], "1- 2- 0- 3- 4- 5h")
    birch.close()
    tab = birch.tab_for(bo)
    expect tab.texts(css(".dog-card hgroup p, .reading"))
      == ["Beagle, with Bo", "Didn't run any searches."]
    expect summary_in(tab) == "Too few searches | 5 excused · 1 sat out | None run | None run"
    tab.click("See Moss's searches")
    expect tab.texts(css(".revealed small"))[5] == "The handler saw the layout"
  })
}

test "a course adds up the searches that a dog sat out, and they don't stop it passing"
    with scenarios, test_tabs {
  play(() => {
    weekend = whole_weekend([("Bo", "Moss")], "11 2h 22 00", "33 0h 44 5h 00")
    bo = weekend.handlers[0]
    expect bo.client.open_tab("/courses/{weekend.course_id}")
        .texts(css(".course-dog header .verdict, .mark-counts"))
      == ["Passed", "3 sat out"]
    expect weekend.sunday.tab_for(bo).texts(css(".mark-counts")) == ["2 sat out"]
  })
}
