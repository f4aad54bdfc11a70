import tasks
import test_tabs { css }
import server/scenarios { kill, start, wait }
import ../share/trial { Plan, Requirement, Standard, usual_plan }
import ./account { joined, signed_in }
import ./main { play }
import ./people
import ./roster
import ./testing/class { Classmate, planned_class }
import ./testing/samples { play_saturday }
import ./testing/screens { soon_shows, summary_in, table_column, table_rows }
import ./testing/scripts { play_searches }

test "closing reveals the layouts and calls to the class, and to nobody else" with scenarios {
  play(() => {
    birch = planned_class()
    (ann, bo) = (birch.with_handler("ann", "Juniper"), birch.with_handler("bo", "Moss"))
    birch.start(1, bo, :scent_in(2))
    birch.call(1, ann, :alert(5))
    birch.finish(1)
    birch.start(2, birch.instructor, :all_empty)
    birch.call(2, bo, :clear)
    birch.finish(2, excused: [ann])
    reading = Server.reports.for_session(birch.id)
    expect birch.instructor.client.send(reading) is none
    expect ann.client.send(Server.reports.for_dog(birch.id, ann.dog)) fails e
      and e.message == "The results stay hidden until the instructor closes the session."

    birch.close()
    kill()
    start([])
    report = bo.client.send(reading) else panic("it's closed")
    expect report.searches.map(search => search.layout) == [:scent_in(2), :all_empty]
    expect report.searches.map(search => search.seen_by.join(",")) == ["bo", "ines"]
    expect report.dogs[0].turns.map(turn => turn.part) == [:ran(:alert(5)), :marked(:excused)]
    expect report.dogs[1].turns.map(turn => turn.part) == [:sat_out, :ran(:clear)]
    mal = joined("mal")
    expect mal.send(reading) fails e and e.kind is :not_found
    expect mal.send(Server.searches.layout(birch.id, 1)) fails e and e.kind is :not_found
  })
}

test "only the instructor closes a session, and only between searches" with scenarios {
  play(() => {
    birch = planned_class()
    ann = birch.with_member("ann")
    expect birch.close() fails e and e.message == "No search has been drawn yet."
    birch.start(1, ann, :all_empty)
    expect birch.close() fails e and e.message == "Finish search 1 first."
    birch.finish(1)
    expect ann.client.send(Server.reports.close(birch.id)) fails e and e.kind is :forbidden
  })
}

test "nothing more happens in a closed session" with scenarios {
  play(() => {
    birch = planned_class()
    (ann, ines, id) = (birch.with_handler("ann", "Juniper"), birch.instructor, birch.id)
    birch.start(1, ines, :all_empty)
    birch.finish(1, excused: [ann])
    birch.close()
    closed = "That session has been closed."
    expect birch.call(1, ann, :clear) fails e and e.message == closed
    expect birch.withdraw(ann) fails e and e.message == closed
    expect birch.enter(ann, "Pip") fails e and e.message == closed
    expect ines.client.send(Server.searches.draw_next(id, 2, ines.id)) fails e
      and e.message == closed
    expect joined("bo").send(Server.roster.join(birch.code)) fails e and e.message == closed
  })
}

test "of a close and a draw at the same time, just one happens" with scenarios {
  play(() => {
    birch = planned_class()
    ines = birch.instructor
    birch.start(1, ines, :all_empty)
    birch.finish(1)
    simulate(only: [], () => {
      racing = [Server.reports.close(birch.id), Server.searches.draw_next(birch.id, 2, ines.id)]
      replies = tasks.map_index(2, i => ines.client.post_call(racing[i]))
      expect replies.count(reply => reply.status() == 200) == 1
    })

    session = birch.overview()
    expect session.search_count == if session.is_closed { 1 } else { 2 }
  })
}

test "a call that races the finish and the close is in the report just if it was taken"
    with scenarios {
  play(() => {
    birch = planned_class()
    (ann, bo) = (birch.with_handler("ann", "Juniper"), birch.with_handler("bo", "Moss"))
    birch.start(1, birch.instructor, :scent_in(2))
    handlers = [ann, bo]
    were_taken = simulate(only: [], () => {
      tasks.map_index(3, i => {
        if handlers.get(i) is some(handler) {
          return birch.call(1, handler, :alert(i + 1)) succeeds
        }

        birch.finish(1, no_call: handlers)
        birch.close()
        true
      })
    })

    report =
      birch.instructor.client.send(Server.reports.for_session(birch.id)) else panic("it's closed")
    for i in 0..2 {
      expect report.dogs[i].turns[0].part
        == if were_taken[i] { Part.ran(:alert(i + 1)) } else { :marked(:no_call) }
    }
  })
}

test "a session that runs past its date can still be finished" with scenarios {
  play(() => {
    birch = planned_class()
    ann = birch.with_handler("ann", "Juniper")
    birch.start(1, birch.instructor, :all_empty)
    wait(168h)
    birch.call(1, ann, :clear)
    birch.finish(1)
    birch.close()
  })
}

test "an instructor who loses the role can still finish their session" with scenarios {
  play(() => {
    birch = planned_class()
    signed_in("admin").send(Server.people.set_role(birch.instructor.id, :member))
    birch.start(1, birch.instructor, :all_empty)
    birch.finish(1)
    birch.close()
  })
}

test "a session stops at 60 searches, and its report has them all" with scenarios {
  set_time_limit(2m)
  play(() => {
    birch = planned_class()
    (ann, ines) = (birch.with_handler("ann", "Juniper"), birch.instructor)
    for number in 1..=60 {
      box = number % 6
      birch.start(number, ines, if box == 0 { :all_empty } else { :scent_in(box) })
      birch.call(number, ann, if box == 0 { :clear } else { :alert(box) })
      birch.finish(number)
    }

    expect ines.client.send(Server.searches.draw_next(birch.id, 61, ines.id)) fails e
      and e.message == "A session has up to 60 searches."
    birch.close()
    juniper = ann.client.send(Server.reports.for_dog(birch.id, ann.dog))
    expect juniper.turns.size == 60 and juniper.verdict is :passed
  })
}

// ## Through the page
// The answers are worked out by hand from the searches in testing/samples.tests.

test "when the instructor closes the session, an open page turns into the report"
    with scenarios, test_tabs {
  play(() => {
    day = play_saturday()
    (desk, tab) = (day.birch.tab_for(day.birch.instructor), day.birch.tab_for(day.di))
    desk.click("Close the session")
    desk.click("Close it")
    expect soon_shows(tab, "Dogs passed")
    expect tab.texts(css(".stats dt"))
      == ["Dogs passed", "Searches", "Finds", "Right clears", "Misses", "False alerts"]
    expect tab.texts(css(".stats dd"))
      == ["1 of 4", "10", "7 scented, 3 empty", "14", "4", "2", "7"]
    expect table_rows(tab) == [
      "Juniper | Ann | Passed | 0 | 1 | 1 | 5 | 2 | 1 | 0 | None seen",
      "Moss | Bo | Not yet | 0 | 1 | 1 | 2 | 1 | 1 | 4 | Favors box 2",
      "Pip | Cy | Not yet | 0 | 1 | 1 | 5 | 0 | 0 | 3 | Alerts every time",
      "Wren | Di | Too few searches | 0 | 6 | 1 | 2 | 1 | 0 | 0 | None seen",
    ]

    tab.visit("/")
    expect tab.texts(css(".session .badge")) == ["Closed"]
  })
}

test "the report shows each layout, who saw it and how the dogs did" with scenarios, test_tabs {
  play(() => {
    day = play_saturday()
    day.birch.close()
    tab = day.birch.tab_for(day.ann)
    expect tab.texts(css(".searches .scented")) == ["4", "1", "6", "3", "2", "5", "3"]
    expect tab.texts(css(".searches small"))[..7] == [
      "3 of 3 right · seen by ines",
      "1 of 3 right · seen by ines",
      "2 of 3 right · seen by ines",
      "0 of 2 right · seen by Ann",
      "1 of 2 right · seen by Cy",
      "No dog ran it · seen by ines",
      "4 of 4 right · seen by ines",
    ]
    expect tab.is_visible("2. All boxes empty") and tab.is_visible("10. Scent in box 3")
  })
}

test "each dog gets a reading, and so does the class, with a handler's own dog first"
    with scenarios, test_tabs {
  play(() => {
    day = play_saturday()
    day.birch.close()
    tab = day.birch.tab_for(day.cy)
    expect tab.texts(css(".dog-card h3")) == ["Pip", "Juniper", "Moss", "Wren"]
    expect tab.texts(css(".dog-card .verdict"))
      == ["Not yet", "Passed", "Not yet", "Too few searches"]
    expect tab.texts(css(".reading")) == [
      "Alerted in every search, even the empty ones.",
      "Followed the scent, with no sign of a habit.",
      "Favors box 2: 4 of 4 false alerts were there.",
      "No habit stands out, but there weren't enough searches to judge.",
    ]
    expect tab.texts(css(".meter b")).chunks(2).map(pair => pair.join(", ")) == [
      "5 of 5 (100%), 0 of 3 (0%)",
      "5 of 6 (83%), 2 of 2 (100%)",
      "2 of 5 (40%), 1 of 3 (33%)",
      "2 of 2 (100%), 1 of 1 (100%)",
    ]
    expect tab.texts(css(".meter small"))[..2]
      == ["Meets the 80% standard", "Under the 75% standard"]
    expect tab.texts(css(".meter small"))[6..]
      == ["Needs at least 4 searches", "Needs at least 2 searches"]

    expect tab.texts(css(".whole-class p"))
      == ["Box 2 drew 5 false alerts, from 2 dogs. Check it for lingering odor."]
    expect tab.texts(css(".whole-class .bars .finds")) == ["2", "4", "3", "3", "1", "1"]
    expect tab.texts(css(".whole-class .bars .false-alerts")) == ["0", "5", "0", "0", "1", "1"]
  })
}

test "one dog's favorite isn't put down to the class" with scenarios, test_tabs {
  play(() => {
    birch = planned_class()
    ann = birch.with_handler("ann", "Juniper")
    for number in 1..=3 {
      birch.start(number, birch.instructor, :all_empty)
      birch.call(number, ann, :alert(6))
      birch.finish(number)
    }

    birch.close()
    tab = birch.tab_for(ann)
    expect tab.is_visible("Favors box 6; Alerts every time")
    expect tab.texts(css(".whole-class p")) == ["No box stands out across the class."]
  })
}

test "going to one box every time is judged on a dog's own calls, and never on the class's"
    with scenarios, test_tabs {
  play(() => {
    birch = planned_class(Plan { ..usual_plan, boxes: 3 })
    handlers = [birch.with_handler("Ann", "Juniper"), birch.with_handler("Bo", "Moss")]
    play_searches(birch, handlers, "111 111 211 111 01n 3nn")
    birch.close()
    tab = birch.tab_for(handlers[0])
    expect tab.texts(css(".reading")) == [
      "Favors box 1: 2 of 2 false alerts were there.",
      "Fell short of the standard, but no habit stands out.",
    ]
    expect table_column(tab, "Habit") == ["Favors box 1", "None seen"]
    expect tab.texts(css(".whole-class p")) == ["No box stands out across the class."]
    tab.visit("/dogs")
    expect tab.texts(css(".history .badge")) == ["Favors box 1", "Not yet"]
  })
}

test "a dog that never alerts is said not to, in its row, on its card and in its record"
    with scenarios, test_tabs {
  play(() => {
    birch = planned_class()
    ann = birch.with_handler("Ann", "Juniper")
    play_searches(birch, [ann], "10 20 30 40 00 00")
    birch.close()
    tab = birch.tab_for(ann)
    expect table_rows(tab) == ["Juniper | Ann | Not yet | 0 | 0 | 0 | 0 | 2 | 4 | 0 | Never alerts"]
    expect tab.texts(css(".reading")) == ["Never alerted, even when the scent was there."]
    expect summary_in(tab) == "Not yet | 0 of 4 (0%) | 2 of 2 (100%)"
    tab.visit("/dogs")
    expect tab.texts(css(".history .badge")) == ["Never alerts", "Not yet"]
  })
}

test "the class is warned of a box that is no one dog's favorite" with scenarios, test_tabs {
  play(() => {
    birch = planned_class()
    handlers = [birch.with_handler("Ann", "Juniper"), birch.with_handler("Bo", "Moss")]
    play_searches(birch, handlers, "022 020 100")
    birch.close()
    tab = birch.tab_for(handlers[0])
    expect table_column(tab, "Habit") == ["None seen", "None seen"]
    expect tab.texts(css(".whole-class p"))
      == ["Box 2 drew 3 false alerts, from 2 dogs. Check it for lingering odor."]
  })
}

test "a dog's own page has each search, with its call and what came of it"
    with scenarios, test_tabs {
  play(() => {
    day = play_saturday()
    day.birch.close()
    tab = day.birch.tab_for(day.ann)
    tab.click("See Moss's searches")
    expect tab.texts(css(".verdict")) == ["Not yet"]
    expect (tab.attribute(css(".reading + .meter .mark"), "style") else "").contains("80%")
    expect tab.texts(css(".revealed .badge")).join(", ")
      == "Find, False alert, False alert, False alert, Miss, Excused, Find, Right clear, False alert, Sat out"
    expect tab.texts(css(".revealed small"))[3..6]
      == ["Called box 2", "Called all clear", "Doesn't count"]
    expect tab.texts(css(".revealed .called")) == ["4", "2", "2", "2", "2", "2"]
    expect tab.texts(css(".bars .finds")) == ["0", "1", "0", "1", "0", "0"]
    expect tab.attribute(css(".favored"), "aria-label") == "Box 2: 1 find, 4 false alerts"
    expect (tab.attribute(css(".favored .finds"), "style") else "").contains("25%")
    expect (tab.attribute(css(".reading + .meter .fill"), "style") else "").contains("40%")
  })
}

test "a session has its own row of boxes, and is judged by its own standard"
    with scenarios, test_tabs {
  play(() => {
    one_of_one = Requirement { searches: 1, percent: 100 }
    standard = Standard { scented: one_of_one, empty: one_of_one }
    birch = planned_class(Plan { boxes: 8, empty_one_in: 2, standard })
    ann = birch.with_handler("ann", "Juniper")
    birch.start(1, birch.instructor, :scent_in(8))
    tab = birch.tab_for(ann)
    tab.click("Box 8 for Juniper")
    tab.click("Lock in box 8 for Juniper")
    birch.finish(1)
    birch.start(2, birch.instructor, :all_empty)
    birch.call(2, ann, :clear)
    birch.finish(2)
    birch.close()
    expect soon_shows(tab, "Dogs passed")
    expect tab.texts(css(".dog-card .verdict")) == ["Passed"]
    expect tab.texts(css(".dog-card .bars .finds")).join("") == "00000001"
    expect tab.count(css(".searches .carton")) == 16
  })
}

test "a report with no dogs says so" with scenarios, test_tabs {
  play(() => {
    birch = planned_class()
    birch.draw(1, birch.instructor, :all_empty)
    birch.finish(1)
    birch.close()
    expect birch.tab_for(birch.instructor).is_visible("No dog was entered in this session.")
  })
}

test "a class of 26 dogs has two pages of table, and a card for each with a handler's own first"
    with scenarios, test_tabs {
  play(() => {
    birch = planned_class()
    (ann, bo) = (birch.with_member("Ann"), birch.with_member("Bo"))
    names = List.filled_by(26, i => "Dog {"ABCDEFGHIJKLMNOPQRSTUVWXYZ"[i..i + 1]}")
    handlers = List.filled_by(26, i => {
      owner = if i < 13 { ann } else { bo }
      Classmate { ..owner, dog: birch.enter(owner, names[i]) }
    })

    birch.start(1, birch.instructor, :all_empty)
    birch.finish(1, excused: handlers)
    birch.close()
    tab = birch.tab_for(bo)
    expect tab.texts(css(".stats dd"))[0] == "0 of 26"
    expect tab.texts(css(".dog-card h3")) == names[13..] + names[..13]
    expect table_column(tab, "Dog") == names[..25]
    tab.click("Next page")
    expect table_column(tab, "Dog") == ["Dog Z"]
  })
}
