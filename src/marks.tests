// What becomes of a dog that's due in a search and has no call.
import tasks
import test_tabs { css }
import server/scenarios { becomes_true }
import ../share/results { Part, Report }
import ./history
import ./main { play }
import ./progress
import ./reports
import ./roster
import ./testing/class { Classmate, planned_class, rename_dog, scores_as_text }
import ./testing/screens { soon_shows, summary_in, table_column, table_rows }
import ./testing/scripts { play_searches }

// Pip has four finds and two right clears, out of eleven scented searches and five empty ones.
const picked_searches = "11 2n 00 3n 44 0n 5n 66 1n 0n 2n 00 33 4n 0n 5n"

test "a dog doesn't pass on just the searches that its handler picked" with scenarios {
  play(() => {
    birch = planned_class()
    cy = birch.with_handler("Cy", "Pip")
    play_searches(birch, [copy cy], picked_searches)
    birch.close()
    expect cy.client.send(Server.reports.for_dog(birch.id, cy.dog)).verdict == :not_yet
  })
}

// Each dog's part in each search.
fn parts_in(report: Report) -> List<List<Part>> {
  report.dogs.map(dog => dog.turns.map(turn => turn.part))
}

test "a finish marks only the dogs that are due and have no call" with scenarios {
  play(() => {
    birch = planned_class()
    (ann, bo) = (birch.with_handler("Ann", "Juniper"), birch.with_handler("Bo", "Moss"))
    (cy, di) = (birch.with_handler("Cy", "Pip"), birch.with_handler("Di", "Wren"))
    birch.withdraw(di)
    birch.start(1, bo, :scent_in(2))
    birch.call(1, cy, :alert(2))
    expect birch.finish(1) fails e and e.message == "Choose Excused or No call for Juniper."
    expect ann.client.send(Server.progress.list(birch.id))[0].stage is :running
    everyone = [ann, bo, cy, di]
    birch.finish(1, no_call: everyone)
    birch.bring(di)

    // These two are finished before their boxes are ready.
    birch.draw(2, birch.instructor, :scent_in(3))
    birch.finish(2)
    birch.draw(3, birch.instructor, :all_empty)
    birch.finish(3, no_call: everyone)
    expect parts_in(birch.closing_report()) == [
      [:marked(:no_call), :did_not_run, :did_not_run],
      [:sat_out, :did_not_run, :did_not_run],
      [:ran(:alert(2)), :did_not_run, :did_not_run],
      [:not_entered, :did_not_run, :did_not_run],
    ]
    expect everyone.map(handler => scores_on_record(handler))
      == ["0 of 1, 0 of 0", "0 of 0, 0 of 0", "1 of 1, 0 of 0", "0 of 0, 0 of 0"]
  })
}

fn scores_on_record(handler: Classmate) -> Text {
  scores_as_text(handler.client.send(Server.history.of_dog(handler.dog))[0].summary.scores)
}

test "of a call and a no call, the one that's saved first stands" with scenarios {
  play(() => {
    birch = planned_class()
    ann = birch.with_handler("Ann", "Juniper")
    birch.start(1, birch.instructor, :scent_in(3))
    birch.call(1, ann, :alert(3))
    birch.finish(1, no_call: [ann])

    birch.start(2, birch.instructor, :scent_in(3))
    birch.finish(2, no_call: [ann])
    expect birch.call(2, ann, :alert(3)) fails e
      and e.message == "Search 2 is finished, so that call wasn't recorded."
    birch.finish(2, excused: [ann])
    expect parts_in(birch.closing_report()) == [[:ran(:alert(3)), :marked(:no_call)]]
  })
}

test "a finish is refused while a due dog has neither a call nor a mark, and names each"
    with scenarios {
  play(() => {
    birch = planned_class()
    (ann, bo) = (birch.with_handler("Ann", "Juniper"), birch.with_handler("Bo", "Moss"))
    cy = birch.with_handler("Cy", "Pip")
    birch.start(1, birch.instructor, :scent_in(2))
    expect birch.finish(1, excused: [bo]) fails e
      and e.message == "Choose Excused or No call for Juniper, Pip."

    // The search is still running, and Moss's excuse wasn't saved.
    birch.call(1, bo, :clear)
    birch.finish(1, excused: [ann], no_call: [cy])
  })
}

test "a dog stays while it's due, and can go once it's excused, which stays on record"
    with scenarios {
  play(() => {
    birch = planned_class()
    ann = birch.with_handler("Ann", "Juniper")
    birch.start(1, birch.instructor, :all_empty)
    expect birch.withdraw(ann) fails e
      and e.message == "That dog is due in a search, and stays until that's finished."
    expect birch.leave(ann) fails e
      and e.message == "A handler whose dog is due in a search stays until that's finished."

    birch.finish(1, excused: [ann])
    rename_dog(ann.client, ann.dog, "June")
    if each(true, false) { birch.withdraw(ann) } else { birch.leave(ann) }
    birch.bring(ann)
    expect parts_in(birch.closing_report()) == [[:marked(:excused)]]
  })
}

test "a no call keeps its dog in the session, under its name" with scenarios {
  play(() => {
    birch = planned_class()
    ann = birch.with_handler("Ann", "Juniper")
    birch.start(1, birch.instructor, :all_empty)
    birch.finish(1, no_call: [ann])
    expect birch.withdraw(ann) fails e
      and e.message == "That dog has a no call in this session, which is as final as a call."
    expect rename_dog(ann.client, ann.dog, "June") fails e
      and e.message.starts_with("Juniper has a call or a no call on record")
    stays =
      "A handler whose dog has a call or a no call stays in the session, since those are final."
    expect birch.leave(ann) fails e and e.message == stays
    expect birch.remove(ann) fails e and e.message == stays
  })
}

test "a dog that isn't due can go, and the instructor can remove a handler whose dog is"
    with scenarios {
  play(() => {
    birch = planned_class()
    (ann, bo) = (birch.with_handler("Ann", "Juniper"), birch.with_handler("Bo", "Moss"))
    cy = birch.with_handler("Cy", "Pip")
    birch.draw(1, bo, :all_empty)
    birch.leave(cy)
    birch.set_boxes(1, bo)
    birch.withdraw(bo)
    birch.remove(ann)
    birch.finish(1)
  })
}

test "no dog slips out of a search by being withdrawn or entered just as it's finished"
    with scenarios {
  play(() => {
    birch = planned_class()
    (ann, bo) = (birch.with_handler("Ann", "Juniper"), birch.with_handler("Bo", "Moss"))
    birch.withdraw(bo)
    birch.start(1, birch.instructor, :all_empty)
    were_taken = simulate(only: [], () => {
      tasks.map_index(3, i => match i {
        0 => birch.finish(1, no_call: [ann]) succeeds
        1 => birch.withdraw(ann) succeeds
        else => bo.client.send(Server.roster.enter_dog(birch.id, bo.dog)) succeeds
      })
    })

    // Moss only gets in after the finish.
    expect were_taken[..2] == [true, false]
    expect parts_in(birch.closing_report())
      == if were_taken[2] { [[:marked(:no_call)], [:not_entered]] } else { [[:marked(:no_call)]] }
  })
}

// ## Through the page

test "a handler is only offered Withdraw and Leave when they'd be allowed"
    with scenarios, test_tabs {
  play(() => {
    birch = planned_class()
    ann = birch.with_handler("Ann", "Juniper")
    tab = birch.tab_for(ann)
    birch.start(1, birch.instructor, :all_empty)
    expect soon_shows(tab, "Dogs are running")
    expect not tab.is_visible("Withdraw Juniper") and not tab.is_visible("Leave")
    birch.finish(1, excused: [ann])
    expect soon_shows(tab, "Search 1 is finished")
    expect tab.is_visible("Withdraw Juniper") and tab.is_visible("Leave")
    birch.start(2, birch.instructor, :all_empty)
    birch.finish(2, no_call: [ann])
    expect soon_shows(tab, "Search 2 is finished")
    expect not tab.is_visible("Withdraw Juniper") and not tab.is_visible("Leave")
  })
}

test "the instructor is asked about each due dog until it has a call" with scenarios, test_tabs {
  play(() => {
    birch = planned_class()
    (ann, bo) = (birch.with_handler("Ann", "Juniper"), birch.with_handler("Bo", "Moss"))
    cy = birch.with_handler("Cy", "Pip")
    birch.start(1, bo, :scent_in(2))
    desk = birch.tab_for(birch.instructor)
    desk.click("Finish search 1")
    expect desk.texts(css(".marking li div > *")) == ["Juniper", "With Ann", "Pip", "With Cy"]
    desk.click("No call: Pip")
    birch.call(1, cy, :alert(2))
    expect becomes_true(5s, () => desk.texts(css(".marking b")) == ["Juniper"])

    desk.click("Finish it")
    expect desk.is_visible("Choose Excused or No call for Juniper.")
    desk.click("Excused: Juniper")
    desk.click("No call: Juniper")
    expect desk.texts(css(".marking [aria-pressed=true]")) == ["No call"]
    desk.click("Finish it")
    expect soon_shows(desk, "Search 1 is finished") and not desk.is_visible("Finish it")
    expect birch.call(1, ann, :clear) fails e and e.message.starts_with("Search 1 is finished")
  })
}

test "if the last dog's call comes in while it's being marked, the finish keeps the call"
    with scenarios, test_tabs {
  play(() => {
    birch = planned_class()
    ann = birch.with_handler("Ann", "Juniper")
    birch.start(1, birch.instructor, :scent_in(4))
    desk = birch.tab_for(birch.instructor)
    desk.click("Finish search 1")
    desk.click("No call: Juniper")
    birch.call(1, ann, :alert(4))
    expect soon_shows(desk, "No dog is left to mark.")
    desk.click("Finish it")
    expect soon_shows(desk, "Search 1 is finished")
    birch.close()
    tab = birch.tab_for(ann)
    expect table_column(tab, "Finds") == ["1"] and table_column(tab, "No calls") == ["0"]
  })
}

test "a search whose boxes aren't ready is finished with no marks" with scenarios, test_tabs {
  play(() => {
    birch = planned_class()
    birch.draw(1, birch.with_handler("Ann", "Juniper"), :all_empty)
    desk = birch.tab_for(birch.instructor)
    desk.click("Finish search 1")
    expect desk.is_visible(
      "The boxes aren't ready, so no dog will run it, and it counts against nobody."
    )
    desk.click("Finish it")
    expect soon_shows(desk, "Search 1 is finished")
  })
}

test "a handler sees their own dog's mark at once" with scenarios, test_tabs {
  play(() => {
    birch = planned_class()
    (ann, bo) = (birch.with_handler("Ann", "Juniper"), birch.with_handler("Bo", "Moss"))
    birch.draw(1, birch.instructor, :all_empty)
    birch.finish(1)
    birch.start(2, birch.instructor, :all_empty)
    (desk, anns, bos) = (birch.tab_for(birch.instructor), birch.tab_for(ann), birch.tab_for(bo))
    for step in ["Finish search 2", "No call: Juniper", "Excused: Moss", "Finish it"] {
      desk.click(step)
    }

    expect soon_shows(anns, "Juniper: No call") and soon_shows(bos, "Moss: Excused")
    expect anns.texts(css(".my-mark")) == ["Juniper was marked No call, which counts as wrong."]
    expect bos.texts(css(".my-mark")) == ["Moss was excused, so this search doesn't count."]
    expect anns.texts(css(".earlier .badge")) == ["Juniper: No call", "Juniper: Didn't run"]
    expect bo.client.send(Server.progress.list(birch.id))[0].turns.map(turn => turn.my_part)
      == [none, some(:marked(:excused))]
  })
}

// Plays these searches with one dog, and reads how it did in the report's table. That has to agree
// with its card there, its own page and its record, whose figures are returned after the table's.
fn results_for(dog: Str, searches: Str) -> List<Text> {
  birch = planned_class()
  ann = birch.with_handler("Ann", dog)
  play_searches(birch, [copy ann], searches)
  birch.close()
  tab = birch.tab_for(ann)
  (row, card) = (table_rows(tab).join("\n"), summary_in(tab))
  tab.click("See {dog}'s searches")
  expect summary_in(tab) == card
  tab.visit("/dogs")
  [row, card, tab.texts(css(".history small, .history .badge")).join(" | ")]
}

test "ten no calls count against a dog, and ten excuses don't" with scenarios, test_tabs {
  play(() => {
    if each(true, false) {
      expect results_for("Pip", picked_searches) == [
        "Pip | Ann | Not yet | 10 | 0 | 0 | 4 | 2 | 0 | 0 | None seen",
        "Not yet | 10 no calls | 4 of 11 (36%) | 2 of 5 (40%)",
        "Mar 6, 2027 · found 4 of 11 · cleared 2 of 5 | Not yet",
      ]
    } else {
      expect results_for("Pip", picked_searches.replace("n", "-")) == [
        "Pip | Ann | Passed | 0 | 10 | 0 | 4 | 2 | 0 | 0 | None seen",
        "Passed | 10 excused | 4 of 4 (100%) | 2 of 2 (100%)",
        "Mar 6, 2027 · found 4 of 4 · cleared 2 of 2 | Passed",
      ]
    }
  })
}

test "a no call counts on its own layout's kind of search" with scenarios, test_tabs {
  play(() => {
    if each(true, false) {
      expect results_for("Juniper", "11 22 33 44 00 00 5n") == [
        "Juniper | Ann | Passed | 1 | 0 | 0 | 4 | 2 | 0 | 0 | None seen",
        "Passed | 1 no call | 4 of 5 (80%) | 2 of 2 (100%)",
        "Mar 6, 2027 · found 4 of 5 · cleared 2 of 2 | Passed",
      ]
    } else {
      expect results_for("Juniper", "11 22 33 44 00 00 0n") == [
        "Juniper | Ann | Not yet | 1 | 0 | 0 | 4 | 2 | 0 | 0 | None seen",
        "Not yet | 1 no call | 4 of 4 (100%) | 2 of 3 (66%)",
        "Mar 6, 2027 · found 4 of 4 · cleared 2 of 3 | Not yet",
      ]
    }
  })
}

test "a dog's card counts just the kinds of mark that it has" with scenarios, test_tabs {
  play(() => {
    birch = planned_class()
    handlers = [birch.with_handler("Ann", "Juniper"), birch.with_handler("Bo", "Moss")]
    play_searches(birch, handlers, "11n 22- 00-")
    birch.close()
    tab = birch.tab_for(handlers[0])
    expect tab.texts(css(".mark-counts")) == ["1 no call · 2 excused"]
    expect tab.texts(css("thead th"))[..4] == ["Dog", "Handler", "Result", "No calls"]
  })
}

test "the report and a dog's page tell each mark from sitting out and from not being entered"
    with scenarios, test_tabs {
  play(() => {
    birch = planned_class()
    (ann, bo) = (birch.with_handler("Ann", "Juniper"), birch.with_handler("Bo", "Moss"))
    birch.start(1, birch.instructor, :scent_in(2))
    birch.call(1, ann, :alert(2))
    birch.finish(1, no_call: [bo])
    cy = birch.with_handler("Cy", "Pip")
    birch.start(2, cy, :all_empty)
    birch.finish(2, excused: [ann, bo])
    birch.start(3, birch.instructor, :all_empty)
    birch.finish(3, excused: [ann], no_call: [bo, cy])
    birch.draw(4, birch.instructor, :all_empty)
    birch.finish(4)
    birch.start(5, birch.instructor, :scent_in(1))
    birch.finish(5, excused: [ann, bo, cy])
    birch.close()

    tab = birch.tab_for(ann)
    expect tab.texts(css(".searches small, .searches p")) == [
      "1 of 2 right · seen by ines", "No call: Moss", "Not entered: Pip",
      "No dog ran it · seen by Cy", "Excused: Juniper and Moss", "Sat out: Pip",
      "0 of 2 right · seen by ines", "No call: Moss and Pip", "Excused: Juniper",
      "No dog ran it",
      "No dog ran it · seen by ines", "Excused: Juniper, Moss, and Pip",
    ]
    tab.click("See Pip's searches")
    expect tab.texts(css(".revealed .badge"))
      == ["Not entered", "Sat out", "No call", "Didn't run", "Excused"]
    expect tab.texts(css(".revealed small"))[2] == "Counts as wrong"
  })
}
