// Changing the helper of a search that's running.
import tasks
import test_tabs { BrowserTab, css }
import server/scenarios { kill, start }
import ../share/scoring
import ../share/trial { BoxNumber, Layout, Plan, usual_plan }
import ./account { signed_in }
import ./history
import ./main { play }
import ./reports
import ./roster
import ./runs
import ./searches
import ./testing/class { Class, Classmate, class_of, planned_class }
import ./testing/samples { Cast, full_class }
import ./testing/screens { soon_lacks, soon_shows }
import ./testing/scripts { play_searches }

// Search 2 is running, with the scent in box 3, and Hal is its helper. Ann has called box 3 for
// Juniper. Moss and Pip ran search 1, and are waiting.
fn midway() -> Cast {
  cast = full_class()
  Cast { birch, ann, bo, cy, hal, .. } = cast
  play_searches(birch, [ann, bo, cy], "0000")
  birch.start(2, hal, :scent_in(3))
  birch.call(2, ann, :alert(3))
  cast
}

test "a helper who is passed over before looking can't look, and their dog is still due"
    with scenarios {
  play(() => {
    Cast { birch, bo, cy, di, .. } = midway()
    birch.hand_over(2, cy)
    birch.hand_over(2, di)
    expect birch.look(2, cy) fails e and e.message == "You aren't the helper for search 2."
    expect birch.layout_for(2, cy) fails e and e.kind is :forbidden

    birch.call(2, bo, :clear)
    expect birch.finish(2) fails e and e.message == "Choose Excused or No call for Pip."
    if each(true, false) { birch.call(2, cy, :alert(3)) }
    birch.finish(2, no_call: [cy])
    expect birch.look(2, di) fails e and e.message == "Search 2 is already finished."
    expect birch.latest().helper == "Di"
    expect birch.closing_report().searches[1].seen_by == ["Hal"]
  })
}

test "a helper who looked still sits out once they're replaced" with scenarios {
  play(() => {
    Cast { birch, bo, cy, di, .. } = midway()
    birch.hand_over(2, cy)
    birch.look(2, cy)
    birch.hand_over(2, di)
    expect birch.call(2, cy, :alert(3)) fails e and e.kind is :forbidden
    birch.finish(2, no_call: [bo, cy])
    expect birch.closing_report().dogs_with(2, :sat_out) == ["Pip"]
  })
}

test "the earlier helper can leave, and the new one can't" with scenarios {
  play(() => {
    Cast { birch, di, hal, .. } = midway()
    birch.hand_over(2, di)
    birch.leave(hal)
    expect birch.leave(di) fails e
      and e.message == "A helper stays in the session until their search is finished."
  })
}

test "only the instructor hands a search over, to someone in the session, before it's finished"
    with scenarios {
  play(() => {
    Cast { birch, ann, bo, cy, di, hal, .. } = midway()
    admin = signed_in("admin")
    _ = admin.send(Server.roster.join(birch.code))
    for other in [copy hal.client, copy ann.client, admin] {
      expect other.send(Server.searches.change_helper(birch.id, 2, di.id)) fails e
        and e.message == "Only this session's instructor can do that."
    }

    stranger = class_of(birch.instructor, "Clove").with_member("Eve")
    expect birch.hand_over(2, stranger) fails e
      and e.message == "That person isn't in this session. Pick another helper."
    birch.finish(2, excused: [bo, cy])
    expect birch.hand_over(2, di) fails e and e.message == "Search 2 is already finished."
    expect birch.latest().helper == "Hal"
  })
}

test "a change of helper lasts through a restart, with the search still running" with scenarios {
  play(() => {
    Cast { birch, di, .. } = midway()
    birch.hand_over(2, di)
    kill()
    start([])
    expect birch.latest().helper == "Di" and birch.latest().stage is :running
    birch.look(2, di)
    expect birch.layout_for(2, di) == :scent_in(3)
  })
}

test "someone who has made a call can't take over, even if their other dog is still to run"
    with scenarios {
  play(() => {
    birch = planned_class()
    ann = birch.with_handler("Ann", "Juniper")
    dogs = [copy ann.dog, birch.enter(ann, "Wren")]
    birch.start(1, birch.instructor, :scent_in(3))
    birch.call(1, Classmate { ..ann, dog: dogs[each(0, 1)] }, :alert(3))
    expect birch.hand_over(1, ann) fails e
      and e.message == "That person has made a call in search 1. Pick another helper."
  })
}

test "a new helper who looks just as they call either sees or handles, and never both"
    with scenarios {
  play(() => {
    Cast { birch, cy, .. } = midway()
    birch.hand_over(2, cy)
    simulate(only: [], () => {
      replies = tasks.map_index(2, i => match i {
        0 => cy.client.post_call(Server.searches.look(birch.id, 2))
        else => cy.client.post_call(Server.runs.make_call(birch.id, 2, cy.dog, :alert(3)))
      })

      expect replies.map(reply => reply.status()).sorted() == [200, 403]
    })

    cannot_see = birch.layout_for(2, cy) fails _
    expect birch.latest().turns[2].status == if cannot_see { :called } else { :sitting_out }
  })
}

// ## Through the page

fn hand_to(desk: BrowserTab, choice: Str) {
  desk.click("Change helper")
  desk.type("New helper", choice)
  desk.click("Hand it over")
}

// Closes the session, and returns what the report says of search 2.
fn Class.revealed_lines(self) -> List<Text> {
  @close()
  @tab_for(@instructor).texts(css(".searches li:nth-child(2) :is(small, .absent)"))
}

test "the dogs go on running while a new helper takes over and looks" with scenarios, test_tabs {
  play(() => {
    Cast { birch, ann, bo, cy, di, hal, .. } = midway()
    (desk, dis) = (birch.tab_for(birch.instructor), birch.tab_for(di))
    others = [ann, bo, cy, hal].map(person => birch.tab_for(person)) + [desk]
    hand_to(desk, "Di")
    for tab in others {
      expect soon_shows(tab, "Di has taken over as helper, and hasn't looked at the layout yet.")
    }

    expect soon_shows(dis, "You've taken over as helper")
    for tab in others + [dis] {
      expect tab.is_visible("Dogs are running") and tab.is_visible("1 of 3 calls made")
    }

    birch.call(2, bo, :clear)
    expect birch.layout_for(2, di) fails e and e.kind is :forbidden
    dis.click("Show me the layout")
    expect dis.is_visible("Scent in box 3") and not dis.is_visible("The boxes are ready")
    for tab in others {
      expect soon_lacks(tab, css(".notice")) and not tab.received_text().contains("scent_in")
    }

    birch.call(2, cy, :alert(3))
    expect soon_shows(desk, "3 of 3 calls made")
    desk.click("Finish search 2")
    expect desk.texts(css(".earlier small")) == ["Di helped", "ines helped"]
    expect birch.revealed_lines() == ["2 of 3 right · seen by Hal and Di"]
    report = ann.client.send(Server.reports.for_session(birch.id)) else panic("it's closed")
    expect report.runs_of_search(2).map(run => scoring.outcome(run)) == [:find, :miss, :find]
  })
}

test "a handler who takes over is warned, and their dog sits out once they've looked"
    with scenarios, test_tabs {
  play(() => {
    Cast { birch, bo, cy, .. } = midway()
    (desk, cys) = (birch.tab_for(birch.instructor), birch.tab_for(cy))
    hand_to(desk, "Cy (Pip would sit out)")
    expect soon_shows(cys, "You've taken over as helper")
    cys.click("Show me the layout")
    expect cys.is_visible("Once you've seen it, you can't handle Pip in search 2.")
    cys.click("Show me")
    expect cys.is_visible("Scent in box 3") and not cys.is_visible("Box 3 for Pip")
    expect soon_shows(desk, "1 of 2 calls made")

    birch.call(2, bo, :clear)
    expect soon_shows(desk, "2 of 2 calls made")
    desk.click("Finish search 2")
    expect desk.is_visible("Search 2 is finished")
    expect birch.revealed_lines() == ["1 of 2 right · seen by Hal and Cy", "Sat out: Pip"]
    expect cy.client.send(Server.history.of_dog(cy.dog))[0].summary.scores.empty.right == 1
  })
}

test "the earlier helper loses the panel, and is listed once if it's handed back"
    with scenarios, test_tabs {
  play(() => {
    Cast { birch, bo, cy, di, hal, .. } = midway()
    (desk, hals) = (birch.tab_for(birch.instructor), birch.tab_for(hal))
    hals.click("Show me the layout")
    hand_to(desk, "Di")
    expect soon_lacks(hals, css(".helper")) and not hals.is_visible("Scent in box 3")

    birch.look(2, di)
    hand_to(desk, "Hal")
    expect desk.count(css(".notice")) == 0
    expect soon_shows(hals, "Now keep out of sight")
    hals.click("Show me the layout")
    expect hals.is_visible("Scent in box 3")
    birch.look(2, hal)
    birch.finish(2, excused: [bo, cy])
    expect birch.revealed_lines()[0] == "1 of 1 right · seen by Hal and Di"
  })
}

test "nobody who has called is offered, and a new helper who calls has to be replaced"
    with scenarios, test_tabs {
  play(() => {
    Cast { birch, cy, .. } = midway()
    (desk, cys) = (birch.tab_for(birch.instructor), birch.tab_for(cy))
    desk.click("Change helper")
    expect desk.texts(css(".picker option"))
      == ["ines", "Bo (Moss would sit out)", "Cy (Pip would sit out)", "Di"]
    desk.click("Cancel")
    hand_to(desk, "Cy (Pip would sit out)")

    cys.click("Box 3 for Pip")
    cys.click("Lock in box 3 for Pip")
    expect soon_shows(cys, "You can't help with this one")
    expect not cys.is_visible("Show me the layout")
    expect birch.look(2, cy) fails e
      and e.message == "You've made a call in search 2, so you can't see its layout."
    expect soon_shows(desk, "This search needs another helper.")
    hand_to(desk, "Di")
    expect soon_shows(cys, "Di has taken over")
  })
}

// ## The words under the layout

fn words_under_layout(tab: BrowserTab) -> Text { tab.texts(css(".helper .box-row + p")).join("") }

test "only a helper who is setting the boxes is told to take scent away" with scenarios, test_tabs {
  layout = each(Layout.scent_in(4), Layout.all_empty)
  play(() => {
    birch = planned_class()
    (hal, di) = (birch.with_member("Hal"), birch.with_member("Di"))
    birch.draw(1, hal, layout)
    hals = birch.tab_for(hal)
    hals.click("Show me the layout")
    expect words_under_layout(hals).starts_with("Take away any earlier scent")

    is_set = "The row is already set. Keep it as shown, and put it straight after each dog."
    hals.click("The boxes are ready")
    hals.click("Show me the layout")
    expect words_under_layout(hals) == is_set
    birch.hand_over(1, di)
    dis = birch.tab_for(di)
    dis.click("Show me the layout")
    expect words_under_layout(dis) == is_set
  })
}

// Hal, Di and Ines pass the search on, in that order. Each says that the boxes are ready from
// another phone, so their layout is still uncovered when its words have to change.
test "any helper is told to set the row until the boxes are ready, and to keep it after that"
    with scenarios, test_tabs {
  set_time_limit(2m)
  (box, who_starts) = (BoxNumber.of(each(0..=8)), each(0..3))
  play(() => {
    birch = planned_class(Plan { ..usual_plan, boxes: 8 })
    helpers = [birch.with_member("Hal"), birch.with_member("Di"), birch.instructor]
    birch.draw(1, helpers[0], box.map(it => Layout.scent_in(it)) else :all_empty)
    for i, helper in helpers {
      birch.hand_over(1, helper)
      tab = birch.tab_for(helper)
      tab.click("Show me the layout")
      check_advice(tab, is_running: i > who_starts)
      if i == who_starts {
        birch.set_boxes(1, helper)
        expect soon_shows(tab, "Dogs are running")
        check_advice(tab, is_running: true)
      }
    }
  })
}

fn check_advice(tab: BrowserTab, is_running: Bool) {
  shown = tab.screen().lower_ascii()
  expect shown.contains("take away") == not is_running
  expect (shown.contains("already set") and shown.contains("keep it as shown")) == is_running
}
