import test_tabs { BrowserTab, css }
import server/scenarios { TestClient, kill, start }
import ./account { signed_in }
import ./history { CourseSoFar }
import ./main { play }
import ./people
import ./roster
import ./testing/class { Classmate, scores_as_text }
import ./testing/screens { soon_shows, summary_in }
import ./testing/scripts { play_day }
import ./testing/weekend { Weekend, mixed_weekend, weekend_after, whole_weekend }

fn Weekend.report_for(self, person: Classmate) -> CourseReport {
  person.client.send(Server.courses.report(@course_id))
}

// A line for each dog, with its scores on the scented searches and the empty ones.
fn CourseReport.lines(self) -> List<Text> {
  @dogs.map(dog => {
    scores = scores_as_text(results.scores_in(results.pooled_turns(dog.sessions)))
    "{dog.sessions[0].result.dog}: {scores}, {dog.verdict.label}"
  })
}

fn CourseReport.titles(self) -> List<Text> { @sessions.map(session => session.setup.details.title) }

test "an open session adds nothing, and once it's closed two short days make a pass"
    with scenarios {
  play(() => {
    weekend = weekend_after([("Ann", "Juniper")], "11 22 00 33")
    (sunday, ann) = (weekend.sunday, weekend.handlers[0])
    sunday.bring(ann)
    hal = sunday.with_member("Hal")
    play_day(sunday, [ann], "44 00 55")
    expect weekend.report_for(hal).lines() == []
    for asker in [copy ann, copy sunday.instructor] {
      expect weekend.report_for(asker).lines() == ["Juniper: 3 of 3, 1 of 1, Too few searches"]
    }

    sunday.close()
    report = weekend.report_for(ann)
    expect report.lines() == ["Juniper: 5 of 5, 2 of 2, Passed"]
    for day in [weekend.saturday, sunday] {
      expect ann.client.send(Server.reports.for_dog(day.id, ann.dog)).verdict is :too_few
    }

    kill()
    start([])
    expect weekend.report_for(ann) == report
  })
}

test "the helper of an open session is told no more than the closed ones hold" with scenarios {
  play(() => {
    weekend = weekend_after([("Ann", "Juniper"), ("Hal", "Moss")], "11h 22h 00h 33h")
    play_day(weekend.sunday, weekend.handlers, "44h 00h 55h")
    expect weekend.report_for(weekend.handlers[1]).lines()
      == ["Juniper: 3 of 3, 1 of 1, Too few searches", "Moss: 0 of 0, 0 of 0, Too few searches"]
  })
}

test "a later session can undo a pass" with scenarios {
  play(() => {
    weekend = weekend_after([("Cy", "Pip")], "11 22 33 44 00 00")
    cy = weekend.handlers[0]
    play_day(weekend.sunday, [cy], "55 60 1n 0-")
    expect weekend.report_for(cy).lines() == ["Pip: 4 of 4, 2 of 2, Passed"]
    weekend.sunday.close()
    expect weekend.report_for(cy).lines() == ["Pip: 5 of 7, 2 of 2, Not yet"]
    expect cy.client.send(Server.reports.for_dog(weekend.saturday.id, cy.dog)).verdict is :passed
  })
}

test "the searches are pooled, and not the sessions' percentages" with scenarios {
  play(() => {
    weekend = whole_weekend([("Di", "Wren")], "11 20 00", "11 22 33 44 55 66 11 20 00")
    expect weekend.report_for(weekend.handlers[0]).lines() == ["Wren: 8 of 10, 2 of 2, Passed"]
  })
}

test "a person sees their own sessions, and the dogs that ran in no others" with scenarios {
  play(() => {
    weekend = mixed_weekend()
    [ann, cy, di] = weekend.handlers else panic("there are three")
    juniper = "Juniper: 4 of 4, 2 of 2, Passed"
    (pip, wren) =
      ("Pip: 1 of 2, 0 of 1, Too few searches", "Wren: 1 of 2, 1 of 1, Too few searches")
    for asker in [copy ann, copy weekend.sunday.instructor] {
      report = weekend.report_for(asker)
      expect report.titles() == ["Birch", "Sunday"] and report.lines() == [juniper, pip, wren]
    }

    (cys, dis) = (weekend.report_for(cy), weekend.report_for(di))
    expect cys.titles() == ["Birch"] and cys.lines() == [pip]
    expect dis.titles() == ["Sunday"] and dis.lines() == [wren]
    expect di.client.send(Server.reports.for_session(weekend.saturday.id)) fails e
      and e.kind is :not_found
    expect signed_in("admin").send(Server.courses.report(weekend.course_id)) fails e
      and e.kind is :not_found
  })
}

test "the excuses of a dog that was withdrawn from a session stay out of the course"
    with scenarios {
  play(() => {
    weekend = weekend_after([("Cy", "Pip")], "11")
    (sunday, cy) = (weekend.sunday, weekend.handlers[0])
    play_day(sunday, [cy], "2-")
    sunday.leave(cy)
    sunday.close()
    for asker in [copy cy, copy sunday.instructor] {
      [pip] = weekend.report_for(asker).dogs else panic("there's one")
      expect pip.sessions.map(session => session.session_id) == [weekend.saturday.id]
    }
  })
}

// ## Through the page

fn Weekend.tab_for(self, person: Classmate) -> BrowserTab {
  person.client.open_tab("/courses/{@course_id}")
}

test "the report opens from a session or the home screen, and follows the close"
    with scenarios, test_tabs {
  play(() => {
    weekend = weekend_after([("Ann", "Juniper")], "11 22 00 33")
    (sunday, ann) = (weekend.sunday, weekend.handlers[0])
    play_day(sunday, [ann], "44 00 55")
    tab = ann.client.open_tab(each("/", "/sessions/{weekend.saturday.id}", "/sessions/{sunday.id}"))
    tab.click("Spring")
    expect tab.texts(css(".session h3, .session .badge"))
      == ["Birch", "Closed", "Sunday", "Under way"]
    expect summary_in(tab) == "Too few searches | 3 of 3 (100%) | 1 of 1 (100%)"

    sunday.close()
    expect soon_shows(tab, "Passed")
    expect summary_in(tab) == "Passed | 5 of 5 (100%) | 2 of 2 (100%)"
    expect tab.texts(css(".by-session a, .by-session small, .by-session .verdict")) == [
      "Birch", "found 3 of 3 · cleared 1 of 1", "Too few searches",
      "Sunday", "found 2 of 2 · cleared 1 of 1", "Too few searches",
    ]
    tab.click("Juniper's searches in Sunday")
    expect tab.texts(css(".revealed small")) == ["Called box 4", "Called all clear", "Called box 5"]
  })
}

test "a dog's card pools its outcomes and its marks" with scenarios, test_tabs {
  play(() => {
    weekend = whole_weekend([("Cy", "Pip")], "11 22 33 44 00 00", "55 60 1n 0-")
    tab = weekend.tab_for(weekend.handlers[0])
    expect summary_in(tab) == "Not yet | 1 no call · 1 excused | 5 of 7 (71%) | 2 of 2 (100%)"
    expect tab.texts(css(".outcomes dt, .outcomes dd"))
      == ["Finds", "5", "Right clears", "2", "Misses", "1", "False alerts", "0"]
    expect tab.texts(css(".by-session small, .by-session .verdict")) == [
      "found 4 of 4 · cleared 2 of 2",
      "Passed",
      "found 1 of 3 · cleared 0 of 0",
      "Too few searches",
    ]
  })
}

test "a course finds the habits that neither day could" with scenarios, test_tabs {
  play(() => {
    weekend = whole_weekend([("Bo", "Moss")], "44 02 12 33", "44 02 12 33")
    bo = weekend.handlers[0]
    for day in [weekend.saturday, weekend.sunday] { expect day.tab_for(bo).is_visible("None seen") }
    tab = weekend.tab_for(bo)
    expect tab.texts(css(".reading")) == [
      "Favors box 2: 4 of 4 false alerts were there. Alerted in every search, even the empty ones.",
    ]
    expect summary_in(tab) == "Not yet | 4 of 6 (66%) | 0 of 2 (0%)"
    expect tab.texts(css(".bars .finds")) == ["0", "0", "2", "2", "0", "0"]
    expect tab.attribute(css(".favored"), "aria-label") == "Box 2: 0 finds, 4 false alerts"
  })
}

test "the totals cover just the dogs that are shown, with a handler's own first"
    with scenarios, test_tabs {
  play(() => {
    weekend = mixed_weekend()
    [_, cy, di] = weekend.handlers else panic("there are three")
    shown = [weekend.sunday.instructor, cy, di].map(person => {
      weekend.tab_for(person).texts(css(".stats dd, .course-dog h3, .session h3")).join(", ")
    })

    expect shown == [
      "1 of 3, 6, 3, 1, 1, Juniper, Pip, Wren, Birch, Sunday",
      "0 of 1, 1, 0, 1, 1, Pip, Birch",
      "0 of 1, 1, 1, 0, 0, Wren, Sunday",
    ]
  })
}

test "a handler's own dog comes first, and a newcomer sees no dogs yet" with scenarios, test_tabs {
  play(() => {
    weekend = weekend_after([("Cy", "Pip"), ("Di", "Wren"), ("Ann", "Juniper")], "1111")
    expect weekend.tab_for(weekend.handlers[1]).texts(css(".course-dog h3"))
      == ["Wren", "Juniper", "Pip"]
    tab = weekend.tab_for(weekend.sunday.with_member("Hal"))
    expect tab.is_visible("There are no dogs to show you.")
  })
}

// ## The title

fn Weekend.rename(self, asker: TestClient, from: Title, to: Title) {
  _ = asker.send(Server.courses.rename(@course_id, Edit.of(from, to)))
}

test "the instructor mends a closed course's title, which shows everywhere and changes no result"
    with scenarios, test_tabs {
  play(() => {
    weekend = whole_weekend([("Ann", "Juniper")], "11 22 00 33", "44 00 55")
    (ines, ann) = (weekend.sunday.instructor, weekend.handlers[0])
    weekend.rename(ines.client, "Spring", "Sprng")
    (before, record) =
      (weekend.report_for(ann), ann.client.send(Server.history.courses_of_dog(ann.dog)))
    (desk, anns) = (weekend.tab_for(ines), weekend.tab_for(ann))
    expect anns.texts(css("h1")) == ["Sprng"] and not anns.is_visible("Change title")

    desk.click("Change title")
    expect desk.value("Course title") == "Sprng"
    for title in ["  ", "W".repeat(81)] {
      desk.type("Course title", title)
      desk.click("Save")
      expect desk.is_visible("Enter a title of up to 80 characters.")
    }

    desk.type("Course title", "Spring")
    desk.click("Save")
    expect desk.texts(css("h1")) == ["Spring"] and not desk.is_visible("Save")
    expect soon_shows(anns, "Spring")
    for address in [
      "/",
      "/dogs",
      "/sessions/{weekend.saturday.id}",
      "/sessions/{weekend.sunday.id}",
    ] {
      anns.visit(address)
      expect anns.is_visible("Spring") and not anns.screen().contains("Sprng")
    }

    expect weekend.report_for(ann).dogs == before.dogs
    expect ann.client.send(Server.history.courses_of_dog(ann.dog))
      == [CourseSoFar { ..record[0], title: "Spring" }]
  })
}

test "nobody else can change a course's title, even an admin who is in it" with scenarios {
  play(() => {
    weekend = weekend_after([("Ann", "Juniper")], "11")
    (ann, admin) = (weekend.handlers[0], signed_in("admin"))
    expect weekend.rename(admin, "Spring", "Mine") fails e and e.kind is :not_found
    _ = admin.send(Server.roster.join(weekend.sunday.code))
    for other in [copy ann.client, admin] {
      expect weekend.rename(other, "Spring", "Mine") fails e
        and e.message == "Only this course's instructor can change its title."
    }

    expect weekend.report_for(ann).title == "Spring"
  })
}

test "the server takes a title of 1 to 80 characters, during a search and without the role"
    with scenarios {
  play(() => {
    weekend = weekend_after([("Ann", "Juniper")], "11")
    ines = weekend.sunday.instructor
    weekend.sunday.start(1, ines, :all_empty)
    signed_in("admin").send(Server.people.set_role(ines.id, :member))

    // A page can't send a title that doesn't fit, so this writes the request itself.
    longest = "é".repeat(80)
    statuses = ["", " ", "{longest}é", copy longest].map(title => {
      body = `{"id":"ID","change":{"was":"Spring","now":"NEW"}}`
      filled = body.replace("ID", weekend.course_id).replace("NEW", title)
      ines.client.post("/_calls/courses/rename", filled).status()
    })

    expect statuses == [400, 400, 400, 200]
    expect weekend.report_for(ines).title == longest
  })
}
