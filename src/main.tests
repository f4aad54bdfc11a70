// Scenes run the real main on a simulated network, disk and clock.
import calls { Edit }
import test_tabs { BrowserTab, css }
import server/scenarios
import ./account { joined }  // so that stet eval has it
import ./dogs { Profile }
import ./roster
import ./sessions
import ./testing/class { Classmate, next_setup, planned_class, setup_for }
import ./testing/screens { soon_shows }

// Starts the server and runs a scene. Put any settings that the server needs here, as in "LIMIT=5".
pub fn play(scene: fn()) {
  settings: [Str] = [
    "ADMIN_EMAIL=admin@example.com",
    "ADMIN_PASSWORD=a-password",
    "SMTP={scenarios.mail_relay_address("smtp")}",
    "MAIL_FROM=app@example.com",
    "SITE_URL=https://app.example",
  ]

  scenarios.run(main, settings: settings, scene)
}

// Returns the addresses whose screens would have to be scrolled sideways.
fn too_wide(tab: BrowserTab, addresses: [Text]) -> List<Text> {
  addresses.filter(address => {
    tab.visit(address)
    tab.overflows_horizontally(css("html"))
  })
}

test "every screen fits a phone, with each text that people type as one word of the greatest length"
    with scenarios, test_tabs {
  set_time_limit(2m)
  play(() => {
    birch = planned_class()
    (ines, hal, session) = (birch.instructor, birch.with_member("hal"), "/sessions/{birch.id}")
    var setup = setup_for("W".repeat(80))
    setup.details.place = "W".repeat(80)
    _ = ines.client.send(Server.sessions.update(birch.id, Edit.of(setup_for("Birch"), setup)))
    _ = ines.client.send(Server.account.rename(Edit.of("ines", "W".repeat(100))))
    _ = hal.client.send(Server.account.rename(Edit.of("hal", "M".repeat(100))))
    profile = Profile { name: "W".repeat(30), breed: "W".repeat(40) }
    dog = ines.client.send(Server.dogs.add(profile))
    ines.client.send(Server.roster.enter_dog(birch.id, dog))

    // These two share a name, so each is shown with its handler's.
    _ = birch.enter(hal, profile.name)
    label = "{profile.name} ({"W".repeat(100)})"
    (desk, hals) = (birch.tab_for(ines), birch.tab_for(hal))
    desk.resize(360, 740)
    hals.resize(360, 740)
    expect too_wide(desk, ["/", "/people", "/account", "{session}/edit", copy session]) == []
    expect too_wide(hals, ["/", copy session]) == []

    birch.draw(1, hal, :scent_in(2))
    expect too_wide(desk, [copy session]) == []
    birch.set_boxes(1, hal)
    expect soon_shows(desk, "Dogs are running")
    birch.hand_over(1, ines)
    expect too_wide(hals, [copy session]) == []
    desk.click("Change helper")
    expect not desk.overflows_horizontally(css("html"))
    desk.click("Hand it over")
    desk.click("Finish search 1")
    desk.click("Finish it")
    desk.click("No call: {label}")
    expect not desk.overflows_horizontally(css("dialog"))
    desk.click("Cancel")
    desk.click("All clear for {profile.name}")
    expect not desk.overflows_horizontally(css("html"))
    desk.click("Lock in all clear for {profile.name}")
    expect too_wide(desk, [copy session]) == []
    birch.finish(1)
    expect too_wide(desk, [copy session]) == []
    birch.start(2, hal, :all_empty)
    birch.finish(2, no_call: [Classmate { ..ines, dog }])
    expect too_wide(desk, [copy session]) == []
    birch.close()
    expect too_wide(desk, ["/", "/dogs", "{session}/dogs/{dog}", copy session]) == []

    next = next_setup("W".repeat(80), course_title: "W".repeat(80))
    expect too_wide(desk, ["{session}/next"]) == []
    next_id = ines.client.send(Server.sessions.plan_next(birch.id, next))
    course = "/courses/{birch.course_id() else panic("it has one")}"
    expect too_wide(desk, ["/", "/dogs", course, "/sessions/{next_id}", copy session]) == []
    desk.visit(course)
    desk.click("Change title")
    expect not desk.overflows_horizontally(css("html"))
  })
}
