// Dogs in one session that share a name.
import test_tabs { css }
import server/scenarios
import ./class { class_of, planned_class }
import ./main { play }
import ./progress { soon_shows }
import ./weekend { play_day }

test "dogs that share a name are shown with their handlers, in just that session"
    with scenarios, test_tabs {
  play(() => {
    birch = planned_class()
    (ann, bo) = (birch.with_handler("Ann", "Bella"), birch.with_handler("Bo", "bella"))
    cy = birch.with_handler("Cy", "Pip")
    birch.start(1, birch.instructor, :all_empty)
    desk = birch.tab_for(birch.instructor)
    names: List<Text> = ["Bella (Ann)", "bella (Bo)", "Pip"]
    expect desk.texts(css(".turns b")) == names
    birch.finish(1, no_call: [ann, bo, cy])
    birch.start(2, bo, :all_empty)
    expect birch.finish(2) fails e
      and e.message == "Choose Excused or No call for Bella (Ann), Pip."
    for handler in [ann, cy] { birch.call(2, handler, :clear) }
    birch.finish(2)
    expect soon_shows(desk, "Search 2 is finished") and desk.texts(css(".readiness b")) == names
    birch.close()
    expect soon_shows(desk, "Search by search")
    expect desk.texts(css(".absent"))
      == ["No call: Bella (Ann), bella (Bo), and Pip", "Sat out: bella (Bo)"]

    clove = class_of(birch.instructor, "Clove")
    play_day(clove, [ann, cy], "111")
    expect clove.tab_for(clove.instructor).texts(css(".readiness b")) == ["Bella", "Pip"]
  })
}
