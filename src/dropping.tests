// Dropping a search, which is finishing it before its boxes are ready.
import test_tabs { css }
import server/scenarios
import ./class { Class, Classmate, planned_class }
import ./main { play }
import ./progress
import ./state { Stage }

data Morning { birch: Class, ines: Classmate, ann: Classmate, bo: Classmate, hal: Classmate }

fn morning() -> Morning {
  birch = planned_class()
  (ann, bo) = (birch.with_handler("Ann", "Juniper"), birch.with_handler("Bo", "Moss"))
  Morning { ines: birch.instructor, hal: birch.with_member("Hal"), birch, ann, bo }
}

fn Class.stage(self) -> Stage { @instructor.client.send(Server.progress.list(@id))[0].stage }

const has_seen_it = "You've seen the layout, so you can't finish this search before its boxes are ready. Start it, taking over as helper if you need to, and then excuse the dogs. That's counted beside each verdict."

test "an instructor who has looked can't drop the search, whoever helps, but can excuse the dogs"
    with scenarios, test_tabs {
  play(() => {
    Morning { birch, ines, ann, bo, hal } = morning()
    birch.draw(1, ines, :scent_in(1))
    birch.look(1, ines)
    expect birch.finish(1) fails e and e.message == has_seen_it
    expect birch.stage() is :being_set
    birch.hand_over(1, hal)
    expect birch.finish(1, excused: [ann, bo]) fails e and e.message == has_seen_it

    birch.hand_over(1, ines)
    birch.set_boxes(1, ines)
    birch.finish(1, excused: [ann, bo])
    birch.close()
    expect birch.tab_for(ann).texts(css(".mark-counts")) == ["1 excused", "1 excused"]
  })
}

test "an instructor who hasn't looked drops a search, and nothing is excused"
    with scenarios, test_tabs {
  play(() => {
    Morning { birch, ines, ann, hal, .. } = morning()
    birch.draw(1, hal, :scent_in(1))
    birch.look(1, hal)
    birch.finish(1)
    birch.draw(2, ines, :scent_in(3))
    birch.finish(2)
    birch.close()
    for dog in ["Juniper", "Moss"] {
      tab = birch.tab_for(ann)
      expect tab.count(css(".mark-counts")) == 0
      tab.click("See {dog}'s searches")
      expect tab.texts(css(".revealed .badge")) == ["Didn't run", "Didn't run"]
    }
  })
}
