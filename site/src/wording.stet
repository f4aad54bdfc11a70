// What the screens call the things in a trial.
import ../../share/habits { Habit }
import ../../share/results { DogResult, Part }
import ../../share/scoring { Scores }
import ../../share/trial { Call, Layout }

pub fn describe_layout(layout: Layout) -> Text {
  match layout {
    :scent_in(box) => "Scent in box {box}"
    :all_empty => "All boxes empty"
  }
}

pub fn describe_call(call: Call) -> Text {
  match call {
    :alert(box) => "Box {box}"
    :clear => "All clear"
  }
}

pub fn name_of_part(part: Part) -> Text {
  match part {
    :ran(call) => describe_call(call)
    :marked(mark) => mark.label
    :sat_out => "Sat out"
    :not_entered => "Not entered"
    :did_not_run => "Didn't run"
  }
}

pub fn name_of_habit(habit: Habit) -> Text {
  match habit {
    :favors(box) => "Favors box {box}"
    :always_alerts => "Alerts every time"
    :never_alerts => "Never alerts"
  }
}

pub fn describe_team(result: DogResult) -> Text {
  if result.breed.is_blank() {
    "With {result.handler}"
  } else {
    "{result.breed}, with {result.handler}"
  }
}

pub fn describe_scores(scores: Scores) -> Text {
  Scores { scented, empty } = scores
  "found {scented.right} of {scented.searches} · cleared {empty.right} of {empty.searches}"
}
