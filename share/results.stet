// What everyone in a session sees once it's closed.
import ./scoring { Verdict }
import ./trial { Call, Layout, Run }

// A dog sits out if its handler saw the layout.
pub type Part = ran(Call) | sat_out | did_not_run

pub data RevealedTurn { key number: Int, layout: Layout, part: Part }

pub fn RevealedTurn.run(self) -> Run? {
  if @part is :ran(call) { Run { layout: @layout, call } } else { none }
}

pub fn runs_in(turns: [RevealedTurn]) -> List<Run> { turns.filter_map(turn => turn.run()) }

// `turns` has one for each of the session's searches, in order.
pub data DogResult {
  key dog_id: Text,
  dog: Text,
  breed: Text,
  handler: Text,
  is_mine: Bool,
  turns: List<RevealedTurn>,
  verdict: Verdict,
}

// `seen_by` has the names of those who were shown the layout.
pub data RevealedSearch { key number: Int, layout: Layout, seen_by: List<Text> }

pub data Report { searches: List<RevealedSearch>, dogs: List<DogResult> }

pub fn Report.runs_of_search(self, number: Int) -> List<Run> {
  @dogs.filter_map(dog => dog.turns[number - 1].run())
}
