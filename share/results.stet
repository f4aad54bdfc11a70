// What everyone in a session sees once it's closed.
import ./scoring { Scores, Verdict }
import ./trial { Call, Layout, Mark, Run, Standard }

// A dog sits out if its handler saw the layout. `did_not_run` is for a search in which no dog was
// marked, since it was finished before its boxes were ready, or before the app had marks.
pub type Part = ran(Call) | marked(Mark) | sat_out | not_entered | did_not_run

pub data RevealedTurn { key number: Int, layout: Layout, part: Part }

pub fn RevealedTurn.run(self) -> Run? {
  if @part is :ran(call) { Run { layout: @layout, call } } else { none }
}

pub fn runs_in(turns: [RevealedTurn]) -> List<Run> { turns.filter_map(turn => turn.run()) }

// The layout, if the dog was marked No call.
pub fn RevealedTurn.no_call(self) -> Layout? {
  if @part is :marked(:no_call) { @layout } else { none }
}

pub fn no_calls_in(turns: [RevealedTurn]) -> List<Layout> {
  turns.filter_map(turn => turn.no_call())
}

pub fn count_of(turns: [RevealedTurn], part: Part) -> Size {
  turns.count(turn => turn.part == part)
}

// A dog is scored and judged on its turns, whether they're from one session or a whole course.
pub fn scores_in(turns: [RevealedTurn]) -> Scores {
  scoring.scores(runs_in(turns), no_calls_in(turns))
}

pub fn verdict_on(turns: [RevealedTurn], standard: Standard) -> Verdict {
  scoring.verdict(runs_in(turns), no_calls_in(turns), standard)
}

// `turns` has one for each of the session's searches, in order.
pub data DogResult {
  key dog_id: Text,
  dog: Text,
  label: Text,  // This is its Team's, as in src/lineup.stet.
  breed: Text,
  handler: Text,
  is_mine: Bool,
  turns: List<RevealedTurn>,
  verdict: Verdict,
}

// `seen_by` has the names of those who were shown the layout.
pub data RevealedSearch { key number: Int, layout: Layout, seen_by: List<Text> }

pub data Report { searches: List<RevealedSearch>, dogs: List<DogResult> }

pub fn Report.runs_of_search(self, number: Int) -> List<Run> {
  @dogs.filter_map(dog => dog.turns[number - 1].run())
}

// The labels of the dogs that had this part in a search.
pub fn Report.dogs_with(self, number: Int, part: Part) -> List<Text> {
  @dogs.filter(dog => dog.turns[number - 1].part == part).map(dog => dog.label)
}

// ## A course

pub data SessionResult { key session_id: Text, result: DogResult }

// `sessions` has each closed one that the dog was entered in, in the order planned.
pub data CourseResult { key dog_id: Text, sessions: List<SessionResult>, verdict: Verdict }

// A course is judged as if its sessions were one, in which the searches' numbers start over.
pub fn pooled_turns(sessions: [SessionResult]) -> List<RevealedTurn> {
  sessions.flat_map(session => session.result.turns)
}
