import ./trial { BoxNumber }

// Reads runs such as "3>3 0>5 2>0", each a layout and then a call. A 0 is empty, or clear.
pub fn runs_of(text: Str) -> List<Run> {
  text.words().list().map(word => Run {
    layout: if box_at(word, 0) is some(box) { :scent_in(box) } else { :all_empty },
    call: if box_at(word, 2) is some(box) { :alert(box) } else { :clear },
  })
}

fn box_at(word: [u8], at: Int) -> BoxNumber? { BoxNumber.of(Int(word[at] - '0')) }

const standard = Standard {
  scented: Requirement { searches: 3, percent: 75 },
  empty: Requirement { searches: 2, percent: 67 },
}

test "each run has one outcome, and the wrong box is a false alert" {
  expect runs_of("3>3 0>0 3>0 0>2 3>2").map(outcome)
    == [:find, :right_clear, :miss, :false_alert, :false_alert]
}

test "a dog passes on exactly the standard, and not just under it" {
  expect verdict(runs_of("1>1 2>2 3>3 4>0 0>0 0>0"), [], standard) == :passed
  expect verdict(runs_of("1>1 2>2 4>0 0>0 0>0"), [], standard) == :not_yet
  expect verdict(runs_of("1>1 2>2 3>3 0>0 0>0 0>1"), [], standard) == :not_yet
  expect scores(runs_of("0>0 0>0 0>1"), []).empty.percent() == 66
}

test "a perfect score on one kind doesn't make up for the other" {
  expect verdict(runs_of("1>1 2>2 3>3 4>4 5>5 6>6 1>1 2>2 0>1 0>0"), [], standard) == :not_yet
  expect verdict(runs_of("0>0 0>0 0>0 0>0 0>0 0>0 1>1 2>3 3>0"), [], standard) == :not_yet
}

test "too few searches of a kind is no pass, and doesn't hide falling short on the other" {
  expect verdict([], [], standard) == :too_few
  expect verdict(runs_of("1>1 2>2 3>3 0>0"), [], standard) == :too_few
  expect verdict(runs_of("1>1 2>2 0>0 0>0"), [], standard) == :too_few
  expect verdict(runs_of("1>0 2>0 3>3"), [], standard) == :not_yet
  expect scores([], []).scented.percent() is none
}

test "a no call is a search of its layout's kind that the dog got wrong" {
  runs = runs_of("1>1 2>2 3>3 0>0 0>0")
  expect scores(runs, [:scent_in(1), :all_empty, :scent_in(4)]).scented
    == Score { right: 3, searches: 5 }
  expect scores(runs, [:scent_in(1), :all_empty, :scent_in(4)]).empty
    == Score { right: 2, searches: 3 }
  expect verdict(runs, [:scent_in(1)], standard) == :passed
  expect verdict(runs, [:all_empty], standard) == :not_yet
  expect verdict([], [:all_empty, :all_empty], standard) == :not_yet
}
