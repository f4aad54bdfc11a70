// The words of a scent trial, which the server and the page both use.

pub const max_searches = 60
pub const max_sessions_in_course = 12

pub type BoxCount = Int where 3 <= it <= 8, "Use 3 to 8 boxes."
pub type BoxNumber = Int where 1 <= it <= 8

// Where the scent is in one search. Boxes are numbered from 1, along the row.
pub type Layout = scent_in(BoxNumber) | all_empty

// What a handler says that their dog told them.
pub type Call = alert(BoxNumber) | clear

// What the instructor records for a dog that was due in a search and has no call in it.
pub table Mark | label: Str {
  excused      | "Excused"
  no_call      | "No call"
}

// One dog's turn in one search.
pub data Run { layout: Layout, call: Call }

pub type Percent = Int where 1 <= it <= 100, "Enter a percentage from 1 to 100."
pub type SearchCount = Int where 1 <= it <= 30, "Enter a number from 1 to 30."

// A dog has to run at least this many searches of one kind, and get this share of them right.
pub data Requirement { searches: SearchCount, percent: Percent }
pub data Standard { scented: Requirement, empty: Requirement }

// On average, one search in this many is empty.
pub type OneIn = Int where 2 <= it <= 5, "Choose from one in 2 to one in 5."

pub data Plan { boxes: BoxCount, empty_one_in: OneIn, standard: Standard }

pub const usual_plan = Plan {
  boxes: 6,
  empty_one_in: 3,
  standard: Standard {
    scented: Requirement { searches: 4, percent: 80 },
    empty: Requirement { searches: 2, percent: 75 },
  },
}
