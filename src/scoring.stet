// How test results become a score, and which tests are still worth running.

// The share of a test that a submission earned, in ten-thousandths.
pub type Credit = Int where 0 <= it <= full_credit
pub const full_credit = 10_000

pub type Points = u32

// Points times credit, so that a score is exact and nothing is ever rounded.
pub type Score = Int
type FractionalPoints = Decimal(4)

// `tests` are positions in the problem's list of tests. A test may be in several groups.
pub data Group { name: Text, points: Points, tests: List<Size> }

// What's known about one submission on one test.
pub type Mark =
  | open  // It hasn't been run.
  | earned(Credit)
  | excused  // The runners failed, so the student gets the benefit of the doubt.

pub fn Mark.credit(self) -> Credit {
  match self {
    :earned(credit) => credit
    :open | :excused => full_credit
  }
}

pub fn Group.weakest_credit(self, marks: [Mark]) -> Credit {
  claim every test in @tests { result <= marks[test].credit() }
  claim result == full_credit or any test in @tests { result == marks[test].credit() }

  var weakest: Credit = full_credit
  for test in @tests { weakest = min(weakest, marks[test].credit()) }
  weakest
}

pub fn Group.score(self, marks: [Mark]) -> Score { Int(@points) * @weakest_credit(marks) }

pub fn score(groups: [Group], marks: [Mark]) -> Score { groups.sum(group => group.score(marks)) }

// Returns a test whose result could still change the score, or none if the score is settled. Groups
// are tried in order, since a failure in an early, easy one tends to settle the later ones too.
pub fn next_test(groups: [Group], marks: [Mark]) -> Size? {
  for group in groups {
    if group.score(marks) == 0 { continue }
    if group.tests.first_where(test => marks[test] is :open) is some(test) { return test }
  }

  none
}

// Whether the score relies on the benefit of the doubt.
pub fn is_provisional(groups: [Group], marks: [Mark]) -> Bool {
  groups.any(group => group.score(marks) > 0 and group.tests.any(test => marks[test] is :excused))
}

// Writes a score in points, as in 12.5.
pub fn format(value: Score) -> Text {
  FractionalPoints.units(value).text().without_trailing_zeros()
}
