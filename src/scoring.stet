// How test results become a score, and which tests are still worth running.

// The share of a test that a submission earned, in ten-thousandths.
pub type Credit = Int where 0 <= it <= full_credit
pub const full_credit = 10_000

pub type Points = u32

// Points times credit, so that a score is exact and nothing is ever rounded.
pub type Score = Int
type FractionalPoints = Decimal(4)

// `tests` are positions in the problem's list of tests. A test may be in several groups.
pub data Group { name: Text, points: Points, tests: List<Size> }

// What's known about one submission on one test.
pub type Mark =
  | open  // It hasn't been run.
  | earned(Credit)
  | excused  // The runners failed, so the student gets the benefit of the doubt.

pub fn Mark.credit(self) -> Credit {
  match self {
    :earned(credit) => credit
    :open | :excused => full_credit
  }
}

pub fn Group.weakest_credit(self, marks: [Mark]) -> Credit {
  claim result == weakest_of(@tests, marks)

  var weakest: Credit = full_credit
  for test in @tests { weakest = min(weakest, marks[test].credit()) }

  weakest
}

pub fn Group.score(self, marks: [Mark]) -> Score {
  claim result == earned_by(self, marks)

  Int(@points) * @weakest_credit(marks)
}

pub fn score(groups: [Group], marks: [Mark]) -> Score {
  claim result == total(groups, marks)

  groups.sum(group => group.score(marks))
}

// Returns a test whose result could still change the score, or none if the score is settled. Groups
// are tried in order, since a failure in an early, easy one tends to settle the later ones too.
pub fn next_test(groups: [Group], marks: [Mark]) -> Size? {
  claim if result is some(test) { is_needed(groups, marks, test) }
  claim if result is none { is_settled(groups, marks) }

  for group in groups {
    if group.score(marks) == 0 { continue }
    if group.tests.first_where(test => marks[test] is :open) is some(test) { return test }
  }

  none
}

// Whether the score relies on the benefit of the doubt.
pub fn is_provisional(groups: [Group], marks: [Mark]) -> Bool {
  claim result == relies_on(groups, marks, :excused)

  groups.any(group => group.score(marks) > 0 and group.tests.any(test => marks[test] is :excused))
}

// Writes a score in points, as in 12.5.
pub fn format(value: Score) -> Text {
  FractionalPoints.units(value).text().without_trailing_zeros()
}

spec fn mark_at(marks: [Mark], test: Int) -> Mark { marks.get(test) else :open }

spec fn credit_at(marks: [Mark], test: Int) -> Int {
  if mark_at(marks, test) is :earned(credit) { credit } else { full_credit }
}

spec fn weakest_of(tests: [Size], marks: [Mark]) -> Int {
  claim 0 <= result <= full_credit
  claim every test in tests { result <= credit_at(marks, test) }
  claim result == full_credit or any test in tests { result == credit_at(marks, test) }

  last = tests.last() else return full_credit
  min(weakest_of(tests[..tests.size - 1], marks), credit_at(marks, last))
}

pub spec fn earned_by(group: Group, marks: [Mark]) -> Int {
  Int(group.points) * weakest_of(group.tests, marks)
}

pub spec fn total(groups: [Group], marks: [Mark]) -> Int {
  groups.sum(group => earned_by(group, marks))
}

// Whether a group that earns something has a test with this mark.
pub spec fn relies_on(groups: [Group], marks: [Mark], mark: Mark) -> Bool {
  any group in groups {
    earned_by(group, marks) > 0 and any test in group.tests { mark_at(marks, test) == mark }
  }
}

pub spec fn is_settled(groups: [Group], marks: [Mark]) -> Bool {
  not relies_on(groups, marks, :open)
}

pub spec fn is_needed(groups: [Group], marks: [Mark], test: Size) -> Bool {
  test < marks.size
    and marks[test] is :open
    and any group in groups { group.tests.has(test) and earned_by(group, marks) > 0 }
}

// Whether `actual`, the results of running every test on working runners, agrees with `marks`.
spec fn could_be(actual: [Mark], marks: [Mark]) -> Bool {
  actual.size == marks.size and every test in 0..marks.size {
    if marks[test] is :earned(_) { actual[test] == marks[test] }
  }
}

// A final score is the one that running every test would have given, whatever their results.
pub proof fn skipping_changes_no_score(groups: [Group], marks: [Mark], actual: [Mark]) {
  require could_be(actual, marks), is_settled(groups, marks)
  require not relies_on(groups, marks, :excused)
  claim total(groups, marks) == total(groups, actual)

  prove every group in groups { earned_by(group, marks) == earned_by(group, actual) }
}

// Whichever tests the runners failed on, the student has at least the points that they deserve.
pub proof fn failures_cost_no_points(groups: [Group], marks: [Mark], actual: [Mark]) {
  require could_be(actual, marks)
  claim total(groups, marks) >= total(groups, actual)

  prove every group in groups { earned_by(group, marks) >= earned_by(group, actual) }
}

// No run is wasted: the score would be lower if a needed test failed.
pub proof fn needed_test_matters(groups: [Group], marks: [Mark], test: Size, failed: [Mark]) {
  require is_needed(groups, marks, test), could_be(failed, marks), failed[test] == :earned(0)
  claim total(groups, failed) < total(groups, marks)

  prove every group in groups { earned_by(group, marks) >= earned_by(group, failed) }
}
