// Every submission's results, and the students' totals and places that follow from them.
import json { Json }
import unicode
import ./contest { Contest, Rules, Submission }
import ./judge { Job }
import ./scoring { Score }
import ./sheet { TestResult, marks_of }

pub data Standings { problems: List<GradedProblem> }
pub Standings is Json { is_saved = true }

pub data GradedProblem { rules: Rules, entries: List<Entry> }
  where every entry in entries { entry.results.size == rules.tests.size }

pub data Entry { submission: Submission, results: List<TestResult> }

pub fn Standings.of(contest: Contest, jobs: [Job]) -> Standings {
  proved require judge.are_jobs_of(contest, jobs)
  claim result.are_from(contest, jobs)
  claim never panics

  sheets = Map.of(jobs, job => ((job.sheet.rules.name, job.sheet.submission.digest), job.sheet))
  problems = contest.problems.map(problem => GradedProblem {
    rules: problem.rules,
    entries: problem.submissions.map(submission => {
      found =
        sheets.get((problem.rules.name, submission.digest)) else panic("every source has a job")
      Entry { submission, results: found.results }
    }),
  })

  Standings { problems }
}

// Each problem has its rules, and each submission has one entry, with its own job's results.
pub spec fn Standings.are_from(self, contest: Contest, jobs: [Job]) -> Bool {
  @problems.size == contest.problems.size and every at, graded in @problems {
    graded.rules == contest.problems[at].rules
      and graded.entries.map(entry => entry.submission) == contest.problems[at].submissions
      and every entry in graded.entries {
        any job in jobs {
          job.judges(graded.rules, entry.submission) and entry.results == job.sheet.results
        }
      }
  }
}

pub fn GradedProblem.score_of(self, entry: Entry) -> Score {
  scoring.score(@rules.groups, marks_of(entry.results))
}

pub fn GradedProblem.is_provisional(self, entry: Entry) -> Bool {
  scoring.is_provisional(@rules.groups, marks_of(entry.results))
}

pub fn Standings.is_provisional(self) -> Bool {
  @problems.any(problem => problem.entries.any(entry => problem.is_provisional(entry)))
}

// A student's score on one problem.
pub data Best { score: Score, is_provisional: Bool }

// Returns none if the student submitted nothing. Of equal scores, a final one wins.
pub fn GradedProblem.best_of(self, student: Str) -> Best? {
  @entries
    .filter(entry => entry.submission.student == student)
    .map(entry => Best { score: @score_of(entry), is_provisional: @is_provisional(entry) })
    .max_by(best => (best.score, not best.is_provisional))
}

// `cells` has an item for each problem.
pub data Row { place: Int, student: Text, total: Score, cells: List<Best?> }

// From first place down. Students with equal totals share a place, and are listed by name.
pub fn Standings.rows(self) -> List<Row> {
  students = @problems.flat_map(problem => problem.entries.map(entry => entry.submission.student))
  var rows = Set.of(students).keys().map(student => {
    cells = @problems.map(problem => problem.best_of(student))
    Row { place: 0, student, total: cells.sum(cell => cell?.score else 0), cells }
  })

  rows.sort_by(row => (-row.total, row.student[..]))
  for at in 0..rows.size {
    is_tied = at > 0 and rows[at].total == rows[at - 1].total
    rows[at].place = if is_tied { rows[at - 1].place } else { at + 1 }
  }

  rows
}

pub fn Standings.table(self) -> Text {
  names = @problems.map(problem => problem.rules.name)
  var lines: List<List<Text>> = [["Place", "Student"] + names + ["Total"]]
  for row in @rows() {
    total = Best {
      score: row.total,
      is_provisional: row.cells.any(cell => cell?.is_provisional == true),
    }

    cells = row.cells.map(cell => cell?.text() else "-")
    lines.push(["{row.place}", row.student] + cells + [total.text()])
  }

  unicode.format_table(lines, [:right, :left] + List.filled(names.size + 1, unicode.Align.right))
}

fn Best.text(self) -> Text {
  scoring.format(@score) + if @is_provisional { "?" } else { "" }
}

// A line for each provisional score and reason, with the tests that it was given for.
pub fn Standings.excuses(self) -> List<Text> {
  var lines = List<Text>()
  for problem in @problems {
    for entry in problem.entries {
      if not problem.is_provisional(entry) { continue }
      var tests_by_reason = Map<Text, List<Text>>()
      for test, found in entry.results {
        if found is :excused(reason) {
          tests_by_reason.get_or_insert(reason, []).push(problem.rules.tests[test].name)
        }
      }

      label = entry.submission.label(problem.rules.name)
      for reason, tests in tests_by_reason {
        lines.push("{label}, on {tests.join(", ")}: {reason}")
      }
    }
  }

  lines
}
