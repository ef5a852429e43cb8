// Builds standings for tests to look at.
import ./contest { Rules, Submission, Test }
import ./outcomes { BaseLimits, Outcome, Verdict }
import ./scoring { Credit, Group }
import ./sheet { TestResult }
import ./standings { Entry, GradedProblem }

pub fn judged(verdict: Verdict) -> TestResult {
  :judged(Outcome { verdict, cpu_ms: 5, was_alone: false })
}

pub fn earned(credit: Credit) -> TestResult { judged(:answered(credit)) }

pub const pass = earned(10_000)
pub const wrong = earned(0)

pub fn entry(student: Str, results: [TestResult], file: Str = "1.py") -> Entry {
  Entry { submission: Submission { student, file, language: "py", digest: "source" }, results }
}

// Test a is worth 30 points, and a, b and c together another 70.
pub fn problem(name: Str, entries: [Entry]) -> GradedProblem {
  rules = Rules {
    name,
    limits: BaseLimits { time_ms: 1000, memory_mb: 64, output_mb: 1 },
    checker: none,
    tests: [
      Test { name: "a", digest: "a" },
      Test { name: "b", digest: "b" },
      Test { name: "c", digest: "c" },
    ],
    groups: [
      Group { name: "small", points: 30, tests: [0] },
      Group { name: "all", points: 70, tests: [0, 1, 2] },
    ],
  }

  GradedProblem { rules, entries }
}
