const pass = Mark.earned(full_credit)
const half = Mark.earned(5000)
const zero = Mark.earned(0)

const overlapping: List<Group> = [
  Group { name: "samples", points: 0, tests: [0] },
  Group { name: "small", points: 30, tests: [1, 2] },
  Group { name: "all", points: 70, tests: [1, 2, 3] },
]

test "each group earns its points times its weakest result" {
  expect format(score(overlapping, [zero, pass, pass, pass])) == "100"
  expect format(score(overlapping, [pass, pass, pass, zero])) == "30"
  expect format(score(overlapping, [pass, half, pass, :earned(2500)])) == "32.5"
  expect format(score(overlapping, [pass, :earned(1), pass, zero])) == "0.003"
}

test "a test is skipped once none of its groups can earn anything" {
  expect next_test(overlapping, [:open, :open, :open, :open]) == 1
  expect next_test(overlapping, [:open, half, :open, :open]) == 2
  expect next_test(overlapping, [:open, :open, zero, :open]) is none
  expect next_test(overlapping, [:open, :open, pass, zero]) == 1
}

test "an excused test counts as passed, and is provisional while it matters" {
  expect format(score(overlapping, [:open, pass, pass, :excused])) == "100"
  expect is_provisional(overlapping, [:open, pass, pass, :excused])
  expect not is_provisional(overlapping, [:excused, :excused, zero, :open])
}

test "a score is written exactly, with no needless zeros" (points: u32, fraction: Credit) {
  value = Int(points) * 10_000 + fraction
  (whole, digits) = ("{value / 10_000}", (value % 10_000).zero_pad(4))
  var expected = "{whole}.{digits}"
  while expected.ends_with("0") { _ = expected.pop() }
  expect format(value) == expected.trim_suffix(".")
}
