// Which standings are published or kept, and how the changes since then are explained.
import exec { Script }
import server/scenarios { read_file, remove_file, run_command, write_file }
import ./helpers {
  edit_problem, is_interrupted, prints, row_of, run_with_faults, with_contest, with_one_test,
}

with scenarios

const report_after_fix = """
  Place  Student  sum  Total
      1  ann      100    100
      2  bo         0      0

  Changed scores:
    ann: 30 (place 1) -> 100 (place 1)
      sum, 1.a: 30 -> 100
        group all: 0 -> 70
          test 2: wrong answer -> accepted (the test changed)

  """

const reason_for_bo = "test 1: excused, since run-bo exited with 130 -> wrong answer"

fn judge_then_fix_a_test() {
  expect run_command("c").exit_code == 0
  write_file("c/sum/tests/2.ans", "yes")
}

type TestNumber = Int where 0 <= it <= 2
type Edit = flip_answer(TestNumber) | flip_small_group | rename_bos_file | publish
type Edits = List<Edit> where it.size <= 4

type Event = flip_answer(TestNumber) | break_or_mend_bo | publish | remove_published
type Events = List<Event> where it.size <= 5

// What Ann and Bo would score if every test were run.
fn model_totals(is_yes: [Bool; 3], small_test: TestNumber) -> List<Int> {
  [true, false].map(says_yes => {
    (if is_yes[small_test] == says_yes { 30 } else { 0 })
      + if is_yes.all(answer => answer == says_yes) { 70 } else { 0 }
  })
}

fn model_place(totals: [Int], at: Size) -> Int { 1 + totals.count(other => other > totals[at]) }

test "changes are explained until they're published" {
  with_contest(() => {
    judge_then_fix_a_test()
    expect run_command("c").stdout
      == report_after_fix + "\nRuns: 2 made, 0 of them repeated alone, 2 reused, 2 skipped.\n"
    expect run_command("c --publish").stdout.starts_with(report_after_fix)
    expect run_command("c").stdout.contains("No score has changed.")
  })
}

test "provisional standings don't replace the published ones" {
  with_contest(() => {
    judge_then_fix_a_test()
    published = read_file("c/.rejudge/published.json")
    Exec.register("run-ann", Script { runnable: false })
    refused = run_command("c --publish")
    expect refused.exit_code == 1 and refused.stderr.contains("not published")
    expect published is not none and read_file("c/.rejudge/published.json") == published
  })
}

test "a change since a provisional first judging is explained" {
  with_one_test(() => {
    Exec.register("run-bo", is_interrupted)
    write_file("c/sum/tests/1.ans", "maybe")
    ending = """
      Provisional (?): the runners failed on these tests, so they count as passed.
        bo's 1.b for sum, on 1: run-bo exited with 130

      Runs: 2 made, 1 of them repeated alone, 0 reused, 0 skipped.

      """
    first = run_command("c")
    expect first.exit_code == 1 and first.stdout == """
      Place  Student   sum  Total
          1  bo       100?   100?
          2  ann         0      0

      {ending}
      """

    write_file("c/sum/tests/1.ans", "yes")
    fixed = run_command("c")
    expect fixed.exit_code == 1 and fixed.stdout == """
      Place  Student   sum  Total
          1  ann       100    100
          1  bo       100?   100?

      Changed scores:
        ann: 0 (place 2) -> 100 (place 1)
          sum, 1.a: 0 -> 100
            group all: 0 -> 100
              test 1: wrong answer -> accepted (the test changed)

      {ending}
      """
  })
}

test "after any edits, totals are exact, and the changed ones are explained" (edits: Edits) {
  with_contest(() => {
    var is_yes = [true, false, true], small_test: TestNumber = 0, bos_file = 1
    var published = model_totals(is_yes, small_test)
    expect run_command("c").exit_code == 0
    for change in edits {
      match change {
        :flip_answer(test) => {
          is_yes[test] = not is_yes[test]
          write_file("c/sum/tests/{test + 1}.ans", if is_yes[test] { "yes" } else { "no" })
        }
        :flip_small_group => {
          small_test = if small_test == 0 { 1 } else { 0 }
          edit_problem(sum => sum.groups[0].tests = ["{small_test + 1}"])
        }
        :rename_bos_file => {
          remove_file("c/sum/submissions/bo/{bos_file}.b")
          bos_file += 1
          write_file("c/sum/submissions/bo/{bos_file}.b", "")
        }
        :publish => {}
      }

      judged = run_command(if change is :publish { "c --publish" } else { "c" })
      expect judged.exit_code == 0
      totals = model_totals(is_yes, small_test)
      for at, student in ["ann", "bo"] {
        (was, now) = (published[at], totals[at])
        (old_place, place) = (model_place(published, at), model_place(totals, at))
        expect row_of(student, judged.stdout) == "{place} {student} {now} {now}"
        is_explained = judged.stdout.contains(
          "{student}: {was} (place {old_place}) -> {now} (place {place})\n    sum"
        )
        if was != now { expect is_explained } else if student == "ann" { expect not is_explained }
      }

      if change is :publish | :rename_bos_file { expect judged.stdout.contains("Runs: 0 made") }
      if change is :publish { published = totals }
    }
  })
}

test "changes are counted from the published standings, or else the first provisional ones" (
  events: Events,
) {
  with_contest(() => {
    var is_yes = [true, false, true], is_broken = true, is_published = false
    var compared: List<Int>? = none
    for at, event in events {
      match event {
        :flip_answer(test) => {
          is_yes[test] = not is_yes[test]
          write_file("c/sum/tests/{test + 1}.ans", if is_yes[test] { "yes" } else { "no" })
        }
        :break_or_mend_bo => {
          is_broken = not is_broken
          write_file("c/sum/submissions/bo/1.b", "version {at}")
        }
        :remove_published => if is_published {
          remove_file("c/.rejudge/published.json")
          (compared, is_published) = (none, false)
        }
        :publish => {}
      }

      Exec.register("run-bo", if is_broken { is_interrupted } else { prints("no") })
      judged = run_command(if event is :publish { "c --publish" } else { "c" })
      expect judged.exit_code == if is_broken { 1 } else { 0 }
      var totals = model_totals(is_yes, 0)
      if is_broken { totals[1] = 100 }
      expect judged.stdout.contains("No score has changed.") == (compared == totals)
      expect judged.stdout.contains("Changed scores:") == (compared is some(was) and was != totals)
      if compared is some(was) {
        for row, student in ["ann", "bo"] {
          from = "{was[row]} (place {model_place(was, row)})"
          to = "{totals[row]} (place {model_place(totals, row)})"
          expect judged.stdout.contains("{student}: {from} -> {to}\n    sum")
            == (was[row] != totals[row])
        }
      }

      is_publishing = not is_broken and (event is :publish or not is_published)
      if is_publishing or compared is none { compared = totals }
      is_published = is_published or is_publishing
      expect (read_file("c/.rejudge/published.json") is not none) == is_published
    }
  })
}

test "whatever fails while publishing, the explanation isn't lost" {
  with_contest(() => {
    judge_then_fix_a_test()
    first = run_with_faults("c --publish") else return
    second = run_command("c")
    expect second.exit_code == 0
    expect second.stdout.starts_with(report_after_fix)
      or first.stdout.starts_with(report_after_fix)
        and second.stdout.contains("No score has changed.")
  })
}

test "whatever fails, provisional standings that were printed are compared with" {
  with_one_test(() => {
    Exec.register("run-bo", is_interrupted)
    first = run_with_faults("c") else return
    Exec.register("run-bo", prints("no"))
    second = run_command("c")
    expect second.exit_code == 0
    if first.stdout.contains("exited with 130") { expect second.stdout.contains(reason_for_bo) }
  })
}

test "whatever fails while the first final standings are published, their changes are explained" {
  with_one_test(() => {
    Exec.register("run-bo", is_interrupted)
    expect run_command("c").exit_code == 1
    Exec.register("run-bo", prints("no"))
    first = run_with_faults("c") else return
    second = run_command("c")
    expect second.exit_code == 0
    expect second.stdout.contains(reason_for_bo)
      or first.stdout.contains(reason_for_bo) and second.stdout.contains("No score has changed.")
  })
}
