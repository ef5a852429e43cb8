// Gives a run's output its credit, by comparing it with the answer or by asking the checker.
import io
import ./contest { Checker, Rules }
import ./folder { ContestFolder }
import ./notes { Note }
import ./process { Fault, tool_setup }
import ./scoring { Credit, full_credit }
import ./stamps { Stamps }
import ./watch { checker_changed }
import ./workspace { Workspace }

pub data Assessment { credit: Credit, note: Note? }

pub fn assess(
  contest_folder: ContestFolder,
  output: [u8],
  rules: Rules,
  test: Size,
  workspace: Workspace,
) -> Assessment {
  claim if succeeds and rules.checker is none {
    any io.read returned expected {
      result.credit == if output.word_list() == expected.word_list() { full_credit } else { 0 }
    }
  }

  // The digests are always confirmed, and not before the answer has been read.
  claim if succeeds { watch.confirm_digests(rules: rules, test: test) returned _ }
  claim if succeeds and rules.checker is none {
    after io.read returned _ { watch.confirm_digests(rules: rules, test: test) returned _ }
  }

  // A checker that didn't exit with 0 gives no credit, not even none.
  claim if succeeds and rules.checker is not none {
    any process.run returned checked {
      checked.ending is :exited(0)
        and parse_credit(checked.output) == result.credit
        and notes.of_checker(checked.output) == result.note
    }
  }

  checker = rules.checker else {
    wanted = io.read(contest_folder.answer(rules.name, rules.tests[test].name))
    watch.confirm_digests(contest_folder, rules, test)
    if has_same_words(output, wanted) { return Assessment { credit: full_credit, note: none } }
    return Assessment { credit: 0, note: notes.of_difference(output, wanted) }
  }

  first = check_once(contest_folder, output, rules, checker, test, workspace)
  if not first.is_unclear { return first.assessment }

  // If it happens again and makes no difference, it's taken for the checker's own doing.
  second = check_once(contest_folder, output, rules, checker, test, workspace)
  if second.is_unclear and second.assessment.credit != first.assessment.credit {
    fail Fault { reason: checker_changed }
  }

  second.assessment
}

// A check is unclear if something happened meanwhile that may or may not have misled it. A file
// that comes and goes beside the checker looks just like a temporary one that doesn't count, and
// some checkers edit or remove the output that they're given.
data Check { assessment: Assessment, is_unclear: Bool }

fn check_once(
  contest_folder: ContestFolder,
  output: [u8],
  rules: Rules,
  checker: Checker,
  test: Size,
  workspace: Workspace,
) -> Check {
  // The checker's files are stamped before it starts, and compared after their digest has been.
  claim before process.run {
    ContestFolder.checker_stamps(_, rules.name, checker.file) returned _
  }

  claim if succeeds {
    every ContestFolder.checker_stamps returned stamps {
      after watch.confirm_digests returned _ { Stamps.are_intact(stamps) returned true }
    }
  }

  name = rules.tests[test].name
  checker_stamps = contest_folder.checker_stamps(rules.name, checker.file)
  site = workspace.prepare_check(output)
  paths: List<Path> = [
    contest_folder.checker(rules.name, checker.file),
    contest_folder.input(rules.name, name),
    contest_folder.answer(rules.name, name),
    site.output,
  ]
  execution = process.run(paths.map(path => io.real_path(path)), tool_setup(site.folder.path))
  is_disturbed = site.was_disturbed()
  site.remove()
  if not execution.is_success() {
    fail Fault { reason: "the checker {execution.ending.describe()}" }
  }

  credit = parse_credit(execution.output)
    else fail Fault { reason: "the checker didn't print a number from 0 to 1" }
  watch.confirm_digests(contest_folder, rules, test)
  watch.confirm_checker_stamps(checker_stamps)
  Check {
    assessment: Assessment { credit, note: notes.of_checker(execution.output) },
    is_unclear: is_disturbed or not checker_stamps.are_untouched(),
  }
}

fn has_same_words(output: [u8], answer: [u8]) -> Bool {
  claim result == (output.word_list() == answer.word_list())

  var expected = answer.words()
  for word in output.words() {
    invariant (output.word_list() == answer.word_list())
      == (_rest.remaining() == expected.remaining())

    if expected.next() != word { return false }
  }

  expected.next() is none
}

fn parse_credit(printed: [u8]) -> Credit? {
  share = try (try printed.words().first()).to_float()
  if not (0.0 <= share <= 1.0) { return none }
  (share * F64(full_credit)).round().to_int(0, full_credit)
}
