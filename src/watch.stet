// Makes sure that a result comes from the test and the checker that it will be saved under, since
// the coach may still be editing them.
//
// Their digests only say what the files hold now. That they held it all along is shown by stamps,
// which have to be taken before the files are used, and confirmed after the digests.
import ./contest { Rules }
import ./folder { ContestFolder }
import ./process { Fault }
import ./stamps { Stamps }

const test_changed = "the test changed during the rejudge"
pub const checker_changed = "the checker changed during the rejudge"

pub fn confirm_digests(contest_folder: ContestFolder, rules: Rules, test: Size) {
  claim if succeeds {
    used = rules.tests[test]
    ContestFolder.test_digest(_, rules.name, used.name) returned (used.digest)
  }

  claim if succeeds and rules.checker is some(checker) {
    ContestFolder.checker_digest(_, rules.name, checker.file) returned (checker.digest)
  }

  if contest_folder.test_digest(rules.name, rules.tests[test].name) != rules.tests[test].digest {
    fail Fault { reason: test_changed }
  }

  if rules.checker is some(checker)
      and contest_folder.checker_digest(rules.name, checker.file) != checker.digest {
    fail Fault { reason: checker_changed }
  }
}

// No command has a reason to touch a test's files.
pub fn confirm_test_stamps(stamps: Stamps) {
  if not stamps.are_untouched() { fail Fault { reason: test_changed } }
}

// A contest's commands may run `chmod +x` on a checker, or keep a temporary file beside it.
pub fn confirm_checker_stamps(stamps: Stamps) {
  if not stamps.are_intact() { fail Fault { reason: checker_changed } }
}
