# Notes

## Open questions
- Are these two limits of rule 16 acceptable? Memory that one process maps twice counts twice, since
  that's how Linux keeps the peak that rule 8 needs. And a piece with a fixed name that a run leaves
  in /dev/shm is still there for the next run, since only a sandbox could give each its own.
- A run that changes its own source or program can't be told from one whose files were lost. So it
  gets a `?`, as `exit 130` does, even if it's wrong. Is that acceptable?

## Rules that must always hold
README.md gives the accepted limits of rules 3, 4, 7, 8, 9, 16, 17 and 18.
1. Skipping a test never changes my score: I get what running every test would have given me.
2. An old result is reused only if my submission, the test and the limits are unchanged.
3. A runner's own failure never costs me points.
4. If my run was close to the time limit, the one that counts had the machine to itself.
5. No test is run unless its result could still change a score, or `--full` asks for it.
6. If my score differs from the standings being compared with, the report says why, even when those
   were provisional.
7. If my submission stays within the memory limit, it never loses points for memory, whatever
   threads it starts or space it sets aside.
8. A run that really uses more than the memory limit never earns points.
9. No result is reused after the checker, or a file beside it, has changed.
10. A failed build never costs me points in a later rejudge in which it would have built.
11. What I'm shown is what I was scored on: each verdict and note comes from the run that counted,
    and my groups add up to my score.
12. Neither `--show` nor `--full` changes anyone's score, a `?`, the exit code of a finished
    rejudge, or whether the standings are published.
13. Whatever a program prints, it can't add lines to the report or send control characters to the
    terminal.
14. A contest that doesn't use `time_percent` is judged and reported as if there were no such
    setting.
15. My language's extra time is only ever time: it never lets me use more memory or print more.
16. Shared memory that fits in my memory limit never costs me points.
17. A result is only reused if it came from running this very submission on this very test.
18. Nothing that happens to the rejudge's own working files costs me points.

## Other rules
- "Close to the time limit" is within 30% on either side, unless the contest says otherwise.
- The time limit in these rules is the submission's own, with its language's `time_percent`. The
  language's control program gets that limit too.
- Changing `time_percent` reruns just the submissions whose limit it changes, and a score that
  changes is explained as "the limits changed". If `time_ms` changes too, and a submission's limit
  comes out the same, its results are reused.
- `time_percent` is written in plain digits, like the other numbers. `150.0`, `"150"` and `null` are
  refused.
- Changes are counted from when the standings were last published, and not from the last rejudge, so
  that a coach can fix tests in several goes and still see every change.
- A student's best submission for each problem counts. Groups aren't combined across submissions.
- Students with equal totals share a place. A student who submitted nothing isn't listed.
- Provisional standings are never published, even with `--publish`. A provisional score that
  becomes final at the same points hasn't changed.
- The first provisional standings are kept before they're printed, and if they can't be, the rejudge
  stops. Publishing removes them, so removing published.json starts the comparison afresh.
- Students, problems, files, groups and tests are compared with the earlier ones by name. Results
  are reused by contents, so undoing an edit runs nothing. Nor does renaming a file, unless it's
  one that's beside a checker.
- No result that an earlier release saved is reused, but its published and kept standings are still
  compared with. A score that changes for that alone is explained as "it was run again". If that
  release ignored the files beside a checker, and there are some, it's "the checker changed".
- Identical submissions to a problem share their results, and so do its identical tests. If two
  problems have the same source, test, checker and limits, the first result counts for both. In
  that one rejudge, so does a failed build.
- Upgrading a compiler isn't noticed. Remove .rejudge/results to run everything again.
- Setting a test file's permissions, or making a hard link to it, counts as changing it while it's
  in use.
- A submission whose files were lost, and that then fails to build, is excused.
- Making a build or a check once more, when the signs are unclear, doesn't count as a repeat.
- A submission runs one test at a time, each in an empty folder.
- A checker's credit is rounded to four decimal places. Nothing else is rounded.
- A run that takes exactly the time limit or the memory limit passes. So does one whose file is
  exactly as large as it may be.
- Using too much memory shows as a crash, even if the run was also too slow or was killed from
  outside. It isn't excused even if the limit is too low for the language's control program.
- A run is stopped at the first whole second of processor time past the limit plus its margin. One
  that's still there after twice that long, plus a second, has stalled. Time that the rejudge
  spends suspended doesn't count. It waits until a stopped run has gone, however long that takes.
- A run that would have stalled is excused if it spent over a quarter of that time waiting for a
  processor. Waiting for a slow disk isn't excused.
- A compiler or a checker gets about a minute of processor time, 4 GB of heap and 64 MB of output.
  Unlike a submission's, that heap includes writable space that's only set aside.
- A program that ends by SIGHUP, SIGINT, SIGKILL or SIGTERM, or exits with 128 plus one of those,
  counts as killed from outside.
- Nothing is judged if a test lacks one of its two files, a pattern matches no test, a submission
  has no language, or the standings to compare with are damaged. A test that's in no group only gets
  a warning.
- A byte-order mark stops the judging even if its test is in no group. The first one is reported.
- A folder in tests/ gets a warning even if it's empty, a link, or named like a test's file. So does
  anything else there that isn't a test and can't be read, since it may be a link to a folder.
- Files and folders whose names begin with a dot are ignored, and links can't lead out of the folder
  that they're in. One that's beside a checker can lead anywhere in the contest.
- A damaged line in .rejudge/results is dropped with a warning, and its run is repeated. If a result
  can't be saved, the rejudge stops.
- A second rejudge of the same contest is refused while one is running.
- If WHO is exactly a student's name, `--show` takes just that student, even if it's also a pattern.
  A student who submitted nothing doesn't match.
- Of a student's equal scores for a problem, a final one `(counts)` before a provisional one, as in
  the table. After that, it's the first file by name.
- The runs for `--full` start once every score is settled. They only show in the students' sections
  and the "Runs" line, and not in the changes, the provisional list or the saved standings. A later
  rejudge reuses them like any others.
- If a build that only `--full` needed fails, the section says so, and the score stays. A test that
  it failed for has no time, since it wasn't run.
- A run that was too slow is `stopped` if the rejudge, a limit or a kill from outside ended it. One
  that ended by itself has no note, even if it crashed.
- In a note, a character is a Unicode code point. A control character, even a tab, shows as U+FFFD,
  and so does each byte that isn't UTF-8.
- Only the source's whole path, as `{source}` gives it, is replaced in a compiler's lines. What a
  compiler writes to standard error past 64 MB is dropped, and doesn't fail the build.
