# Notes

## Rules that must always hold
README.md gives the accepted limits of these rules.
1. Skipping a test never changes my score: I get what running every test would have given me.
2. An old result is reused only if it came from running this very submission on this very test, with
   the same limits, the same checker and the same files beside it.
3. A runner's own failure never costs me points, and nor does anything that happens to the rejudge's
   working files.
4. If my run was close to the time limit, the one that counts had the machine to itself.
5. No test is run unless its result could still change a score, or `--full` asks for it.
6. If my score differs from the standings being compared with, the report says why, even when those
   were provisional.
7. If my submission stays within the memory limit, it never loses points for memory, whatever
   threads it starts, space it sets aside or memory it shares.
8. A run that really uses more than the memory limit never earns points.
9. A failed build never costs me points in a later rejudge in which it would have built.
10. What I'm shown is what I was scored on: each verdict and note comes from the run that counted,
    and my groups add up to my score.
11. Neither `--show` nor `--full` changes anyone's score, a `?`, the exit code of a finished
    rejudge, or whether the standings are published.
12. Whatever a program prints, it can't add lines to the report or send control characters to the
    terminal.
13. My language's extra time is only ever time: it never lets me use more memory or print more.

## Other rules
- A language's control program gets the submission's own time limit, with its `time_percent`.
- Changing `time_percent` reruns just the submissions whose limit it changes, and a score that
  changes is explained as "the limits changed". If `time_ms` changes too, and a submission's limit
  comes out the same, its results are reused.
- `time_percent` is written in plain digits, like the other numbers. `150.0`, `"150"` and `null` are
  refused.
- A provisional score that becomes final at the same points hasn't changed.
- If the first provisional standings can't be kept, the rejudge stops. Publishing removes them, so
  removing published.json starts the comparison afresh.
- Students, problems, files, groups and tests are compared with the earlier ones by name. Results
  are reused by contents, so undoing an edit runs nothing. Nor does renaming a file, unless it's
  one that's beside a checker.
- Standings that any release published or kept are still compared with, even if its results are too
  old to reuse. A score that changes for that alone is explained as "it was run again". If that
  release ignored the files beside a checker, and there are some, it's "the checker changed".
- Identical submissions to a problem share their results. If two problems have the same source,
  test, checker and limits, the first result counts for both. In that one rejudge, so does a failed
  build.
- Setting a test file's permissions, or making a hard link to it, counts as changing it while it's
  in use.
- A submission whose files were lost, and that then fails to build, is excused.
- Making a build or a check once more, when the signs are unclear, doesn't count as a repeat.
- A submission runs one test at a time, each in an empty folder.
- A checker's credit is rounded to four decimal places. Nothing else is rounded.
- A run that takes exactly the time limit or the memory limit passes. So does one whose file is
  exactly as large as it may be.
- Using too much memory shows as a crash, even if the run was also too slow or was killed from
  outside. It isn't excused even if the limit is too low for the language's control program.
- A run is stopped at the first whole second of processor time past the limit plus its margin. One
  that's still there after twice that long, plus a second, has stalled. Time that the rejudge
  spends suspended doesn't count. It waits until a stopped run has gone, however long that takes.
- A run that would have stalled is excused if it spent over a quarter of that time waiting for a
  processor. Waiting for a slow disk isn't excused.
- A compiler or a checker gets about a minute of processor time, 4 GB of heap and 64 MB of output.
  Unlike a submission's, that heap includes writable space that's only set aside.
- A program that ends by SIGHUP, SIGINT, SIGKILL or SIGTERM, or exits with 128 plus one of those,
  counts as killed from outside.
- Nothing is judged if a test lacks one of its two files, a pattern matches no test, a submission
  has no language, or the standings to compare with are damaged. A test that's in no group only gets
  a warning.
- A byte-order mark stops the judging even if its test is in no group. The first one is reported.
- A folder in tests/ gets a warning even if it's empty, a link, or named like a test's file. So does
  anything else there that isn't a test and can't be read, since it may be a link to a folder.
- Files and folders whose names begin with a dot are ignored, and links can't lead out of the folder
  that they're in. One that's beside a checker can lead anywhere in the contest.
- A damaged line in .rejudge/results is dropped with a warning, and its run is repeated. If a result
  can't be saved, the rejudge stops.
- A second rejudge of the same contest is refused while one is running.
- If WHO is exactly a student's name, `--show` takes just that student, even if it's also a pattern.
  A student who submitted nothing doesn't match.
- Of a student's equal scores for a problem, a final one `(counts)` before a provisional one, as in
  the table. After that, it's the first file by name.
- The runs for `--full` start once every score is settled. They only show in the students' sections
  and the "Runs" line, and not in the changes, the provisional list or the saved standings. A later
  rejudge reuses them like any others.
- If a build that only `--full` needed fails, the section says so, and the score stays. A test that
  it failed for has no time, since it wasn't run.
- A run that was too slow is `stopped` if the rejudge, a limit or a kill from outside ended it. One
  that ended by itself has no note, even if it crashed.
- In a note, a character is a Unicode code point. A control character, even a tab, shows as U+FFFD,
  and so does each byte that isn't UTF-8.
- Only the source's whole path, as `{source}` gives it, is replaced in a compiler's lines. What a
  compiler writes to standard error past 64 MB is dropped, and doesn't fail the build.
