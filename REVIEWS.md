# Reviews

## 2027-01-07, of a73de0e

### Bugs
**1. A checker's own temporary file can give correct submissions a final 0, with no warning.**

Take one problem with a group of 100 points. Its test's input is `2\n1\n`, and its answer is
`1\n2\n`. Ann's submission is `cat`, and this checker accepts the lines in any order:

    #!/bin/sh
    sort "$2" > answer; sort "$3" > output
    if cmp -s answer output; then echo 1; else echo 0; fi

- Right: 100. The checker prints 1 when it's run by hand on her output, it does all that README.md
  asks of a checker, and it writes nothing in the problem's folder. With `got` in place of `output`,
  the rejudge gives 100 too.
- Seen: "wrong answer" and 0, which is published, with exit code 0.

Another name does it too. Take two tests, a correct submission in C, and a checker that compiles
ck.c, which is beside it and compares the answer's number with the output's:

    #!/bin/sh
    gcc -o program "$(dirname "$0")/ck.c" && ./program "$@"

- Right: 100, which is what the rejudge gives with `judge` in place of `program`.
- Seen: test 1 is accepted, and test 2 is `crashed, 0.1 s alone: was killed by signal 11`. The 0 is
  published, and the next rejudge reuses it. Her program doesn't crash on that test.

**2. If .rejudge/work is removed during a rejudge, the student is blamed, and it's saved.**

Take three tests whose answers equal their inputs, and the submission `sleep 1; cat`, run by
`["sh", "{source}"]`. Half a second into the rejudge, run `rm -r CONTEST/.rejudge/work`, as someone
who's freeing disk space might.

- Right: 100, or `100?`, or an error. SPEC.md says that a runner's own failure never costs points.
  README.md excepts faults of the machine that spare the control program, but here the machine is
  sound, and it's the runner's own copy of the submission that has gone.
- Seen: the second test is `crashed, 0.1 s alone: exited with 2`. The 0 is published, with exit code
  0 and no warning, and the next rejudge reuses it. Removing all of .rejudge also publishes a 0,
  though the next rejudge corrects that one.

### For the owner to decide
Each of these was seen, and may be as you want it.
- **A script that a language's command names isn't watched.** With `"run": ["sh", ".../run.sh",
  "{source}"]`, a run.sh that printed a stray line gave ann 0. After it was fixed, the report said
  "No score has changed". NOTES.md says this of compilers, and README.md doesn't say it at all.
- **Nor is a file beside a linked checker.** With the link `ck -> k/ck`, editing k/lib, which k/ck
  loads, left a stale 100. README.md does say that subfolders don't count.
- **A failed build can be put down to the test.** After a compiler became stricter and test 2 was
  edited, the reason was `test 2: accepted -> failed to build (the test changed)`.
- **`--full` can hide what a 0 was scored on.** With that compiler, `--show bo` gave his saved wrong
  answer, but adding `--full` gave only `failed to build` and the compiler's lines. The groups are
  left out as you asked, but rule 11 in NOTES.md says that he's shown what he was scored on.
- **A misnamed submissions folder gets no warning.** With `Submissions/`, the problem had no
  entries, and those standings were published. Tests named `2.IN` and `2.ANS` get none either.
- **Some messages point the wrong way.** After `ulimit -s 65536`, without the right to raise it,
  every score is provisional, since "sh didn't start: access is denied". If a test's input goes
  missing during a rejudge, the reason is "/proc/self/exe didn't start". If an output begins with a
  byte-order mark, the note looks like `got "1", wanted "1"`.
- **Output goes to a pipe.** A Node program that calls `process.exit(0)` straight after printing
  6 MB lost all but 64 kB of it, and got "wrong answer".

These gaps are in README.md already, and behave as it says:
- `exit 130` gets `100?`, and so does an output for which the checker prints no credit. Either keeps
  everyone's standings from being published.
- A submission that reads the .ans file beside its input gets 100.
- So does one that keeps 300 MB in unmapped memory files, with a limit of 32 MB.
- A 40 GB array that's hardly touched crashes, on a machine with 24 GB.
- Under `ulimit -Sf 200`, a correct C program failed to build, and its 0 was published. The next
  rejudge gave the points back.

### Also tried, with no bug found
- 900 rejudges of randomly edited tests, groups, points and `time_percent`, with partial credit,
  `--full` and `--publish`. The scores matched a model that runs everything, every changed score was
  listed, and "the test changed" was given just where it had.
- `time_percent` at and past both ends, in other forms and given twice. The smallest and largest
  limits, and the memory and output limits at 1000%.
- Submissions in C, Go, Rust, Java, Node, Python and sh, with 500 threads, a pool of processes, a
  child left behind, or output that never ends. Odd credits, and control characters in notes.
- Names with line breaks, escapes, or bytes that aren't UTF-8. Links, and a contest given as `.`.
- Five signals during a build, a run and a checker. A second rejudge at once. Editing a test, moving
  the contest and replacing the program during a rejudge. Saved files cut short, and a full device
  as standard output.
- 4,000 tests (12 s), 20,000 submissions with 32 distinct sources (3 s), and tests of 60 MB.
