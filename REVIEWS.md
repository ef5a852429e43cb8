# Reviews

## 2027-01-07, of a73de0e

### Bugs
**1. A checker's own temporary file can give correct submissions a final 0, with no warning.**

Take one problem with a group of 100 points. Its test's input is `2\n1\n`, and its answer is
`1\n2\n`. Ann's submission is `cat`, and this checker accepts the lines in any order:

    #!/bin/sh
    sort "$2" > answer; sort "$3" > output
    if cmp -s answer output; then echo 1; else echo 0; fi

- Right: 100. The checker prints 1 when it's run by hand on her output, it does all that README.md
  asks of a checker, and it writes nothing in the problem's folder. With `got` in place of `output`,
  the rejudge gives 100 too.
- Seen: "wrong answer" and 0, which is published, with exit code 0.

Another name does it too. Take two tests, a correct submission in C, and a checker that compiles
ck.c, which is beside it and compares the answer's number with the output's:

    #!/bin/sh
    gcc -o program "$(dirname "$0")/ck.c" && ./program "$@"

- Right: 100, which is what the rejudge gives with `judge` in place of `program`.
- Seen: test 1 is accepted, and test 2 is `crashed, 0.1 s alone: was killed by signal 11`. The 0 is
  published, and the next rejudge reuses it. Her program doesn't crash on that test.

**2. If .rejudge/work is removed during a rejudge, the student is blamed, and it's saved.**

Take three tests whose answers equal their inputs, and the submission `sleep 1; cat`, run by
`["sh", "{source}"]`. Half a second into the rejudge, run `rm -r CONTEST/.rejudge/work`, as someone
who's freeing disk space might.

- Right: 100, or `100?`, or an error. SPEC.md says that a runner's own failure never costs points.
  README.md excepts faults of the machine that spare the control program, but here the machine is
  sound, and it's the runner's own copy of the submission that has gone.
- Seen: the second test is `crashed, 0.1 s alone: exited with 2`. The 0 is published, with exit code
  0 and no warning, and the next rejudge reuses it. Removing all of .rejudge also publishes a 0,
  though the next rejudge corrects that one.

### For the owner to decide
Each of these was seen, and may be as you want it.
- **A script that a language's command names isn't watched.** With `"run": ["sh", ".../run.sh",
  "{source}"]`, a run.sh that printed a stray line gave ann 0. After it was fixed, the report said
  "No score has changed". NOTES.md says this of compilers, and README.md doesn't say it at all.
- **Nor is a file beside a linked checker.** With the link `ck -> k/ck`, editing k/lib, which k/ck
  loads, left a stale 100. README.md does say that subfolders don't count.
- **A failed build can be put down to the test.** After a compiler became stricter and test 2 was
  edited, the reason was `test 2: accepted -> failed to build (the test changed)`.
- **`--full` can hide what a 0 was scored on.** With that compiler, `--show bo` gave his saved wrong
  answer, but adding `--full` gave only `failed to build` and the compiler's lines. The groups are
  left out as you asked, but rule 11 in NOTES.md says that he's shown what he was scored on.
- **A misnamed submissions folder gets no warning.** With `Submissions/`, the problem had no
  entries, and those standings were published. Tests named `2.IN` and `2.ANS` get none either.
- **Some messages point the wrong way.** After `ulimit -s 65536`, without the right to raise it,
  every score is provisional, since "sh didn't start: access is denied". If a test's input goes
  missing during a rejudge, the reason is "/proc/self/exe didn't start". If an output begins with a
  byte-order mark, the note looks like `got "1", wanted "1"`.
- **Output goes to a pipe.** A Node program that calls `process.exit(0)` straight after printing
  6 MB lost all but 64 kB of it, and got "wrong answer".

These gaps are in README.md already, and behave as it says:
- `exit 130` gets `100?`, and so does an output for which the checker prints no credit. Either keeps
  everyone's standings from being published.
- A submission that reads the .ans file beside its input gets 100.
- So does one that keeps 300 MB in unmapped memory files, with a limit of 32 MB.
- A 40 GB array that's hardly touched crashes, on a machine with 24 GB.
- Under `ulimit -Sf 200`, a correct C program failed to build, and its 0 was published. The next
  rejudge gave the points back.

### Also tried, with no bug found
- 900 rejudges of randomly edited tests, groups, points and `time_percent`, with partial credit,
  `--full` and `--publish`. The scores matched a model that runs everything, every changed score was
  listed, and "the test changed" was given just where it had.
- `time_percent` at and past both ends, in other forms and given twice. The smallest and largest
  limits, and the memory and output limits at 1000%.
- Submissions in C, Go, Rust, Java, Node, Python and sh, with 500 threads, a pool of processes, a
  child left behind, or output that never ends. Odd credits, and control characters in notes.
- Names with line breaks, escapes, or bytes that aren't UTF-8. Links, and a contest given as `.`.
- Five signals during a build, a run and a checker. A second rejudge at once. Editing a test, moving
  the contest and replacing the program during a rejudge. Saved files cut short, and a full device
  as standard output.
- 4,000 tests (12 s), 20,000 submissions with 32 distinct sources (3 s), and tests of 60 MB.

## 2027-01-07, of abc6275
This one looked where the review above didn't. The code hasn't changed, so its bugs are still open.

### Bugs
In each, the 0 is published with exit code 0 and no warning.

**1. Regenerating the tests during a rejudge gives correct submissions a lasting 0.**

Take two tests, `7` and `8`, whose answers equal their inputs. Ann's submission is `cat; sleep 1`.
At 0.7 s into the rejudge, write the second input again, with the contents that it already had:

    (sleep 0.6; echo 8) > CONTEST/p/tests/2.in

- Right: 100, or `100?` with "the test changed during the rejudge". She's right on that test, and
  SPEC.md allows a result to be reused only for the test that gave it.
- Seen: `wrong answer, 0.1 s: word 1: got nothing, wanted "8"`, since she was run on the empty file.
  The next rejudge reuses that, and says "No score has changed". Removing .rejudge/results gives 100.

It needs no careful timing. I took six correct Python submissions and five tests of 200,000 numbers,
and ran the tests' seeded generator once more, as `python3 gen.py $i > $i.in`, soon after starting
the rejudge. In each of five tries, one or two of the six got a 0, and kept it in the next rejudge.

**2. A submission that's within its memory limit crashes if it shares memory between processes.**

With the default limits, 256 MB of memory and 64 MB of output, and the answer `3`:

    import multiprocessing
    a = multiprocessing.RawArray("i", 20_000_000)
    print(3)

- Right: 100, by rule 7 in NOTES.md. It stays under 100 MB, and prints two bytes.
- Seen: `crashed, 0.1 s alone: exited with 1`. With `"output_mb": 128` it gets 100. With
  `"output_mb": 1`, even an array of 300,000 crashes.

So does `SharedMemory(create=True, size=80_000_000)`, which only sets the space aside. NOTES.md does
say that writing a file that's larger than the output limit is a crash, and Python keeps this memory
in files. But these students wrote no file of their own, and rule 7 has no such exception.

**3. An ordinary Java submission fails to build, because it's renamed.**

Ann submits Main.java, which has `public class Main` and prints the right answer. The language is:

    "java": {"build": ["javac", "-d", "{program}", "{source}"],
             "run": ["java", "-cp", "{program}", "Main"],
             "control": "class Main { public static void main(String[] a){} }"}

- Right: 100. Those two commands work on her file, and neither README.md nor NOTES.md says that
  `{source}` has another name.
- Seen: 0, with `Main.java:1: error: class Main is public, should be declared in a file named
  Main.java`. If the control's class is public too, she gets `100?` without being run.

With no `build`, and `"run": ["java", "{source}"]`, she gets 100.

**4. Recursion can't use the whole memory limit in Java, Node or a Rust thread.**

Take `f(n) = f(n - 1) + 1`, a million deep, with 256 MB.

- Right: 100, since README.md says that "recursion can use the whole limit, in the main thread or in
  one that's started with the default stack". It gets 100 in Rust's main thread, and in a Java
  thread that asks for 128 MB.
- Seen: "crashed" in Java's `main`, in Node, and in Rust's `std::thread::spawn`.

Those runtimes choose their own stacks, so it may be README.md that's wrong. A coach who believes it
won't give them the options that they need.

### For the owner to decide
Each of these was seen, and may be as you want it.
- **Checkers run side by side, and README.md doesn't say so.** One that sorts the output into a
  temporary file with a fixed, absolute name got 8 of 40 scores wrong, seven of them 100 for a wrong
  answer. They were published. With `-j 1`, all were right.
- **A checker can't go by a test's name,** though it's given the path. With the same contents in
  easy-1 and hard-1, and a checker that's only strict on `hard`, a rough answer got 100 and not 30.
  hard-1 was shown as accepted, with easy-1's note. NOTES.md says that identical tests share their
  results, and README.md doesn't.
- **What a run leaves beside its source is still there for the next test.** A submission that appends
  its input to such a file, and prints that file, failed test 2 after test 1. It passed when test 1
  was reused, so its score depends on which tests were run.
- **A cheat can set its own time.** A program that used 1.8 s of 1 s wrote a report to its meter's
  standard error, through /proc, and killed the meter. It was "accepted, 0.1 s", and published.
  README.md only warns that untrusted submissions can read things. One can also write escapes
  straight to /dev/tty, despite rule 13.
- **Code that builds, but isn't a program, gets `100?`.** A wrong Go submission with `package sum`
  shared first place, and kept the standings provisional, since it "didn't start: access is denied".
- **A project around the contest's folder reaches the runs.** With `{"type": "module"}` in a
  package.json one folder up, a correct Node submission that calls `require` crashed, while the
  control worked. Its 0 was published, and reused after that file had gone.
- **Failed builds make every rejudge slow.** With 30 C++ submissions that include bits/stdc++.h and
  don't compile, a rejudge with nothing new took 73 s. Each is built twice, the second time alone.
  You asked for that, but README.md only gives 0.1 s for a rejudge with nothing to do.
- **`"checker": "./check.sh"` is refused** with "an invalid path", which names neither the setting
  nor the problem. So is a problem that's named `day1/a`.

### Also tried, with no bug found
- Starting with signals ignored or blocked, or with a standard stream closed. 300 failing runs with
  64 descriptors, and `-j 100` with 256.
- Threaded C++ that's static or built with a sanitizer. Programs that stop themselves, poll for ever,
  close their output, remove their folder, nest 6,000 folders, or write 100 MB to standard error.
- A compiler that leaves a process behind. Links in place of submissions/ or the checker, folders
  among a student's files, a byte-order mark in contest.json, and odd spaces in an output.
- 18,000 submissions with 18 distinct jobs, 150 tests each and ten nested groups: 6 s at first, 3 s
  to explain a change to every score, and 3 s with `--show '*' --full`. published.json is 195 MB.
