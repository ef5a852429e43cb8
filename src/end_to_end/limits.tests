// The limits on time, memory and output, and a language's extra time.
import exec { Script }
import server/scenarios { remove_file, run_command }
import ./helpers {
  default_limit_bytes, edit_language, edit_problem, edit_settings, first_table, prints, row_of,
  with_contest, with_one_test,
}

with scenarios

// Both students answer rightly, after this much processor time. So do their control programs.
fn answer_after(cpu_ms: Int) {
  for program in ["run-ann", "run-bo"] {
    Exec.register(program, Script { ..prints("yes"), resource_usage: (cpu_ms * 1000, 0, none) })
  }
}

test "the contest's margin decides which runs are repeated, and how long one may go on" {
  with_contest(() => {
    (margin, repeats, cpu_seconds) = each((30, 0, 2), (100, 1, 3))
    edit_settings(settings => settings.margin_percent = margin)
    Exec.register("run-ann", Script { ..prints("no"), resource_usage: (1_500_000, 0, none) })
    remove_file("c/sum/submissions/bo/1.b")
    expect run_command("c").stdout.contains("Runs: 1 made, {repeats} of them repeated alone")
    expect Exec.start_settings[1].limits.any(
      limit => limit.resource is :cpu and limit.soft == cpu_seconds
    )
  })
}

test "a run that uses exactly its memory earns its points" {
  with_contest(() => {
    Exec.register("run-ann", Script {
      ..prints("yes"),
      resource_usage: (0, 0, default_limit_bytes),
    })

    expect run_command("c").stdout.starts_with(first_table)
  })
}

test "a run that's within its memory is judged by how it ends, whatever the limit" {
  with_contest(() => {
    megabytes = each(16, 4096)
    edit_problem(sum => sum.memory_mb = megabytes)
    (spare_bytes, code, total) = each((0, 0, 30), (-1, 0, 0), (0, 1, 0))
    usage: (Int, Int, Int?) = (0, 0, (megabytes << 20) - spare_bytes)
    for _ in 0..2 {
      Exec.register_once("run-ann", Script { ..prints("yes"), code, resource_usage: usage })
    }

    judged = run_command("c")
    expect judged.exit_code == 0
    expect row_of("ann", judged.stdout) == "1 ann {total} {total}"
  })
}

// The control program follows the same script, so it uses too much as well.
test "a run that uses too much memory has crashed, however it ends" {
  with_contest(() => {
    usage: (Int, Int, Int?) = (each(0, 5_000_000), 0, default_limit_bytes + 1)
    Exec.register("run-bo", Script {
      ..prints("yes"),
      code: each(0, 1, 137),
      resource_usage: usage,
    })

    judged = run_command("c")
    expect judged.exit_code == 0 and judged.stdout.starts_with(first_table)
    expect judged.stderr.contains("bo's 1.b for sum: 1, alone: crashed")
  })
}

// Ann's limit is 1,502 ms, and within 30% of it is from 1,052 to 1,952. Bo's is 1,001 ms.
test "a run is judged, and repeated, by its own language's limit" {
  with_one_test(() => {
    edit_problem(sum => sum.time_ms = 1001)
    edit_language("a", language => language.time_percent = 150)
    (cpu_ms, anns, bos, repeats) = each(
      (700, "100", "100", 0),
      (1001, "100", "100", 1),
      (1051, "100", "0", 1),
      (1052, "100", "0", 2),
      (1502, "100", "0", 1),
      (1503, "0", "0", 1),
      (1952, "0", "0", 1),
      (1953, "0", "0", 0),
    )
    answer_after(cpu_ms)
    judged = run_command("c -j 2")
    expect judged.exit_code == 0
    expect row_of("ann", judged.stdout) == "1 ann {anns} {anns}"
    expect row_of("bo", judged.stdout) == "{if bos == anns { 1 } else { 2 }} bo {bos} {bos}"
    expect judged.stdout.contains("Runs: 2 made, {repeats} of them repeated alone")
    expect run_command("c").stdout.contains("No score has changed.\n\nRuns: 0 made")
  })
}

test "a slower language's run isn't stopped, or taken to have stalled, within its own limit" {
  with_one_test(() => {
    edit_language("a", language => language.time_percent = 1000)
    Exec.register("run-ann", Script { steps: [:sleep(20s), :stdout("yes")] })
    expect row_of("ann", run_command("c").stdout) == "1 ann 100 100"
  })
}

test "the longest time limit can be ten times as long, and its results are saved" {
  with_one_test(() => {
    edit_problem(sum => sum.time_ms = 4_294_967_295)
    edit_language("a", language => language.time_percent = 1000)
    answer_after(10_000_000_000)
    judged = run_command("c")
    expect row_of("ann", judged.stdout) == "1 ann 100 100"
    expect row_of("bo", judged.stdout) == "2 bo 0 0"
    expect run_command("c").stdout.contains("No score has changed.\n\nRuns: 0 made")
  })
}

test "extra time never lets a run use more memory or print more" {
  with_one_test(() => {
    percent = each(101, 1000)
    edit_problem(sum => sum.output_mb = 1)
    edit_language("a", language => language.time_percent = percent)
    (more_memory, more_output, total) = each((0, 0, "100"), (1, 0, "0"), (0, 1, "0"))
    Exec.register("run-ann", Script {
      ..prints("yes".pad_end((1 << 20) + more_output)),
      resource_usage: (0, 0, default_limit_bytes + more_memory),
    })

    expect row_of("ann", run_command("c").stdout) == "1 ann {total} {total}"
  })
}

test "changing time_percent reruns just that language, and explains the score" {
  with_one_test(() => {
    answer_after(1400)
    expect run_command("c").exit_code == 0
    edit_language("a", language => language.time_percent = 150)
    expect run_command("c --publish").stdout == """
      Place  Student  sum  Total
          1  ann      100    100
          2  bo         0      0

      Changed scores:
        ann: 0 (place 1) -> 100 (place 1)
          sum, 1.a: 0 -> 100
            group all: 0 -> 100
              test 1: too slow -> accepted (the limits changed; took 1400 of 1500 ms on an empty machine)

      Runs: 1 made, 1 of them repeated alone, 1 reused, 0 skipped.

      """

    percent: Int? = each(none, 100)
    edit_language("a", language => language.time_percent = percent)
    expect run_command("c").stdout
      .contains("test 1: accepted -> too slow (the limits changed)\n\nRuns: 0 made")
  })
}
