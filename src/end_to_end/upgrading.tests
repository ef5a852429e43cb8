// What becomes of the results and standings that earlier editions saved. test/upgrading.sh has the
// later ones.
import server/scenarios { remove_file, run_command, write_file }
import ./helpers { add_checker, checker_program, first_table, prints, with_contest, with_one_test }

with scenarios

// What the first edition wrote for this contest when ann's run crashed. The lines are wrapped.
const first_edition_results = `

  17920b891a9d5451 {"key":{"submission":"405c09c770717405bf03881907cdae4e2bad60b3d8ebf80d392fb3bf3c81e2c2",
  "test":"731e37977a14f26c2f15b49c4138d598099b75112fb74b890edad47fa62a02c3",
  "limits":{"time_ms":1000,"memory_mb":256,"output_mb":64}},"outcome":{"verdict":{"answered":0},
  "cpu_ms":2,"was_alone":false}}


  9bcc53d45bb6c1a5 {"key":{"submission":"b6c8c5c06111114d8e7e619da2a4d85182205323e141cd26ffe204c4d7266995",
  "test":"731e37977a14f26c2f15b49c4138d598099b75112fb74b890edad47fa62a02c3",
  "limits":{"time_ms":1000,"memory_mb":256,"output_mb":64}},"outcome":{"verdict":"crashed",
  "cpu_ms":2,"was_alone":true}}
  `

const first_edition_standings = `
  {"problems":[{"rules":{"name":"sum","limits":{"time_ms":1000,"memory_mb":256,"output_mb":64},
  "tests":[{"name":"1","digest":"731e37977a14f26c2f15b49c4138d598099b75112fb74b890edad47fa62a02c3"},
  {"name":"2","digest":"0bd905ec6627027cd4cfc098e537fea086869fc03d8a44f717cf89ee3a496264"},
  {"name":"3","digest":"27b9fda262d6e3dfa500e9cf3c922156507b27c560959c1267f77c560cbb7f3c"}],
  "groups":[{"name":"small","points":30,"tests":[0]},{"name":"all","points":70,"tests":[0,1,2]}]},
  "entries":[{"submission":{"student":"ann","file":"1.a","language":"a",
  "digest":"b6c8c5c06111114d8e7e619da2a4d85182205323e141cd26ffe204c4d7266995"},
  "results":[{"judged":{"verdict":"crashed","cpu_ms":2,"was_alone":true}},"not_run","not_run"]},
  {"submission":{"student":"bo","file":"1.b","language":"b",
  "digest":"405c09c770717405bf03881907cdae4e2bad60b3d8ebf80d392fb3bf3c81e2c2"},
  "results":[{"judged":{"verdict":{"answered":0},"cpu_ms":2,"was_alone":false}},"not_run",
  "not_run"]}]}]}
  `

// What the third edition wrote when check.sh, alone, accepted Bo's answer. The line is wrapped.
const third_edition_result = `
  243e4379d18b3824 {"key":{"submission":"405c09c770717405bf03881907cdae4e2bad60b3d8ebf80d392fb3bf3c81e2c2",
  "test":"731e37977a14f26c2f15b49c4138d598099b75112fb74b890edad47fa62a02c3",
  "checker":"fb8c8aef0c6e7ef474d88fdad30b85a2bacce56dba17216e767e8dee9981f356",
  "limits":{"time_ms":1000,"memory_mb":256,"output_mb":64}},
  "outcome":{"verdict":{"answered":10000},"cpu_ms":2,"was_alone":false},"edition":3}
  `

test "the first edition's results are run again once, and its standings are compared with" {
  with_contest(() => {
    lines = first_edition_results.split_text("\n\n").map(line => line.replace("\n", "") + "\n")
    write_file("c/.rejudge/results", lines.join(""))
    write_file("c/.rejudge/published.json", first_edition_standings)
    first = run_command("c")
    expect first.exit_code == 0 and not first.stderr.contains("damaged")
    expect first.stdout == first_table + """

      Changed scores:
        ann: 0 (place 1) -> 30 (place 1)
          sum, 1.a: 0 -> 30
            group small: 0 -> 30
              test 1: crashed -> accepted (it was run again)

      Runs: 3 made, 0 of them repeated alone, 0 reused, 3 skipped.

      """
    expect run_command("c").stdout.contains("Runs: 0 made, 0 of them repeated alone, 3 reused")
  })
}

test "a checked result of the third edition is run again once, and gets a note" {
  with_one_test(() => {
    add_checker()
    remove_file("c/sum/submissions/ann/1.a")
    write_file("c/.rejudge/results", third_edition_result.replace("\n", "") + "\n")
    is_beside_newer_result = each(false, true)
    if is_beside_newer_result { expect run_command("c").stdout.contains("Runs: 1 made") }
    remove_file("c/sum/check.py")
    Exec.register(checker_program, prints("1 well done"))
    for made in [1, 0] {
      judged = run_command("c --show bo")
      expect judged.stdout.contains("  test 1: accepted, 0.1 s: well done\n\nRuns: {made} made")
      expect not judged.stderr.contains("damaged")
    }
  })
}
