import cli
import io
import json
import printf
import system
import unix
import ./breakdown
import ./builds { Builds, BuiltFiles }
import ./changes
import ./contest { Contest, Mistake }
import ./folder { ContestFolder }
import ./journal { Journal }
import ./judge { Job, Runner }
import ./meter
import ./outcomes { Positive }
import ./runner { LocalRunner }
import ./standings { Standings }

// A rejudge does nothing beside its judging, and only starts a program for one of its runners.
claim never uses tasks except [judge.judge, meter.serve]
claim never uses programs except [Runner, meter.serve]
claim never uses Runner except [judge.judge]

// Nothing else writes a result or the standings.
claim never uses Journal.add except [judge.judge]

claim never uses files except [
  files.read,
  io.make_folders,
  io.lock,
  run_jobs,
  keep,
  publish,
  meter.serve,
]

// Regrades a contest, prints its standings, and explains the changes since they were published.
data Options {
  contest: cli.File,   // the folder that has contest.json
  runners: Positive?,  // use N runners, and not one for every two processors
  publish: Bool,       // compare later rejudges with these standings
  show: Text?,         // show where the points went, for a student's name or a pattern
  full: Bool,          // also run the shown submissions' skipped tests
} where show is not none or not full, "--full needs --show"

Options is cli.Cli {
  contest as "CONTEST", runners as "-j --runners N", show as "--show WHO"
}

const exit_provisional = 1
const exit_failed = 2

// The standings that changes are counted from. The first provisional ones are only kept until some
// are published.
table Baseline | file: Str {
  published    | "published.json"
  provisional  | "provisional.json"
}

// Two processors are often threads of one core, and sharing it can slow a run by more than the
// margin.
fn default_runners() -> Int { Process.cpus().size.ceil_div(2) }

fn rejudge(options: Options) -> u8 {
  // What's printed is the report on the judged standings, compared with the published ones, or else
  // with any provisional ones that were kept.
  claim before report(earlier, now, _, _) {
    were_judged(now)
      and if read_standings(_, :published) returned none {
        read_standings(_, :provisional) returned (earlier)
      } else {
        read_standings(_, :published) returned (earlier)
      }
  }

  // Provisional standings are kept before they're printed, exactly if they're the first.
  claim before io.write_stdout {
    any report(earlier, now, _, _) returned _ {
      earlier is not none or now.is_final() or keep(_, now) returned _
    }
  }

  claim before keep(_, now) {
    were_judged(now)
      and not now.is_final()
      and read_standings(_, :published) returned none
      and read_standings(_, :provisional) returned none
  }

  claim never uses Stdout except [io.write_stdout]
  claim io.write_stdout.calls.size <= 1
  claim before io.write_stdout(printed) {
    any report returned text { printed == text.bytes }
  }

  // The exit code says whether the standings that were printed are final.
  claim if succeeds and result == exit_failed { io.lock failed _ }
  claim if succeeds and result != exit_failed {
    io.write_stdout returned _ and any report(_, now, _, _) returned _ {
      result == if now.is_final() { 0 } else { exit_provisional }
    }
  }

  // Those same standings are published, once they're printed, if they're the first or on request.
  claim before publish(_, now) { report(now: now) returned _ and io.write_stdout returned _ }
  claim before publish {
    options.publish or read_standings(_, :published) returned none
  }

  claim if succeeds and result == 0 {
    publish returned _ or not options.publish and read_standings(_, :published) returned some(_)
  }

  // Nothing is judged unless somebody matches, and skipped tests are only run for those who do.
  claim before run_jobs(_, _, _, _, in_full) {
    (options.show is none or Contest.resolve_students returned _)
      and if options.full {
        Contest.resolve_students returned (in_full)
      } else {
        in_full.is_empty()
      }
  }

  contest_folder = ContestFolder(options.contest.path())
  loaded = contest_folder.load()
  shown = if options.show is some(who) { loaded.resolve_students(who) } else { Set<Text>() }

  state: Path = "{contest_folder.root}/.rejudge"
  io.make_folders(state)
  _lock = io.lock("{state}/", 0s) catch io.Error { reason: :busy, .. } {
    return report_error("another rejudge of this contest is running")
  }

  published = read_standings(state, :published)
  earlier = published else read_standings(state, :provisional)
  in_full = if options.full { copy shown } else { Set<Text>() }
  jobs = run_jobs(contest_folder, loaded, state, options.runners else default_runners(), in_full)
  now = Standings.of(loaded, jobs)
  if earlier is none and now.is_provisional() { keep(state, now) }

  // The report comes first, since publishing gives up the standings that it compares with.
  io.write_stdout(report(earlier, now, jobs, shown))
  if now.is_provisional() {
    if options.publish {
      Log.line("rejudge: not published, since some scores are provisional")
    }

    return exit_provisional
  }

  if options.publish or published is none { publish(state, now) }
  0
}

// Whether these standings have the results of judging the contest that was loaded.
spec fn were_judged(now: Standings) -> Bool {
  now.is_settled() and now.has_distinct_names() and any judge.judge(judged, _, _, _) returned jobs {
    now.are_from(judged, jobs) and ContestFolder.load returned (judged)
  }
}

fn Baseline.path(self, state: Path) -> Path { "{state}/{@file}" }

fn publish(state: Path, now: Standings) {
  proved require now.is_final(), now.has_distinct_names()
  claim if succeeds { were_saved(state, :published, now) }
  claim before io.remove { were_saved(state, :published, now) }

  io.save(Baseline.published.path(state), json.encode(now))
  Log.line("rejudge: published, so later rejudges will compare with these standings")
  io.remove(Baseline.provisional.path(state))
}

fn keep(state: Path, now: Standings) {
  proved require now.has_distinct_names()
  claim if succeeds { were_saved(state, :provisional, now) }

  io.save(Baseline.provisional.path(state), json.encode(now))
}

spec fn were_saved(state: Path, baseline: Baseline, now: Standings) -> Bool {
  any io.save(path, saved, durable) returned _ {
    durable and Baseline.path(baseline, state) returned (path) and json.spells(saved, now)
  }
}

fn read_standings(state: Path, baseline: Baseline) -> Standings? {
  // Only a missing file means that there are none, and what was saved is read as it was.
  claim if succeeds and result is none { io.read failed io.Error { reason: :missing, .. } }
  claim every saved: Standings {
    if any io.read returned contents { json.spells(contents, saved) } {
      succeeds and result == saved
    }
  }

  contents = io.read(baseline.path(state)) catch io.Error { reason: :missing, .. } { return none }
  json.decode_saved<Standings>(contents) catch e {
    fail Mistake { message: ".rejudge/{baseline.file} is damaged, so restore or remove it: {e}" }
  }
}

fn run_jobs(
  contest_folder: ContestFolder,
  loaded: Contest,
  state: Path,
  runners: Int,
  in_full: Set<Text>,
) -> List<Job> {
  claim if succeeds { judge.are_jobs_of(loaded, result) }
  claim if succeeds {
    every job in result { job.sheet.is_settled() }
  }

  claim if succeeds {
    any judge.judge(judged, _, _, asked) returned jobs {
      identical(judged, loaded) and asked == in_full and identical(jobs, result)
    }
  }

  history = Journal.open("{state}/results")
  work: Path = "{state}/work"
  io.make_folders(work, durable: false)
  local = LocalRunner {
    folder: contest_folder,
    state,
    work,
    languages: loaded.languages,
    margin: loaded.margin,
  }

  jobs = with Builds = BuiltFiles() {
    with Runner = local { judge.judge(loaded, history, runners, in_full) }
  }

  io.remove_tree(work, durable: false) catch e { Log.line("rejudge: couldn't clean up: {e}") }
  jobs
}

fn report(earlier: Standings?, now: Standings, jobs: [Job], shown: Set<Text>) -> Text {
  claim result.starts_with(now.table())
  claim result.ends_with(printable(remarks(earlier, now, jobs, shown)))

  now.table() + printable(remarks(earlier, now, jobs, shown))
}

fn printable(lines: [Text]) -> Text {
  claim result.bytes == lines.flat_map(line => "{printf.replace_control_chars(line)}\n".bytes)

  var text = ""
  for line in lines { text.add("{printf.replace_control_chars(line)}\n") }
  text
}

// The lines below the table.
fn remarks(earlier: Standings?, now: Standings, jobs: [Job], shown: Set<Text>) -> List<Text> {
  claim if earlier is some(before) {
    explanation = changes.explain(before, now)
    changes.is_block_at(result, explanation, 2)
      and (result[1] == "No score has changed.") == explanation.is_empty()
  }

  var lines = List<Text>()
  if earlier is some(before) {
    explanation = changes.explain(before, now)
    heading = if explanation.is_empty() { "No score has changed." } else { "Changed scores:" }
    lines.extend(["", heading])
    lines.append(explanation.map(line => "  {line}"))
  }

  if now.is_provisional() {
    lines.extend([
      "",
      "Provisional (?): the runners failed on these tests, so they count as passed.",
    ])
    lines.append(now.excuses().map(line => "  {line}"))
  }

  lines.append(breakdown.sections(now, jobs, shown))
  lines.extend(["", judge.summary(jobs)])
  lines
}

fn report_error(message: Str) -> u8 {
  io.report(exit_failed, "rejudge: {system.unquoted_line(message)}")
}

fn main() -> u8 {
  claim every rejudge returned code { code == result }

  if Env.args() is [flag, text]
      and flag == meter.flag
      and json.try_decode<meter.Request>(text) is some(request) {
    return meter.serve(request)
  }

  options = cli.read<Options>("rejudge") catch e { return cli.report(e) }
  rejudge(options) catch e {
    match e {
      Mistake(mistake) => report_error(mistake.message)
      io.Error(failure) => report_error(failure.unquoted())
    }
  }
}
