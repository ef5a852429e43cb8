import cli
import io
import json
import printf
import system
import unix
import ./changes
import ./contest { Contest }
import ./folder { ContestFolder, Mistake }
import ./journal { Journal }
import ./judge { Job, Runner }
import ./meter
import ./outcomes { Positive }
import ./runner { LocalRunner }
import ./standings { Standings }

// A rejudge does nothing beside its judging, and only starts a program for one of its runners.
claim never uses tasks except [judge.judge, meter.serve]
claim never uses programs except [Runner, meter.serve]
claim never uses Runner except [judge.judge]

// Nothing else writes a result or the standings.
claim never uses Journal.add except [judge.judge]
claim never uses files except [files.read, io.make_folders, io.lock, run_jobs, publish, meter.serve]

// Regrades a contest, prints its standings, and explains the changes since they were published.
data Options {
  contest: cli.File,   // the folder that has contest.json
  runners: Positive?,  // use N runners, and not one for every two processors
  publish: Bool,       // compare later rejudges with these standings
}

Options is cli.Cli { contest as "CONTEST", runners as "-j --runners N" }

const exit_provisional = 1
const exit_failed = 2

// Two processors are often threads of one core, and sharing it can slow a run by more than the
// margin.
fn default_runners() -> Int { Process.cpus().size.ceil_div(2) }

fn rejudge(options: Options) -> u8 {
  // What's printed is the report on the judged standings, compared with the published ones.
  claim before report(published, now, _) {
    read_published returned (published) and were_judged(now)
  }

  claim never uses Stdout except [io.write_stdout]
  claim io.write_stdout.calls.size <= 1
  claim before io.write_stdout(printed) {
    any report returned text { printed == text.bytes }
  }

  // The exit code says whether the standings that were printed are final.
  claim if succeeds and result == exit_failed { io.lock failed _ }
  claim if succeeds and result != exit_failed {
    io.write_stdout returned _ and any report(_, now, _) returned _ {
      result == if now.is_final() { 0 } else { exit_provisional }
    }
  }

  // Those same standings are published, once they're printed, if they're the first or on request.
  claim before publish(_, now) { report(now: now) returned _ and io.write_stdout returned _ }
  claim before publish { options.publish or read_published returned none }
  claim if succeeds and result == 0 {
    publish returned _ or not options.publish and read_published returned some(_)
  }

  contest_folder = ContestFolder(options.contest.path())
  loaded = contest_folder.load()

  state: Path = "{contest_folder.root}/.rejudge"
  io.make_folders(state)
  _lock = io.lock("{state}/", 0s) catch io.Error { reason: :busy, .. } {
    return report_error("another rejudge of this contest is running")
  }

  published_file: Path = "{state}/published.json"
  published = read_published(published_file)
  jobs = run_jobs(contest_folder, loaded, state, options.runners else default_runners())
  now = Standings.of(loaded, jobs)

  // The report comes first, since publishing gives up the standings that it compares with.
  io.write_stdout(report(published, now, jobs))
  if now.is_provisional() {
    if options.publish {
      Log.line("rejudge: not published, since some scores are provisional")
    }

    return exit_provisional
  }

  if options.publish or published is none { publish(published_file, now) }
  0
}

// Whether these standings have the results of judging the contest that was loaded.
spec fn were_judged(now: Standings) -> Bool {
  now.is_settled() and now.has_distinct_names() and any judge.judge(judged, _, _) returned jobs {
    now.are_from(judged, jobs) and ContestFolder.load returned (judged)
  }
}

fn publish(file: Path, now: Standings) {
  proved require now.is_final(), now.has_distinct_names()
  claim if succeeds {
    any io.save(path, saved, durable) returned _ {
      durable and path == file and json.spells(saved, now)
    }
  }

  io.save(file, json.encode(now))
  Log.line("rejudge: published, so later rejudges will compare with these standings")
}

fn read_published(file: Path) -> Standings? {
  // Only a missing file means that nothing is published, and what was saved is read as it was.
  claim if succeeds and result is none { io.read failed io.Error { reason: :missing, .. } }
  claim every saved: Standings {
    if any io.read returned contents { json.spells(contents, saved) } {
      succeeds and result == saved
    }
  }

  contents = io.read(file) catch io.Error { reason: :missing, .. } { return none }
  json.decode_saved<Standings>(contents) catch e {
    fail Mistake { message: ".rejudge/published.json is damaged, so restore or remove it: {e}" }
  }
}

fn run_jobs(
  contest_folder: ContestFolder,
  loaded: Contest,
  state: Path,
  runners: Int,
) -> List<Job> {
  claim if succeeds { judge.are_jobs_of(loaded, result) }
  claim if succeeds {
    every job in result { job.sheet.is_settled() }
  }

  claim if succeeds {
    any judge.judge(judged, _, _) returned jobs {
      identical(judged, loaded) and identical(jobs, result)
    }
  }

  history = Journal.open("{state}/results", loaded.problems)
  work: Path = "{state}/work"
  io.make_folders(work, durable: false)
  local = LocalRunner {
    folder: contest_folder,
    work,
    languages: loaded.languages,
    margin: loaded.margin,
  }

  jobs = with Runner = local { judge.judge(loaded, history, runners) }
  io.remove_tree(work, durable: false) catch e { Log.line("rejudge: couldn't clean up: {e}") }
  jobs
}

fn report(published: Standings?, now: Standings, jobs: [Job]) -> Text {
  claim result.starts_with(now.table())
  claim result.ends_with(printable(remarks(published, now, jobs)))

  now.table() + printable(remarks(published, now, jobs))
}

fn printable(lines: [Text]) -> Text {
  claim result.bytes == lines.flat_map(line => "{printf.replace_control_chars(line)}\n".bytes)

  var text = ""
  for line in lines { text.add("{printf.replace_control_chars(line)}\n") }
  text
}

// The lines below the table.
fn remarks(published: Standings?, now: Standings, jobs: [Job]) -> List<Text> {
  claim if published is some(before) {
    explanation = changes.explain(before, now)
    changes.is_block_at(result, explanation, 2)
      and (result[1] == "No score has changed.") == explanation.is_empty()
  }

  var lines = List<Text>()
  if published is some(before) {
    explanation = changes.explain(before, now)
    heading = if explanation.is_empty() { "No score has changed." } else { "Changed scores:" }
    lines.extend(["", heading])
    lines.append(explanation.map(line => "  {line}"))
  }

  if now.is_provisional() {
    lines.extend([
      "",
      "Provisional (?): the runners failed on these tests, so they count as passed.",
    ])
    lines.append(now.excuses().map(line => "  {line}"))
  }

  lines.extend(["", judge.summary(jobs)])
  lines
}

fn report_error(message: Str) -> u8 {
  io.report(exit_failed, "rejudge: {system.unquoted_line(message)}")
}

fn main() -> u8 {
  claim every rejudge returned code { code == result }

  if Env.args() is [flag, text]
      and flag == meter.flag
      and json.try_decode<meter.Request>(text) is some(request) {
    return meter.serve(request)
  }

  options = cli.read<Options>("rejudge") catch e { return cli.report(e) }
  rejudge(options) catch e {
    match e {
      Mistake(mistake) => report_error(mistake.message)
      io.Error(failure) => report_error(failure.unquoted())
    }
  }
}
