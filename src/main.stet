import cli
import io
import printf
import system
import unix
import ./contest { Contest }
import ./folder { ContestFolder, Mistake }
import ./journal { Journal }
import ./judge { Job, Runner }
import ./outcomes { Positive }
import ./runner { LocalRunner }
import ./standings { Standings }

// Regrades a contest, and prints its standings.
data Options {
  contest: cli.File,   // the folder that has contest.json
  runners: Positive?,  // run at most N programs at once, and by default one for each processor
}

Options is cli.Cli { contest as "CONTEST", runners as "-j --runners N" }

const exit_provisional = 1
const exit_failed = 2

fn rejudge(options: Options) -> u8 {
  contest_folder = ContestFolder { root: options.contest.path() }
  loaded = contest_folder.load()

  state: Path = "{contest_folder.root}/.rejudge"
  io.make_folders(state)
  _lock = io.lock("{state}/", 0s) catch io.Error { reason: :busy, .. } {
    return report_error("another rejudge of this contest is running")
  }

  jobs = run_jobs(contest_folder, loaded, state, options.runners else Process.cpus().size)
  now = Standings.of(loaded, jobs)
  io.write_stdout(report(now, jobs))
  if now.is_provisional() { exit_provisional } else { 0 }
}

fn run_jobs(
  contest_folder: ContestFolder,
  loaded: Contest,
  state: Path,
  runners: Int,
) -> List<Job> {
  history = Journal.open("{state}/results")
  work: Path = "{state}/work"
  io.make_folders(work, durable: false)
  local = LocalRunner {
    folder: contest_folder,
    work,
    languages: loaded.languages,
    margin: loaded.margin,
  }

  jobs = with Runner = local { judge.judge(loaded, history, runners) }
  io.remove_tree(work, durable: false) catch e { Log.line("rejudge: couldn't clean up: {e}") }
  jobs
}

fn report(now: Standings, jobs: [Job]) -> Text {
  var lines = List<Text>()
  if now.is_provisional() {
    lines.extend([
      "",
      "Provisional (?): the runners failed on these tests, so they count as passed.",
    ])
    lines.append(now.excuses().map(line => "  {line}"))
  }

  lines.extend(["", judge.summary(jobs)])
  now.table() + lines.map(line => "{printf.replace_control_chars(line)}\n").join("")
}

fn report_error(message: Str) -> u8 {
  io.report(exit_failed, "rejudge: {system.unquoted_line(message)}")
}

fn main() -> u8 {
  options = cli.read<Options>("rejudge") catch e { return cli.report(e) }
  rejudge(options) catch e {
    match e {
      Mistake(mistake) => report_error(mistake.message)
      io.Error(failure) => report_error(failure.unquoted())
    }
  }
}
