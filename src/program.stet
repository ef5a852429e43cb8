// Builds and runs one source, which is a submission or a language's control program.
import exec
import io
import ./builds { Builds }
import ./contest { CommandLine, Language }
import ./notes { CompilerLine }
import ./outcomes { Limits, Margin }
import ./process { Execution, Fault, Setup, megabyte, tool_setup }
import ./stamps { Stamps }
import ./workspace { Workspace, files_lost }

// A source file, and whatever is built from it.
pub data Program { workspace: Workspace, extension: Text, language: Language }

// Some compilers care what a source is called, and javac wants it named after its public class.
fn Program.source_name(self) -> Text { "Main.{@extension}" }

// The paths of its source and of what's built. They're absolute, since the programs start in other
// folders.
fn Program.paths(self) -> (Text, Text) {
  built = io.real_path(@workspace.build_folder())
  ("{built}/{@source_name()}", "{built}/program")
}

fn Program.command(self, template: CommandLine) -> CommandLine {
  (source, program) = @paths()
  template.map(word => word.replace(`{source}`, source).replace(`{program}`, program))
}

// Returns what the compiler said if it rejected the source, or none if it accepted it.
pub fn Program.build(self, source: [u8]) -> List<CompilerLine>? {
  claim if succeeds {
    last Program.compile_once(self, source) returned latest and latest.rejection == result
  }

  // Files are only recorded if they come from the build that counts, and it worked.
  claim before Builds.record(name, _) {
    name == @workspace.name
      and last Program.compile_once returned latest
      and latest.rejection is none
  }

  // If it happens again, it's taken for the compiler's own doing.
  first = @compile_once(source)
  latest = if first.is_unclear { @compile_once(source) } else { first }
  if latest.rejection is none { Builds.record(@workspace.name, latest.files) }
  latest.rejection
}

// A build is unclear if its source was disturbed, or if it worked and yet left nothing. Either may
// be a loss, but some compilers move or rewrite their source.
data Build { rejection: List<CompilerLine>?, files: Stamps, is_unclear: Bool = false }

fn Program.compile_once(self, source: [u8]) -> Build {
  claim if succeeds {
    (result.rejection is none)
      == (@language.build is none
        or any process.run returned compiled { compiled.ending is :exited(0) })
  }

  site = @workspace.prepare_build(@source_name(), source)
  template = @language.build else return Build { rejection: none, files: site.source_stamps }
  (path, _) = @paths()
  compiled = process.run(@command(template), tool_setup(site.folder.path, keeps_errors: true))
  files = Stamps.of_tree(site.folder.path)
  if site.folder.was_lost() { fail Fault { reason: files_lost } }
  is_disturbed = site.was_source_disturbed()
  if not compiled.is_success() {
    lines = notes.compiler_lines(compiled.errors, compiled.output, path)
    return Build { rejection: lines, files, is_unclear: is_disturbed }
  }

  lacks_program = template.any(word => word.contains(`{program}`)) and not site.has_gained_files()
  Build { rejection: none, files, is_unclear: is_disturbed or lacks_program }
}

pub data Run { execution: Execution, has_lost_folder: Bool }

// Each run starts in an empty folder, so that it can't depend on which tests ran before it.
pub fn Program.run(self, take input: exec.Stdio, limits: Limits, margin: Margin) -> Run {
  // There's one run, which is allowed all of the problem's memory and no more.
  claim process.run.calls.size <= 1
  claim before process.run(_, setup) {
    setup.mode is :metered(allowed)
      and allowed == Int(limits.memory_mb) * 1024 * 1024
      and setup.max_output_bytes == Int(limits.output_mb) * 1024 * 1024
      and setup.cpu_ms >= limits.time_ms
  }

  // Nothing else that's limited keeps it from using that memory.
  claim before process.run(_, setup) {
    every limit in setup.resources { limit.1 >= Int(limits.memory_mb) * 1024 * 1024 }
  }

  claim if succeeds {
    any process.run returned execution { execution == result.execution }
  }

  scratch = @workspace.prepare_run()
  max_output_bytes = Int(limits.output_mb) * megabyte
  memory_bytes = Int(limits.memory_mb) * megabyte
  execution = process.run(@command(@language.run), Setup {
    mode: :metered(memory_bytes),
    folder: scratch.path,
    input,
    cpu_ms: limits.cutoff_ms(margin),
    max_output_bytes,
    // Linux applies this to most kinds of shared memory too.
    resources: [(:file_size, max(memory_bytes, max_output_bytes))],
  })

  has_lost_folder = scratch.was_lost()
  scratch.remove()
  Run { execution, has_lost_folder }
}
