// A program's own folders in .rejudge/work, and the signs that they were disturbed while in use.
//
//     NAME/build/     its source, and whatever is built from it
//     NAME/scratch/   where each of its runs and checks starts
//     NAME/output     the output that's being checked
//
// No command starts in NAME itself, which is called its home. So a file that a compiler, a run or a
// checker writes can't take the place of another's.
import io
import ./stamps { Stamps }

pub const files_lost = "its files in .rejudge/work were lost or changed"

// `work` is a folder in `state`.
pub data Workspace { state: Path, work: Path, name: Text }

fn Workspace.home(self) -> Path { "{@work}/{@name}" }

pub fn Workspace.build_folder(self) -> Path { "{@home()}/build" }

// A folder that was emptied for a command to start in.
pub type StartFolder { pub readonly path: Path, stamps: Stamps }

fn Workspace.empty_out(self, path: Path) -> StartFolder {
  io.remove_tree(path, durable: false)
  io.make_folders(path, durable: false)
  StartFolder { path, stamps: Stamps.of([@state, @work, @home(), path]) }
}

// Whether it has been removed or moved, or a folder that it's in has. They needn't be untouched,
// since the command adds files to this one, and other jobs add to those above it.
pub fn StartFolder.was_lost(self) -> Bool { not @stamps.are_intact() }

pub fn StartFolder.remove(self) { io.remove_tree(@path, durable: false) }

// A submission has one run or check at a time, so they can all use the same folder.
pub fn Workspace.prepare_run(self) -> StartFolder { @empty_out("{@home()}/scratch") }

// A folder that holds just a source.
pub type BuildSite {
  pub readonly folder: StartFolder,
  pub readonly source_stamps: Stamps,
  home_stamp: Stamps,
}

pub fn Workspace.prepare_build(self, source_name: Str, source: [u8]) -> BuildSite {
  folder = @empty_out(@build_folder())
  saved: Path = "{folder.path}/{source_name}"
  io.save(saved, source, durable: false)
  source_stamps = Stamps.of([folder.path, saved])
  BuildSite { folder, source_stamps, home_stamp: Stamps.of([@home()]) }
}

// The compiler writes in the source's folder, which would hide that it was moved away and back. But
// that also touches the home, where nothing else happens during a build.
pub fn BuildSite.was_source_disturbed(self) -> Bool {
  not (@source_stamps.are_intact() and @home_stamp.are_untouched())
}

// Whether there's more in the folder than the one file that it began with.
pub fn BuildSite.has_gained_files(self) -> Bool { io.list_names(@folder.path).size > 1 }

// An empty folder, and a file outside it that holds a run's output.
pub type CheckSite {
  pub readonly folder: StartFolder,
  pub readonly output: Path,
  output_stamps: Stamps,
}

pub fn Workspace.prepare_check(self, output: [u8]) -> CheckSite {
  folder = @prepare_run()
  saved: Path = "{@home()}/output"
  io.save(saved, output, durable: false)
  CheckSite { folder, output: saved, output_stamps: Stamps.of([@home(), saved]) }
}

pub fn CheckSite.was_disturbed(self) -> Bool {
  @folder.was_lost() or not @output_stamps.are_intact()
}

pub fn CheckSite.remove(self) {
  @folder.remove()
  io.remove(@output, durable: false)
}
