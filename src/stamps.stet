// Tells whether files were disturbed while a program was using them. Their contents can't show
// that, since a file that was half written may be whole again by the time that it's read.
//
// There are two tests. What no command has a reason to touch, such as a test's input, has to be
// *untouched*. What a contest's commands may fairly add to or make executable, such as the folder
// that a compiler writes in, only has to be *intact*.
import file_details
import io
import system { FileTime }

// Any program can put `modified` back, as `cp -p` does. None can put back `changed`, but that also
// moves when a file is renamed or has its permissions set.
data Stamp {
  is_folder: Bool,
  identity: (Int, Int),
  size: Int,
  mode: Int,
  modified: FileTime,
  changed: FileTime,
}

const executable_by_owner = 0o100

// Some files and folders, as they once were.
pub type Stamps { taken: List<(Path, Stamp?)>, follows_links: Bool }

pub fn Stamps.of(paths: [Path], follows_links: Bool = true) -> Stamps {
  Stamps { taken: paths.map(path => (path, stamp_of(path, follows_links))), follows_links }
}

// A folder and all that's in it. Its links may lead anywhere, or nowhere.
pub fn Stamps.of_tree(folder: Path) -> Stamps {
  Stamps.of(io.walk(folder, _ => true).map(entry => entry.path) + [folder], follows_links: false)
}

// Whether nothing at all has happened to them since.
pub fn Stamps.are_untouched(self) -> Bool {
  @taken.all(((path, was)) => was is not none and stamp_of(path, @follows_links) == was)
}

// Whether none has been written, removed, replaced or moved. A folder may have other entries, and a
// file may have had `chmod +x`.
pub fn Stamps.are_intact(self) -> Bool {
  var has_file_changed = false, has_folder_changed = false
  for (path, earlier) in @taken {
    (some(was), some(now)) = (earlier, stamp_of(path, @follows_links)) else return false
    if now == was { continue }
    if not now.is_still(was) { return false }
    if was.is_folder { has_folder_changed = true } else { has_file_changed = true }
  }

  // Both change when a file is taken away and put back, so stamp a file along with its folder.
  not (has_file_changed and has_folder_changed)
}

// Given that the stamps differ, whether it's only by a folder's entries or by `chmod +x`.
fn Stamp.is_still(self, was: Stamp) -> Bool {
  if @identity != was.identity or (@mode & was.mode) != was.mode { return false }
  if was.is_folder {
    // A folder that's moved keeps its time. So can one whose entries change within a clock's tick.
    @modified != was.modified or @changed.moment() == was.changed.moment()
  } else {
    @modified == was.modified and @size == was.size and (@mode & executable_by_owner) != 0
  }
}

fn stamp_of(path: Path, follows_links: Bool) -> Stamp? {
  found = try file_details.metadata(path, follow: follows_links)
  Stamp {
    is_folder: found.kind is :folder,
    identity: (found.device, found.inode),
    size: found.size,
    mode: found.mode,
    modified: found.modified,
    changed: found.changed,
  }
}
