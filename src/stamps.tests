import system { FakeDisk }
import tasks

with Fs, Disk, FileInfo, FileControl = FakeDisk.new()

table Event           | leaves_intact: Bool {
  nothing             | true
  file_is_read        | true
  file_is_added       | true
  made_executable     | true
  made_unreadable     | false
  written_the_same    | false
  written_in_secret   | false
  replaced_with_copy  | false
  removed             | false
  file_moved_and_back | false
  all_moved_and_back  | false
}

fn move_away_and_back(path: Path) {
  io.rename(path, "away")
  io.rename("away", path)
}

test "stamps show whatever has happened, and are intact if it did no harm" {
  io.make_folders("build/classes")
  file: Path = "build/classes/code"
  io.save(file, "code")
  file_details.make_symlink("nowhere", "build/link")
  stamps = Stamps.of_tree("build")
  _ = tasks.sleep(10ms)

  event = each(Event.all)
  match event {
    :nothing => {}
    :file_is_read => _ = io.read(file)
    :file_is_added => io.save("build/cache", "")
    :made_executable => file_details.chmod(file, 0o755)
    :made_unreadable => file_details.chmod(file, 0o200)
    :written_the_same => io.open_to_write(file).write_at(0, "code")
    :written_in_secret => {
      was = io.stat(file) else panic("it was just saved")
      io.open_to_write(file).write_at(0, "edit")
      file_details.set_times(file, was.modified, was.modified)
    }
    :replaced_with_copy => {
      file_details.copy_with_times(file, "copy")
      io.rename("copy", file)
    }
    :removed => io.remove(file)
    :file_moved_and_back => move_away_and_back(file)
    :all_moved_and_back => move_away_and_back("build")
  }

  expect stamps.are_untouched() == (event is :nothing | :file_is_read)
  expect stamps.are_intact() == event.leaves_intact
}

test "a file that was missing from the start is lost" {
  stamps = Stamps.of(["gone"])
  expect not stamps.are_untouched() and not stamps.are_intact()
}
