import system { FakeDisk }

with Fs, Disk, FileInfo, FileControl = FakeDisk.new()

test "a child that passes from one thread to another is listed once" {
  Fs.files["/proc/70/task/70/children"] = copy "72 ".bytes
  Fs.files["/proc/70/task/71/children"] = copy "72 73 ".bytes
  Fs.files["/proc/73/task/73/children"] = copy "74 ".bytes
  expect family("70").map(each => each.pid) == ["70", "72", "73", "74"]
}
