import system { FakeDisk }

with Fs, Disk, FileInfo, FileControl = FakeDisk.new()

test "a failure says so if the disk can't tell whether the rename was made" {
  draft = open("out", none)
  Disk.publish.answer_next(:failed(:other))
  FileInfo.stat.answer_next(:failed(:denied))
  expect draft.publish(none) fails io.Error { path: "out (it may have been replaced)", .. }
}

test "a failed rename is looked for in the draft's folder, wherever that has gone" {
  Fs.files["mon/out"] = copy "old".bytes
  draft = open("mon/out", none)
  io.rename("mon", "past")
  expect Disk.publish(draft.file, false, true) is :done
  Disk.publish.answer_next(:failed(:other))
  expect draft.publish(none) fails io.Error {
    path: "mon/out (written, but a power loss could undo that)",
    ..,
  }
}
