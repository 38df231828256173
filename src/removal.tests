import system { FakeDisk }

with Fs, Disk, FileInfo, FileControl = FakeDisk.new()

test "a file that's mounted by itself is refused" {
  Fs.files["dump"] = copy "abc".bytes
  for mount in [1, 2] {
    FileInfo.id_of.answer_next(:ok(unix.FileIdentity { mount, created: none }))
  }

  expect prepare("dump", "out") fails Failure.before_written(io.Error { reason: :busy, .. })
}
