import system { FakeDisk }

with Fs, Disk, FileInfo, FileControl = FakeDisk.new()

test "a file that grows is only read as far as it first went" {
  Fs.files["dump"] = copy "abc".bytes
  input = open("dump")
  io.open_to_write("dump").add("def")
  var buffer = [u8(0); 8]
  expect input.read(1, edit buffer) == 2 and buffer[..2] == "bc".bytes
  expect input.read(5, edit buffer) == 0
}

test "a file that gets shorter is a failure, and not an early end" {
  Fs.files["dump"] = copy "abcdef".bytes
  input = open("dump")
  io.open_to_write("dump").resize(4)
  var buffer = [u8(0); 8]
  expect input.read(0, edit buffer) fails io.Error { reason: :busy, .. }
}

test "passing a file's bytes only reads those that are needed now, until it catches up" {
  Fs.files["dump"] = copy "abcdef".bytes
  input = open("dump")
  var buffer = [u8('.'); 5]
  expect input.pass(2, edit buffer, needed_now: 2) == 4 and buffer[..] == "...f.".bytes
  input.catch_up(2, edit buffer[..4])
  expect buffer[..] == "cdef.".bytes
}
