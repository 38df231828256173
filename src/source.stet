// Reads the input straight into its caller's buffer, from any core.

import file_trees
import io
import system { Disk, Stdin }
import ./input_access { Access }
import ./descriptors

// `file` is none for standard input, unless that's redirected from a file. `size` is what a regular
// file held when it was opened. Any other input has none, and has to be read in order.
pub type Source { file: io.File?, is_named: Bool, pub readonly size: Size?, draft_lock: io.File? }

// Opens standard input if there's no path.
pub fn open(path: Path?) -> Source {
  file = if path is some(named) { some(io.open(named)) } else { io.open_stdin() }
  draft_lock = lock_if_draft(path else "/dev/stdin")
  some(opened) = file else return Source { file: none, is_named: false, size: none, draft_lock }
  if path is some(named) and descriptors.is_closed_stream(named, opened) {
    fail opened.error(:closed)
  }

  size = true_size(opened)
  Source { file, is_named: path is not none, size, draft_lock }
}

// std holds a lock on this byte of a draft while it's in use.
const draft_lock_offset = 1 << 62

// The input may be a draft that a killed run left, which the next draft of that output would clear
// away. Other files aren't locked, since that could hold up the programs that write them.
fn lock_if_draft(path: Path) -> io.File? {
  // A pipe has no real path, and nor has a file whose name is already gone.
  real = io.real_path(path) catch _ { return none }
  if not file_trees.is_unfinished(try real.cut_last('/').1) { return none }

  draft = io.open(path)
  if Disk.lock(draft.handle, draft_lock_offset, 1, :shared) is :failed(reason) {
    // Drafts aren't cleared away while they're in use, or on a disk that has no locks.
    if reason is not :busy | :unsupported { fail draft.error(reason) }
  }

  draft
}

// The files in /proc claim to be empty, and those in /sys claim to be longer than they are. Like a
// pipe, they have to be read to their end.
fn true_size(file: io.File) -> Size? {
  stat = file.stat()
  if stat.kind is not :file or stat.size <= 0 { return none }

  var last = [u8(0)]
  if (file.read_at(stat.size - 1, edit last) catch _ { 0 }) == 1 { stat.size } else { none }
}

// Whether the path leads to the file, disk or pipe that's being read. A terminal or a socket
// doesn't count, since writing to one doesn't change what's read from it.
pub fn Source.is_stored_at(self, path: Path) -> Bool {
  stat = @stat() else return false
  stat.kind is :file | :block_device | :pipe
    and io.stat(path) is some(other)
    and stat.is_same_file(other)
}

// Who may use the input, if it's a plain file.
pub fn Source.access(self) -> Access? {
  if (try @stat()).kind is not :file { return none }
  if @is_named and @file is some(file) { return input_access.of(file) }

  // The limits only let a file's access list be read if it was opened by a name.
  input_access.of(io.open("/dev/stdin")) catch _ { input_access.unknown }
}

// Standard input may be a plain file even without `file`, if it's partly read or open for writing.
fn Source.stat(self) -> io.Stat? {
  if @file is some(file) { file.stat() } else { io.stat("/dev/stdin") }
}

// Fills `into` from offset `at`, and returns how many bytes that took. It's fewer only at the end.
pub fn Source.read(self, at: Size, edit into: [u8]) -> Size {
  file = @file else return read_standard_input(edit into)
  wanted = @available(at, into.size) else return read_stream(file, at, edit into)
  if file.read_at(at, edit into[..wanted]) < wanted { fail file.error(:busy) }
  wanted
}

// How many of the `wanted` bytes at `at` there are, if that's known without reading them.
pub fn Source.available(self, at: Size, wanted: Size) -> Size? {
  ((try @size) - at).clamp(0, wanted)
}

// Unlike `read_at`, this is a wait, so a signal ends it even if the pipe has stalled.
fn read_stream(file: io.File, at: Size, edit into: [u8]) -> Size {
  file.handle.read(at, edit into) catch reason { fail file.error(reason) }
}

fn read_standard_input(edit into: [u8]) -> Size {
  var size: Size = 0
  while size < into.size {
    match Stdin.read_into(edit into[size..]) {
      :ok(count) => size += count
      :closed => break
      :failed(reason) => fail io.Error { path: "standard input", reason }
      :timed_out => fail io.Error { path: "standard input", reason: :busy }
      :canceled => fail io.Error { path: "standard input", reason: :canceled }
      :malformed => fail io.Error { path: "standard input", reason: :other }
    }
  }

  size
}
