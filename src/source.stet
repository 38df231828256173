// Reads the input straight into its caller's buffer, from any core.
//
// The cores take turns to find where their pieces are. A core calls `pass` during its turn and
// `catch_up` after it. A stream is read by the first, since it has to be read in order. A file is
// read by the second, so that the cores read it side by side.

import file_trees
import io
import system { Disk, Stdin }
import ./descriptors
import ./input_access { Access }

pub type Source { kind: Kind, draft_lock: io.File? }

type Kind =
  | named(Opened)
  | redirected(Opened)  // standard input, after `< file`
  | standard_input      // any other standard input, which is read in order

// `size` is what a regular file held when it was opened. Any other file is a stream.
type Opened = sized(file: io.File, size: Size) | stream(file: io.File)

// Opens standard input if there's no path.
pub fn open(path: Path?) -> Source {
  file = if path is some(named) { some(io.open(named)) } else { io.open_stdin() }
  draft_lock = lock_if_draft(path else "/dev/stdin")
  some(opened) = take file else return Source { kind: :standard_input, draft_lock }
  named = path else return Source { kind: :redirected(Opened.of(opened)), draft_lock }
  if descriptors.is_closed_stream(named, opened) { fail opened.error(:closed) }

  Source { kind: :named(Opened.of(opened)), draft_lock }
}

fn Opened.of(take file: io.File) -> Opened {
  if true_size(file) is some(size) { :sized(file, size) } else { :stream(file) }
}

fn Opened.file(self) -> read io.File {
  match self {
    :sized(file, _) | :stream(file) => file
  }
}

// std holds a lock on this byte of a draft while it's in use.
const draft_lock_offset = 1 << 62

// The input may be a draft that a killed run left, which the next draft of that output would clear
// away. Other files aren't locked, since that could hold up the programs that write them.
fn lock_if_draft(path: Path) -> io.File? {
  // A pipe has no real path, and nor has a file whose name is already gone.
  real = io.real_path(path) catch _ { return none }
  if not file_trees.is_unfinished(try real.cut_last('/').1) { return none }

  draft = io.open(path)
  if Disk.lock(draft.handle, draft_lock_offset, 1, :shared) is :failed(reason) {
    // Drafts aren't cleared away while they're in use, or on a disk that has no locks.
    if reason is not :busy | :unsupported { fail draft.error(reason) }
  }

  draft
}

// The files in /proc claim to be empty, and those in /sys claim to be longer than they are. Like a
// pipe, they have to be read to their end.
fn true_size(file: io.File) -> Size? {
  stat = file.stat()
  if stat.kind is not :file or stat.size <= 0 { return none }

  var last = [u8(0)]
  if (file.read_at(stat.size - 1, edit last) catch _ { 0 }) == 1 { stat.size } else { none }
}

// Whether the path leads to the file, disk or pipe that's being read. A terminal or a socket
// doesn't count, since writing to one doesn't change what's read from it.
pub fn Source.is_stored_at(self, path: Path) -> Bool {
  stat = @stat() else return false
  stat.kind is :file | :block_device | :pipe
    and io.stat(path) is some(other)
    and stat.is_same_file(other)
}

// Who may use the input, if it's a plain file.
pub fn Source.access(self) -> Access? {
  if (try @stat()).kind is not :file { return none }
  if @kind is :named(opened) { return input_access.of(opened.file()) }

  // The limits only let a file's access list be read if it was opened by a name.
  input_access.of(io.open("/dev/stdin")) catch _ { input_access.unknown }
}

// Standard input may be a plain file without being `redirected`, if it's partly read or is open for
// writing.
fn Source.stat(self) -> io.Stat? {
  match @kind {
    :named(opened) | :redirected(opened) => opened.file().stat()
    :standard_input => io.stat("/dev/stdin")
  }
}

// A stream has none.
fn Source.size(self) -> Size? {
  if @kind is :named(:sized(_, size)) | :redirected(:sized(_, size)) { size } else { none }
}

// This is false for a stream, which may be of any length.
pub fn Source.is_smaller_than(self, limit: Size) -> Bool { @size() is some(size) and size < limit }

// Fills `into` from offset `at`, and returns how many bytes that took. It's fewer only at the end.
pub fn Source.read(self, at: Size, edit into: [u8]) -> Size {
  match @kind {
    :named(opened) | :redirected(opened) => match opened {
      :sized(file, size) => read_sized(file, at, edit into[..available(size, at, into.size)])
      :stream(file) => read_stream(file, at, edit into)
    }
    :standard_input => read_standard_input(edit into)
  }
}

// Reads bytes that will be read again. A stream's can't be, so it gives none.
pub fn Source.peek(self, at: Size, edit into: [u8]) -> Size? {
  if @size() is none { none } else { @read(at, edit into) }
}

// Returns what `read` would, but may leave the bytes for `catch_up`, apart from the last few that
// are `needed_now`.
pub fn Source.pass(self, at: Size, edit into: [u8], needed_now: Size = 0) -> Size {
  require needed_now <= into.size

  size = @size() else return @read(at, edit into)
  skipped = into.size - needed_now
  if needed_now > 0 { _ = @read(at + skipped, edit into[skipped..]) }
  available(size, at, into.size)
}

// Reads any of these bytes that `pass` left.
pub fn Source.catch_up(self, at: Size, edit into: [u8]) {
  if @size() is not none { _ = @read(at, edit into) }
}

// How many of the `wanted` bytes at `at` are in a file of that size.
fn available(size: Size, at: Size, wanted: Size) -> Size { (size - at).clamp(0, wanted) }

// The file had all of these bytes when it was opened.
fn read_sized(file: io.File, at: Size, edit into: [u8]) -> Size {
  if file.read_at(at, edit into) < into.size { fail file.error(:busy) }
  into.size
}

// Unlike `read_at`, this is a wait, so a signal ends it even if the pipe has stalled.
fn read_stream(file: io.File, at: Size, edit into: [u8]) -> Size {
  file.handle.read(at, edit into) catch reason { fail file.error(reason) }
}

fn read_standard_input(edit into: [u8]) -> Size {
  var size: Size = 0
  while size < into.size {
    match Stdin.read_into(edit into[size..]) {
      :ok(count) => size += count
      :closed => break
      :failed(reason) => fail io.Error { path: "standard input", reason }
      :timed_out => fail io.Error { path: "standard input", reason: :busy }
      :canceled => fail io.Error { path: "standard input", reason: :canceled }
      :malformed => fail io.Error { path: "standard input", reason: :other }
    }
  }

  size
}
