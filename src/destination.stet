// Works out what kind of thing the output is, and names it in a failure that comes too late.

import file_details
import io

pub type Destination =
  | printed         // standard output
  | discarded       // /dev/null
  | in_place(Path)  // a pipe, a device or a descriptor, or else something that can't be written
  | plain_file(PlainFile)

// `named` is what the user wrote, and `path` is where any links lead. It needn't exist yet.
pub data PlainFile { named: Path, path: Path }

// The output is standard output if there's no path.
pub fn of(output: Path?) -> Destination {
  named = output else return :printed
  if named.display() == "/dev/null" { return :discarded }

  path = plain_file_at(named) else return :in_place(named)
  :plain_file(PlainFile { named, path })
}

// Follows any links to the plain file that's to be replaced or made. Returns none for any other
// output.
fn plain_file_at(path: Path) -> Path? {
  // A link to a standard stream is one that this doesn't follow.
  file = file_details.resolve_link(path) catch error {
    if error.reason is not :denied or io.stat(path) is none { refuse(path, error) }
    return none
  }

  if is_among_devices(file.display()) { return none }
  if io.stat_no_follow(file) is some(old_file) and old_file.kind is not :file { none } else { file }
}

// Nothing is made in /dev itself, even under a name that's free. But /dev/shm holds plain files,
// and `..` can lead back out of /dev. Those outputs need a draft like any other, which is what
// keeps a new one private.
fn is_among_devices(path: Str) -> Bool {
  path.starts_with("/dev/") and not path.contains("/shm/") and not path.contains("/../")
}

// Fails with the library's fuller reason why the path can't be saved, or else with `error`.
pub fn refuse(path: Path, error: io.Error) -> never {
  io.save_with(path, _ => fail error)
  fail error
}

// How a failure names an output that it has replaced, so that it doesn't look like one that changed
// nothing.
pub fn as_written(name: Str) -> Text { "{name} (written, but a power loss could undo that)" }
