// Tells whether a path names a standard stream that was closed when the program started. The
// runtime puts /dev/null in such a stream's place, open the wrong way round. Using the stream then
// fails, but opening it by a name gives what looks like an empty file.

import file_details
import io
import system { Disk }
import unix

// Linux shows a descriptor as a link, whose mode says whether it's open to read or to write.
table Stream | path: Str     | link: Path  | usual_right: Int {
  input      | "/dev/stdin"  | "/dev/fd/0" | 0o400
  output     | "/dev/stdout" | "/dev/fd/1" | 0o200
  errors     | "/dev/stderr" | "/dev/fd/2" | 0o200
}

// The major and minor numbers that Linux gives /dev/null, under any name.
const null_device = (1, 3)

// `file` is what opening the path gave.
pub fn is_closed_stream(path: Path, file: io.File) -> Bool {
  if not is_null(file_details.metadata_of(file)) or not leads_to_descriptor(path) { return false }

  // If it isn't known which descriptor this is, it could be any that's closed.
  number = descriptor_number(path)
  Stream.all.any(stream => (number is none or number == Int(stream)) and stream.is_closed())
}

fn Stream.is_closed(self) -> Bool {
  link = file_details.metadata(@link, false) else return false
  link.mode & @usual_right == 0
    and file_details.metadata(@link, true) is some(file)
    and is_null(file)
}

fn is_null(file: unix.Metadata) -> Bool {
  file.kind is :char_device and (file.major, file.minor) == null_device
}

// A save would follow any other link.
fn leads_to_descriptor(path: Path) -> Bool {
  io.stat_no_follow(path)?.kind == :link and Disk.save_target(path) is :same
}

// The limits only let the first link of a chain be read, and not even that if it's a descriptor.
fn descriptor_number(link: Path) -> Int? {
  name = file_details.link_target(link).utf8_lossy() catch _ { link.display() }
  if Stream.all.first_where(stream => stream.path == name) is some(stream) { return Int(stream) }
  (name.strip_prefix("/dev/fd/") else try name.strip_prefix("/proc/self/fd/")).to_int()
}
