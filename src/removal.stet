// Removes the input for `--remove`. It's checked at the start, before the output takes its name,
// when a failure still changes nothing, and again just before it goes.

import file_details
import io
import system { Disk, OpenFile }
import unix { FileControl, FileInfo, Metadata }
import ./destination

pub type Failure =
  | input_not_plain
  | output_not_plain
  | before_written(cause: io.Error)
  | once_written(output: Text, cause: io.Error)

Failure is Shown {
  fn text(self) -> Text {
    match self {
      :input_not_plain => "--remove needs an INPUT that names a plain file itself"
      :output_not_plain => "--remove needs an OUTPUT that's a plain file"
      :before_written(cause) => "--remove failed, so nothing was written: {cause}"
      :once_written(output, cause) => "{destination.as_written(output)}: --remove failed: {cause}"
    }
  }
}

// An input that's to be removed once `output` has been written.
pub type Removal { input: Path, file: OpenFile, at_start: Metadata, output: Path }

// Call this before the input is read. It changes nothing.
pub fn prepare(from: Path?, to: Path?) -> Removal {
  input = from else fail Failure.input_not_plain

  // If it's missing, opening it gives the usual message.
  if file_details.metadata(input, false) is some(found) and found.kind is not :file {
    fail Failure.input_not_plain
  }

  file = match Disk.open(:path(input), :manage, :default) {
    :ok(file) => file
    :failed(reason) => fail io.error(input, reason)
  }

  // Nothing shows that a pipe or a device has kept what it was given.
  :plain_file(target) = destination.of(to) else fail Failure.output_not_plain

  planned = Removal { input, at_start: file_details.metadata_of(file), file, output: target.named }
  planned.check()
  planned
}

// Fails unless the input could go now. Call this while the output is still as it was.
pub fn Removal.check(self) {
  {
    @check_unchanged()
    @check_removable()
  } catch cause {
    fail Failure.before_written(cause)
  }
}

fn Removal.check_removable(self) {
  name = @input.name() else fail io.error(@input, :invalid)
  folder = match FileInfo.open_parent(@input, :manage) {
    :ok(folder) => folder
    :failed(reason) => fail io.error(@input, reason)
  }

  // This is a dry run, since rmdir can't remove a file. Linux only says `not_folder` once the name
  // has passed its tests for a read-only disk, a closed or sticky folder and an immutable file.
  match FileControl.remove_folder_in(folder, name.bytes) {
    :failed(:not_folder) => {}
    :failed(reason) => fail io.error(@input, reason)
    :done => fail io.error(@input, :changed)
  }

  // That misses a file that's mounted by itself, as in a container.
  if mount_of(folder, @input) != mount_of(@file, @input) { fail io.error(@input, :busy) }
}

fn mount_of(file: OpenFile, path: Path) -> Int? {
  match FileInfo.id_of(file) {
    :ok(identity) => identity.mount
    :unsupported => none
    :failed(reason) => fail io.error(path, reason)
  }
}

// What's been added to the input or rewritten since the start may not be in the output.
fn Removal.check_unchanged(self) {
  now = file_details.metadata(@input, false) else fail io.error(@input, :missing)
  if not is_unchanged(@at_start, now) { fail io.error(@input, :changed) }
}

fn is_unchanged(before: Metadata, now: Metadata) -> Bool {
  // Any change moves `changed`, unless it comes within one tick of the disk's clock.
  now.is_same_file(before)
    and now.changed == before.changed
    and (now.size, now.modified, now.links) == (before.size, before.modified, before.links)
    and (now.mode, now.user, now.group) == (before.mode, before.user, before.group)
}

// Call this once the output is durable. The removal isn't synced, since it does no harm if a power
// loss undoes it, and so nothing can fail after it.
pub fn Removal.finish(self) {
  claim before Disk.unlink { last is_unchanged returned true }
  claim if succeeds { Disk.unlink returned :done }

  {
    @check_unchanged()
    if Disk.unlink(@file) is :failed(reason) { fail io.error(@input, reason) }
  } catch cause {
    fail Failure.once_written(@output.display(), cause)
  }
}
