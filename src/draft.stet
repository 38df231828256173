// Replaces a plain file whole and durably, or not at all. The new bytes go to a *draft*, which is a
// hidden file beside it that takes its name once it's complete. A failure or a signal removes that.

import io
import sockets
import system { At, Disk, FileId, OpenFile }
import tasks
import unix { FileInfo }
import ./destination { PlainFile }
import ./input_access { Access }
import ./permissions { Permissions }
import ./removal { Removal }
import ./turns { Stopped }

// After a signal, the program is killed if it hasn't ended in this time.
const cleanup_time = 5s

// A signal stopped the run, and the draft is gone.
pub data Signaled { signal: unix.SignalKind }

// Replacing the output would have undone that change.
pub data PermissionsChanged { output: Path }

// `file` is to take the last name of `path` in `folder`. By then the path may lead elsewhere, so
// each step goes through `folder`. `inherited` is what the old output had while the draft was made,
// and is none if there wasn't one or it was changing.
type Draft { file: OpenFile, folder: OpenFile, path: Path, inherited: Permissions? }

// Passes a new draft to `write`, and then makes it the output. A new output is as private as
// `input`. If the input's removal is `planned`, the output is only replaced if that can go ahead.
pub fn save<E: Copy>(
  output: PlainFile,
  input: Access?,
  planned: Removal?,
  write: fn(FileId) fails E | io.Error,
) {
  // Signals are only caught while there's a draft to remove. Otherwise they end the run at once.
  (published, received) = sockets.until_signal([:int, :term, :hup], cleanup_time, () => {
    draft = open(output.path, input) catch error { destination.refuse(output.named, error) }
    {
      write(draft.file.id())
      draft.publish(planned)
    } catch failure {
      draft.abandon()

      // After a signal, a failure is only its effect, such as an input that was cut short.
      if not tasks.is_canceled() { fail failure }
      return none
    }

    some(draft)
  })

  if received is some(signal) { fail Signaled { signal } }
  some(draft) = take published else fail Stopped {}
  draft.sync_folder() catch error { fail once_written(error) }
}

fn open(file: Path, input: Access?) -> Draft {
  name = file.name() else fail io.error(file, :invalid)
  if file.display().ends_with("/") { fail io.error(file, :invalid) }

  folder = match Disk.open_to_change(:path(file)) {
    :ok(folder) => folder
    :failed(reason) => fail io.error(file, reason)
  }

  // This only counts for a new file, since a draft inherits an old one's permissions.
  mode = input.map(allowed => choose_mode(allowed, folder, file, name))

  // The disk copies those at some moment between these two looks. If the looks differ, there's no
  // telling which the draft got.
  before = output_permissions(folder, file)
  draft = new_draft(folder, file, name, mode)
  inherited = if output_permissions(folder, file) == before { before } else { none }
  Draft { file: draft, folder, path: file, inherited }
}

// The mode for a new output. It may depend on that file's group, which the disk chooses. In that
// case an empty draft is made to find out, with a mode that's safe in any group.
fn choose_mode(input: Access, folder: OpenFile, file: Path, name: system.FileName) -> Int {
  in_any_group = input.new_mode(none)
  if in_any_group == input.new_mode(input.group) { return in_any_group }

  trial = new_draft(folder, file, name, in_any_group)
  details = FileInfo.stat_of(trial)
  _ = Disk.unlink(trial)
  match details {
    :ok(found) => input.new_mode(found.group)
    :failed(reason) => fail io.error(file, reason)
  }
}

fn new_draft(folder: OpenFile, file: Path, name: system.FileName, mode: Int?) -> OpenFile {
  match Disk.draft(folder, name.bytes, :writable, mode) {
    :ok(draft) => draft
    :failed(reason) => fail io.error(file, reason)
  }
}

pub fn sync(draft: FileId, is_whole: Bool, path: Path) {
  match Disk.sync_yielding(draft, is_whole) {
    :done => {}
    :failed(reason) => fail io.error(path, reason)
    else => fail io.error(path, :canceled)
  }
}

pub fn discard(draft: FileId) { _ = as_cleanup(() => Disk.unlink(draft)) }

fn Draft.abandon(self) {
  discard(@file.id())

  // If it were only dropped after a failed sync, the runtime would print a warning of its own.
  _ = Disk.close(@file.id())
}

fn Draft.publish(self, planned: Removal?) {
  claim before Disk.publish { last Draft.keeps_permissions returned true }

  sync(@file.id(), true, @path)
  written = match FileInfo.stat_of(@file) {
    :ok(found) => found
    :failed(reason) => fail io.error(@path, reason)
  }

  if planned is some(ready) { ready.check() }
  if not @keeps_permissions() { fail PermissionsChanged { output: @path } }
  match Disk.publish(@file, false, false) {
    :done => {}
    :failed(reason) if reason is not :other => fail io.error(@path, reason)
    else => {
      // The rename may have been made all the same.
      error = io.error(@path, :other)
      fail match FileInfo.stat(:in_parent(@folder.id(), @path), false) {
        :ok(found) if found.is_same_file(written) => once_written(error)
        :ok(_) | :failed(:missing) => error
        :failed(_) => io.Error { ..error, path: "{error.path} (it may have been replaced)" }
      }
    }
  }
}

// A draft can't always inherit an owner or a set-ID bit. So the output may have what it had, or
// what another run like this one has given it.
fn Draft.keeps_permissions(self) -> Bool {
  now = output_permissions(@folder, @path) else return true
  now == @inherited or now == permissions_of(@file, @path)
}

// Those of the file that has the path's last name in `folder`, or none if that name is free.
fn output_permissions(folder: OpenFile, path: Path) -> Permissions? {
  at = At.in_parent(folder.id(), path)
  var opened = Disk.open(at, :read, :default)

  // An output may be one that this user can only write.
  if opened is :failed(:denied) { opened = Disk.open(at, :write, :default) }
  match opened {
    :ok(file) => permissions_of(file, path)
    :failed(:missing) => none
    :failed(reason) => fail io.error(path, reason)
  }
}

// `path` is only for a failure's message.
fn permissions_of(file: OpenFile, path: Path) -> Permissions {
  permissions.of(file) catch reason { fail io.error(path, reason) }
}

// Makes the new name durable, unless that can't be asked of this disk or of an unreadable folder.
fn Draft.sync_folder(self) {
  sync(@folder.id(), true, @path) catch error {
    // This is for the same warning as a draft's.
    _ = Disk.close(@folder)
    if error.reason is not :invalid | :unsupported { fail error }
  }
}

fn once_written(error: io.Error) -> io.Error {
  io.Error { ..error, path: destination.as_written(error.path) }
}
