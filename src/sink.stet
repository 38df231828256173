// Writes the output from several cores. It ends up as `io.save_or_print` would leave it, so a file
// is replaced whole and durably, or not at all.
//
// That function takes its bytes from one core, copies them, and on several cores leaves all the
// disk's work for the end. Nor does it say whether a failure came after the file was replaced. So
// every plain file is written here, and it only gets pipes, devices and descriptors.

import cores
import io
import queue
import sockets
import system { Disk, FileId, OpenFile }
import tasks
import unix { FileInfo }
import ./access { Access }
import ./destination { PlainFile }
import ./permissions { Permissions }
import ./removal { Removal }
import ./turns { Stopped }

// The disk is set to work each time that this much has been written.
pub const sync_size = 8 << 20

// After a signal, the program is killed if it hasn't ended in this time.
const cleanup_time = 5s

// A signal stopped the run, and the draft is gone.
pub data Signaled { signal: unix.SignalKind }

// Replacing the output would have undone that change.
pub data PermissionsChanged { output: Path }

// A `draft` is a hidden file that takes the output's name once it's complete. What's `forwarded`
// goes to `io.save_or_print`, on a core of its own.
pub type Sink = printed | discarded | draft(FileId, Path) | forwarded

// `file` is to take the last name of `path` in `folder`. By then the path may lead elsewhere, so
// each step goes through `folder`. `inherited` is what the old output had while the draft was made,
// and is none if there wasn't one or it was changing.
type Draft { file: OpenFile, folder: OpenFile, path: Path, inherited: Permissions? }

// What the working cores tell the one that syncs a draft, or that's forwarded to.
pub type Message = bytes(List<u8>) | sync | end

pub locked port Helper = queue.Queue<Message> { handle }

// Its one step is opening the output that's forwarded to, which comes before any input is read.
locked port Opening = turns.Order

// Provide this around `fill`.
pub fn new_helper() -> queue.Queue<Message> { queue.Queue<Message>.new(2) }

fn helper(take request: queue.Request<Message>) -> queue.Response<Message> {
  Helper.handle(request)
}

// Calls `work` on every core, or on one if the job `is_small`. If they all succeed, what they wrote
// becomes the file, or has been printed if there's no path. A new file is as private as `input`.
// If the input's removal is `planned`, the file is only replaced if that can go ahead.
pub fn fill<E: Copy>(
  path: Path?,
  input: Access?,
  planned: Removal?,
  is_small: Bool,
  work: concurrent fn(Sink) fails E | io.Error,
) {
  count = turns.core_count(is_small)
  match destination.of(path) {
    :printed => cores.each(count, _ => work(:printed))
    :discarded => cores.each(count, _ => work(:discarded))
    :in_place(named) => fill_in_place(named, count, work)
    :plain_file(output) => fill_file(output, input, planned, is_small, work)
  }
}

fn fill_in_place<E: Copy>(path: Path, count: Int, work: concurrent fn(Sink) fails E | io.Error) {
  with Opening = turns.order() {
    cores.each(count + 1, core => {
      if core == 0 { return forward_to(path) }
      turns.wait_for_earlier(Opening, 1)
      work(:forwarded)
    })
  }
}

fn fill_file<E: Copy>(
  output: PlainFile,
  input: Access?,
  planned: Removal?,
  is_small: Bool,
  work: concurrent fn(Sink) fails E | io.Error,
) {
  (count, file) = (turns.core_count(is_small), output.path)

  // Signals are only caught while there's a draft to remove. Otherwise they end the run at once.
  (published, received) = sockets.until_signal([:int, :term, :hup], cleanup_time, () => {
    draft = open_draft(file, input) catch error { destination.refuse(output.named, error) }
    id = draft.file.id()
    {
      cores.each(count + Int(not is_small), core => {
        if core == 0 and not is_small { keep_syncing(id, file) } else { work(:draft(id, file)) }
      })

      draft.publish(planned)
    } catch failure {
      discard(id)

      // If it were only dropped after a failed sync, the runtime would print a warning of its own.
      _ = Disk.close(id)

      // After a signal, a failure is only its effect, such as an input that was cut short.
      if not tasks.is_canceled() { fail failure }
      return none
    }

    some(draft)
  })

  if received is some(signal) { fail Signaled { signal } }
  some(draft) = take published else fail Stopped {}
  draft.sync_folder() catch error { fail once_written(error) }
}

// Whether the pieces have to be written in order, one at a time.
pub fn Sink.is_ordered(self) -> Bool { self is :printed | :forwarded }

// `at` is the bytes' offset in the output. Only tests choose `sync_every`.
pub fn Sink.write(self, at: Size, bytes: [u8], sync_every: Size = sync_size) {
  match self {
    :printed => io.with_stdout(add => add(bytes))
    :discarded => {}
    :forwarded => if not queue.put(helper, :bytes(copy bytes)) { fail Stopped {} }
    :draft(file, path) => {
      // A core that only uses files might never wait, and so never hear of a signal.
      if not tasks.yield_now() { fail Stopped {} }
      if Disk.write_at(file, at, bytes) is :failed(reason) { fail io.error(path, reason) }
      if at / sync_every != (at + bytes.size) / sync_every { _ = queue.try_put(helper, :sync) }
    }
  }
}

// Call this once, after the write that ends the output.
pub fn Sink.end(self) {
  if self is :forwarded and not queue.put(helper, :end) { fail Stopped {} }
  queue.close(helper)
}

fn open_draft(file: Path, input: Access?) -> Draft {
  name = file.name() else fail io.error(file, :invalid)
  if file.display().ends_with("/") { fail io.error(file, :invalid) }

  folder = match Disk.open_to_change(:path(file)) {
    :ok(folder) => folder
    :failed(reason) => fail io.error(file, reason)
  }

  // This only counts for a new file, since a draft inherits an old one's permissions.
  var mode = input.map(allowed => allowed.new_mode(none))
  if input is some(allowed) and mode != allowed.new_mode(allowed.group) {
    // The disk chooses a new file's group, so an empty draft is made to find out.
    trial = new_draft(folder, file, name, mode)
    details = FileInfo.stat_of(trial)
    _ = Disk.unlink(trial)
    match details {
      :ok(found) => mode = allowed.new_mode(found.group)
      :failed(reason) => fail io.error(file, reason)
    }
  }

  before = permissions.in_folder(folder, file)
  draft = new_draft(folder, file, name, mode)
  inherited = if permissions.in_folder(folder, file) == before { before } else { none }
  Draft { file: draft, folder, path: file, inherited }
}

fn new_draft(folder: OpenFile, file: Path, name: system.FileName, mode: Int?) -> OpenFile {
  match Disk.draft(folder, name.bytes, :writable, mode) {
    :ok(draft) => draft
    :failed(reason) => fail io.error(file, reason)
  }
}

// This runs on the core that hears signals, and never blocks it. So the draft goes at once, even if
// the other cores are stuck on a disk.
fn keep_syncing(draft: FileId, path: Path) {
  while queue.pop(helper) is :ok(:sync) {
    sync(draft, false, path) catch error {
      if not tasks.is_canceled() { fail error }
    }
  }

  if tasks.is_canceled() { discard(draft) }
}

fn sync(draft: FileId, is_whole: Bool, path: Path) {
  match Disk.sync_yielding(draft, is_whole) {
    :done => {}
    :failed(reason) => fail io.error(path, reason)
    else => fail io.error(path, :canceled)
  }
}

fn discard(draft: FileId) { _ = as_cleanup(() => Disk.unlink(draft)) }

fn Draft.publish(self, planned: Removal?) {
  claim before Disk.publish { last Draft.keeps_permissions returned true }

  sync(@file.id(), true, @path)
  written = match FileInfo.stat_of(@file) {
    :ok(found) => found
    :failed(reason) => fail io.error(@path, reason)
  }

  if planned is some(ready) { ready.check() }
  if not @keeps_permissions() { fail PermissionsChanged { output: @path } }
  match Disk.publish(@file, false, false) {
    :done => {}
    :failed(reason) if reason is not :other => fail io.error(@path, reason)
    else => {
      // The rename may have been made all the same.
      error = io.error(@path, :other)
      fail match FileInfo.stat(:in_parent(@folder.id(), @path), false) {
        :ok(found) if found.is_same_file(written) => once_written(error)
        :ok(_) | :failed(:missing) => error
        :failed(_) => io.Error { ..error, path: "{error.path} (it may have been replaced)" }
      }
    }
  }
}

// A draft can't always inherit an owner or a set-ID bit. So the output may have what it had, or
// what another run like this one has given it.
fn Draft.keeps_permissions(self) -> Bool {
  now = permissions.in_folder(@folder, @path) else return true
  now == @inherited or now == permissions.of(@file, @path)
}

// Makes the new name durable, unless that can't be asked of this disk or of an unreadable folder.
fn Draft.sync_folder(self) {
  sync(@folder.id(), true, @path) catch error {
    // This is for the same warning as a draft's.
    _ = Disk.close(@folder)
    if error.reason is not :invalid | :unsupported { fail error }
  }
}

fn once_written(error: io.Error) -> io.Error {
  io.Error { ..error, path: destination.as_written(error.path) }
}

fn forward_to(path: Path) {
  io.save_or_print(path, write => {
    Opening.finish(0)
    loop {
      match queue.pop(helper) {
        :ok(:bytes(bytes)) => write(bytes)
        :ok(:end) => return
        else => fail io.error(path, :canceled)
      }
    }
  })
}
