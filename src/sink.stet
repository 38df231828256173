// Writes the output from several cores. It ends up as `io.save_or_print` would leave it, so a file
// is replaced whole and durably, or not at all.
//
// That function takes its bytes from one core, copies them, and on several cores leaves all the
// disk's work for the end. So the commonest outputs are written here.

import cores
import io
import queue
import system { Disk, FileId }
import ./turns { Stopped }

// The disk is set to work each time that this much has been written.
pub const sync_size = 8 << 20

// A `draft` is a hidden file that takes the output's name once it's complete. What's `forwarded`
// goes to `io.save_or_print`, on a core of its own.
pub type Sink = printed | discarded | draft(FileId, Path) | forwarded

// What the working cores tell the one that syncs a draft, or that's forwarded to.
pub type Message = bytes(List<u8>) | sync | end

pub locked port Helper = queue.Queue<Message> { handle }

// Its one step is opening the output that's forwarded to, which comes before any input is read.
locked port Opening = turns.Order

// Provide this around `fill`.
pub fn new_helper() -> queue.Queue<Message> { queue.Queue<Message>.new(2) }

fn helper(take request: queue.Request<Message>) -> queue.Response<Message> {
  Helper.handle(request)
}

// Calls `work` on every core, or on one if the job `is_small`. If they all succeed, what they wrote
// becomes the file, or has been printed if there's no path.
pub fn fill<E: Copy>(path: Path?, is_small: Bool, work: concurrent fn(Sink) fails E | io.Error) {
  count = turns.core_count(is_small)
  some(named) = path else return cores.each(count, _ => work(:printed))
  if named.display() == "/dev/null" { return cores.each(count, _ => work(:discarded)) }

  some((_folder, draft)) = open_draft(named) else {
    with Opening = turns.order() {
      cores.each(count + 1, core => {
        if core == 0 { return forward_to(named) }
        turns.wait_for_earlier(Opening, 1)
        work(:forwarded)
      })
    }

    return
  }

  id = draft.id()
  {
    cores.each(count + Int(not is_small), core => {
      if core < count { work(:draft(id, named)) } else { keep_syncing(id, named) }
    })

    publish(id, named)
  } catch failure {
    _ = as_cleanup(() => Disk.unlink(id))
    fail failure
  }

  // The old file is gone by now, so this failure mustn't look like one that changed nothing.
  io.sync_parent(named) catch error {
    fail io.Error { ..error, path: "{error.path} (written, but a power loss could undo that)" }
  }
}

// Whether the pieces have to be written in order, one at a time.
pub fn Sink.is_ordered(self) -> Bool { self is :printed | :forwarded }

// `at` is the bytes' offset in the output. Only tests choose `sync_every`.
pub fn Sink.write(self, at: Size, bytes: [u8], sync_every: Size = sync_size) {
  match self {
    :printed => io.with_stdout(add => add(bytes))
    :discarded => {}
    :forwarded => if not queue.put(helper, :bytes(copy bytes)) { fail Stopped {} }
    :draft(file, path) => {
      if Disk.write_at(file, at, bytes) is :failed(reason) { fail io.error(path, reason) }
      if at / sync_every != (at + bytes.size) / sync_every { _ = queue.try_put(helper, :sync) }
    }
  }
}

// Call this once, after the write that ends the output.
pub fn Sink.end(self) {
  if self is :forwarded and not queue.put(helper, :end) { fail Stopped {} }
  queue.close(helper)
}

// Returns the draft and its folder, or none if the path isn't a plain file's or a new one's, or
// something is wrong that `io.save_or_print` can report.
fn open_draft(path: Path) -> (system.OpenFile, system.OpenFile)? {
  text = path.display()
  if text.starts_with("/dev/") and not text.starts_with("/dev/shm/") { return none }
  stat = io.stat_no_follow(path) catch _ { return none }
  if stat is some(old_file) and old_file.kind is not :file { return none }

  name = try path.name()
  if not text.ends_with(name.bytes) { return none }

  :ok(folder) = Disk.open_to_change(:path(path)) else return none
  :ok(draft) = Disk.draft(folder, name.bytes, :writable, none) else return none
  (folder, draft)
}

fn keep_syncing(draft: FileId, path: Path) {
  while queue.pop(helper) is :ok(:sync) {
    if Disk.sync(draft, false) is :failed(reason) { fail io.error(path, reason) }
  }
}

fn publish(draft: FileId, path: Path) {
  if Disk.sync(draft, true) is :failed(reason) { fail io.error(path, reason) }
  match Disk.publish(draft, false, false) {
    :done => {}
    :failed(reason) => fail io.error(path, reason)
    else => fail io.error(path, :other)
  }
}

fn forward_to(path: Path) {
  io.save_or_print(path, write => {
    Opening.finish(0)
    loop {
      match queue.pop(helper) {
        :ok(:bytes(bytes)) => write(bytes)
        :ok(:end) => return
        else => fail io.error(path, :canceled)
      }
    }
  })
}
