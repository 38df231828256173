// Writes the output from several cores. It ends up as `io.save_or_print` would leave it, so a file
// is replaced whole and durably, or not at all.
//
// That function takes its bytes from one core, copies them, and on several cores leaves all the
// disk's work for the end. Nor does it say whether a failure came after the file was replaced. So
// every plain file is written as a draft, and it only gets pipes, devices and descriptors.

import cores
import io
import queue
import system { Disk, FileId }
import tasks
import ./destination
import ./draft
import ./input_access { Access }
import ./removal { Removal }
import ./turns { Stopped }

// The disk is set to work each time that this much has been written.
pub const sync_size = 8 << 20

// What a command writes. It's printed if there's no `path`. A new file is as private as the input,
// and if the input is to be removed, an old file is only replaced if that can go ahead.
pub data Output { path: Path?, input_access: Access? = none, removal: Removal? = none }

// A `draft` is the hidden file that `draft.save` makes. What's `forwarded` goes to
// `io.save_or_print`, on a core of its own.
pub type Sink = printed | discarded | draft(FileId, Path) | forwarded

// What the working cores tell the one that syncs a draft, or that's forwarded to.
pub type Message = bytes(List<u8>) | sync | end

pub locked port Helper = queue.Queue<Message> { handle }

// Its one step is opening the output that's forwarded to, which comes before any input is read.
locked port Opening = turns.Order

// Provide this around `fill`.
pub fn new_helper() -> queue.Queue<Message> { queue.Queue<Message>.new(2) }

fn helper(take request: queue.Request<Message>) -> queue.Response<Message> {
  Helper.handle(request)
}

// Calls `work` on every core, or on one if the job `is_small`. If they all succeed, what they wrote
// becomes the output.
pub fn fill<E: Copy>(output: Output, is_small: Bool, work: concurrent fn(Sink) fails E | io.Error) {
  count = turns.core_count(is_small)
  match destination.of(output.path) {
    :printed => cores.each(count, _ => work(:printed))
    :discarded => cores.each(count, _ => work(:discarded))
    :in_place(named) => fill_in_place(named, count, work)
    :plain_file(target) => draft.save(target, output.input_access, output.removal, file => {
      fill_draft(file, target.path, is_small, work)
    })
  }
}

fn fill_in_place<E: Copy>(path: Path, count: Int, work: concurrent fn(Sink) fails E | io.Error) {
  with Opening = turns.order() {
    cores.each(count + 1, core => {
      if core == 0 { return forward_to(path) }
      turns.wait_for_earlier(Opening, 1)
      work(:forwarded)
    })
  }
}

// Unless the job is small, one more core syncs the draft as it grows.
fn fill_draft<E: Copy>(
  file: FileId,
  path: Path,
  is_small: Bool,
  work: concurrent fn(Sink) fails E | io.Error,
) {
  cores.each(turns.core_count(is_small) + Int(not is_small), core => {
    if core == 0 and not is_small { keep_syncing(file, path) } else { work(:draft(file, path)) }
  })
}

// Whether the pieces have to be written in order, one at a time.
pub fn Sink.is_ordered(self) -> Bool { self is :printed | :forwarded }

// `at` is the bytes' offset in the output. Only tests choose `sync_every`.
pub fn Sink.write(self, at: Size, bytes: [u8], sync_every: Size = sync_size) {
  match self {
    :printed => io.with_stdout(add => add(bytes))
    :discarded => {}
    :forwarded => if not queue.put(helper, :bytes(copy bytes)) { fail Stopped {} }
    :draft(file, path) => {
      // A core that only uses files might never wait, and so never hear of a signal.
      if not tasks.yield_now() { fail Stopped {} }
      if Disk.write_at(file, at, bytes) is :failed(reason) { fail io.error(path, reason) }
      if at / sync_every != (at + bytes.size) / sync_every { _ = queue.try_put(helper, :sync) }
    }
  }
}

// Call this once, after the write that ends the output.
pub fn Sink.end(self) {
  if self is :forwarded and not queue.put(helper, :end) { fail Stopped {} }
  queue.close(helper)
}

// This runs on the core that hears signals, and never blocks it. So the draft goes at once, even if
// the other cores are stuck on a disk.
fn keep_syncing(file: FileId, path: Path) {
  while queue.pop(helper) is :ok(:sync) {
    draft.sync(file, false, path) catch error {
      if not tasks.is_canceled() { fail error }
    }
  }

  if tasks.is_canceled() { draft.discard(file) }
}

fn forward_to(path: Path) {
  io.save_or_print(path, write => {
    Opening.finish(0)
    loop {
      match queue.pop(helper) {
        :ok(:bytes(bytes)) => write(bytes)
        :ok(:end) => return
        else => fail io.error(path, :canceled)
      }
    }
  })
}
