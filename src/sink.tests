import sim
import sockets
import system { FakeDisk }
import unix { FileInfo }

with Fs, Disk, FileInfo, FileControl = FakeDisk.new(), sockets.Signals = sockets.FakeSignals.new()

const chunk_size = 5000
const chunks = 6

// Each core takes the next chunk as the commands do, and the disk is set to work after every two.
locked port NextChunk = turns.Baton<Size>
locked port Written = turns.Order

fn write_chunks() {
  with NextChunk = turns.baton<Size>(0), Written = turns.order(), Helper = new_helper() {
    fill(Output { path: "out" }, false, out => {
      while turns.take_baton(NextChunk) is some(chunk) {
        if chunk + 1 == chunks { NextChunk.retire() } else { NextChunk.give_back(chunk + 1) }
        if out.is_ordered() { turns.wait_for_earlier(Written, chunk) }
        out.write(chunk * chunk_size, List.filled(chunk_size, u8(chunk + 1)), 2 * chunk_size)
        Written.finish(chunk)
        if chunk + 1 == chunks { out.end() }
      }
    })
  }
}

const whole = List.filled_by(chunks * chunk_size, at => u8(at / chunk_size + 1))

test "a file is synced as it grows, and once more at the end" {
  write_chunks()
  syncs = Disk.sync_yielding.calls.map(call => call.args.whole)
  expect syncs.first() == false and syncs.last() == true
  expect Fs.files["out"] == whole
}

test "whatever fails while a file is synced as it grows, it's the old one or the whole new one" {
  Fs.files["out"] = copy "old".bytes
  is_done = simulate(() => sim.with_crashes(() => {
    write_chunks() catch _ { return false }
    true
  }))

  Disk.restart(Sim.below(9))
  expect Fs.files["out"] == whole or (not is_done and Fs.files["out"] == "old".bytes)
}

// A network disk can make a rename and still report that it failed.
fn write_with_failing_rename(is_renamed: Bool) {
  with Helper = new_helper() {
    fill(Output { path: "out" }, true, out => {
      out.write(0, "new")
      if is_renamed and out is :draft(file, _) { expect Disk.publish(file, false, true) is :done }
      Disk.publish.answer_next(each(:failed(:other), :timed_out))
      out.end()
    })
  }
}

test "after a rename fails, the failure says that the file was written exactly when it was" {
  Fs.files["out"] = copy "old".bytes
  if each(false, true) {
    expect write_with_failing_rename(true) fails io.Error {
      path: "out (written, but a power loss could undo that)",
      ..,
    }

    expect Fs.files["out"] == "new".bytes
  } else {
    expect write_with_failing_rename(false) fails io.Error { path: "out", .. }
    expect Fs.files["out"] == "old".bytes
  }
}

test "a disk that can't sync a folder still takes the output" {
  Fs.can_sync_folders = false
  write_chunks()
  expect Fs.files["out"] == whole
}
