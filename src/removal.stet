// Removes the input for `--remove`.

import file_details
import io
import system { Disk, OpenFile }
import ./sink

pub type Failure = input_not_plain | output_not_plain | once_written(output: Text, cause: io.Error)

Failure is Shown {
  fn text(self) -> Text {
    match self {
      :input_not_plain => "--remove needs an INPUT that names a plain file itself"
      :output_not_plain => "--remove needs an OUTPUT that's a plain file"
      :once_written(output, cause) => "{output} ({sink.written_note}): --remove failed: {cause}"
    }
  }
}

// An input that's to be removed once `output` has been written.
pub type Removal { input: Path, file: OpenFile, output: Path }

// Call this before the input is read. It changes nothing.
pub fn prepare(from: Path?, to: Path?) -> Removal {
  input = from else fail Failure.input_not_plain

  // If it's missing, opening it gives the usual message.
  if file_details.metadata(input, false) is some(found) and found.kind is not :file {
    fail Failure.input_not_plain
  }

  file = match Disk.open(:path(input), :manage, :default) {
    :ok(file) => file
    :failed(reason) => fail io.error(input, reason)
  }

  // Nothing shows that a pipe or a device has kept what it was given.
  output = to else fail Failure.output_not_plain
  if sink.plain_file_at(output) is none { fail Failure.output_not_plain }

  Removal { input, file, output }
}

// Call this once the output is durable. The removal isn't synced, since it does no harm if a power
// loss undoes it, and so nothing can fail after it.
pub fn Removal.finish(self) {
  if Disk.unlink(@file) is :failed(reason) {
    fail Failure.once_written(@output.display(), io.error(@input, reason))
  }
}
