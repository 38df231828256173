// The command line. It exits with 1 if a shrunk file is refused, and with 2 for wrong arguments or
// a file that can't be read, written or removed.

import cli
import io
import sockets { Signals }
import system
import ./archive
import ./chart
import ./destination
import ./draft
import ./layout { Layout }
import ./removal { Removal }
import ./sink { Output }
import ./source { Source }
import ./turns

// Shrinks numeric dumps by regrouping them into byte and bit planes. Use - for standard input or
// output. With --remove, shrink and restore remove INPUT once OUTPUT is written.
type Command =
  | shrink(input: cli.FileOrDash, output: cli.FileOrDash, Shrink)  // write a smaller copy of a dump
  | restore(input: cli.FileOrDash, output: cli.FileOrDash, Restore)  // get the original back
  | chart(input: cli.FileOrDash)  // show where a shrunk file's space went

// The last `--fields` counts. They're all kept, since only then is each one checked.
data Shrink {
  fields: List<Layout>,  // a record's field sizes, such as 4,3x2. The last LIST counts
  remove: Bool,          // remove INPUT once OUTPUT is written. Both have to be plain files
}

data Restore {
  remove: Bool,  // remove INPUT once OUTPUT is written. Both have to be plain files
}

Command is cli.Cli
Shrink is cli.Cli { fields as "--fields LIST" }
Restore is cli.Cli

type OutputIsInput {}

// `output` is none for standard output. Either stream may be redirected to the other's file.
fn open_input(input: cli.FileOrDash, output: Path?) -> Source {
  // Opening a named pipe would wait, so two names are compared first.
  if input.path() is some(from) and output is some(to) and io.is_same_file(from, to) {
    fail OutputIsInput {}
  }

  opened = source.open(input.path())
  if opened.is_stored_at(output else "/dev/stdout") { fail OutputIsInput {} }
  opened
}

type Job = shrink(fields: Layout?) | restore

// Writes the output, and then removes the input if that's asked for.
fn convert(job: Job, from: cli.FileOrDash, to: cli.FileOrDash, is_removing: Bool) {
  planned = if is_removing { some(removal.prepare(from.path(), to.path())) } else { none }
  input = open_input(from, to.path())
  output = Output { path: to.path(), input_access: input.access(), removal: planned }
  match job {
    :shrink(fields) => archive.shrink(input, output, fields)
    :restore => archive.restore(input, output)
  }

  if output.removal is some(ready) { ready.finish() }
}

spec fn asks_for_removal(command: Command) -> Bool {
  match command {
    :shrink(_, _, options) => options.remove
    :restore(_, _, options) => options.remove
    :chart(_) => false
  }
}

fn run(command: Command) {
  // The input is only removed when that's asked for, and once the job has succeeded.
  claim before Removal.finish {
    asks_for_removal(command) and (archive.shrink returned _ or archive.restore returned _)
  }

  claim if succeeds and asks_for_removal(command) { Removal.finish returned _ }

  // Besides that, a run only removes its own drafts. `plain_file_at` may make one to get a
  // failure's message, and the check makes a dry run.
  claim never uses Fs.remove except [
    sink.fill,
    destination.plain_file_at,
    Removal.check,
    Removal.finish,
  ]

  match command {
    :shrink(input, output, options) =>
      convert(:shrink(options.fields.last()), input, output, options.remove)
    :restore(input, output, options) => convert(:restore, input, output, options.remove)
    :chart(input) => io.write_stdout(chart.draw(archive.measure(open_input(input, none))))
  }
}

fn main() -> u8 {
  command = cli.read<Command>("planes") catch e { return cli.report(e) }
  run(command) catch failure {
    return match failure {
      archive.Refusal(refusal) => io.report(1, "planes: {system.unquoted_line(refusal.text())}")
      OutputIsInput(_) => io.report(2, "planes: the output would overwrite the input")
      removal.Failure(problem) => io.report(2, "planes: {system.unquoted_line(problem.text())}")
      io.Error(error) => io.report(2, "planes: {error}")
      turns.Stopped(_) => io.report(2, "planes: the work was interrupted")
      draft.PermissionsChanged(changed) => io.report(
        2,
        "planes: {changed.output}: its permissions, owner or group changed during the run",
      )
      draft.Signaled(stop) => {
        Signals.exit_with_signal(stop.signal)
        stop.signal.exit_code()
      }
    }
  }

  0
}
