// Helpers that run a command, and pause it, stop it or fail its disk partway through.
import sim
import unix
import server/scenarios {
  CommandResult, HostProcess, main_host, read_file_bytes, run_command, set_disk_fault,
  start_command, wait, write_file,
}
import ../plain
import ./machine { contents, mode_of, other_names, set_out }

pub type Job = shrink | restore

// Writes the job's input to the file "in", and returns it with the output that it should give.
pub fn Job.set_up(self, original: [u8] = "123456789") -> (List<u8>, List<u8>) {
  file = plain.file(original)
  (input, output) = if self is :shrink { (copy original, file) } else { (file, copy original) }
  write_file("in", input)
  (input, output)
}

// The command line that does the job on the file "in".
pub fn Job.command(self, output: Str = "out", is_removing: Bool = false) -> Text {
  "{@name} {if is_removing { "--remove " } else { "" }}in {output}"
}

// How a run ends if its arguments are wrong, or a file can't be read, written or removed.
pub fn failed_with(message: Str) -> CommandResult {
  CommandResult { exit_code: 2, stderr: "planes: {message}\n" }
}

pub const written_note = "(written, but a power loss could undo that)"

pub const input_not_plain = "--remove needs an INPUT that names a plain file itself"
pub const output_not_plain = "--remove needs an OUTPUT that's a plain file"

pub table Stop | signal: unix.SignalKind | exit_code: Int {
  interrupt    | :int                    | 130
  terminate    | :term                   | 143
  hang_up      | :hup                    | 129
}

// On a slow disk each sync takes this long, and nothing else takes any time.
pub const sync_time = 1s

// A short run syncs its hidden file, gives that the output's name, and then syncs the folder. Each
// stage is the middle of one of those syncs.
pub table Stage | time: Duration {
  before_rename | sync_time / 2
  after_rename  | sync_time * 3 / 2
}

// Starts the command on a slow disk, which stays slow, and waits until it has reached the stage.
pub fn start_until(stage: Stage, command: Str) -> HostProcess {
  set_disk_fault(:slow(sync_time))
  run = start_command(command)
  wait(stage.time)
  run
}

// Waits for far longer than the run's syncs can take.
pub fn outcome_of(run: HostProcess) -> CommandResult {
  exit_code = run.wait_for_exit(10 * sync_time) else panic("the run hasn't ended")
  CommandResult { exit_code, stdout: run.stdout(), stderr: run.stderr() }
}

// Runs the command, and calls `meanwhile` when it's at that stage. The disk is quick again by then,
// so that the run can't move on while `meanwhile` waits for syncs of its own.
pub fn run_pausing(stage: Stage, command: Str, meanwhile: fn()) -> CommandResult {
  run = start_until(stage, command)
  set_disk_fault(:ok)
  meanwhile()
  outcome_of(run)
}

// No short run makes this many file operations, as `run_pausing_at` checks. So the numbers up to it
// cover every moment of one.
pub const operation_limit = 70

pub type Operation = Int where 1 <= it <= operation_limit

// Runs the command, and calls `meanwhile` just before that file operation. The second result is
// none if the run ended first.
pub fn run_pausing_at<R: Owned>(
  operation: Operation,
  command: Str,
  meanwhile: concurrent fn() -> R,
) -> (CommandResult, R?) {
  (outcome, answer) =
    sim.pause_at_file_operation(operation, 1m, () => run_command(command), _ => meanwhile())
  if operation == operation_limit { expect answer is none }
  (outcome, answer)
}

// Runs the job with each of its calls to the disk failing in turn, until it makes no more. Each
// time, "in" starts as it is now, and "out" with the contents `before`. `output` leads to "out".
pub fn fail_each_call(
  job: Job,
  whole: [u8],
  output: Str = "out",
  before: Str? = "old",
  is_removing: Bool = false,
) {
  (input, mode, names) = (contents("in"), mode_of("in"), other_names())
  var calls = 0
  loop {
    set_out(before)
    main_host().edit_disk(disk => { disk.failing_calls = [calls] })
    outcome = run_command(job.command(output, is_removing))
    has_failed = main_host().edit_disk(disk => replace(edit disk.failing_calls, []).is_empty())
    expect outcome.exit_code == 0 or (has_failed and outcome.exit_code == 2)
    if outcome.exit_code == 0 or outcome.stderr.contains(written_note) {
      expect contents("out") == whole
      if before is none { expect mode_of("out") == mode }
    } else {
      expect read_file_bytes("out") == before.map(text => copy text.bytes)
    }

    if is_removing and outcome.exit_code == 0 {
      expect read_file_bytes("in") is none
      write_file("in", input)
    }

    expect contents("in") == input and other_names() == names
    if not has_failed { return }
    calls += 1
  }
}
