// A new output, and its hidden file, let in nobody whom the input shuts out.
import file_details
import server/scenarios { CommandResult, main_host, run_command, write_file }
import ../main { with_tool }
import ./machine { Mode, each_name_for_out, hidden_names, mode_of, on_machine, set_mode }
import ./runs { Job, outcome_of, start_until }

// What someone who doesn't own a file may do with it.
fn rights(mode: Int, is_in_group: Bool) -> Int {
  (if is_in_group { mode >> 3 } else { mode }) & 7
}

test "a new output is as private as its input" with scenarios {
  (umask, input, output) = each(
    (0o022, 0o600, 0o600),
    (0o022, 0o640, 0o640),
    (0o022, 0o444, 0o644),
    (0o022, 0o400, 0o600),
    (0o022, 0o755, 0o644),
    (0o077, 0o644, 0o600),
  )
  with_tool(() => {
    main_host().edit_disk(disk => { disk.default_umask = umask })
    write_file("dump", "123456789")
    set_mode("dump", input)
    expect run_command("shrink dump dump.bps") == CommandResult {}
    expect mode_of("dump.bps") == output

    set_mode("dump.bps", input)
    expect run_command("restore dump.bps out") == CommandResult {}
    expect mode_of("out") == output
  })
}

test "whatever the modes, a new output lets in nobody whom the input shuts out" (
  job: Job,
  input: Mode,
  umask: Mode,
  is_other_group: Bool,
  existing: Mode?,
) with scenarios {
  set_time_limit(120s)
  with_tool(() => {
    _ = job.set_up()
    set_mode("in", input)
    if is_other_group { on_machine(() => file_details.chown("in", 7, 7)) }

    if existing is some(mode) {
      write_file("out", "old")
      set_mode("out", mode)
    }

    name = each_name_for_out()
    main_host().edit_disk(disk => { (disk.default_umask, disk.ignores_modes) = (umask, true) })
    run = start_until(:before_rename, job.command(name))
    [hidden] = hidden_names() else panic("there's one partial file")
    partial = mode_of("./{hidden}")
    expect outcome_of(run).exit_code == 0

    output = mode_of("out")
    expect partial & ~output & 0o077 == 0
    if existing is some(mode) {
      expect output == mode
      return
    }

    usual = 0o666 & ~umask
    expect output & ~usual == 0 and output >> 6 == usual >> 6
    for in_inputs in [false, true] {
      for in_outputs in [false, true] {
        if in_inputs != in_outputs and not is_other_group { continue }
        expect rights(output, in_outputs) & ~rights(input, in_inputs) == 0
      }
    }

    // Nothing is withheld without a reason.
    if not is_other_group or rights(input, true) == rights(input, false) {
      expect output == usual & (input | 0o700)
    }
  })
}
