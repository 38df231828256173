// --remove gives the usual output, and only takes the input's name once that output is safe.
import file_details
import server/scenarios {
  CommandResult, main_host, read_file, read_file_bytes, remove_file, run_command, write_file,
}
import ../main { with_tool }
import ../plain
import ./machine {
  Mode, contents, each_name_for_out, file_names, hidden_names, make_hard_link, make_link, mode_of,
  on_machine, own_names, set_mode,
}
import ./runs { Job, fail_each_call, failed_with, input_not_plain, output_not_plain, run_pausing }

test "a log is shrunk and restored with --remove, which leaves one file each time" with scenarios {
  log = "0OAzb;\n1PAyb;\n2PAxb;\n3OAwb;\n4PAvb;\n5PAub;\n6OAtb;\n7PAsb;\n8PArb;\n9OAqb;\n"
    + ":PApb;\n;PAob;\n<OAnb;\n=PAmb;\n>PAlb;\n?OAkb;\n@PAjb;\nAPAib;\nBOAhb;\nCPAgb;\n"
    + "DPAfb;\nEOAeb;\nFPAdb;\nGPAcb;\nend"
  with_tool(() => {
    expect file_names() == ["data"]
    write_file("log", log)
    write_file("log.bps", "an older output\n")
    options = each("--remove --fields 1,3x2", "--fields 1,3x2 --remove")
    expect run_command("shrink {options} log log.bps") == CommandResult {}
    expect own_names() == ["log.bps"]

    expect run_command("shrink log again.bps") == failed_with("\"log\": no such file or folder")
    expect run_command("restore --remove log.bps -") == failed_with(output_not_plain)
    expect run_command("restore log.bps -") == CommandResult { stdout: log }
    expect own_names() == ["log.bps"]

    expect run_command("restore --remove log.bps back") == CommandResult {}
    expect run_command("chart log.bps") == failed_with("\"log.bps\": no such file or folder")
    expect run_command("shrink --remove - back", input: "abc\n") == failed_with(input_not_plain)
    expect run_command("chart back")
      == CommandResult { exit_code: 1, stderr: "planes: this isn't a file that planes shrank\n" }
    expect own_names() == ["back"] and read_file("back") == log
  })
}

test "--remove gives the same output, and takes away just the input's name" (
  job: Job,
  original: List<u8>,
  mode: Mode,
  existing: Mode?,
  is_linked: Bool,
) with scenarios {
  set_time_limit(120s)
  with_tool(() => {
    (input, whole) = job.set_up(original)
    set_mode("in", mode | 0o400)
    make_hard_link("in", "hard")
    make_link("out", "link")
    output = if is_linked { "link" } else { "out" }
    var modes = List<Int>()
    for is_removing in [false, true] {
      expect contents("in") == input
      if existing is some(old_mode) {
        write_file("out", "old")
        set_mode("out", old_mode | 0o600)
      }

      expect run_command(job.command(output, is_removing)) == CommandResult {}
      expect contents("out") == whole
      modes.push(mode_of("out"))
      remove_file("out")
    }

    expect modes[0] == modes[1]
    expect own_names() == ["hard", "link"] and contents("hard") == input
  })
}

test "--remove removes an empty input, whose shrunk file is larger" with scenarios {
  with_tool(() => {
    write_file("empty", "")
    expect run_command("shrink --remove empty larger") == CommandResult {}
    expect run_command("restore --remove larger back") == CommandResult {}
    expect own_names() == ["back"] and contents("back") == []
  })
}

test "wrong arguments with --remove change nothing" with scenarios {
  with_tool(() => {
    job = each(Job.all)
    (input, _) = job.set_up()
    write_file("out", "old")
    write_file("folder/other", "")
    make_link("in", "link")
    make_link("nothing", "dangling")
    make_hard_link("in", "hard")
    on_machine(() => file_details.make_pipe("pipe", 0o600))
    (names, command) = (file_names(), "{job.name} --remove")

    for name in ["-", "link", "dangling", "pipe", "folder", "/dev/null"] {
      expect run_command("{command} {name} out") == failed_with(input_not_plain)
    }

    for name in ["-", "pipe", "folder", "/dev/null"] {
      expect run_command("{command} in {name}") == failed_with(output_not_plain)
    }

    for name in ["in", "link", "hard"] {
      expect run_command("{command} in {name}")
        == failed_with("the output would overwrite the input")
    }

    for operands in ["missing out", "in/missing out", "in nowhere/out"] {
      outcome = run_command("{command} {operands}")
      expect outcome.exit_code == 2 and outcome == run_command("{job.name} {operands}")
    }

    expect run_command("{command}=yes in out").exit_code == 2
    unknown = run_command("chart --other in").stderr.replace("--other", "--remove")
    expect run_command("chart --remove in") == CommandResult { exit_code: 2, stderr: unknown }
    expect file_names() == names and contents("in") == input and read_file("out") == "old"
  })
}

test "--remove keeps a shrunk file that's refused" with scenarios {
  with_tool(() => {
    file = plain.file("123456789")
    damaged = each(file[..15], concat([file[..21], "x"]), concat([file, "x"]))
    write_file("in", damaged)
    expect run_command("restore --remove in out").exit_code == 1
    expect own_names() == ["in"] and contents("in") == damaged
  })
}

test "an input that can't be removed leaves the old output, though a read-only one is removed"
    with scenarios {
  set_time_limit(120s)
  with_tool(() => {
    job = each(Job.all)
    (input, whole) = job.set_up()
    write_file("sub/in", input)
    set_mode("sub/in", 0o444)
    write_file("out", "old")
    command = "{job.name} --remove sub/in out"
    denied = failed_with("--remove failed, so nothing was written: \"sub/in\": access is denied")

    // The folder is closed during the first run, and before the second.
    expect run_pausing(:before_rename, command, () => set_mode("sub", 0o555)) == denied
    expect run_command(command) == denied
    expect contents("sub/in") == input and read_file("out") == "old" and hidden_names() == []

    set_mode("sub", 0o333)
    expect run_command(command) == CommandResult {}
    expect read_file_bytes("sub/in") is none and contents("out") == whole
  })
}

test "whatever fails with --remove, the input or the whole output is left" with scenarios {
  set_time_limit(120s)
  with_tool(() => {
    job = each(Job.all)
    (input, whole) = job.set_up()

    // The output is on another disk, so the removal could be saved without it.
    write_file("other/out", "old")
    main_host().edit_disk(disk => disk.mount("other"))
    outcome = simulate(() => run_command(job.command("other/out", is_removing: true)))
    is_removed = read_file_bytes("in") is none
    if outcome.exit_code == 0 { expect contents("other/out") == whole }

    scenarios.power_loss()
    if is_removed or read_file_bytes("in") != input {
      expect contents("other/out") == whole
    } else {
      expect contents("other/out") == whole or read_file("other/out") == "old"
    }
  })
}

test "whichever call fails with --remove, the input stays, and the message says what was written"
    with scenarios {
  set_time_limit(120s)
  with_tool(() => {
    job = each(Job.all)
    (_, whole) = job.set_up()
    fail_each_call(job, whole, each_name_for_out(), is_removing: true)
  })
}
