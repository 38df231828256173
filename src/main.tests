// These tests run the real main on a simulated machine.
import file_details
import server/scenarios {
  CommandResult, main_host, read_file, read_file_bytes, remove_file, run_command, start_command,
  write_file,
}
import ./plain
import ./scenes/machine {
  Mode, contents, each_name_for_out, file_names, hidden_names, make_hard_link, make_link, mode_of,
  on_machine, own_names, set_mode,
}
import ./scenes/runs {
  Job, Stage, fail_each_call, failed_with, input_not_plain, operation_limit, outcome_of,
  output_not_plain, run_pausing, run_pausing_at, start_until, written_note,
}

pub fn with_tool(scene: fn()) {
  scenarios.run(main, autostart: false, settings: ["STET_CORES=3"], scene)
}

test "a wrong list of fields is refused before anything is written" with scenarios {
  with_tool(() => {
    write_file("log", "123456789")
    write_file("log.bps", "precious")
    names = file_names()
    option = each(
      "--fields 4,9",
      "--fields 32x8",
      "--fields 0x2",
      "--fields=",
      "--fields -1",
      "--fields 9 --fields 8",
    )
    for output in ["log.bps", "new.bps", "-"] {
      outcome = run_command("shrink {option} log {output}")
      expect outcome.exit_code == 2 and outcome.stdout == "" and outcome.stderr.contains("--fields")
    }

    expect read_file("log.bps") == "precious" and file_names() == names
  })
}

test "a dash is standard input or output" with scenarios {
  with_tool(() => {
    expect run_command("shrink - piped.bps", input: "hello").exit_code == 0
    expect run_command("restore - -", input: contents("piped.bps"))
      == CommandResult { stdout: "hello" }
  })
}

test "wrong arguments change nothing" with scenarios {
  with_tool(() => {
    write_file("dump", "precious")
    expect run_command("{each(Job.all).name} dump ./dump")
      == failed_with("the output would overwrite the input")
    expect run_command("shrink missing dump") == failed_with("\"missing\": no such file or folder")
    expect run_command("shrink dump").exit_code == 2
    expect run_command("shrink dump new/").exit_code == 2 and read_file("new") is none

    // An output that can't be written is reported before any damage in the input.
    expect run_command("restore dump nowhere/out")
      == failed_with("\"nowhere/out\": no such file or folder")
    expect read_file("dump") == "precious"
  })
}

test "a log is shrunk and restored with --remove, which leaves one file each time" with scenarios {
  log = "0OAzb;\n1PAyb;\n2PAxb;\n3OAwb;\n4PAvb;\n5PAub;\n6OAtb;\n7PAsb;\n8PArb;\n9OAqb;\n"
    + ":PApb;\n;PAob;\n<OAnb;\n=PAmb;\n>PAlb;\n?OAkb;\n@PAjb;\nAPAib;\nBOAhb;\nCPAgb;\n"
    + "DPAfb;\nEOAeb;\nFPAdb;\nGPAcb;\nend"
  with_tool(() => {
    expect file_names() == ["data"]
    write_file("log", log)
    write_file("log.bps", "an older output\n")
    options = each("--remove --fields 1,3x2", "--fields 1,3x2 --remove")
    expect run_command("shrink {options} log log.bps") == CommandResult {}
    expect own_names() == ["log.bps"]

    expect run_command("shrink log again.bps") == failed_with("\"log\": no such file or folder")
    expect run_command("restore --remove log.bps -") == failed_with(output_not_plain)
    expect run_command("restore log.bps -") == CommandResult { stdout: log }
    expect own_names() == ["log.bps"]

    expect run_command("restore --remove log.bps back") == CommandResult {}
    expect run_command("chart log.bps") == failed_with("\"log.bps\": no such file or folder")
    expect run_command("shrink --remove - back", input: "abc\n") == failed_with(input_not_plain)
    expect run_command("chart back")
      == CommandResult { exit_code: 1, stderr: "planes: this isn't a file that planes shrank\n" }
    expect own_names() == ["back"] and read_file("back") == log
  })
}

test "--remove gives the same output, and takes away just the input's name" (
  job: Job,
  original: List<u8>,
  mode: Mode,
  existing: Mode?,
  is_linked: Bool,
) with scenarios {
  set_time_limit(120s)
  with_tool(() => {
    (input, whole) = job.set_up(original)
    set_mode("in", mode | 0o400)
    make_hard_link("in", "hard")
    make_link("out", "link")
    output = if is_linked { "link" } else { "out" }
    var modes = List<Int>()
    for is_removing in [false, true] {
      expect contents("in") == input
      if existing is some(old_mode) {
        write_file("out", "old")
        set_mode("out", old_mode | 0o600)
      }

      expect run_command(job.command(output, is_removing)) == CommandResult {}
      expect contents("out") == whole
      modes.push(mode_of("out"))
      remove_file("out")
    }

    expect modes[0] == modes[1]
    expect own_names() == ["hard", "link"] and contents("hard") == input
  })
}

test "--remove removes an empty input, whose shrunk file is larger" with scenarios {
  with_tool(() => {
    write_file("empty", "")
    expect run_command("shrink --remove empty larger") == CommandResult {}
    expect run_command("restore --remove larger back") == CommandResult {}
    expect own_names() == ["back"] and contents("back") == []
  })
}

test "wrong arguments with --remove change nothing" with scenarios {
  with_tool(() => {
    job = each(Job.all)
    (input, _) = job.set_up()
    write_file("out", "old")
    write_file("folder/other", "")
    make_link("in", "link")
    make_link("nothing", "dangling")
    make_hard_link("in", "hard")
    on_machine(() => file_details.make_pipe("pipe", 0o600))
    (names, command) = (file_names(), "{job.name} --remove")

    for name in ["-", "link", "dangling", "pipe", "folder", "/dev/null"] {
      expect run_command("{command} {name} out") == failed_with(input_not_plain)
    }

    for name in ["-", "pipe", "folder", "/dev/null"] {
      expect run_command("{command} in {name}") == failed_with(output_not_plain)
    }

    for name in ["in", "link", "hard"] {
      expect run_command("{command} in {name}")
        == failed_with("the output would overwrite the input")
    }

    for operands in ["missing out", "in/missing out", "in nowhere/out"] {
      outcome = run_command("{command} {operands}")
      expect outcome.exit_code == 2 and outcome == run_command("{job.name} {operands}")
    }

    expect run_command("{command}=yes in out").exit_code == 2
    unknown = run_command("chart --other in").stderr.replace("--other", "--remove")
    expect run_command("chart --remove in") == CommandResult { exit_code: 2, stderr: unknown }
    expect file_names() == names and contents("in") == input and read_file("out") == "old"
  })
}

test "--remove keeps a shrunk file that's refused" with scenarios {
  with_tool(() => {
    file = plain.file("123456789")
    damaged = each(file[..15], concat([file[..21], "x"]), concat([file, "x"]))
    write_file("in", damaged)
    expect run_command("restore --remove in out").exit_code == 1
    expect own_names() == ["in"] and contents("in") == damaged
  })
}

test "the help describes --remove" with scenarios {
  with_tool(() => {
    expect run_command(each("--help", "shrink --help", "restore --help")).stdout
      .contains("--remove")
  })
}

// What another program may do to the file "in", which starts with another hard link, "hard".
type Meddling =
  | append
  | rewrite
  | rewrite_keeping_time
  | replace
  | rotate
  | relink
  | make_private
  | give_away
  | add_hard_link
  | remove_hard_link
  | rename_hard_link

// Returns the files that it leaves, with their contents.
fn Meddling.apply(self) -> List<(Text, List<u8>)> {
  on_machine(() => {
    was = io.stat("in") else return
    file = file_details.resolve_link("in")
    match self {
      :append => io.open_to_write("in").add("more")
      :rewrite => io.open_to_write("in").write_at(8, "x")
      :rewrite_keeping_time => {
        io.open_to_write("in").write_at(8, "x")
        file_details.set_times(file, was.modified, was.modified)
      }
      :replace => io.save("in", "another")
      :rotate => {
        io.rename("in", "moved")
        io.save("in", "another")
      }
      :relink => if not io.exists("moved") {
        io.rename("in", "moved")
        file_details.make_symlink("moved", "in")
      }
      :make_private => file_details.chmod(file, 0o600)
      :give_away => file_details.chown(file, 7, 7)
      :add_hard_link => if not io.exists("added") { file_details.make_hard_link(file, "added") }
      :remove_hard_link => io.remove("hard")
      :rename_hard_link => if io.exists("hard") { io.rename("hard", "renamed") }
    }
  })

  ["in", "moved"].filter_map(name => read_file_bytes(name).map(bytes => ("{name}", copy bytes)))
}

fn expect_input_kept(job: Job, meddlings: [Meddling], stage: Stage) {
  (_, whole) = job.set_up()
  make_hard_link("in", "hard")
  write_file("out", "old")
  var files = List<(Text, List<u8>)>()
  outcome = run_pausing(stage, job.command(is_removing: true), () => {
    for meddling in meddlings { files = meddling.apply() }
  })

  for (name, bytes) in files { expect contents(name) == bytes }
  expect hidden_names() == []
  cause = io.error("in", :changed)
  match stage {
    :before_rename => {
      expect outcome == failed_with("--remove failed, so nothing was written: {cause}")
      expect read_file("out") == "old"
    }
    :after_rename => {
      expect outcome == failed_with("out {written_note}: --remove failed: {cause}")
      expect contents("out") == whole
    }
  }
}

test "an input that changes during a run with --remove is kept" with scenarios {
  set_time_limit(120s)
  with_tool(() => expect_input_kept(each(Job.all), [each(Meddling.all)], each(Stage.all)))
}

type Meddlings = List<Meddling> where 1 <= it.size <= 5

test "no change to the input hides another from --remove" (
  job: Job,
  meddlings: Meddlings,
  stage: Stage,
) with scenarios {
  set_time_limit(120s)
  with_tool(() => expect_input_kept(job, meddlings, stage))
}

test "--remove keeps an input that changes while its number of hard links does" with scenarios {
  with_tool(() => {
    job = each(Job.all)
    _ = job.set_up()
    make_hard_link("in", "hard")
    var changed = List<u8>()
    outcome = run_pausing(:before_rename, job.command(is_removing: true), () => {
      if each(true, false) {
        _ = Meddling.rewrite_keeping_time.apply()
        on_machine(() => io.remove("hard"))
      } else {
        set_mode("in", 0o600)
        make_hard_link("in", "other")
      }

      changed = contents("in")
    })

    expect outcome.exit_code == 2
    expect contents("in") == changed and read_file("out") is none
  })
}

test "of two runs with --remove on two hard links of one file, the later one keeps its own"
    with scenarios {
  set_time_limit(120s)
  with_tool(() => {
    write_file("in", "123456789")
    make_hard_link("in", "hard")

    // The first removes its link while the second is syncing its folder.
    first = start_until(:before_rename, "shrink --remove in first")
    second = start_command("shrink --remove hard second")
    expect outcome_of(first).exit_code == 0
    cause = io.error("hard", :changed)
    expect outcome_of(second) == failed_with("second {written_note}: --remove failed: {cause}")
    expect own_names() == ["first", "hard", "second"] and read_file("hard") == "123456789"
    expect contents(each("first", "second")) == plain.file("123456789")
  })
}

// Each run's output is the other's input, so each might count on a file that the other removes.
test "two runs with --remove that undo each other leave a copy" with scenarios {
  set_time_limit(120s)
  with_tool(() => {
    (original, file) = Job.shrink.set_up()
    write_file("out", file)
    _ = run_pausing_at(each(1..=operation_limit), "shrink --remove in out", () => {
      run_command("restore --remove out in")
    })

    expect read_file_bytes("in") == original or read_file_bytes("out") == file
  })
}

test "an input that can't be removed leaves the old output, though a read-only one is removed"
    with scenarios {
  set_time_limit(120s)
  with_tool(() => {
    job = each(Job.all)
    (input, whole) = job.set_up()
    write_file("sub/in", input)
    set_mode("sub/in", 0o444)
    write_file("out", "old")
    command = "{job.name} --remove sub/in out"
    denied = failed_with("--remove failed, so nothing was written: \"sub/in\": access is denied")

    // The folder is closed during the first run, and before the second.
    expect run_pausing(:before_rename, command, () => set_mode("sub", 0o555)) == denied
    expect run_command(command) == denied
    expect contents("sub/in") == input and read_file("out") == "old" and hidden_names() == []

    set_mode("sub", 0o333)
    expect run_command(command) == CommandResult {}
    expect read_file_bytes("sub/in") is none and contents("out") == whole
  })
}

test "whatever fails with --remove, the input or the whole output is left" with scenarios {
  set_time_limit(120s)
  with_tool(() => {
    job = each(Job.all)
    (input, whole) = job.set_up()

    // The output is on another disk, so the removal could be saved without it.
    write_file("other/out", "old")
    main_host().edit_disk(disk => disk.mount("other"))
    outcome = simulate(() => run_command(job.command("other/out", is_removing: true)))
    is_removed = read_file_bytes("in") is none
    if outcome.exit_code == 0 { expect contents("other/out") == whole }

    scenarios.power_loss()
    if is_removed or read_file_bytes("in") != input {
      expect contents("other/out") == whole
    } else {
      expect contents("other/out") == whole or read_file("other/out") == "old"
    }
  })
}

test "whichever call fails with --remove, the input stays, and the message says what was written"
    with scenarios {
  set_time_limit(120s)
  with_tool(() => {
    job = each(Job.all)
    (_, whole) = job.set_up()
    fail_each_call(job, whole, each_name_for_out(), is_removing: true)
  })
}

test "whenever another file takes the input's name, --remove leaves it" with scenarios {
  set_time_limit(120s)
  with_tool(() => {
    _ = Job.shrink.set_up()
    (_, saved) = run_pausing_at(each(1..=operation_limit), "shrink --remove in out", () => {
      run_command("restore - in", input: plain.file("another"))
    })

    if saved is none { return }

    // If it came before the input was opened, it's the input.
    is_input = read_file_bytes("out") == plain.file("another")
    expect read_file("in") == if is_input { none } else { "another" }
  })
}
