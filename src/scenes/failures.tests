// A run that fails leaves the old output or the whole new one, and its message says which.
import server/scenarios {
  CommandResult, check_all_or_nothing, main_host, read_file, run_command, write_file,
}
import ../main { with_tool }
import ../sink
import ./machine { contents, each_name_for_out, file_names, hidden_names, make_link, set_mode }
import ./runs { Job, fail_each_call, failed_with, written_note }
import ./shrunk_files { piece_size, shrunk }

test "an output is replaced by a run that succeeds, and only by that" with scenarios {
  with_tool(() => {
    text = "2000,".repeat(50) + "2001,".repeat(50) + "2002,".repeat(50) + "2003,".repeat(50) + "end"
    _ = shrunk(text)
    expect run_command("restore dump.bps -") == CommandResult { stdout: text }

    refused = run_command("restore dump dump.bps")
    expect refused.exit_code == 1 and refused.stdout == "" and refused.stderr.contains("shrank")
    failed = run_command("shrink missing dump.bps")
    expect failed.exit_code == 2 and failed.stdout == "" and failed.stderr.contains("missing")
    expect run_command("restore dump.bps -") == CommandResult { stdout: text }

    piped = "01".repeat(20) + "x"
    expect run_command("shrink - dump.bps", input: piped) == CommandResult {}
    expect run_command("restore dump.bps -") == CommandResult { stdout: piped }
    expect hidden_names() == []
  })
}

test "whatever fails, the output is the old file or the whole new one" with scenarios {
  with_tool(() => {
    job = each(Job.all)
    _ = job.set_up(List.filled(100, u8(7)))
    write_file("out", "old")
    check_all_or_nothing(job.command())
  })
}

test "whatever fails as several cores restore a pipe, the output is old or whole" with scenarios {
  set_time_limit(120s)
  with_tool(() => {
    file = shrunk(List.filled(piece_size + 10, u8(7)))
    write_file("out", "old")
    check_all_or_nothing("restore - out", input: file)
  })
}

test "whatever fails as several cores shrink a pipe or restore a file, the output is old or whole"
    with scenarios {
  set_time_limit(120s)
  original = List.filled(piece_size + 10, u8(7))
  with_tool(() => {
    _ = shrunk(original)
    write_file("out", "old")
    match each(Job.all) {
      :shrink => check_all_or_nothing("shrink - out", input: original)
      :restore => check_all_or_nothing("restore dump.bps out")
    }
  })
}

test "a failed read or write on any core leaves the old output, and no other file" with scenarios {
  set_time_limit(120s)
  original = List.filled(4 * piece_size + 10, u8(7))
  with_tool(() => {
    file = shrunk(original)
    write_file("in", original)
    fail_each_call(:shrink, file)
    write_file("in", file)
    fail_each_call(:restore, original)
  })
}

// A disk reports lost writes only once, so the last sync would succeed.
test "a sync that fails while a long file is being written fails the run" with scenarios {
  set_time_limit(120s)
  original = List.filled(sink.sync_size + piece_size, u8(7))
  with_tool(() => {
    _ = shrunk(original)
    write_file("out", "old")
    names = file_names()
    main_host().edit_disk(disk => { disk.failing_syncs = 1 })
    expect run_command("restore dump.bps out")
      == failed_with("\"out\": the system reported an error")
    expect read_file("out") == "old" and file_names() == names

    expect run_command("restore dump.bps out") == CommandResult {}
    scenarios.power_loss()
    expect contents("out") == original
  })
}

test "a failure just after a linked file is replaced says that it was written" with scenarios {
  with_tool(() => {
    file = shrunk("123456789")
    write_file("out", "old")
    make_link("out", "link")
    main_host().edit_disk(disk => { disk.syncs_before_failure = 1 })
    outcome = run_command("shrink dump link")
    expect contents("out") == file and outcome.exit_code == 2
    expect outcome.stderr == "planes: \"out {written_note}\": the system reported an error\n"
  })
}

test "however the output is named, a failure says that it was written exactly when it was"
    with scenarios {
  set_time_limit(120s)
  with_tool(() => {
    job = each(Job.all)
    (_, whole) = job.set_up()
    set_mode("in", 0o640)
    fail_each_call(job, whole, each_name_for_out(), each(some("old"), none))
  })
}
