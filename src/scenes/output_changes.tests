// A run undoes no change to the output's permissions, and its output stays in the folder where it
// began.
import file_details
import io
import server/scenarios {
  CommandResult, HostProcess, main_host, read_file, read_file_bytes, remove_file, set_disk_fault,
  start_command, wait, write_file,
}
import ../main { with_tool }
import ./machine {
  Mode, contents, each_name_for_out, hidden_names, make_link, mode_of, names_in, on_machine,
  set_mode, set_out,
}
import ./runs { Job, Operation, failed_with, outcome_of, run_pausing, run_pausing_at, sync_time }

// What another program may do to the file "out". Each makes it first if it's missing.
type Adjustment = mode(Mode) | owner | group | another_file(Mode)

type Adjustments = List<Adjustment> where it.size <= 3

fn Adjustment.apply(self) {
  on_machine(() => {
    if self is :another_file(_) { io.remove("out") }
    if not io.exists("out") { io.save("out", "theirs") }
    match self {
      :mode(mode) | :another_file(mode) => file_details.chmod("out", mode)
      :owner => file_details.chown("out", 7, none)
      :group => file_details.chown("out", none, 7)
    }
  })
}

// The mode, owner and group of "out".
fn out_permissions() -> (Int, Int, Int)? {
  found = on_machine(() => file_details.metadata("out", true))
  found.map(file => (file.mode, file.user, file.group))
}

// The output is on another disk, so the input's removal could be saved without it.
fn set_up_folders() {
  write_file("disk/week/mon/out", "old")
  write_file("disk/week/tue/other", "")
  main_host().edit_disk(disk => disk.mount("disk"))
  make_link("disk/week/mon", "today")
}

// What another program may do to the link "today", which leads to the folder "disk/week/mon".
type Move = switch_link | remove_link | rename_folder | replace_folder | rename_parent

fn Move.apply(self) {
  on_machine(() => {
    match self {
      :switch_link | :remove_link => io.remove("today")
      :rename_folder | :replace_folder => io.rename("disk/week/mon", "disk/week/past")
      :rename_parent => io.rename("disk/week", "disk/last")
    }

    if self is :switch_link { file_details.make_symlink("disk/week/tue", "today") }
    if self is :replace_folder { io.make_folders("disk/week/mon") }
  })
}

// Where the folder is afterwards.
table Move.folder(self) -> Path {
  :switch_link or :remove_link      => "disk/week/mon"
  :rename_folder or :replace_folder => "disk/week/past"
  :rename_parent                    => "disk/last/mon"
}

test "an output that's made private during a run stays so" with scenarios {
  with_tool(() => {
    job = each(Job.all)
    (input, _) = job.set_up()
    write_file("out", "old")
    command = job.command(is_removing: each(false, true))
    expect run_pausing(:before_rename, command, () => set_mode("out", 0o600))
      == failed_with("out: its permissions, owner or group changed during the run")
    expect mode_of("out") == 0o600 and read_file("out") == "old" and contents("in") == input
    expect hidden_names() == []
  })
}

test "whatever is done to the output's permissions during a run, they stay that way" (
  job: Job,
  is_removing: Bool,
  existing: Mode?,
  adjustments: Adjustments,
) with scenarios {
  set_time_limit(120s)
  with_tool(() => {
    (input, whole) = job.set_up()
    main_host().edit_disk(disk => { disk.ignores_modes = true })
    if existing is some(mode) { Adjustment.mode(mode).apply() }
    usual = out_permissions() else (0o644, 0, 0)
    name = each_name_for_out()
    var wanted = usual, theirs: List<u8>? = none
    outcome = run_pausing(:before_rename, job.command(name, is_removing), () => {
      for adjustment in adjustments { adjustment.apply() }
      (wanted, theirs) = (out_permissions() else usual, read_file_bytes("out"))
    })

    expect out_permissions() == wanted and hidden_names() == []
    if wanted == usual {
      expect outcome.exit_code == 0 and contents("out") == whole
    } else {
      expect outcome.exit_code == 2 and outcome.stderr.contains("out: its permissions")
      expect read_file_bytes("out") == theirs and contents("in") == input
    }
  })
}

test "a chmod is only undone if it comes just as the output is replaced" with scenarios {
  set_time_limit(120s)
  with_tool(() => {
    before = each(some("old"), none)
    var operation = 1, undone = 0
    loop {
      (_, whole) = Job.shrink.set_up()
      remove_file("out")
      set_out(before)
      (outcome, adjusted) = run_pausing_at(operation, "shrink --remove in out", () => {
        Adjustment.mode(0o600).apply()
      })

      if adjusted is none { break }
      expect (outcome.exit_code == 0) == (contents("out") == whole)
      if mode_of("out") != 0o600 { undone += 1 }
      operation += 1
    }

    expect operation > 10 and undone <= 1
  })
}

// Each run drops a set-user-ID bit, so the later ones find the output changed.
test "runs that would give one output the same permissions all succeed at once" with scenarios {
  set_time_limit(120s)
  with_tool(() => {
    (_, whole) = Job.shrink.set_up()
    set_mode("in", each(0o644, 0o600))
    for adjustment in each<List<Adjustment>>([], [:mode(0o200)], [:mode(0o666), :owner]) {
      adjustment.apply()
    }

    if read_file("out") is not none and each(false, true) { set_mode("out", 0o4666) }

    // The first run's rename comes after three have started, and before the fourth.
    set_disk_fault(:slow(sync_time))
    var runs = List<HostProcess>()
    for _ in 0..4 {
      runs.push(start_command("shrink in out"))
      wait(sync_time * 2 / 5)
    }

    for run in runs { expect outcome_of(run).exit_code == 0 }
    expect contents("out") == whole and hidden_names() == []
  })
}

test "the output survives a power loss though the link to its folder was switched" with scenarios {
  with_tool(() => {
    job = each(Job.all)
    (_, whole) = job.set_up()
    set_up_folders()
    command = job.command("today/out", is_removing: true)
    outcome = run_pausing(:before_rename, command, () => Move.switch_link.apply())
    expect outcome.exit_code == 0 and read_file_bytes("in") is none

    scenarios.power_loss()
    expect contents("disk/week/mon/out") == whole
  })
}

test "wherever the output's folder goes during a run, a success survives a power loss" (
  job: Job,
  is_removing: Bool,
  move: Move,
  operation: Operation,
) with scenarios {
  set_time_limit(120s)
  with_tool(() => {
    (input, whole) = job.set_up()
    set_up_folders()
    (outcome, had_begun) = run_pausing_at(operation, job.command("today/out", is_removing), () => {
      has_begun = names_in("today") != ["out"] or contents("disk/week/mon/out") == whole
      move.apply()
      has_begun
    })

    if had_begun == true { expect outcome == CommandResult {} }
    if outcome.exit_code != 0 { expect contents("in") == input }

    // A run that hadn't begun may follow the path to its new folder.
    outputs = ["{move.folder()}/out", "disk/week/mon/out", "disk/week/tue/out"]
    scenarios.power_loss()
    if had_begun == true { expect contents(outputs[0]) == whole }
    expect outputs.any(name => read_file_bytes(name) == whole) == (outcome.exit_code == 0)
  })
}

test "an output that's made private stays so, wherever its folder has gone" with scenarios {
  with_tool(() => {
    move = each(Move.all)
    (input, _) = Job.shrink.set_up()
    set_up_folders()
    outcome = run_pausing(:before_rename, "shrink --remove in today/out", () => {
      set_mode("today/out", 0o600)
      move.apply()
    })

    expect outcome.exit_code == 2 and contents("in") == input
    expect read_file("{move.folder()}/out") == "old" and names_in(move.folder()) == ["out"]
  })
}
