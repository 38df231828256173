// --remove keeps an input that changes during the run.
import file_details
import io
import server/scenarios { read_file, read_file_bytes, run_command, start_command, write_file }
import ../main { with_tool }
import ../plain
import ./machine { contents, hidden_names, make_hard_link, on_machine, own_names, set_mode }
import ./runs {
  Job, Stage, failed_with, operation_limit, outcome_of, run_pausing, run_pausing_at, start_until,
  written_note,
}

// What another program may do to the file "in", which starts with another hard link, "hard".
type Meddling =
  | append
  | rewrite
  | rewrite_keeping_time
  | replace
  | rotate
  | relink
  | make_private
  | give_away
  | add_hard_link
  | remove_hard_link
  | rename_hard_link

type Meddlings = List<Meddling> where 1 <= it.size <= 5

// Returns the files that it leaves, with their contents.
fn Meddling.apply(self) -> List<(Text, List<u8>)> {
  on_machine(() => {
    was = io.stat("in") else return
    file = file_details.resolve_link("in")
    match self {
      :append => io.open_to_write("in").add("more")
      :rewrite => io.open_to_write("in").write_at(8, "x")
      :rewrite_keeping_time => {
        io.open_to_write("in").write_at(8, "x")
        file_details.set_times(file, was.modified, was.modified)
      }
      :replace => io.save("in", "another")
      :rotate => {
        io.rename("in", "moved")
        io.save("in", "another")
      }
      :relink => if not io.exists("moved") {
        io.rename("in", "moved")
        file_details.make_symlink("moved", "in")
      }
      :make_private => file_details.chmod(file, 0o600)
      :give_away => file_details.chown(file, 7, 7)
      :add_hard_link => if not io.exists("added") { file_details.make_hard_link(file, "added") }
      :remove_hard_link => io.remove("hard")
      :rename_hard_link => if io.exists("hard") { io.rename("hard", "renamed") }
    }
  })

  ["in", "moved"].filter_map(name => read_file_bytes(name).map(bytes => ("{name}", copy bytes)))
}

fn expect_input_kept(job: Job, meddlings: [Meddling], stage: Stage) {
  (_, whole) = job.set_up()
  make_hard_link("in", "hard")
  write_file("out", "old")
  var files = List<(Text, List<u8>)>()
  outcome = run_pausing(stage, job.command(is_removing: true), () => {
    for meddling in meddlings { files = meddling.apply() }
  })

  for (name, bytes) in files { expect contents(name) == bytes }
  expect hidden_names() == []
  cause = io.error("in", :changed)
  match stage {
    :before_rename => {
      expect outcome == failed_with("--remove failed, so nothing was written: {cause}")
      expect read_file("out") == "old"
    }
    :after_rename => {
      expect outcome == failed_with("out {written_note}: --remove failed: {cause}")
      expect contents("out") == whole
    }
  }
}

test "an input that changes during a run with --remove is kept" with scenarios {
  set_time_limit(120s)
  with_tool(() => expect_input_kept(each(Job.all), [each(Meddling.all)], each(Stage.all)))
}

test "no change to the input hides another from --remove" (
  job: Job,
  meddlings: Meddlings,
  stage: Stage,
) with scenarios {
  set_time_limit(120s)
  with_tool(() => expect_input_kept(job, meddlings, stage))
}

test "--remove keeps an input that changes while its number of hard links does" with scenarios {
  with_tool(() => {
    job = each(Job.all)
    _ = job.set_up()
    make_hard_link("in", "hard")
    var changed = List<u8>()
    outcome = run_pausing(:before_rename, job.command(is_removing: true), () => {
      if each(true, false) {
        _ = Meddling.rewrite_keeping_time.apply()
        on_machine(() => io.remove("hard"))
      } else {
        set_mode("in", 0o600)
        make_hard_link("in", "other")
      }

      changed = contents("in")
    })

    expect outcome.exit_code == 2
    expect contents("in") == changed and read_file("out") is none
  })
}

test "whenever another file takes the input's name, --remove leaves it" with scenarios {
  set_time_limit(120s)
  with_tool(() => {
    _ = Job.shrink.set_up()
    (_, saved) = run_pausing_at(each(1..=operation_limit), "shrink --remove in out", () => {
      run_command("restore - in", input: plain.file("another"))
    })

    if saved is none { return }

    // If it came before the input was opened, it's the input.
    is_input = read_file_bytes("out") == plain.file("another")
    expect read_file("in") == if is_input { none } else { "another" }
  })
}

test "of two runs with --remove on two hard links of one file, the later one keeps its own"
    with scenarios {
  set_time_limit(120s)
  with_tool(() => {
    write_file("in", "123456789")
    make_hard_link("in", "hard")

    // The first removes its link while the second is syncing its folder.
    first = start_until(:before_rename, "shrink --remove in first")
    second = start_command("shrink --remove hard second")
    expect outcome_of(first).exit_code == 0
    cause = io.error("hard", :changed)
    expect outcome_of(second) == failed_with("second {written_note}: --remove failed: {cause}")
    expect own_names() == ["first", "hard", "second"] and read_file("hard") == "123456789"
    expect contents(each("first", "second")) == plain.file("123456789")
  })
}

// Each run's output is the other's input, so each might count on a file that the other removes.
test "two runs with --remove that undo each other leave a copy" with scenarios {
  set_time_limit(120s)
  with_tool(() => {
    (original, file) = Job.shrink.set_up()
    write_file("out", file)
    _ = run_pausing_at(each(1..=operation_limit), "shrink --remove in out", () => {
      run_command("restore --remove out in")
    })

    expect read_file_bytes("in") == original or read_file_bytes("out") == file
  })
}
