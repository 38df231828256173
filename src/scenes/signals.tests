// A run that's stopped leaves its input, the old output or the whole new one, and no hidden file.
import server/scenarios {
  read_file, read_file_bytes, set_disk_fault, start_command, wait, write_file,
}
import ../main { with_tool }
import ../samples { noise }
import ./machine { contents, each_name_for_out, hidden_names, other_names, own_names }
import ./runs { Job, Stage, Stop, start_until, sync_time }
import ./shrunk_files { piece_size }

// A pipe that's `cut` ends early because the same signal stops its writer.
type Feed = file | stalled_pipe | cut_pipe

type Tenths = Int where 0 <= it <= 25

test "Ctrl-C on a stalled pipe leaves the old output, and no hidden file" with scenarios {
  with_tool(() => {
    write_file("out", "old")
    run = start_command("shrink - out")
    run.type_bytes(noise(piece_size + 10))
    wait(1s)  // By then it has written one piece, and is waiting for the rest of the next.
    expect hidden_names().size == 1

    run.signal(:int)
    expect run.wait_for_exit(100ms) == 130 and run.stderr() == ""
    expect read_file("out") == "old"
    expect hidden_names() == []
  })
}

test "whenever a run is stopped, it leaves the old output or the whole new one, and nothing else" (
  job: Job,
  stop: Stop,
  after: Tenths,
  feed: Feed,
  has_old: Bool,
) with scenarios {
  set_time_limit(120s)
  with_tool(() => {
    (input, whole) = job.set_up(List.filled(1000, u8(7)))
    name = each_name_for_out()
    if has_old { write_file("out", "old") }
    (before, names) = (read_file_bytes("out"), other_names())

    // The signal comes in either sync or after both, and never just as one ends. A pipe that stalls
    // leads to no sync at all.
    set_disk_fault(:slow(sync_time), optional: true)
    run = start_command("{job.name} {if feed is :file { "in" } else { "-" }} {name}")
    if feed is not :file { run.type_bytes(input[..input.size / 2]) }
    wait(sync_time / 10 * after + sync_time / 20)
    (is_running, at_signal) = (run.exit_code() is none, read_file_bytes("out"))
    run.signal(stop.signal)
    if feed is :cut_pipe { run.close_input() }

    expect run.wait_for_exit(100ms) == if is_running { stop.exit_code } else { 0 }
    expect run.stderr() == "" and other_names() == names
    expect read_file_bytes("out") == at_signal
    expect at_signal == before or at_signal == whole
  })
}

test "a signal before the output is durable leaves the input" with scenarios {
  set_time_limit(120s)
  with_tool(() => {
    (job, stop, stage) = (each(Job.all), each(Stop.all), each(Stage.all))
    (input, whole) = job.set_up()
    write_file("out", "old")
    run = start_until(stage, job.command(is_removing: true))
    run.signal(stop.signal)

    expect run.wait_for_exit(100ms) == stop.exit_code and run.stderr() == ""
    expect own_names() == ["in", "out"] and contents("in") == input
    expect contents("out") == if stage is :after_rename { whole[..] } else { "old".bytes }
  })
}
