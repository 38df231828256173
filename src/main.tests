// These tests of the command line run the real main on a simulated machine. So do those in scenes/,
// where each file begins with the rule that it covers. Their shared helpers are in machine.tests,
// runs.tests and shrunk_files.tests.
import server/scenarios { CommandResult, read_file, run_command, write_file }
import ./scenes/machine { contents, file_names }
import ./scenes/runs { Job, failed_with }

pub fn with_tool(scene: fn()) {
  scenarios.run(main, autostart: false, settings: ["STET_CORES=3"], scene)
}

test "a wrong list of fields is refused before anything is written" with scenarios {
  with_tool(() => {
    write_file("log", "123456789")
    write_file("log.bps", "precious")
    names = file_names()
    option = each(
      "--fields 4,9",
      "--fields 32x8",
      "--fields 0x2",
      "--fields=",
      "--fields -1",
      "--fields 9 --fields 8",
    )
    for output in ["log.bps", "new.bps", "-"] {
      outcome = run_command("shrink {option} log {output}")
      expect outcome.exit_code == 2 and outcome.stdout == "" and outcome.stderr.contains("--fields")
    }

    expect read_file("log.bps") == "precious" and file_names() == names
  })
}

test "a dash is standard input or output" with scenarios {
  with_tool(() => {
    expect run_command("shrink - piped.bps", input: "hello").exit_code == 0
    expect run_command("restore - -", input: contents("piped.bps"))
      == CommandResult { stdout: "hello" }
  })
}

test "wrong arguments change nothing" with scenarios {
  with_tool(() => {
    write_file("dump", "precious")
    expect run_command("{each(Job.all).name} dump ./dump")
      == failed_with("the output would overwrite the input")
    expect run_command("shrink missing dump") == failed_with("\"missing\": no such file or folder")
    expect run_command("shrink dump").exit_code == 2
    expect run_command("shrink dump new/").exit_code == 2 and read_file("new") is none

    // An output that can't be written is reported before any damage in the input.
    expect run_command("restore dump nowhere/out")
      == failed_with("\"nowhere/out\": no such file or folder")
    expect read_file("dump") == "precious"
  })
}

test "the help describes --remove" with scenarios {
  with_tool(() => {
    expect run_command(each("--help", "shrink --help", "restore --help")).stdout
      .contains("--remove")
  })
}
