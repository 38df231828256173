// Helpers that make shrunk files with the real commands, read them and take them apart.
import server/scenarios { CommandResult, read_file, run_command, write_file }
import ../archive
import ../block { block_size, header_size }
import ./machine { contents }

pub const piece_size = archive.piece_blocks * block_size

pub const version1: [u8] = embed "../../saved/version1.bps"
pub const version2: [u8] = embed "../../saved/version2.bps"
pub const version3: [u8] = embed "../../saved/version3.bps"

pub fn shrunk(original: [u8]) -> List<u8> {
  write_file("dump", original)
  expect run_command("shrink dump dump.bps") == CommandResult {}
  contents("dump.bps")
}

pub fn shrunk_with(fields: Str, original: [u8]) -> List<u8> {
  write_file("dump", original)
  expect run_command("shrink --fields {fields} dump dump.bps") == CommandResult {}
  contents("dump.bps")
}

pub fn restored(file: [u8]) -> List<u8> {
  write_file("in.bps", file)
  expect run_command("restore in.bps out") == CommandResult {}
  contents("out")
}

// Expects both commands to refuse the file, with the old output left alone, and returns the
// message.
pub fn why_refused(file: [u8]) -> Text {
  write_file("in.bps", file)
  write_file("out", "precious")
  outcome = run_command("restore in.bps out")
  expect outcome.exit_code == 1 and outcome.stdout == ""
  expect read_file("out") == "precious"
  expect run_command("chart in.bps") == outcome
  outcome.stderr
}

// Where each block of a shrunk file starts.
pub fn block_offsets(file: [u8]) -> List<Int> {
  var offsets = List<Int>(), at = 4
  while at < file.size {
    offsets.push(at)
    at += header_size + file.load_le16(at + 3)
  }

  offsets
}
