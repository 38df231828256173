// Each version of the format has the bytes that it always had, and is still read.
import codec
import sha256
import server/scenarios { CommandResult, run_command, write_file }
import ../main { with_tool }
import ../regroup
import ../usage
import ./shrunk_files { restored, shrunk, shrunk_with, version1, version2, version3 }

// Each checksum is the input's CRC-32C, and then that of its length.
test "the file's format, worked by hand" with scenarios {
  with_tool(() => {
    expect shrunk([]) == concat(["BPS", [2], [0, 0, 0, 0, 0], u32(0x8c28_b28a).le_bytes()])

    // 0xe3069283 is the published CRC-32C of these digits.
    digits = u32(0xe306_9283 ^ 0x872f_cb77).le_bytes()
    expect shrunk("123456789") == concat(["BPS", [2], [0, 9, 0, 9, 0], digits, "123456789"])

    // 0x8a9136aa is the published CRC-32C of 32 zeros, which are one constant plane.
    zeros = u32(0x8a91_36aa ^ 0x8128_d713).le_bytes()
    expect shrunk(List.filled(32, u8(0))) == concat(["BPS", [2], [1, 32, 0, 2, 0], zeros, [1, 0]])
  })
}

test "the first version's format, worked by hand" with scenarios {
  with_tool(() => {
    expect restored(concat(["BPS", [1], [0, 0, 0, 0, 0, 0, 0, 0, 0]])) == []
    expect restored(concat(["BPS", [1], [0, 9, 0, 9, 0, 0x83, 0x92, 0x06, 0xe3], "123456789"]))
      == "123456789".bytes
    expect restored(concat(["BPS", [1], [1, 32, 0, 2, 0, 0xaa, 0x36, 0x91, 0x8a], [1, 0]]))
      == List.filled(32, u8(0))
  })
}

test "naming fields gives the third version, whose length check is inverted" with scenarios {
  with_tool(() => {
    digits = (~u32(0xe306_9283 ^ 0x872f_cb77)).le_bytes()
    file = concat(["BPS", [3], [0, 9, 0, 9, 0], digits, "123456789"])
    expect shrunk_with("4,3x2", "123456789") == file
    expect restored(file) == "123456789".bytes
  })
}

test "the file that each version saved is restored" with scenarios {
  with_tool(() => {
    expect codec.hex(sha256.sha256(restored(each(version1, version2))))
      == "0dadbb363ffcad09159e13d205381e4d9365e6e33940902c4c639e52b23dd556"
  })
}

test "the saved file of records is restored" with scenarios {
  with_tool(() => {
    expect codec.hex(sha256.sha256(restored(version3)))
      == "672938a1d1e379b9b040ec4a3980bed348abdef278873ce232143365b28b6238"
  })
}

test "the saved files of the first two versions have every width and every kind of plane"
    with scenarios {
  with_tool(() => {
    write_file("in.bps", each(version1, version2))
    lines = run_command("chart in.bps").stdout.lines().map(line => "{line.trim()}")
    expect lines[0] == "499,525 bytes are kept in 57,018 (11.4%)"
    for kind in usage.Kind.all { expect lines.any(line => line.starts_with(kind.label)) }
    for width in regroup.Width.all {
      expect lines.any(line => line.starts_with("{width.bytes} byte"))
    }
  })
}

test "a first-version file is read from a pipe, and refused if it's joined or changed"
    with scenarios {
  header = concat(["BPS", [1], [0, 14, 0, 14, 0], [1], "QCB"])
  file = concat([header, "probe 4: 21.5\n"])
  with_tool(() => {
    write_file("old.bps", file)
    write_file("joined.bps", concat([file, file]))
    extra = "planes: there's more data after the last block, at byte 27\n"
    expect run_command("restore --remove joined.bps old.bps")
      == CommandResult { exit_code: 1, stderr: extra }
    expect run_command("restore old.bps -") == CommandResult { stdout: "probe 4: 21.5\n" }

    chart = """
      14 bytes are kept in 27 (192.9%)

      kept as        original  shrunk  share
      stored blocks        14      14  51.9%  ████████████▌
      headers               0      13  48.1%  ███████████▌

      """
    expect run_command("chart -", input: file) == CommandResult { stdout: chart }

    mismatch = "planes: the block at byte 4 doesn't match its checksum\n"
    expect run_command("restore - -", input: concat([header, "probe 4: 21.6\n"]))
      == CommandResult { exit_code: 1, stderr: mismatch }
  })
}
