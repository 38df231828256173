// A damaged or incomplete file is refused, and its first problem is the one that's reported.
import crc
import server/scenarios { CommandResult, read_file, run_command, write_file }
import ../archive
import ../block { block_size, header_size }
import ../main { with_tool }
import ../samples { noise }
import ./machine { contents }
import ./shrunk_files {
  block_offsets, piece_size, shrunk, shrunk_with, version1, version2, version3, why_refused,
}

// Harm to a shrunk file that leaves its bodies alone. A block's number wraps around.
type Mishap =
  | flipped(block: u8, bit: u8)  // in its header
  | lost(block: u8)
  | repeated(block: u8)
  | swapped(block: u8, other: u8)

fn Mishap.done_to(self, file: [u8]) -> List<u8> {
  edges = block_offsets(file) + [file.size]
  count = edges.size - 1
  var blocks = List.filled_by(count, i => copy file[edges[i]..edges[i + 1]])
  match self {
    :flipped(block, bit) => blocks[block % count][bit / 8 % header_size] ^= u8(1) << (bit % 8)
    :lost(block) => _ = blocks.remove(block % count)
    :repeated(block) => blocks.insert(block % count, copy blocks[block % count])
    :swapped(block, other) => blocks.swap(block % count, other % count)
  }

  concat([file[..4], blocks.join([])])
}

type FewBlocks = Int where 0 <= it <= 5

test "a refusal says what's wrong and where" with scenarios {
  with_tool(() => {
    file = shrunk("123456789")
    expect why_refused("123456789") == "planes: this isn't a file that planes shrank\n"
    expect why_refused(file[..15]) == "planes: the file is cut short, in the block at byte 4\n"
    expect why_refused(concat([file, "x"]))
      == "planes: there's more data after the last block, at byte 22\n"
    expect why_refused(concat([file[..21], "x"]))
      == "planes: the block at byte 4 doesn't match its checksum\n"
    expect why_refused(concat([file[..4], [5], file[5..]]))
      == "planes: the block at byte 4 has an impossible header\n"
  })
}

test "the first of two problems is the one that's reported" with scenarios {
  with_tool(() => {
    var file = shrunk(noise(block_size + 10))
    file[100] ^= 1
    expect why_refused(file[..file.size - 1])
      == "planes: the block at byte 4 doesn't match its checksum\n"
  })
}

test "of problems in several pieces, the first is the one that's reported" with scenarios {
  set_time_limit(120s)
  with_tool(() => {
    var file = shrunk(noise(3 * piece_size))
    size = header_size + block_size
    for index in [archive.piece_blocks - 1, archive.piece_blocks] {
      file[4 + index * size + 100] ^= 1
    }

    file[4 + 2 * archive.piece_blocks * size] = 5
    offset = 4 + (archive.piece_blocks - 1) * size
    expect why_refused(file) == "planes: the block at byte {offset} doesn't match its checksum\n"
  })
}

test "a file whose version is damaged is refused" with scenarios {
  with_tool(() => {
    file = shrunk("123456789")
    for version in [u8(0), 4] {
      expect why_refused(concat(["BPS", [version], file[4..]]))
        == "planes: this isn't a file that planes shrank\n"
    }

    mismatch = "planes: the block at byte 4 doesn't match its checksum\n"
    expect why_refused(concat(["BPS", [1], file[4..]])) == mismatch
    expect why_refused(concat(["BPS", [2], version1[4..]])) == mismatch
    expect why_refused(concat(["BPS", [3], file[4..]])) == mismatch
    older = concat(["BPS", [each(u8(1), 2)]])
    expect why_refused(concat([older, shrunk_with("4,3x2", "123456789")[4..]])) == mismatch

    // These digits count up, so they're kept as records.
    expect why_refused(concat([older, shrunk_with("1", "123456789")[4..]]))
      == "planes: the block at byte 4 has an impossible header\n"
  })
}

test "a file that's cut at the edge of any header is refused, from a file or a pipe"
    with scenarios {
  set_time_limit(120s)
  file = each(version1, version2)
  offset = block_offsets(file)[each(0..11)]
  with_tool(() => {
    message = "planes: the file is cut short, in the block at byte {offset}\n"
    for extra in [0, 1, header_size - 1, header_size, header_size + 1] {
      expect why_refused(file[..offset + extra]) == message
      expect run_command("restore - out", input: file[..offset + extra])
        == CommandResult { exit_code: 1, stderr: message }
    }
  })
}

test "a file of records is refused if it's cut, or any bit of a description is flipped"
    with scenarios {
  set_time_limit(120s)
  offset = block_offsets(version3)[each(0, 5)]
  body = offset + header_size
  first_field = body + 2 + version3[body] + version3[body + 1]
  with_tool(() => {
    expect why_refused(version3[..first_field])
      == "planes: the file is cut short, in the block at byte {offset}\n"
    for at in [body, body + 1, first_field] {
      for bit in 0..8 {
        var file = copy version3
        file[at] ^= u8(1) << bit
        expect why_refused(file).starts_with("planes: the block at byte {offset} ")
      }
    }
  })
}

test "blocks that are missing, repeated or swapped are refused" with scenarios {
  with_tool(() => {
    file = shrunk(noise(2 * block_size))
    size = header_size + block_size
    (start, end) = (file[..4], file[4 + 2 * size..])
    (first, second) = (file[4..4 + size], file[4 + size..4 + 2 * size])
    expect why_refused(concat([start, first, second])).contains("cut short")
    expect why_refused(concat([start, first, end])).contains("checksum")
    expect why_refused(concat([start, first, first, second, end])).contains("checksum")
    expect why_refused(concat([start, second, first, end])).contains("checksum")
  })
}

// After these first four bytes, zeros don't change a CRC-32C.
test "a dump of -1 and then zeros isn't restored to another size" with scenarios {
  with_tool(() => {
    var file = shrunk(concat([[0xff; 4], List.filled(996, u8(0))]))
    file[4 + 1] ^= 1
    expect why_refused(file) == "planes: the block at byte 4 doesn't match its checksum\n"
  })
}

// Any bytes and then the complement of their CRC-32C leave it where no run of zeros changes it, so
// this is the input that the CRC says least about.
test "whatever a dump holds, a mishap is refused or does no harm" (
  start: List<u8>,
  full_blocks: FewBlocks,
  zeros: u8,
  end: List<u8>,
  mishap: Mishap,
) with scenarios {
  set_time_limit(120s)
  run_of_zeros = List.filled(full_blocks * block_size + zeros, u8(0))
  original = concat([start, (~crc.crc32c(0, start)).le_bytes(), run_of_zeros, end])
  with_tool(() => {
    file = shrunk(original)
    damaged = mishap.done_to(file)
    write_file("in.bps", damaged)
    outcome = run_command("restore in.bps out")
    if outcome.exit_code == 0 {
      is_original = contents("out") == original
      expect is_original
    } else {
      expect outcome.exit_code == 1 and damaged != file and read_file("out") is none
    }
  })
}
