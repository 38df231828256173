// A dump comes back exactly, and each of its blocks is kept in the smallest arrangement.
import crc
import server/scenarios { CommandResult, run_command }
import ../archive
import ../block { block_size, header_size }
import ../main { with_tool }
import ../plain
import ../samples { dump, noise, readings }
import ./machine { contents, make_link }
import ./shrunk_files { block_offsets, piece_size, restored, shrunk, shrunk_with }

// Its pieces alternate between slow and quick ones, so that cores finish them out of order.
fn uneven_dump(pieces: Int) -> List<u8> {
  (slow, quick) = (noise(block_size), List.filled(block_size, u8(7)))
  blocks = List.filled_by(pieces * archive.piece_blocks, i => i / archive.piece_blocks % 2)
  concat([blocks.flat_map(kind => copy if kind == 0 { slow } else { quick }), "end"])
}

test "any file comes back exactly" (original: List<u8>) with scenarios {
  with_tool(() => {
    file = shrunk(original)
    expect file == plain.file(original)
    expect restored(file) == original
  })
}

test "files come back at the edges of a piece" with scenarios {
  set_time_limit(120s)
  size = each(1, 8) * piece_size + each(-1, 0, 1)
  original = List.filled_by(size, at => u8.wrap(at / 10_000))
  with_tool(() => { expect restored(shrunk(original)) == original })
}

test "several cores give the same file, from a file or a pipe and to any output" with scenarios {
  set_time_limit(120s)
  original = uneven_dump(5)
  with_tool(() => {
    file = shrunk(original)
    length_check = crc.crc32c(0, u64(original.size).le_bytes())
    expect file.load_le32(file.size - 3 - 4) == crc.crc32c(0, original) ^ length_check
    expect restored(file) == original

    make_link("linked", "link")
    expect run_command("shrink - link", input: original) == CommandResult {}
    expect contents("linked") == file
    expect run_command("restore - link", input: file) == CommandResult {}
    expect contents("linked") == original
    expect run_command("chart -", input: file) == run_command("chart dump.bps")

    // A file that's damaged at its very end still leaves the output alone.
    expect run_command("restore - link", input: concat([file, "x"])).exit_code == 1
    expect contents("linked") == original
  })
}

test "noise costs only its headers, at the edges of a block" with scenarios {
  original = noise(each(block_size - 1, block_size, block_size + 1))
  with_tool(() => {
    file = shrunk(original)
    expect file.size == 4 + original.size + header_size * (original.size / block_size + 1)
    expect restored(file) == original
  })
}

test "each block gets its own arrangement" with scenarios {
  original = concat([
    dump([:noise, :low_noise, :steps, :constant], block_size),
    noise(block_size),
    dump([:counter, :spikes, :flags], 1001),
  ])

  with_tool(() => {
    file = shrunk(original)
    second = 4 + header_size + Int(file.load_le16(4 + 3))
    third = second + header_size + block_size
    expect (file[4], file[second], file[third]) == (4, 0, 3)
    expect restored(file) == original
  })
}

test "a file of two pieces is the plain version's, byte for byte" with scenarios {
  set_time_limit(120s)
  original = concat([
    dump([:flags, :noise, :steps], 2 * block_size),
    noise(block_size),
    dump([:spikes], 2 * block_size + 1700),
  ])

  expected = plain.file(original)
  with_tool(() => {
    expect shrunk(original) == expected
    expect run_command("shrink - piped.bps", input: original) == CommandResult {}
    expect contents("piped.bps") == expected
  })
}

// Each block after the first begins at another place inside a record. A width suits the second
// block, and nothing suits the third.
test "with fields, a file of two pieces is the plain version's, from a file or a pipe"
    with scenarios {
  set_time_limit(120s)
  var original = readings(
    [(8, :rising), (2, :round_zero), (3, :zero), (5, :falling), (7, :flickering)],
    5 * block_size + 1700,
  )
  original[block_size..2 * block_size].fill(7)
  original[2 * block_size..3 * block_size].copy_from(noise(block_size))
  expected = plain.file(original, [8, 2, 3, 5, 7])
  expect block_offsets(expected).map(at => expected[at]) == [255, 1, 0, 255, 255, 255]
  with_tool(() => {
    expect shrunk_with("8,2,3,5,7", original) == expected
    expect run_command("shrink --fields 8,2,3,5,7 - piped.bps", input: original) == CommandResult {}
    expect contents("piped.bps") == expected
    expect restored(expected) == original
  })
}
