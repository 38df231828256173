import system { FakeDisk }
import ./source

with Fs, Disk, FileInfo, FileControl = FakeDisk.new()

test "a file that begins with a full block gets every core, however that block is kept" {
  shape = each(block.Shape.elements(:two), :records)
  original_size: block.BlockSize = each(block_size - 1, block_size)
  header = Header { shape, original_size, body_size: 100, checksum: 0 }
  Fs.files["in.bps"] = concat([signature(:three), header.encode(0, :three)])
  expect is_one_block(source.open("in.bps")) == (original_size < block_size)
}
