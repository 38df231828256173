# Byte Plane Shrinker

`planes` shrinks numeric dumps, and restores them exactly. It cuts a dump into blocks of 48 KiB, and
tries each as elements of 1, 2, 3, 4, 6, 8, 12, 16 and 24 bytes. It regroups the block with SIMD
into planes, which hold the same byte or bit of every element. A constant plane becomes one value,
and a nearly constant one becomes a list of changes. A block that can't be shrunk is stored
unchanged. Each block has a header of 9 bytes, and the file has a signature of 4.

## Running it
Build it with `stet build -o tmp/planes`, and put tmp/ on your PATH. The first line here makes a
sample dump, of a million 32-bit readings.

    python3 -c "import array, sys; array.array('I', (10**9 + i // 5 + i * i % 7 for i in range(10**6))).tofile(sys.stdout.buffer)" > readings.bin
    planes shrink readings.bin readings.bps
    planes restore readings.bps restored.bin
    planes restore readings.bps - | cmp - readings.bin
    planes chart readings.bps

The chart shows where the space went:

    4,000,000 bytes are kept in 749,981 (18.7%)

    kept as             original   shrunk  share
    raw bit planes       500,584  500,913  66.8%  ████████████████
    byte change lists  1,036,864   15,392   2.1%  ▌
    bit change lists     499,416  232,530  31.0%  ███████▌
    constant planes    1,963,136      322   0.0%
    headers                    0      824   0.1%

    element  blocks
    4 bytes      82  ████████████████████████

    Inside the 4-byte elements
    byte  bits 7-0   shrunk   kept
       0  ▁▂▄█████  733,443  73.3%  █████████████████▋
       1  ········   15,303   1.5%  ▍
       2  ········      247   0.0%
       3  ········      164   0.0%

    Each bit is drawn by how much of it is kept, from · (almost none) to █ (all).

A `-` is standard input or output. The exit code is 1 if a shrunk file is damaged or isn't one, and
2 for wrong arguments or a file that can't be read or written.

## Speed
`python3 bench/load.py FOLDER` writes a day's dumps of 1 GB. These times are for those, in memory at
the start, on four shared cores with AVX-512. They were up to twice as fast when the machine was
quiet.

| | File to file, synced | Pipe to pipe | Output discarded |
|-|-|-|-|
| shrink | 0.47 s | 0.72 s | 0.22 s |
| restore | 0.69 s | 0.70 s | 0.11 s |
| chart | 0.10 s | 0.36 s | |

The disk or the pipe takes most of that. With only AVX2, shrinking takes twice the processor time.
It took under 6 MB of memory for a stream of 10 GB, and each further core adds about 0.5 MB, up to
16 cores. `STET_CORES` sets how many it uses.

## The format
Each layer is described at the top of its file in src/: the file in archive.stet, a block's header
in block.stet, its planes in body.stet and plan.stet, and a list of changes in positions.stet.

## How far to trust it
**Proved**
- Given how often a plane changes, the form that's chosen for it is the one whose size works out
  smallest. Counting the changes, the formulas for those sizes and the choice of a block's width
  are only tested.
- A block is either made smaller or stored unchanged, and its header is 9 bytes, which read back as
  they were written.
- No header or body, however damaged, can crash the code that decodes a block. Cutting a file into
  its blocks, sharing those among cores, and charting them, are only tested.

**Checked on every run**
- A block is written in exactly the size that was worked out for it, or the program stops. The
  proofs about sizes rely on this.
- A restored block is only written out if it matches the CRC-32C of the original up to its end.
  That catches accidents, and not forgery.

**Only tested**
- Restoring gives back the original, at every width and with every kind of plane, including
  trailing bytes and unusual floats. The vector code is compared with plain versions, and a script
  runs 100 MB through the built program.
- Each block keeps the smallest arrangement: its bytes equal the best that a slow, plain version
  finds (src/plain.tests). A damaged body is refused exactly when that version refuses it.
- Several cores write the same file, from a file or a pipe, and report a file's first problem.
- Files that are cut short, extended or reordered are refused, and no flipped bit in a sample block
  gives other data.
- After a kill, a power loss or a failing disk, an output file is the old one or the whole new one.
- The chart's totals equal the sizes of the original and the shrunk file.
