# Byte Plane Shrinker

`planes` shrinks numeric dumps, and restores them exactly. It cuts a dump into blocks of 48 KiB, and
tries each as elements of 1, 2, 3, 4, 6, 8, 12, 16 and 24 bytes. It regroups the block with SIMD
into planes, which hold the same byte or bit of every element. A constant plane becomes one value,
and a nearly constant one becomes a list of changes. A block that can't be shrunk is stored
unchanged. Each block has a header of 9 bytes, and the file has a signature of 4. If you name your
record's fields, it also tries keeping each field as the steps between its readings.

## Running it
Build it with `stet build -o tmp/planes`, and put tmp/ on your PATH. The first line here makes a
sample dump, of a million 32-bit readings.

    python3 -c "import array, sys; array.array('I', (10**9 + i // 5 + i * i % 7 for i in range(10**6))).tofile(sys.stdout.buffer)" > readings.bin
    planes shrink readings.bin readings.bps
    planes restore readings.bps restored.bin
    planes restore readings.bps - | cmp - readings.bin
    planes chart readings.bps

The chart shows where the space went:

    4,000,000 bytes are kept in 749,981 (18.7%)

    kept as             original   shrunk  share
    raw bit planes       500,584  500,913  66.8%  ████████████████
    byte change lists  1,036,864   15,392   2.1%  ▌
    bit change lists     499,416  232,530  31.0%  ███████▌
    constant planes    1,963,136      322   0.0%
    headers                    0      824   0.1%

    element  blocks
    4 bytes      82  ████████████████████████

    Inside the 4-byte elements
    byte  bits 7-0   shrunk   kept
       0  ▁▂▄█████  733,443  73.3%  █████████████████▋
       1  ········   15,303   1.5%  ▍
       2  ········      247   0.0%
       3  ········      164   0.0%

    Each bit is drawn by how much of it is kept, from · (almost none) to █ (all).

A `-` is standard input or output. The exit code is 1 if a shrunk file is damaged or isn't one, and
2 for wrong arguments or a file that can't be read, written or removed. A closed standard input
can't be read, even as /dev/stdin or /dev/fd/0 or through a link. An empty pipe and /dev/null are
empty dumps.

A new output is as private as its input. If that's a plain file, named or redirected, the output's
group and others get only those of the usual permissions that they have on it, so 600 gives 600 and
755 gives 644. An input from a pipe or a device gives the usual ones, and an output that exists
keeps its own.

If the output's permissions (its mode or access list), owner or group change during a run, the
command exits with 2 and leaves both files as they are. So it does if the output first appears
during the run, with other permissions than the run would give it. Runs that would give one output
the same ones can all succeed at once.

An output file is written under a hidden name, `.NAME.*.saving~`, until it's whole. Ctrl-C, SIGTERM
and SIGHUP remove that partial file and leave the output as it was, or whole if it has already taken
its name. The shell reports 130, 143 or 129. A signal that was ignored at the start, as under
`nohup`, is still ignored. Any other signal that ends a run, such as SIGKILL or SIGQUIT, leaves the
hidden file, and so may a power loss. The next run with that output removes it, but one from runs
that overlapped may need removing by hand.

## Removing the input
With `--remove`, `shrink` and `restore` write OUTPUT as usual, sync it, and then remove INPUT. Only
that name goes, so other hard links stay. The disk needs room for both files until then.

    planes shrink --remove readings.bin readings.bps
    planes restore --remove readings.bps readings.bin

The command exits with 2, and leaves both files as they were, if:
- INPUT isn't a plain file itself, but `-`, a symbolic link, a pipe, a device or a folder.
- OUTPUT is `-`, a pipe, a device such as /dev/null, or a descriptor such as /dev/stdout. It may be
  a link to a plain file.
- INPUT can't be removed, as in a folder that you can't write to.
- INPUT changes in any way during the run: it grows, is rewritten, renamed or replaced, or gets
  other permissions or another owner.

If the trouble only shows once the output has taken its name, the input stays beside the whole new
output, and the message says that it was written. A signal or a power loss then can leave both too.

## Naming the fields
`planes shrink --fields LIST INPUT OUTPUT` says how the dump's records are laid out, from its first
byte. LIST has each field's size, from 1 to 8 bytes, and `3x2` means three fields of 2. A record has
at most 255 bytes. Each of these has a 4-byte time and three signed 16-bit readings, and without the
option they don't shrink at all.

    python3 -c "import struct, sys; sys.stdout.buffer.write(b''.join(struct.pack('<I3h', 10 * i, i * i % 7 - 3, i // 50 - 9000, 20) for i in range(10**6)))" > log.bin
    planes shrink --fields 4,3x2 log.bin log.bps
    planes chart log.bps

The chart's `steps` column counts the blocks that kept a field's steps:

    10,000,000 bytes are kept in 432,612 (4.3%)

    kept as             original   shrunk  share
    raw bit planes       374,862  375,978  86.9%  ████████████████████▉
    byte change lists  1,382,879   44,548  10.3%  ██▌
    constant planes    8,238,589    5,148   1.2%  ▎
    trailing bytes         3,670    3,670   0.8%  ▎
    headers                    0    3,268   0.8%  ▏

    element  blocks
    records     204  ████████████████████████

    Inside the 10-byte records
    field  bytes  steps   shrunk   kept
        1      4    204    1,632   0.0%
        2      2    204  378,426  18.9%  ████▌
        3      2      0   44,800   2.2%  ▌
        4      2      0      816   0.0%

A *step* is a field's value minus its value in the record before, both read as little-endian
integers. It wraps to the field's size, and is folded so that 0, -1, 1, -2, 2 become 0, 1, 2, 3, 4.
In each block, a field is kept as its values or its steps, whichever is smaller. The block only uses
records if that beats every width, so a wrong list costs time and nothing else.

`restore` and `chart` need no option, but builds from before `--fields` refuse these files.

## Limits
- `--remove` replaces an OUTPUT even if that's the only copy of another dump. After `shrink --remove
  a/log log.bps` and `shrink --remove b/log log.bps`, nothing holds a/log.
- A round trip doesn't keep a dump's owner, times, right to be run or sparse holes. So a sparse dump
  comes back at its full size, and after `--remove` there's no original to copy the rest from.
- An output is replaced by a new file, so its other hard links keep the old bytes. In a shared
  temporary folder such as /tmp, an output that has other hard links is refused.
- An input that's rewritten during `shrink` may be kept as a mix of old and new bytes, as with `cp`.
- `--remove` tells that the input has changed by its identity, size, times, mode, owner, group and
  number of links, which it looks at last just before the removal. It misses a change after that, or
  one that leaves them the same, as a write through a mapping can. So stop a program that has the
  dump open first, as you would for `rm`.
- Making, removing or renaming another hard link to the input counts as a change, and fails a run
  with `--remove`. So of two such runs on two links to one file, one may fail.
- The output's permissions are looked at just before it's replaced. A change in the moment between
  that look and the rename is undone.
- If the output's folder can't be synced, as when you can't read it, its new name is only as safe
  from a power loss as the disk makes it. `--remove` still removes the input.
- The checksum is a CRC-32C, which can't tell one record from another if each ends in its own
  CRC-32C. So if the shrunk files of two such dumps are spliced, they may restore as a mix.

## Speed
`python3 bench/load.py FOLDER` writes a day's dumps of 1 GB. These times are for those, in memory at
the start, on four shared cores with AVX-512. They were up to twice as fast when the machine was
quiet.

| | File to file, synced | Pipe to pipe | Output discarded |
|-|-|-|-|
| shrink | 0.47 s | 0.72 s | 0.22 s |
| restore | 0.69 s | 0.70 s | 0.11 s |
| chart | 0.10 s | 0.36 s | |

The disk or the pipe takes most of that. With only AVX2, shrinking takes twice the processor time.
It took under 6 MB of memory for a stream of 10 GB, and each further core adds about 0.5 MB, up to
16 cores. `STET_CORES` sets how many it uses.

`python3 bench/records.py FOLDER` writes four dumps of 1 GB for `--fields`. These are the best of
five runs on the same cores, from file to synced file, with the time for a discarded output in
brackets.

| Dump | LIST | Size without, with | shrink without | shrink with | restore |
|-|-|-|-|-|-|
| Signed noise round zero | `2` | 100%, 35.6% | 0.68 s (0.16) | 0.53 s (0.36) | 0.55 s (0.13) |
| A time and three axes | `4,3x2` | 100%, 15.2% | 0.72 s (0.11) | 0.46 s (0.31) | 0.67 s (0.16) |
| Regular timestamps | `8` | 29.0%, 0.1% | 0.31 s (0.16) | 0.31 s (0.30) | 0.77 s (0.09) |
| The most fields | `255x1` | 63.5%, 46.2% | 0.62 s (0.24) | 0.84 s (0.61) | 0.82 s (0.35) |

With only AVX2, shrinking with fields takes up to twice as long. On streams of 10 GB, shrinking and
restoring each took under 10 MB of memory.

## The format
Each layer is described at the top of its file in src/: the file in archive.stet, a block's header
in block.stet, its planes in body.stet and plan.stet, its records in records.stet, and a list of
changes in positions.stet. format.stet defines a body byte for byte, for the proofs. Version 2 is
written, or with `--fields` version 3, which may have records. Version 1, whose checksums leave out
the length, is still read. saved/ has a file of each, which every later version has to restore.

## How far to trust it
**Proved,** for the vector code that ships, and for every block of up to 48 KiB
- Shrinking a block and restoring it gives back exactly the same bytes, trailing ones included,
  with any list of fields or none. Neither step can crash or run forever (`block.comes_back`).
- Unless it's kept as records, a block has the smallest of the nine widths, and a tie goes to the
  narrowest. If none is smaller than the block, it's stored unchanged. Its header is 9 bytes
  (`Shrinker.shrink`).
- With fields, a block that has two whole records is kept as records exactly when that's strictly
  smaller than that choice, so naming fields never makes a block larger (`Shrinker.shrink`). Each
  field is the smaller of its values and its steps, and a tie goes to values (`records.write`).
- A step is the difference of two little-endian numbers, wrapped and folded as above
  (`steps.step_is_folded_difference`).
- A block's body is the one that format.stet defines for its bytes, the fields and where it starts,
  so it doesn't depend on what the blocks before it held.
- A *piece* is the four blocks that a core takes at once. Cutting it into blocks loses no byte and
  keeps their order, and those blocks are restored to exactly that piece (`write_bodies` and
  `restore_blocks`).
- Each header gets the checksum of the input's bytes and length up to its block's end, if the piece
  is given the right checksum and offset to start from (`write_headers`).
- No header or body, however damaged, can crash the code that decodes a header or restores a piece.
- The chart's totals count each byte of a piece once, both as it was and as it's kept, and adding
  one core's totals to another's loses none (`measure_blocks` and `Usage.add_all`).

The proofs stop at a piece that's in memory. Reading the right bytes into it, passing offsets and
checksums from one piece to the next, and writing it in the right place are only tested. So are
reading the list of fields, giving each block that list and its place in the dump, and that the rest
of the program, such as `chart`, doesn't crash. So is how well the checksum notices damage. It
misses the splice under Limits, and in a version 1 file it can miss a change in the length of some
dumps.

**Proved** of the permissions that are chosen for a new output (`Access.new_mode`)
- Its group and others get no permission that they lack on the input.
- If it has the input's group, they keep their rights to read and write, until the umask is applied.

Finding the input's permissions and the two groups, and making the file with those that were chosen,
are only tested. An output that already exists keeps its own, however private the input is.

**Proved** of the order of `--remove`'s steps (`main.run` and `Removal.finish`)
- The removal only happens if it was asked for, after shrinking or restoring has reported success,
  and after a last check for changes to the input has passed.
- A command with `--remove` only succeeds if the removal has.

It isn't proved that `--remove` loses no data. Reading the option, checking and removing the right
file, having the whole output on the disk by then, and removing no input while writing it are only
tested. So is whether the check notices a change.

**Proved** of the step that gives a finished file the output's name (`Draft.publish`)
- It only renames the file if its latest check of the output's permissions has passed.

Whether that check notices a change, and that no other code replaces an output, are only tested.

**Checked on every run**
- A restored piece is only written out if it's whole, and each of its blocks matches a checksum of
  the original's bytes and length up to its end. That catches most accidents, and not forgery.
  Version 1's checksums leave out the length.

**Only tested**
- Whole files come back, and equal what a slow, plain version writes (src/plain.tests). Several
  cores write the same file, from a file or a pipe. A script runs 100 MB through the built program.
  Another does that with fields, and checks the size of each block for every size of record.
- Old files can still be read. A saved file of each version restores to the same bytes. Between them
  they have every width, every kind of plane and every size of field. The proofs alone would let the
  writer, the reader and format.stet change together.
- Files that are cut short, extended or reordered are refused without a crash, and the first
  problem is the one that's reported. A damaged body of elements is refused exactly when the plain
  version refuses it, and no flipped bit in a sample block gives other data. Nor does a flipped bit
  in a header, or a block that's lost, repeated or moved, even among zeros that don't change the
  CRC. A flipped bit in the description of a sample's records is refused.
- After a kill, a power loss or a failing disk, an output file is the old one or the whole new one.
  That's tried for both commands, on one core and on several, and while a long file is being synced.
- A run that succeeds keeps its output through a power loss, even if the output's folder was renamed
  meanwhile, or a link to it was switched.
- A new output and its partial file let in nobody whom the input shuts out, for any mode and umask,
  and however the input and the output are given.
- A change to the output's mode, owner, group or access list during a run fails it, and stays.
- A run that's stopped by a signal ends promptly and leaves no hidden file, whether it's busy,
  syncing or waiting on a stalled pipe.
- Whichever call to the disk fails, the message says that the output was written exactly when it
  was, by its name or through links.
- An input that's missing, a folder or a closed stream leaves the old output, however it's named.
- An output that's the input is refused, whether it's a file or a pipe, and whether each is a name,
  a link or a standard stream. A terminal or a socket may be both standard input and output.
- With `--remove`, the output has the same bytes and mode, and only the input's name goes. The input
  or the whole output is left after a kill, a power loss, a failing disk or a signal. An input is
  kept after any mix of changes to its bytes, name, mode, owner and hard links during the run. One
  in a closed folder is refused with the output unchanged, but a sticky folder, a read-only disk and
  an immutable file rely on the same system call and aren't tried.
- Which row of the chart a byte goes under, the charts of widths, fields and bits, and the printed
  text.
