# Byte Plane Shrinker

`planes` shrinks raw dumps of measurements, restores them exactly, and charts where the space went.

Such a dump looks like noise, but the upper bytes of its numbers barely vary. So `planes` cuts it
into *blocks* of 48 KiB, and regroups each into *planes*, which hold the same byte or bit of every
element. A constant plane becomes one value, and a nearly constant one becomes a list of changes.

## Shrinking, restoring and charting a dump
Build the program, and make a sample dump of a million 32-bit readings:

    stet build -o tmp/planes
    cd tmp && PATH="$PWD:$PATH"
    python3 -c "import array, sys; array.array('I', (10**9 + i // 5 + i * i % 7 for i in range(10**6))).tofile(sys.stdout.buffer)" > readings.bin

Then shrink it, restore it, compare that with the original, and chart the shrunk file:

    planes shrink readings.bin readings.bps
    planes restore readings.bps restored.bin
    cmp readings.bin restored.bin
    planes chart readings.bps

Only the last command prints anything:

    4,000,000 bytes are kept in 749,981 (18.7%)

    kept as             original   shrunk  share
    raw bit planes       500,584  500,913  66.8%  ████████████████
    byte change lists  1,036,864   15,392   2.1%  ▌
    bit change lists     499,416  232,530  31.0%  ███████▌
    constant planes    1,963,136      322   0.0%
    headers                    0      824   0.1%

    element  blocks
    4 bytes      82  ████████████████████████

    Inside the 4-byte elements
    byte  bits 7-0   shrunk   kept
       0  ▁▂▄█████  733,443  73.3%  █████████████████▋
       1  ········   15,303   1.5%  ▍
       2  ········      247   0.0%
       3  ········      164   0.0%

    Each bit is drawn by how much of it is kept, from · (almost none) to █ (all).

An output replaces any file of that name, unless that's the input. Write `-` for standard input or
output. The exit code is 1 if a shrunk file is damaged or isn't one, and 2 for wrong arguments or a
file that can't be read, written or removed.

## Naming the fields
If your dump is made of records, `--fields LIST` may shrink it much further. LIST gives the size of
each field, starting from the dump's first byte, and `3x2` means three fields of 2 bytes. A field
has 1 to 8 bytes, and a record has at most 255. These records have a 4-byte time and three signed
16-bit readings, and without the option they don't shrink at all:

    python3 -c "import struct, sys; sys.stdout.buffer.write(b''.join(struct.pack('<I3h', 10 * i, i * i % 7 - 3, i // 50 - 9000, 20) for i in range(10**6)))" > log.bin
    planes shrink --fields 4,3x2 log.bin log.bps
    planes chart log.bps

`restore` and `chart` need no option. This chart is printed:

    10,000,000 bytes are kept in 432,612 (4.3%)

    kept as             original   shrunk  share
    raw bit planes       374,862  375,978  86.9%  ████████████████████▉
    byte change lists  1,382,879   44,548  10.3%  ██▌
    constant planes    8,238,589    5,148   1.2%  ▎
    trailing bytes         3,670    3,670   0.8%  ▎
    headers                    0    3,268   0.8%  ▏

    element  blocks
    records     204  ████████████████████████

    Inside the 10-byte records
    field  bytes  steps   shrunk   kept
        1      4    204    1,632   0.0%
        2      2    204  378,426  18.9%  ████▌
        3      2      0   44,800   2.2%  ▌
        4      2      0      816   0.0%

In each block, a field is kept as its values or as its *steps*, which are the differences from one
record to the next. The `steps` column counts the blocks that chose steps. A wrong list costs time
and nothing else.

## Removing the input
With `--remove`, `shrink` and `restore` write OUTPUT as usual, sync it to the disk, and then remove
INPUT. The disk needs room for both until then. Only that name goes, so other hard links stay. Read
[the limits](#limits-of---remove) before you use it.

    planes shrink --remove readings.bin readings.bps
    planes restore --remove readings.bps readings.bin

The command exits with 2, and leaves both files as they were, in these cases:
- INPUT isn't a plain file itself, but `-`, a symbolic link, a pipe, a device or a folder.
- OUTPUT is `-`, a pipe, a device such as /dev/null, or a descriptor such as /dev/stdout. It may be
  a link to a plain file.
- INPUT can't be removed, as in a folder that you can't write to.
- INPUT changes during the run, in its bytes, its name, its permissions or its owner.

If the trouble only shows once the output has been replaced, the input stays beside the whole new
output, and the message says that it was written. A signal or a power loss can leave both too.

## What is proved
These hold for the vector code that ships, and for every block:
- Shrinking a block and restoring it gives back exactly the same bytes, with any list of fields or
  none. Neither step can crash or run forever (`block.comes_back`).
- A block is tried as elements of 1, 2, 3, 4, 6, 8, 12, 16 and 24 bytes. The smallest arrangement is
  chosen, and a tie goes to the narrowest. If none is smaller than the block, it's stored unchanged
  (`Shrinker.shrink`).
- With fields, a block that has two whole records is kept as records exactly when that's strictly
  smaller than that choice (`Shrinker.shrink`). Each field is the smaller of its values and its
  steps, and a tie goes to values (`records.write`).
- A step is the difference of two little-endian integers. It wraps to the field's size, and is
  folded so that 0, -1, 1, -2, 2 become 0, 1, 2, 3, 4 (`steps.step_is_folded_difference`).
- A block's body is the one that src/format.stet defines, whatever the blocks before it held.

A core works on a *piece* of four blocks at once, and these hold for a piece that's in memory:
- Its blocks are restored to exactly that piece (`write_bodies` and `restore_blocks`).
- Each header gets the checksum of the input's bytes and length up to its block's end, if the piece
  is given the right checksum and offset to start from (`write_headers`).
- No damage can crash the code that decodes a header or restores a piece.
- The chart's totals count each byte once, both as it was and as it's kept, and adding one core's
  totals to another's loses none (`measure_blocks` and `Usage.add_all`).

Three things are proved about files:
- The mode that's chosen for a new output gives its group and others no permission that they lack on
  the input. If it has the input's group, they keep their rights to read and write, until the umask
  is applied (`Access.new_mode`).
- A finished file only takes the output's name if the latest check of the output's permissions has
  passed (`Draft.publish`).
- The input is only removed if that was asked for, the job has reported success, and a last check
  for changes has passed. A command with `--remove` only succeeds if the removal has (`main.run` and
  `Removal.finish`).

One rule is checked on every run. A restored piece is only written out if it's whole, and each of
its blocks matches its checksum.

## What is only tested
Everything else is only tested. The tests in src/scenes/ run the commands on a simulated machine,
and the scripts in test/ run the built program. They show these things:
- **Whole files come back,** and equal what a slow, plain version writes, from a file or a pipe and
  on any number of cores. No proof covers reading a piece, passing offsets and checksums to the
  next, writing it in the right place, or reading the list of fields and giving it to each block.
- **Old files can still be read.** saved/ has a file of each version. The proofs alone would let the
  writer, the reader and the format change together.
- **Damage is noticed.** Files that are cut short, extended, reordered or have flipped bits are
  refused without a crash, and the first problem is the one that's reported.
- **The chart is right** in its rows, its pictures and its text, and drawing it doesn't crash.
- **An output is the old file or the whole new one** after a kill, a signal, a power loss or a
  failing disk, and a message says that it was written exactly when it was. A run that succeeds
  keeps its output through a power loss, even if the folder was renamed meanwhile.
- **An input that can't be read leaves the old output,** and one that's also the output is refused,
  however each is named.
- **Permissions behave as described below.** No proof covers finding them, making the file with the
  chosen mode, noticing a change, or that no other code replaces an output.
- **`--remove` loses no data.** No proof covers reading the option, checking and removing the right
  file, noticing a change, having the whole output on the disk by then, or removing no input while
  the output is being written.

Power losses are only simulated. Nothing has been tried on a read-only disk or on a processor that
isn't x86-64, and no test tries `--remove` in a sticky folder or on an immutable file.

## Permissions
A new output is as private as its input. If that's a plain file, named or redirected, the output's
group and others get only those of the usual permissions that they have on it. So 600 gives 600, and
755 gives 644.

If the output's mode, access list, owner or group changes during a run, the command exits with 2 and
leaves both files as they are. So it does if the output first appears during the run, with other
permissions than the run would give it. Runs that would give it the same ones can all succeed at
once.

## Stopping a run
An output file is written under a hidden name, `.NAME.*.saving~`, until it's whole. Ctrl-C, SIGTERM
and SIGHUP promptly remove that file, and the shell reports 130, 143 or 129. The output is left as
it was, or whole if it had already been replaced. A signal that was ignored at the start, as under
`nohup`, is still ignored.

Any other signal that ends a run, such as SIGKILL or SIGQUIT, leaves the hidden file, and so may a
power loss. It can be as large as the output. The next run with that output removes it, but one from
runs that overlapped may need removing by hand.

## Limits
- A round trip doesn't keep a dump's owner, times, right to be run or sparse holes. A sparse dump
  comes back at its full size, and one that root restores belongs to root.
- An input that's rewritten during `shrink` may be kept as a mix of old and new bytes, as with `cp`.
- A closed standard input can't be read, even as /dev/stdin or /dev/fd/0 or through a link. An empty
  pipe and /dev/null are empty dumps. A terminal or a socket may be both input and output.
- `planes shrink dump - > dump` is refused, but the shell has emptied the dump by then. And
  `cat dump | planes shrink - dump` replaces it, since the file behind a pipe can't be recognized.
- An output is replaced by a new file, so its other hard links keep the old bytes. In a shared
  temporary folder such as /tmp, an output that has other hard links is refused.
- A private dump can gain readers in three ways. An output that exists keeps its own permissions. An
  input from a pipe or a device gives the usual ones. And a folder's default access list applies to
  a new output, as far as its group's permissions allow.
- The output's permissions are looked at just before it's replaced. A change in the moment between
  that look and the rename is undone.
- If the output's folder can't be synced, as when you can't read it, its new name is only as safe
  from a power loss as the disk makes it.
- The checksum is a CRC-32C, which catches most accidents and no forgery. It can't tell one record
  from another if each ends in its own CRC-32C, so if the shrunk files of two such dumps are
  spliced, they may restore as a mix.
- Version 1's checksums leave out the length. If a dump starts with four bytes of 0xff and then
  zeros, damage to the number of those zeros isn't noticed.

### Limits of `--remove`
- It goes ahead despite the limits above, and then there's no original to go back to. So it trusts
  a damaged file that passes its checksums. And where the output's folder can't be synced, it
  removes the input without a warning, though a power loss could then leave neither file.
- It replaces an OUTPUT even if that's the only copy of another dump. After `shrink --remove a/log
  log.bps` and `shrink --remove b/log log.bps`, nothing holds a/log.
- It tells that the input has changed by its identity, size, times, mode, owner, group and number of
  links, which it looks at last just before the removal. It misses a change after that, or one that
  leaves them the same, as a write through a mapping can. So stop a program that has the dump open
  first, as you would for `rm`.
- Making, removing or renaming another hard link to the input counts as a change. So of two runs on
  two links to one file, one may fail.

## The format
A shrunk file has a signature of 4 bytes, and each block has a header of 9. Version 2 is written, or
with `--fields` version 3, even if no block uses records. Version 1 is still read. Builds from
before a version refuse its files as not theirs.

Each layer is described at the top of its file in src/: the file in archive.stet, a block's header
in block.stet, its planes in body.stet and plan.stet, its records in records.stet, and a list of
changes in positions.stet.

## Speed
`python3 bench/load.py FOLDER` writes a day's dumps of 1 GB. These times are for those, in memory at
the start, on four shared cores with AVX-512. They were up to twice as fast when the machine was
quiet.

| | File to file, synced | Pipe to pipe | Output discarded |
|-|-|-|-|
| shrink | 0.47 s | 0.72 s | 0.22 s |
| restore | 0.69 s | 0.70 s | 0.11 s |
| chart | 0.10 s | 0.36 s | |

The disk or the pipe takes most of that. Each core adds about 0.5 MB of memory, up to 16 cores, and
`STET_CORES` sets how many are used. A stream of 10 GB took under 6 MB, or with fields under 10 MB.
With only AVX2, shrinking takes up to twice the processor time.

`python3 bench/records.py FOLDER` writes four dumps of 1 GB for `--fields`. These are the best of
five runs on the same cores, from file to synced file, with the time for a discarded output in
brackets.

| Dump | LIST | Size without, with | shrink without | shrink with | restore |
|-|-|-|-|-|-|
| Signed noise round zero | `2` | 100%, 35.6% | 0.68 s (0.16) | 0.53 s (0.36) | 0.55 s (0.13) |
| A time and three axes | `4,3x2` | 100%, 15.2% | 0.72 s (0.11) | 0.46 s (0.31) | 0.67 s (0.16) |
| Regular timestamps | `8` | 29.0%, 0.1% | 0.31 s (0.16) | 0.31 s (0.30) | 0.77 s (0.09) |
| The most fields | `255x1` | 63.5%, 46.2% | 0.62 s (0.24) | 0.84 s (0.61) | 0.82 s (0.35) |
