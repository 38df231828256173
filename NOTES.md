# Notes

## Open questions about the spec
None.

## Rules that must always hold
1. I get back exactly the bytes that I shrank, including trailing bytes and odd float patterns.
   That holds even if my list of fields is wrong for the dump, or its values wrap round.
2. Each block is kept in the smallest arrangement that was tried, and each field of its records as
   the smaller of its values and its steps.
3. A block that can't be shrunk is stored unchanged, and costs me only a small fixed header.
4. A damaged or incomplete file is refused. It isn't restored to other data, and it doesn't crash
   the program. The checksum is a CRC, so this has the limit that README.md gives.
5. A run that fails leaves my files as they were. One exception is a disk that fails just after the
   output has taken its name. The other is an input that passes `--remove`'s check just before
   that, and then changes or can't be removed. The output is then whole, and the exit code is 2.
6. The chart accounts for every byte of the shrunk file.
7. A command never writes to the file or pipe that it's reading, even through a link or a
   redirection.
8. When a failed run has replaced my file, its message says so, even through a link. It says
   "written, but a power loss could undo that", and never while the old file is still there.
9. A new output never gives its group or others a permission that the input file denies them. Its
   hidden partial file is never open to anyone whom the finished output would shut out.
10. A run that I stop with Ctrl-C, SIGTERM or SIGHUP leaves my old output or the whole new one, and
    no hidden file.
11. Naming fields never makes my file larger than leaving them out.
12. My input is never removed unless I ask, and `--remove` removes no other file of mine.
13. The output has the same bytes and permissions with `--remove` as without it.
14. `--remove` only removes my input once the output holds all of it and is synced. So after a
    failure, a signal or a power loss, I have the input or the whole output. README.md has the
    limits.
15. An input that can't be read never costs me my old output.
16. A run never undoes a change that it could have seen to my output's permissions.

## Other rules that a user would notice
- `shrink` and `restore` print nothing when they succeed, or when a signal stops them.
- A failure to write through a symbolic link names the file that the link leads to.
- If the disk fails during the rename, and then can't even say which file has the name, the message
  says "it may have been replaced".
- The output goes to the folder that its path led to at the start, even if that's renamed or a link
  to it is switched during the run. That's the folder that is synced.
- An output replaces an existing file, unless that's the input.
- `planes shrink dump - > dump` is refused, but the shell has emptied the dump by then. And an input
  that comes through a pipe can't be recognized, so `cat dump | planes shrink - dump` replaces it.
- A closed standard output or error is refused as an input too. So is /dev/null, if any standard
  stream is closed and the input reaches it through a descriptor that can't be told from that one,
  as by a link to a link to /dev/fd/3. Standard input counts as closed after `0> /dev/null`.
- `shrink` always writes its output, even if the headers make it larger than the input.
- If the input is a file that's still growing, only what it held at the start is shrunk. One that
  gets shorter fails the run, and one that's rewritten may be kept as a mix, as with `cp`.
- `--remove` refuses an input that the system wouldn't let it remove, before anything is written. A
  read-only input is removed without a question, if its folder allows that.
- The removal itself isn't synced, as with `rm`, so a power loss may bring the input back.
- A hidden partial file that a killed run left isn't cleared away by a run that has it as its input.
- The original's name, times, owner and group aren't copied, and the shrunk file holds nothing about
  them or its permissions.
- If standard input is a plain file that this user can't open again, a new output is private.
- If the output's group isn't the input's, its group and others each get only what the input gives
  to both, so 640 gives 600 and 644 gives 644. An input with an access list (ACL) gives them
  nothing.
- An output that first appears during a run also has to have the owner and group that the run would
  give it, and one that turns into a link, a pipe or a folder fails the run. One that's removed is
  made again.
- A run drops an old output's set-ID bits, and makes a colleague's file its own. A change to just
  those during the run doesn't fail it, since that's what a simultaneous run leaves.
- A folder's default ACL still applies to a new output, as far as its group's permissions allow.
- A list of changes has the places where a plane differs from the element before, so a lone spike
  costs two entries.
- The widths that are tried are 1, 2, 3, 4, 6, 8, 12, 16 and 24 bytes.
- When arrangements tie, the narrowest width wins, and a block that's no smaller is stored
  unchanged. Records have to be strictly smaller than that choice, and a field's steps than its
  values.
- The numbers in `--fields` are decimal digits, which may start with zeros. A sign, a space, an
  empty item or a capital X is refused. If the option is given twice, the last one counts.
- Records are tried on each block that has two whole ones. The bytes up to the end of its first
  whole record, and those after its last, are kept unchanged, and the chart calls them trailing
  bytes.
- Describing a block's records costs 2 bytes and 1 for each field, which the chart calls headers.
- When `restore` writes to standard output or a pipe, it may have written some good blocks before it
  finds damage. Its exit code tells.
- Files are written in version 2 of the format, or with `--fields` in version 3, even if no block
  uses records. Builds from before a version refuse it as not theirs.
- Version 1 files are still restored, but rule 4 is weaker for them. If a dump starts with four
  bytes of 0xff and then zeros, damage to the number of those zeros isn't noticed.
- Data after the last block is refused, so shrunk files can't be joined with `cat`.
- `chart` takes a shrunk file, and refuses the same ones as `restore`. It lists every width that was
  chosen, and draws the planes of the two commonest. `records` is listed after any width with as
  many blocks, and its fields are drawn before those planes.
- Shrunk files of one dump with different `--fields` can be spliced between blocks, and still
  restore. The chart then has a table for each list of fields, commonest first.
