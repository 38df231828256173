# Notes

## Open questions about the spec
None.

## Rules that must always hold
1. I get back exactly the bytes that I shrank, including trailing bytes and odd float patterns.
   That holds even if my list of fields is wrong for the dump, or its values wrap round.
2. Each block is kept in the smallest arrangement that was tried, and each field of its records as
   the smaller of its values and its steps. So naming fields never makes my file larger.
3. A block that can't be shrunk is stored unchanged, and costs me only a small fixed header.
4. A damaged or incomplete file is refused. It isn't restored to other data, and it doesn't crash
   the program. The checksum is a CRC, so this has the limits that README.md gives.
5. The chart accounts for every byte of the shrunk file.
6. A run that fails, even on an input that can't be read, or that I stop with Ctrl-C, SIGTERM or
   SIGHUP, leaves no hidden file and my files as they were. The exception is trouble that comes once
   the output has taken its name: a signal, a failing disk, or an input that `--remove` then finds
   changed or can't remove. The output is then whole, and a failure's exit code is 2.
7. When a failed run has replaced my file, its message says so, even through a link. It says
   "written, but a power loss could undo that", and never while the old file is still there.
8. A command never writes to the file or pipe that it's reading, even through a link or a
   redirection.
9. A new output never gives its group or others a permission that the input file denies them. Its
   hidden partial file is never open to anyone whom the finished output would shut out.
10. A run never undoes a change that it could have seen to my output's permissions.
11. My input is never removed unless I ask. `--remove` removes no other file of mine, and makes no
    difference to the output's bytes or permissions.
12. `--remove` only removes my input once the output holds all of it and is synced. So after a
    failure, a signal or a power loss, I have the input or the whole output. The exception is an
    output in a folder that can't be synced, as when I can't read it or its disk doesn't support
    that. The input is still removed, so a power loss could leave neither. README.md has the other
    limits.

## Other rules that a user would notice
### Shrinking
- `shrink` always writes its output, even if the headers make it larger than the input.
- If the input is a file that's still growing, only what it held at the start is shrunk. One that
  gets shorter fails the run.
- The shrunk file holds nothing about the original's name, times, owner, group or permissions.
- A list of changes has the places where a plane differs from the element before, so a lone spike
  costs two entries.
- The numbers in `--fields` are decimal digits, which may start with zeros. A sign, a space, an
  empty item or a capital X is refused. If the option is given twice, the last one counts.
- In a block of records, the bytes up to the end of the first whole record, and those after the
  last, are kept unchanged, and the chart calls them trailing bytes. Describing the records costs 2
  bytes and 1 for each field, which the chart calls headers.

### Restoring and charting
- When `restore` writes to standard output or a pipe, it may have written some good blocks before it
  finds damage. Its exit code tells.
- Data after the last block is refused, so shrunk files can't be joined with `cat`.
- `chart` refuses the same files as `restore`. It lists every width that was chosen, and draws the
  planes of the two commonest. `records` is listed after any width with as many blocks, and its
  fields are drawn before those planes.
- Shrunk files of one dump with different `--fields` can be spliced between blocks, and still
  restore. The chart then has a table for each list of fields, commonest first.

### Files and streams
- `shrink` and `restore` print nothing when a signal stops them.
- A failure to write through a symbolic link names the file that the link leads to.
- If the disk fails during the rename, and then can't even say which file has the name, the message
  says "it may have been replaced".
- The output goes to the folder that its path led to at the start, even if that's renamed or a link
  to it is switched during the run. That's the folder that is synced.
- A closed standard output or error is refused as an input. So is /dev/null, if any standard stream
  is closed and the input reaches it through a descriptor that can't be told from that one, as by a
  link to a link to /dev/fd/3. Standard input counts as closed after `0> /dev/null`.
- A hidden partial file that a killed run left isn't cleared away by a run that has it as its input.
- `--remove` refuses an input that the system wouldn't let it remove, before anything is written. A
  read-only input is removed without a question, if its folder allows that.
- The removal itself isn't synced, as with `rm`, so a power loss may bring the input back.

### Permissions
- If standard input is a plain file that this user can't open again, a new output is private.
- If the output's group isn't the input's, its group and others each get only what the input gives
  to both, so 640 gives 600 and 644 gives 644. An input with an access list gives them nothing.
- An output that first appears during a run also has to have the owner and group that the run would
  give it, and one that turns into a link, a pipe or a folder fails the run. One that's removed is
  made again.
- A run drops an old output's set-ID bits, and makes a colleague's file its own. A change to just
  those during the run doesn't fail it, since that's what a simultaneous run leaves.
