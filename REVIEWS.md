# Reviews

## 2027-01-07, at c24a936 (after `--remove`)
Three bugs were seen. Each needs something else to happen during a run. In the examples, `dump` is
made by `truncate -s 20G dump`, so that a run takes a few seconds.

### Bugs, worst first
**1. `--remove` loses a change to the input, if its number of hard links changes too.**

    ln dump other; touch -r dump stamp
    (sleep 0.5; printf NEW | dd of=dump conv=notrunc; touch -r stamp dump; rm other) &
    planes shrink --remove dump out

It should exit with 2 and keep `dump`, as it does without the `rm other`. README.md and NOTES.md say
that an input that's rewritten during the run is kept. README.md's limit doesn't cover this, since
the file's change time had moved. It exited with 0 and removed `dump`. `out` restores with the old
first bytes, so `NEW` is lost without a warning. This takes a writer that puts the modified time
back, so it's rare.

A change of permissions is missed in the same way, though NOTES.md says that it fails the run. With
`(sleep 0.5; chmod 600 dump; ln dump other) &`, it exited with 0, removed `dump`, and left a new
`out` of mode 644. With the `chmod` alone, it exits with 2.

**2. A killed run's hidden file is never cleared away, if it started while another had that output.**

    planes shrink dump out & a=$!
    planes shrink dump out & b=$!
    sleep 1; kill -9 $a $b; wait
    planes shrink dump out; ls -A

Only `dump` and `out` should be left, since README.md says that the next run with that output
removes the hidden file. `.out.*-2.saving~` stayed. In another try it held 30 MB, and was still there
after five more runs, two of them with the file dated 30 days back. It also stays if the first run
finishes and only the second is killed. It can be as large as the output, on a disk that the owner
is trying to free.

**3. `--remove` fails on an untouched input, when another hard link comes and goes.**

    (sleep 0.5; ln dump other; rm other) &
    planes shrink --remove dump out

It should write `out`, remove `dump` and exit with 0. NOTES.md says "Its other hard links may come
and go meanwhile", and either step by itself is accepted. It did all the work, threw that away, and
exited with 2 and `"dump": it has changed since it was read`. So it did when another link was
renamed, and when one was made and an older one removed, as in rotating `cp -al` backups. Nothing is
lost.

### Gaps for the owner to decide
The documents or the ticket allow each of these. Each was tried, and could hurt a user.
- **A program that still has the dump open loses data to `--remove`, with exit code 0.** A write
  through a mapping during the run was lost, though it was flushed. So was a line that a logger
  added after the run. Should an input that's open for writing be refused?
- **Two inputs that get the same OUTPUT leave only one.** After `shrink --remove a/log log.bps` and
  `shrink --remove b/log log.bps`, nothing holds `a/log`. Both exit with 0, even if they run at once.
  Should `--remove` replace an output without being told to?
- **A private dump can end up readable by all.** An input of mode 600, shrunk over an old output of
  644, leaves only that 644 file. A round trip with `--remove` also loses the dump's times and its
  right to be run, and no original is left to copy them from.
- **If the output's folder can't be synced, the input still goes,** with exit code 0 and no message.
  A power loss could then leave neither. This was tried by making that sync answer EINVAL.
- **Damage can restore to other data, with exit code 0,** so `restore --remove` would trust it. Two
  spliced files whose records end in their own CRC-32C came back as a mix. A version 1 file of four
  0xff bytes and then zeros came back at the wrong length for 11 of the 16 flips of its size.
- **`planes shrink --remove dump - > dump` is refused, but the shell has emptied the dump.** The
  program can't prevent that.

### Tried, with nothing wrong
- 3,788 random dumps round the edges of blocks and pieces, with and without fields, on 1 to 16
  cores. Each came back through `--remove`, had the same bytes as through a pipe, and added up in
  the chart. None of 11,364 cut, extended or flipped copies gave other data, and `chart` and
  `restore` agreed on each. A dump of 5 GiB came back too.
- Other spellings and places of the option. Operands that are missing, empty, 255 bytes long, links,
  loops, descriptors, folders, each other, or reached by `..` through a link. A leftover hidden file
  as the input. An immutable or append-only input, and an append-only folder.
- A full disk and other errors in reading, writing, syncing, renaming and removing, and signals at
  the last three. An input that's renamed, or taken by a second run, partway through. The input or
  the whole output was always left.
- 30 commands without `--remove` did the same as with the build from before the ticket.

A sticky folder, a read-only disk and a real power loss weren't tried, since they need another user,
a mount or a machine to turn off. The speed wasn't compared with the earlier build's.

## 2027-01-07, at 5eebbbb (a second look at the same code)
This looked where the review above didn't: at the output's side, odd streams, the chart and speed.
It saw four more bugs, all rare. The three above are still open.

### Bugs, worst first
**4. An output that's made private during a run is opened to everyone again.**

    truncate -s 20G dump; echo old > out        # both 644
    (sleep 0.5; chmod 600 out) &
    planes shrink dump out; stat -c %a out

It should print 600, as it does for `cp`, since README.md says that an output that exists keeps its
own permissions. It exited with 0 and printed 644, with or without `--remove`. A `chmod 444` is
undone too. So is the mode of a private `out` that's first made during the run.

**5. `--remove` removes the input without syncing the output's name, if its folder's path changes.**

    truncate -s 1G dump; mkdir mon tue; ln -s mon today
    (until ls -A mon | grep -q .; do sleep 0.01; done; ln -sfn tue today) &
    strace -fy -e fsync,renameat,unlinkat planes shrink --remove dump today/out

The output goes to `mon/out`, so `mon` should be synced before `dump` goes, or else `dump` kept
(rule 14 in NOTES.md). README.md's limit doesn't cover this, since `mon` can be synced. It synced
`tue`, removed `dump` and exited with 0. When the output's folder was renamed during the run, it
synced no folder at all. A power loss just then could leave neither file, above all if they're on
two disks. The missing sync was seen, but no power loss was tried.

**6. With standard input closed, `/dev/stdin` is read as an empty dump, which replaces the output.**

    planes shrink /dev/stdin old.bps <&-

It should exit with 2 and keep `old.bps`, since that input can't be read. It does that for `-`, and
`cat /dev/stdin <&-` fails too. It exited with 0, and `old.bps` became 13 bytes that hold nothing.

**7. A pipe that's both the input and the output hangs the run, if one side is a standard stream.**

    echo hi | planes shrink - /dev/stdin        # a slip for /dev/stdout
    mkfifo f; echo hi > f & planes shrink - f < f

Each should exit with 2 and `the output would overwrite the input`, as `planes shrink f f` does.
Rule 7 and README.md rule this out for a name, a link or a standard stream. Each waited without a
message until it was killed, which for one such run was after nine minutes. No file is harmed.

### Gaps for the owner to decide
Each was tried. They're in addition to the gaps above.
- **A sparse dump comes back at full size.** One of 1 GiB that used no space took 1 GiB after a
  round trip with `--remove`. So a dump that fitted on a full disk may not fit when it's restored.
- **A round trip with `--remove` by root takes a dump from its owner.** A user's file of mode 600
  came back as root's, which that user can't read, and no original is left to copy the owner from.
- **A private dump can gain readers in two more ways.** A folder's default ACL gave an outside user
  the right to read the output of a 640 input. And `cat private | planes shrink - out` gives 644.
- **Without `--remove`, a dump that's rewritten during the run is kept as a mix, with exit code 0.**
  The output had the later of two writes and not the earlier, which the dump never held. Should
  that be reported, as it is with `--remove`?
- **Other signals leave the hidden file.** Ctrl-\ (SIGQUIT), a limit on processor time, SIGALRM and
  SIGUSR1 each did. README.md only warns of SIGKILL and a power loss.
- **An output's other hard links keep the old bytes.** In a folder such as /tmp, an output that has
  any is refused with 2, even if it's the user's own. NOTES.md says that it's replaced.

### Tried, with nothing wrong
- The charts of 2,273 random dumps, with and without fields, against a separate reader of the
  format. Every number, bar and bit was right. 284 were also shrunk and restored under valgrind,
  which has no AVX-512, and gave the same bytes.
- 13,638 copies with runs of bytes overwritten, added or removed. None crashed or printed a wrong
  byte, and `chart` and `restore` gave the same message for each.
- Speed against the build from before `--remove`, on bench/load.py's day. The times were the same
  within the noise, and shrinking took 0.01% more instructions. Sixteen cores on one processor, and
  sixteen runs at once, were no slower than their share.
- Streams that are non-blocking, slow, stalled, full, partly read or open the wrong way. A terminal
  that ends or hangs up, a socket that's reset, and a shrunk file that's shrunk again.
- 3,000 signals at random moments, and 1,408 runs in groups of up to 24 with one output. Each left
  the old output or the whole new one, and no hidden file.
- Without root's special rights: sticky and unreadable folders, read-only outputs, other users'
  files and planted links. An old output's ACL and attributes. Limits on file size, open files and
  memory. The output's folder or hidden file removed during a run, which kept the input.

A read-only disk, a real power loss and a processor that isn't x86-64 weren't tried.
