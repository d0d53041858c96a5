# Reviews

## 2027-01-08, at 3fa9420

One small bug. No count came back wrong, and nothing panicked.

### Bug
1. **`add` exits with 0 and says `unchanged` of a day that the archive no longer has,** if a `pack`
   replaced the archive during its turn.

       echo 2026-01-05,8,Elm,Oak,12 > t.csv; pairpack pack t.csv -o a.pp
       (sleep 2; cat t.csv) | pairpack add a.pp - &
       sleep 1; echo 2020-01-01,1,Ash,Yew,1 | pairpack pack - -o a.pp
       wait $!; echo $?; pairpack unpack a.pp

   It should exit with 2. NOTES.md says that if `pack` changes the archive during a turn, "that run
   saves nothing and exits with 2", and it does when it has a day to save. Here it printed
   `2026-01-05,unchanged` and exited with 0, a second after that day had gone. The archive had only
   2020-01-01. The harm is slight, since an `add` that had finished before the `pack` would have
   ended the same way.

### For the owner to decide
Each of these was seen, and is a gap that's already named or could be deliberate.
1. **A `pack` can be lost to a `rename` that saves at the same time, and both exit with 0.** The archive
   then has the old rows, renamed, and none of the packed ones. That happened in 597 of 1,000 tries
   when both were started together on a one-row archive. It happened in 20 of 1,000 when the `pack`
   started at random within 30 ms of a rename of 40 days. README.md names this gap, for `add` too, but
   NOTES.md promises exit code 2 with no exception. Should `pack` take a turn?
2. **`unpack -o b.pp a.pp` replaces the archive b.pp with CSV,** and exits with 0. So `unpack -o *.pp`
   loses one of two archives, though `pack -o *.csv` is refused.
3. **`unpack a.pp | pairpack pack - -o a.pp` drops every day from the first damaged one on,** even those
   that were whole. `unpack` reports the damage, but `pack` saves, and the pipeline exits with 0.
4. **A CSV that's cut inside its last count is taken as it is.** `…,Elm,Oak,12` cut to `…,Elm,Oak,1` is
   stored as one trip, with no warning, since a last line needs no ending.
5. **One count over 65,535 on a key day slows every day that has that key day.** With 2,000 stations
   and eight days, changing the first count to 99999 took `pack` from 0.08 to 11 s, `rename` from 0.1
   to 13 s, and restoring another day from 0.02 to 1.2 s. NOTES.md says that no real network comes
   near, but a feed's glitch could.
6. **A damaged key day can't be repaired from its own rows alone.** `add --replace` also wants every day
   that has it as its key day, up to 19, though their own bytes are whole.
7. **`rename` parts an archive from its other hard links,** which keep the old name.

### What was tried
- Over 3,000 random series of `pack`, `add` and `rename` against a separate model, comparing exit codes,
  rows and the archive's bytes. They had odd names, mixed quoting, CR LF, shuffled rows, days of zeros,
  the years 1 and 9999, and days for each coder.
- 18,000 archives of hubs, diagonals, blocks and large counts, with up to 20,000 stations. A century of
  days, names of 300 KB, 1 to 4 cores, and restoring without AVX-512.
- Every cut and every flipped bit of a small archive, through `unpack`, `rename`, `add` and a repair.
  4,500 damaged days with forged checksums were all reported. Renames in each old archive in
  test/golden/ that has stations.
- 600 randomly timed signals to `rename`, and ten rounds of 15 renames and 15 adds at once, some
  through a link. Pipes, closed streams, a limit on file size, and piping an archive into itself.
- Not tried: a day of over 65,535 stations, a real power cut, and files that the user may not write.

## 2027-01-08, at ad56ebb

A second review, of what the first didn't try. One small bug. No count came back wrong, and nothing
panicked. The code hasn't changed, so the first review's bug and questions still stand.

### Bug
1. **A `pack` that fails or is interrupted at its very end has still replaced the archive,** and doesn't
   say so. Here the disk fails the second of its two syncs:

       echo 2026-01-05,8,Elm,Oak,12 | pairpack pack - -o a.pp
       echo 2020-01-01,1,Ash,Yew,1 > t.csv
       strace -f -o /dev/null -e inject=fsync:error=EIO:when=2 pairpack pack t.csv -o a.pp
       echo $?; pairpack unpack a.pp

   The archive should still have 2026-01-05. Rule 6 in NOTES.md says that "a pack that fails or is
   interrupted leaves my files as they were", where rule 12 lets `add` and `rename` leave the finished
   archive too. But it printed `"a.pp": the system reported an error` and exited with 2, and the archive
   had only 2020-01-01. Ctrl-C does the same with no fault in the disk. Of 1,000 one-row packs that got
   SIGINT at random in their first 4 ms, 560 ended by that signal, and 238 of those had replaced the
   archive. The harm is slight, since the new archive is whole and is the one that was asked for.
   README.md only says that the old archive or the new one is left, so the rule may be what's wrong.

### For the owner to decide
1. **A network of few, busy routes can pack worse than with gzip or xz.** Four weeks of daily totals for
   400 two-way shuttles, with about 3,000 trips each way, took 83 KB, against 64 KB with xz and 575 KB
   as CSV. Counts that swing widely are worse: the day below takes 22 KB, and 12 KB with gzip. One
   generated input, with counts from 1 to 65,535, packed to over three times the size of its CSV. With
   about 20 trips a pair, all eight shapes of network that I tried beat xz.

       awk 'BEGIN { for (h = 6; h < 22; h++) for (i = 0; i < 200; i++)
         printf "2026-01-06,%d,s%03d,s%03d,%d\n", h, i, 199 - i, h % 2 ? 3000 : 1 }'

2. **`unpack a.pp --day A --day B` prints only B,** and exits with 0. Someone who wanted both days gets
   no warning. A repeated `-o` also takes the last.
3. **A save that fails can leave its hidden `.saving~` file,** as when closing that file fails, or the
   system refuses `unpack -o` a file descriptor. README.md names only a second Ctrl-C, `kill -9` and a
   power cut.

### What was tried
- About 2,700 failures of one system call each, injected into the built `pack`, `add`, `rename` and
  `unpack`. Each left the old file or the whole new one, and exit code 0 always meant the new one. A
  read-only archive and a disk with no locks were imitated in the same way.
- 27,000 archives of two to four days, made to mislead the lenders: tables that were repeated, reversed
  or inverted, triangles, shifting stations, and counts up to 10^18. Each was restored whole and for
  its last day, and that day's pairs and trips were checked in `explain`.
- 48,000 packs of files, redirected files and pipes, with odd names, and with a line's start, a header
  or a bad row within three bytes of where the input is cut into pieces. Rows and line numbers were right.
- A CSV of 5 GB, and an archive of 4.5 GB, made by repeating one day, through `unpack`, `add` and
  `rename`. 26,280 hourly files with only 32 descriptors, and 336,000 stations over ten years.
- The year 0, and every day from the year 1 to 9999. That took four minutes to pack, and `add` and
  `rename` were each stopped after 100 s. A century takes under a second.
- Days of 65,536 stations. A hub packs in 0.3 s and 280 MB, and comes back. A ring runs out of 22 GB of
  addresses, exits with 102 and leaves the archive alone. 70,000 stations that mostly have zeros are fine.
- Non-blocking pipes, a socket, a terminal that hangs up, and stopping and continuing a command. Paths
  such as /dev/fd/3, of 255 bytes, or that aren't UTF-8. New names such as `-`, `--` and `--help`.
- Not tried: a real power cut, a network disk, and running as a user other than root.
