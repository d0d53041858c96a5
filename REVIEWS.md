# Reviews

## 2027-01-08, at 3fa9420

One small bug. No count came back wrong, and nothing panicked.

### Bug
1. **`add` exits with 0 and says `unchanged` of a day that the archive no longer has,** if a `pack`
   replaced the archive during its turn.

       echo 2026-01-05,8,Elm,Oak,12 > t.csv; pairpack pack t.csv -o a.pp
       (sleep 2; cat t.csv) | pairpack add a.pp - &
       sleep 1; echo 2020-01-01,1,Ash,Yew,1 | pairpack pack - -o a.pp
       wait $!; echo $?; pairpack unpack a.pp

   It should exit with 2. NOTES.md says that if `pack` changes the archive during a turn, "that run
   saves nothing and exits with 2", and it does when it has a day to save. Here it printed
   `2026-01-05,unchanged` and exited with 0, a second after that day had gone. The archive had only
   2020-01-01. The harm is slight, since an `add` that had finished before the `pack` would have
   ended the same way.

### For the owner to decide
Each of these was seen, and is a gap that's already named or could be deliberate.
1. **A `pack` can be lost to a `rename` that saves at the same time, and both exit with 0.** The archive
   then has the old rows, renamed, and none of the packed ones. That happened in 597 of 1,000 tries
   when both were started together on a one-row archive. It happened in 20 of 1,000 when the `pack`
   started at random within 30 ms of a rename of 40 days. README.md names this gap, for `add` too, but
   NOTES.md promises exit code 2 with no exception. Should `pack` take a turn?
2. **`unpack -o b.pp a.pp` replaces the archive b.pp with CSV,** and exits with 0. So `unpack -o *.pp`
   loses one of two archives, though `pack -o *.csv` is refused.
3. **`unpack a.pp | pairpack pack - -o a.pp` drops every day from the first damaged one on,** even those
   that were whole. `unpack` reports the damage, but `pack` saves, and the pipeline exits with 0.
4. **A CSV that's cut inside its last count is taken as it is.** `…,Elm,Oak,12` cut to `…,Elm,Oak,1` is
   stored as one trip, with no warning, since a last line needs no ending.
5. **One count over 65,535 on a key day slows every day that has that key day.** With 2,000 stations
   and eight days, changing the first count to 99999 took `pack` from 0.08 to 11 s, `rename` from 0.1
   to 13 s, and restoring another day from 0.02 to 1.2 s. NOTES.md says that no real network comes
   near, but a feed's glitch could.
6. **A damaged key day can't be repaired from its own rows alone.** `add --replace` also wants every day
   that has it as its key day, up to 19, though their own bytes are whole.
7. **`rename` parts an archive from its other hard links,** which keep the old name.

### What was tried
- Over 3,000 random series of `pack`, `add` and `rename` against a separate model, comparing exit codes,
  rows and the archive's bytes. They had odd names, mixed quoting, CR LF, shuffled rows, days of zeros,
  the years 1 and 9999, and days for each coder.
- 18,000 archives of hubs, diagonals, blocks and large counts, with up to 20,000 stations. A century of
  days, names of 300 KB, 1 to 4 cores, and restoring without AVX-512.
- Every cut and every flipped bit of a small archive, through `unpack`, `rename`, `add` and a repair.
  4,500 damaged days with forged checksums were all reported. Renames in each old archive in
  test/golden/ that has stations.
- 600 randomly timed signals to `rename`, and ten rounds of 15 renames and 15 adds at once, some
  through a link. Pipes, closed streams, a limit on file size, and piping an archive into itself.
- Not tried: a day of over 65,535 stations, a real power cut, and files that the user may not write.
