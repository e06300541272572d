# Reviews

## 2027-01-08, of 2cdcaee
One small bug, in which nothing is lost. The gaps below it matter more.

Unless it says otherwise, each example starts with pending/A, pending/B and disposed/C in court, which hold an order each and have been copied to backup. A run is `evening-copy court backup --depth 2 --quiet 2s --patience 6s`.

### What was tried
All of it was on the built program, as root.
- 1,080 random evenings of saves, moves, deletions and `--clear`, over 400 of them spoiled by a kill, a full disk or an I/O error from strace. After each, every evening so far was restored and compared with a snapshot. No case was torn, lost or wrongly cleared.
- 300 runs with `--clear .` while cases moved between folders. Each case stayed in backup/cases under some name.
- Names in Devanagari, with invalid bytes or control characters, or like the program's own. Paths of 6,000 bytes, links, pipes, set-ID bits, odd dates, time zones and option values, folders reached through links or inside one another, a file and a folder taking each other's name, `nohup`, and a closed or full output.
- 10,000 cases, and one case of 50,000 files. Each step took under a minute, except removing 10,000 overdue states, which took 161s. The disk was noisy, and 4,000 later took 9s.

Not tried: a user who isn't root, a real power cut or full disk, a network mount, and a clock that jumps.

### Bug
**1. A cleared case spoils plain restores again, if a run breaks off while copying it back.**
1. Move pending/A out of court, and run with `--clear pending`. `backup o1 --restore .` prints `2 restored, 0 not restored`.
2. Move it back, and run under `strace -f -o /dev/null -P $PWD/backup/cases/pending -e inject=renameat2:signal=KILL`. That kills the run just before the new copy is put in place. `error=EIO` in place of `signal=KILL` has the same result.
3. Move it out again, and run with `--clear pending`. It exits with 0, and lists nothing.
4. Run `backup o2 --restore .`.

It should print what step 1 did, and exit with 0. The case was cleared and has had no copy since, and the ticket, README.md and NOTES.md all say that a plain restore leaves such a case out. It exits with 1, and prints the lines below. Clearing again, as in step 3, doesn't mend it.

    2 restored, 1 not restored
    missing	pending/A	no state from that time

### Gaps, for the owner to decide
Each was seen, and follows the rules as they're written. The worst come first.
1. **A folder whose disk isn't mounted is cleared whole.** With court/pending an empty folder, `--clear pending` cleared all its cases, and exited with 0. Later runs list nothing, and once `--keep` had passed no copy was left. Only an empty SOURCE is taken for a missing disk. Should a folder that has lost all its cases at once be too?
2. **A case is cleared even if it went where the run doesn't copy.** court/decided was a link to another folder, and pending/A was moved into it. `--clear pending` cleared it, with exit code 0, and it's under no name in backup/cases. A case that's deleted by mistake goes the same way, and its line looks just like that of a decided one.
3. **Moving COPY after a kill can make a restore give the wrong contents.** Save pending/A/order, kill a run as in the bug's step 2, and `cp -a backup b2`. In b2, `--at` a time before the save gave the *new* order, with exit code 0, even after another run. The old one is filed under the time of the killed run. NOTES.md says to run again before moving COPY, but README.md recommends `cp -a` with no such warning, and a failing disk is a likely reason for both the break and the move.
4. **A restore doesn't notice a spoiled state.** After `echo junk > backup/cases/pending/A/order`, the next run mended the copy and listed nothing. `--at` an earlier evening then restored `junk`, with exit code 0. README.md warns against edits. No checksums are kept, so damage to the disk wouldn't show either.
5. **`--keep 6m` is six minutes, and not six months.** It's taken without a word and remembered, and a run removes the overdue states before it does anything else.
6. **A backup disk that isn't mounted goes unnoticed.** With COPY as mnt/usb/backup and no such folders, the run made them all on the disk above, copied everything there, and exited with 0.
7. **A save that moves no timestamp is missed, with exit code 0.** With court on tmpfs, an order that was read and then changed through a memory map was called `unchanged`, and its copy differed. On ext4 it was copied.
8. **One stray file defeats the guard on emptied cases.** With the order deleted and an empty Thumbs.db left, the copy became just that file, with exit code 0 and no line. The order lasts only until `--keep` has passed.
9. **One case that's always left behind stops all clearing,** and the report doesn't say that clearing was skipped. An order left open did it. So did a copied loose file 2028 whose name had become a folder, which `--clear .` can't take away.
10. **Clearing can go unreported or undone.** A case that a killed run had cleared was in no later report. `--clear pending --clear disposed` ignored the first without a word.

Sixteen stalled tries held up a quiet case until `--limit`, as the owner has already accepted.

## 2027-01-08, second review, of 5ffe88e
Two small bugs, in which no contents are lost. Gap 1 matters more than either. The code is as it was for the review above, so its findings stand. Examples start as they do there.

### What was tried
All of it was on the built program, as root. Nothing went wrong but what's listed below.
- A clock that's a year out for one run, or that jumps a day during one. Only the program's clock was moved, and not the files' timestamps.
- A COPY made by the version before earlier states. A copy of COPY, one COPY inside another, and COPY, its folders or SOURCE moved or removed during a run.
- 32 error codes, such as a network mount's ESTALE, from each of nine calls, with `--clear .`. Only "no such file" made a case count as gone.
- 26 runs beside 24 typists, who saved in place, by renaming, with the time put back, through a memory map, and with stalls. All 373 states were whole.
- 100,000 cases on tmpfs, 30,000 of them moved and cleared. No step took over 43s or 100 MB. A 5 GB file, 1,000 cases of 40 files on ext4, one core with 64 open files, a limit on file size, and root without its rights to override modes and take leases.

Still not tried: another user, a real power cut or full disk, and a real network mount.

### Bugs
**1. Moving COPY redates each copy that predates earlier states, so `--at` no longer finds it.**
1. Make backup with the program as it was at 24f8ded. Then run today's, which finds all three cases unchanged.
2. Note the time as T. `backup o1 --restore . --at T` prints `3 restored, 0 not restored`.
3. Two seconds later, run `cp -a backup b2`, as README.md recommends.
4. Run `b2 o2 --restore . --at T`.

It should print what step 2 did, as it does if today's program made backup. The copies were in place at T, no run broke off, and NOTES.md dates such a copy by its receipt, which was moved with it. It exits with 1, and prints `0 restored, 3 not restored`, with each case `missing`. `--history` gives the time of the move as each copy's date, and a further run doesn't mend it. In a court that has upgraded, that's every case that hasn't changed since.

**2. Without backup/cases, a folder's earlier states can't be restored.**
1. Note the time as T. A second later, save pending/A/order, and run.
2. Run `mv backup/cases saved`, as someone might to get the typists working again.
3. Run `backup out --restore pending --at T`, or the same with `.`.

It should restore pending/A's earlier state, as it does if only backup/cases/pending is moved, if the case is asked for by name, or after `mkdir backup/cases`. NOTES.md says that earlier states stay when a current copy is taken away, and that a folder of COPY that can't be listed is `failed`. It restores nothing, exits with 2, and prints `evening-copy: backup/cases: no such file or folder`. An I/O error in listing backup/cases also stops the whole restore.

### Gaps, for the owner to decide
Each was seen, and no written rule clearly forbids it. The worst come first.
1. **One run with a wrong clock loses states, and makes `--at` give wrong contents.** Every command here exited with 0, with no warning. A flat clock battery could cause it. Should a run be refused if the clock is behind COPY's latest date, or far ahead of it?
   - pending/A's order was copied as v1, as v2, and then as v3 with the clock a year slow. `--at` the time of v1 gave v3. The next run, with the right clock, removed v2 for good, seconds into its 90 days.
   - A run with the clock a year fast removed a state that was seconds old. For a case that it copied, `--at` today then gave the copy before.
2. **A restore can open a sealed order to more people.** An order had mode 600, and an ACL that let one other user read and write it. It was restored with mode 660 and no ACL, so once it's put back its whole group can read and change it. NOTES.md says only that ACLs aren't kept.
3. **A half-saved order can be accepted, if the run may not ask who has it open.** That's so for any user but root or the file's owner, and was tried by dropping CAP_LEASE. A save that stalled for 5s was copied halfway, with exit code 0. NOTES.md has the limit, but the run gives no sign of it, and README.md doesn't say to run as root.
4. **COPY doesn't know which tree it's a copy of.** With another court's tree as SOURCE, a run replaced the case whose name they shared, and with `--clear .` it cleared the rest, with exit code 0. When court was renamed and a new court put in its place during a run, the run stayed with the old one. It missed a save in the new one, and exited with 0.
5. **A lock on the backup folder stops the evening's run.** While `flock -s backup sleep 3` ran, a run exited with 2, and report.txt still had the last run's good report. The folder is made with mode 755 under the usual umask, and that lock needs only the right to read it.
6. **A busy case can cost a quiet one its copy.** Both times, pending/B was saved every 0.2s, and the exit code was 1.
   - A quiet case that was filed 0.5s into a run was listed as `unfinished`, with no copy. Without the busy case, such a case was copied. By NOTES.md, that's open to any case filed in the last minute of `--patience`.
   - With `--limit 8s` and the default patience, pending/A was saved 0.5s into a run. It wasn't copied, and was counted as unchanged. NOTES.md warns of this only for a case that has hung.
7. **A restore with `--at` can be short of cases, with exit code 0.** pending/A was deleted and cleared, and its state's time ran out. `--restore . --at` a time when it was there printed `2 restored, 0 not restored`.
