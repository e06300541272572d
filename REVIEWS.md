# Reviews

## 2027-01-08, of 2cdcaee
One small bug, in which nothing is lost. The gaps below it matter more.

Unless it says otherwise, each example starts with pending/A, pending/B and disposed/C in court, which hold an order each and have been copied to backup. A run is `evening-copy court backup --depth 2 --quiet 2s --patience 6s`.

### What was tried
All of it was on the built program, as root.
- 1,080 random evenings of saves, moves, deletions and `--clear`, over 400 of them spoiled by a kill, a full disk or an I/O error from strace. After each, every evening so far was restored and compared with a snapshot. No case was torn, lost or wrongly cleared.
- 300 runs with `--clear .` while cases moved between folders. Each case stayed in backup/cases under some name.
- Names in Devanagari, with invalid bytes or control characters, or like the program's own. Paths of 6,000 bytes, links, pipes, set-ID bits, odd dates, time zones and option values, folders reached through links or inside one another, a file and a folder taking each other's name, `nohup`, and a closed or full output.
- 10,000 cases, and one case of 50,000 files. Each step took under a minute, except removing 10,000 overdue states, which took 161s. The disk was noisy, and 4,000 later took 9s.

Not tried: a user who isn't root, a real power cut or full disk, a network mount, and a clock that jumps.

### Bug
**1. A cleared case spoils plain restores again, if a run breaks off while copying it back.**
1. Move pending/A out of court, and run with `--clear pending`. `backup o1 --restore .` prints `2 restored, 0 not restored`.
2. Move it back, and run under `strace -f -o /dev/null -P $PWD/backup/cases/pending -e inject=renameat2:signal=KILL`. That kills the run just before the new copy is put in place. `error=EIO` in place of `signal=KILL` has the same result.
3. Move it out again, and run with `--clear pending`. It exits with 0, and lists nothing.
4. Run `backup o2 --restore .`.

It should print what step 1 did, and exit with 0. The case was cleared and has had no copy since, and the ticket, README.md and NOTES.md all say that a plain restore leaves such a case out. It exits with 1, and prints the lines below. Clearing again, as in step 3, doesn't mend it.

    2 restored, 1 not restored
    missing	pending/A	no state from that time

### Gaps, for the owner to decide
Each was seen, and follows the rules as they're written. The worst come first.
1. **A folder whose disk isn't mounted is cleared whole.** With court/pending an empty folder, `--clear pending` cleared all its cases, and exited with 0. Later runs list nothing, and once `--keep` had passed no copy was left. Only an empty SOURCE is taken for a missing disk. Should a folder that has lost all its cases at once be too?
2. **A case is cleared even if it went where the run doesn't copy.** court/decided was a link to another folder, and pending/A was moved into it. `--clear pending` cleared it, with exit code 0, and it's under no name in backup/cases. A case that's deleted by mistake goes the same way, and its line looks just like that of a decided one.
3. **Moving COPY after a kill can make a restore give the wrong contents.** Save pending/A/order, kill a run as in the bug's step 2, and `cp -a backup b2`. In b2, `--at` a time before the save gave the *new* order, with exit code 0, even after another run. The old one is filed under the time of the killed run. NOTES.md says to run again before moving COPY, but README.md recommends `cp -a` with no such warning, and a failing disk is a likely reason for both the break and the move.
4. **A restore doesn't notice a spoiled state.** After `echo junk > backup/cases/pending/A/order`, the next run mended the copy and listed nothing. `--at` an earlier evening then restored `junk`, with exit code 0. README.md warns against edits. No checksums are kept, so damage to the disk wouldn't show either.
5. **`--keep 6m` is six minutes, and not six months.** It's taken without a word and remembered, and a run removes the overdue states before it does anything else.
6. **A backup disk that isn't mounted goes unnoticed.** With COPY as mnt/usb/backup and no such folders, the run made them all on the disk above, copied everything there, and exited with 0.
7. **A save that moves no timestamp is missed, with exit code 0.** With court on tmpfs, an order that was read and then changed through a memory map was called `unchanged`, and its copy differed. On ext4 it was copied.
8. **One stray file defeats the guard on emptied cases.** With the order deleted and an empty Thumbs.db left, the copy became just that file, with exit code 0 and no line. The order lasts only until `--keep` has passed.
9. **One case that's always left behind stops all clearing,** and the report doesn't say that clearing was skipped. An order left open did it. So did a copied loose file 2028 whose name had become a folder, which `--clear .` can't take away.
10. **Clearing can go unreported or undone.** A case that a killed run had cleared was in no later report. `--clear pending --clear disposed` ignored the first without a word.

Sixteen stalled tries held up a quiet case until `--limit`, as the owner has already accepted.
