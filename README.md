# evening-copy

This program makes the evening backup of a court's case folders while the typists are still saving in them. It copies each case only once that case has rested, so a copy never has half of a save. A case that never rests keeps its previous copy, and is listed in the report. Each copy that's replaced is kept for 90 days, and can be brought back. It runs on Linux.

## Try it
Run these in the project's folder. They build the program, make a small tree, copy it twice, and bring back an order as it was the first time.

    stet build -o out/evening-copy
    PATH="$PWD/out:$PATH"
    cd "$(mktemp -d)"

    mkdir -p court/OS-12 court/OS-14
    echo "Adjourned." > court/OS-12/order
    echo "Suit filed." > court/OS-14/order
    evening-copy court backup --quiet 2s
    first_run=$(date '+%Y-%m-%d %H:%M:%S')

    echo "Decreed." > court/OS-12/order
    evening-copy court backup --quiet 2s
    evening-copy backup --history OS-12

    evening-copy backup restored --restore OS-12 --at "$first_run"
    cat restored/OS-12/order

Apart from the build's lines and the times, they print this:

    Evening copy of 2027-03-01 18:00 IST
    2 copied, 0 unchanged, 0 left behind, 0 gone
    Evening copy of 2027-03-01 18:00 IST
    1 copied, 1 unchanged, 0 left behind, 0 gone
    2027-03-01 18:00:04	current
    	changed	OS-12/order
    2027-03-01 18:00:02	earlier
    1 restored, 0 not restored
    Adjourned.

For real use, build it with `stet release -o out/evening-copy`, which also runs the proofs and the tests, and read [Limits](#limits) first.

## The evening's run
Each evening, run `evening-copy SOURCE COPY` as root on the file server. SOURCE is the typists' tree, and COPY is the backup folder, which has to be the same one every time. The copy is in COPY/cases, as ordinary files. The report is printed, and saved as COPY/report.txt. It lists each case that isn't up to date:

    Evening copy of 2027-03-02 18:00 IST
    41 copied, 5210 unchanged, 2 left behind, 0 gone
    postponed	CC-88-2026	it kept changing	copy made 2027-03-01 18:00 IST
    postponed	OS-12-2027	OS-12-2027/order.odt is open for writing	no copy

- A `postponed` case never rested.
- A `failed` case couldn't be read or written.
- An `unfinished` case changed after its turn, or the run ended first.
- A `gone` case has left the typists' tree or been emptied. Its copy is kept unless it's cleared.

The first three count as left behind. The line for `.` or a folder above the cases ends with `-`, in place of a copy's date. The exit code is 0 if no case is left behind, 1 if any is, and 2 if the run couldn't start or couldn't write its report. SIGTERM or Ctrl-C ends the run early, with its report.

| Option | Default | Meaning |
|-|-|-|
| `--depth N` | 1 | How far down the case folders are. For court/2027/OS-12, it's 2 |
| `--quiet TIME` | 30s | How long a case has to rest before it's copied, 2s at least |
| `--patience TIME` | 30m | How long to wait for one case before postponing it |
| `--limit TIME` | 12h | When to stop, and list what's unfinished. The next run carries on |
| `--keep TIME` | 90d | How long to keep a state once it's replaced. COPY remembers the last one given. A part in `m` is refused, since that means minutes: for six months, write `180d` |
| `--clear NAME` | none | Clear away the cases at or below NAME that have left the tree. COPY doesn't remember it |
| `--trust-clock` | off | Run even if the clock is far from when the last run began. It holds for that run alone |

### A wrong clock
States are dated and removed by the machine's clock, so COPY remembers when its last run began. A run is refused, with exit code 2, if the clock is more than an hour before that, or more than 40 days after it. It changes nothing in COPY, so report.txt is still the last run's. Mend the clock, or if it's right, as after a long vacation, run once with `--trust-clock`. The next run is measured from that one.

### Clearing away
A case that has moved from pending/ to disposed/ is listed as gone under its old name every evening. `evening-copy court backup --depth 2 --clear pending` takes such cases out of backup/cases, and lists them one last time:

    1 copied, 2 unchanged, 0 left behind, 1 gone
    gone	pending/A	it's no longer in the typists' tree	copy cleared

Name a case, a folder above the cases, or `.` for all. A name that matches nothing is no error, so the option can stay in the nightly command. The folders above the cases stay, and so does an emptied case. A case that can't be cleared is listed as `failed`.

Nothing is cleared if any case is left behind, since that may be the same case under its new name. Nor is anything cleared if one of the cases to be cleared is below a folder that's still in the tree with nothing in it, since its disk may not be mounted. That folder is listed as `failed`, and its cases as `gone`. If they really have all left, remove the folder or put any name in it.

A cleared copy becomes an earlier state, so it takes room until `--keep` has passed. Until then `--history` shows it and `--at` brings it back, but a restore of its folder or of `.` without `--at` leaves it out. If the case comes back, it's copied as usual.

## Bringing a case back
Each copy that's put in place is a *state* of its case. `evening-copy COPY --history CASE` lists them, newest first, with the files and links that were `added`, `changed` or `removed` since the state before.

`evening-copy COPY TO --restore NAME --at WHEN` brings cases back into the folder TO, which has to be new, and outside COPY. Name a case, a folder above the cases, or `.` for all. WHEN is a local time, such as `2027-03-01`, `"2027-03-01 18:04"` or `"2027-03-01 18:04:11"`, and means the end of that day, minute or second. Without `--at`, each case gets its current copy. A case that isn't restored is listed as `missing` or `failed`, and the exit code is then 1:

    2 restored, 1 not restored
    missing	OS-14	no state from that time

Both commands only read COPY, and take none of a run's options. They're refused, with exit code 2, while a run is using it, and a run is refused while they are.

**Don't edit anything in COPY/cases.** A file that hasn't changed is one file, shared by the current copy and the earlier states, so an edit may spoil those too. Restore a case, and edit that. To move COPY, use something that keeps hard links, such as `cp -a` or `rsync -aH`. That's safe even after a run was killed.

## What you can rely on
- Each case in the backup is whole, as it was at a time when it had rested.
- A busy case keeps its previous copy, and doesn't hold up the quiet ones.
- Every case that wasn't brought up to date is in the report. Exit code 0 means that each case was found up to date, or gone, at the end of the run.
- A copy that's replaced or cleared can be brought back until `--keep` has passed.
- The typists' tree is never changed, and a restore never overwrites anything.

Stet proves the main rules by which the program decides these things, for every input. That the files really arrive intact, and survive a kill, a power cut or a full disk, is only tested. The [limits](#limits) apply to all of it.

### What's proved, and what's only tested
A *check* records the size, inode, mode, owner and times of everything in a case. The proofs take a check at its word: it's only tested that it finds everything, changes at every kind of save, and finds a case absent only if it is. Most proofs also say what may happen, and not that it does. So it's only tested that a quiet case does arrive with the right contents, that an unchanged one is skipped, and that files get shared, overdue states removed and gone cases cleared. `stet prove --list-claims` gives each proved rule exactly.

**Whole copies.** It's proved that a case is copied only once it has rested for `--quiet`, and Linux hasn't said that one of its files is open for writing. Its timestamps can vouch for part of that rest, but it's always seen unchanged for 2 seconds. The new copy is put in place only if the checks before and after it agree, and then in one step, after it has been synced. A case is called unchanged only if both it and its copy match the record of its last copying. A case with no file or link never replaces a copy that has one, and nor does a file or a link replace a folder. It's only tested that each copy gets the right mode and owner, and that two cases' copies and records are never mixed up.

**Busy cases.** It's proved that a case takes up one worker at most, and none while it rests. The case that's been due longest goes first. Apart from listings of the tree, it waits only while sixteen tries are running, or four that are under 3s old. A case is postponed only once its `--patience` is spent, and its pauses in one turn add up to no more than that. No proof says how long a try or a listing takes. It's only tested that the workers answer on time, and that a year which has hung doesn't stop the other years.

**The report.** It's proved that each case that was found has a line in the report, unless a try copied it or found it unchanged, or it's gone and has no copy or has become a folder above the cases. Exit code 0 is chosen only if the report was saved and printed, and a look after the last turn found each of those cases up to date or gone. The earlier report is withdrawn before any case is touched. It's only tested that every case is found, that the counts and dates are right, that the program exits with the code chosen, and that a signal or `--limit` ends the run with its report.

**Earlier states.** It's proved that the step that replaces or clears a copy also keeps it. A state is thrown away only if its recorded date is more than `--keep` ago, or it matches what was recorded of a new copy that hadn't yet taken its place. A file is shared only after a comparison has found its contents the same. It's only tested that the dates and that comparison are right, that `--keep` is read rightly and remembered, and that the old copy is told from the new after a break, even if COPY has been moved.

**Restoring.** It's proved that `--at` gives only a state whose dates cover that time and that isn't uncertain. A case gets its name in TO only after its copy and a sync have succeeded, and exit code 0 is chosen only if no case was counted as `missing` or `failed`. It's only tested that WHEN is read rightly, that every case and state is found and counted, that `--history` and a restore print the right lines, and that the locks work.

**Clearing.** It's proved that a case is cleared only if it's at or below `--clear`'s NAME, and a look after the last turn found that it had left the tree. A loose file also counts as having left if a folder above the cases has taken its name. Nothing is cleared if the clearing is told of a case that's left behind, or of an empty folder above a case that would go. The report says that a case was cleared only if its copy was moved. It's only tested that NAME is read rightly, that the clearing is told of all such cases and folders, and that later runs and restores leave a cleared case out.

**What's changed on disk.** It's proved that a run changes nothing but through COPY, a restore nothing but through the TO that it has just made, and `--history` nothing at all. No file is written in COPY/cases or in an earlier state. Nothing in COPY is made or saved until the clock has passed its check, unless it's trusted, and COPY isn't opened for a `--keep` in which a part in `m` was found. That check refuses a run just if a remembered time was read and the clock is too far from it. Finding the `m`, and remembering when each run began, are only tested. As the program runs, it's also checked that it reads only its two folders and the time zone, that it writes only in the second, and that neither is inside the other.

## Limits
**Running it**
- Run it as root, or a save that has stalled may be copied halfway. Linux tells only root and a file's owner that the file is open for writing, and only on a local disk.
- Run it on the file server. Checks don't read contents, so they're only as good as the timestamps. A network mount may cache those, a slow clock on the server makes a case look rested, and on tmpfs a save through a memory map may move none.
- The backup disk has to be able to exchange two folders in one step, as ext4, XFS and Btrfs can. One that can't, such as NFS, is refused at the start. Each try may need room there for a spare copy of its case.
- Sixteen stalled tries, as in a year that hangs partway through, hold up the other cases until `--limit`. If the backup disk hangs, there may be no report.

**What it doesn't notice**
- It doesn't notice a backup disk that isn't mounted. It makes a new backup on the disk that holds the mount point.
- It doesn't notice another court's tree as SOURCE. It replaces the cases whose names are the same, and `--clear` takes the rest.
- It doesn't notice that a state has been spoiled, by an edit or by a failing disk, and restores it as it is. The next run replaces a current copy that was edited, but can't mend the earlier states.
- A case counts as emptied only if no file is left in it. One stray file, such as Thumbs.db, is enough for it to be copied as usual.

**Clearing**
- `--clear` also takes a case that was deleted by mistake, or moved behind a link, where the run doesn't copy. Its line looks like any other, and its last copy is lost once `--keep` has passed.
- Any name in a folder hides a missing disk, even a hidden file, a lost+found or an empty folder that was left in the mount point. So does a mount point that's removed when its disk goes, as an automounter's may be, or the wrong disk being mounted there.
- An empty folder is found by the run's last listing of the tree, which comes after the last look and before the clearing. A run that wouldn't clear its cases only lists them as gone, and can exit with 0.

**Restoring**
- `--restore . --at` says nothing of a cleared case whose states have run out, so it can be short of that case and still exit with 0.
- If COPY is moved after a run was killed while it replaced a copy, it sometimes can't be told which copy was in place. That happens if the move lost the files' times or owners, or an older version of this program made the run. A restore of that state then lists the case as `failed`, and `--history` calls the state `uncertain`. The case's other states are restored, and later runs copy it as usual and don't fail.

**The clock**
- An error that's too small to be refused still does harm, and can add up from run to run. A clock that's 39 days fast removes states 39 days early, and it's the next run, with the right clock, that's refused. One that's under an hour slow can make `--at` give the newer state for that hour.
- The clock is checked only as a run begins, so a jump during one isn't noticed until the next.
- There's no check if the remembered time is missing or can't be read, as at the first run on a backup.
- With `--trust-clock`, a wrong clock does all its harm, so keep that out of the nightly command.

**ACLs**
- ACLs aren't kept. So a file or folder that has one, other than just a default ACL, is copied and restored with no access for its group or for others. For example, a folder with mode 755 that keeps one user out comes back as 700.
- The users whom an ACL let in are shut out, until someone sets it again on what's restored. A default ACL is lost too, but what has inherited an ACL from it counts as having one.
- Copies that an older version made are restored as they are, so they may be open to their whole group. A case is mended when it's next copied, and you can `touch` its folder to bring that about. The folders above the cases are mended by the next run.
- Only POSIX ACLs, those of `setfacl`, are noticed. NFSv4's, and those that Samba keeps by itself, aren't.
- A folder's ACL doesn't change the modes of what's in it, so a file that's taken out of a restored folder has only its own mode to guard it. What's restored below a folder with a default ACL inherits that, as any new file would.

**Known bugs.** None of these loses any contents.
- If a cleared case comes back, a run breaks off while copying it, and the case leaves again, then a restore of its folder or of `.` without `--at` lists it as `missing` and exits with 1. The other cases are restored, so you can ignore that line, or be rid of it by putting the case back for one run and clearing it again.
- Moving COPY redates each copy that was made before the program kept earlier states, so `--at` a time before the move lists its case as `missing`. Restore such a case without `--at`, or `touch` its folder and make a run before you move COPY.
- If COPY/cases has been taken away, a restore of a folder or of `.` exits with 2, though the earlier states are still there. Make an empty COPY/cases, or ask for each case by name.

## For programmers
A run goes like this:
1. It removes the states that were replaced or cleared more than `--keep` ago.
2. It checks each case. That includes the change times, which an editor can't put back. A case that's just as it was at its last copy is skipped.
3. Any other case comes up again when its latest save will be `--quiet` old. Meanwhile the others go on. Four tries run at once, but one that has lasted 3s stops counting toward the four, up to sixteen in all.
4. Once a case has rested, it's checked, copied to a staging folder and checked again. A file that matches the last copy's, byte for byte, is linked to in place of being copied.
5. If the checks agree, the new copy is synced and exchanged with the old one in a single rename, which leaves the old one among the earlier states. If not, the new copy is thrown away, and the case has to rest twice as long. A case's *turn* is its tries until it's decided.
6. Once every case is decided, each that isn't left behind gets a *look*, which is one more check. One that has changed since its turn gets a further turn, with fresh patience.
7. If any had a further turn, there's one last look, and each that has changed by then is listed as `unfinished`.
8. `--clear` moves each copy that it takes to the earlier states, and the report is written.

In the code, a folder above the cases is a *branch*, and a case's earlier states are on its *shelf*. NOTES.md has the rules that must always hold, and the finer ones.

| In src/ | What's there |
|-|-|
| main, command_line | The options, and the claims about the whole program |
| backup, history, restore | The three commands |
| evening, ledger, agenda, pacing | Which case is tried when |
| visit, look, clearing, report | A try, a look, the clearing and the report |
| layout, listing, survey | What a name stands for, finding the cases, and checking one |
| transfer, access | Copying files, and their modes and owners |
| archive, archive/, states | All that's kept in COPY |

`stet prove --thorough` runs the proofs, and `stet test --thorough --scripts` runs the tests. Each module's own tests are beside it. Those in src/scenes/, which has a file for each subject, run the whole program on a simulated machine. They try a save, a move, a signal, a hang or a fault at each file operation, and compare generated evenings with a plain model. The scripts in test/ use real files, hard links, ACLs, writers, leases and signals. Power cuts, full or damaged disks and a user who isn't root are only simulated.

The scripts in slow/ are run by hand, as in `PROGRAM=out/evening-copy slow/leases.py`. That one stalls twelve tries on real leases, and takes a minute. hung_year.py hangs a real listing for five minutes, and moved.py moves a real backup after a kill. Those two need strace.
