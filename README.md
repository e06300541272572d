# evening-copy

Copies a court's tree of case folders while typists are still saving in it. Each case arrives whole, in a state that it really rested in. A case that never rests keeps its previous copy, and is listed. Each copy that's replaced is kept for a time, and can be brought back. It runs on Linux.

    stet release -o out/evening-copy
    out/evening-copy court backup

The copy is in backup/cases, as ordinary files. Use the same backup folder each evening. The report is printed, and saved as backup/report.txt:

    Evening copy of 2027-03-02 18:00 IST
    41 copied, 5210 unchanged, 2 left behind, 0 gone
    postponed	CC-88-2026	it kept changing	copy made 2027-03-01 18:00 IST
    postponed	OS-12-2027	OS-12-2027/order.odt is open for writing	no copy

A listed case is `postponed`, `failed` (it couldn't be read or written), `unfinished` (the run ended first, or it changed after its turn) or `gone` (it has left the typists' tree or been emptied, and its copy is kept unless it's cleared). The line for `.` or a folder above the cases ends with `-`, in place of a copy's date. The exit code is 0 if no case is left behind, 1 if any is, and 2 if the run couldn't start or couldn't write its report.

| Option | Default | Meaning |
|-|-|-|
| `--depth N` | 1 | How far down the case folders are. For court/2027/OS-12, it's 2 |
| `--quiet TIME` | 30s | How long a case has to rest before it's copied, 2s at least |
| `--patience TIME` | 30m | How long to wait for one case before postponing it |
| `--limit TIME` | 12h | When to stop, and list what's unfinished. The next run carries on |
| `--keep TIME` | 90d | How long to keep a state once it's replaced. COPY remembers the last one given. A part in `m` is refused, since that means minutes: for six months, write `180d` |
| `--clear NAME` | none | Clear away the cases at or below NAME that have left the tree. COPY doesn't remember it |
| `--trust-clock` | off | Run even if the clock is far from when the last run began. It holds for that run alone |

SIGTERM or Ctrl-C also ends the run with its report.

## Earlier states
Each copy that's put in place is a state of its case. `evening-copy backup --history OS-12` lists them, newest first, with the files and links that differ from the state before:

    2027-03-02 18:04:11	current
    	changed	OS-12/index
    	removed	OS-12/order
    	added	OS-12/scans/1.pdf
    2027-03-01 18:02:40	earlier

`evening-copy backup out --restore OS-12 --at 2027-03-01` brings the case back as out/OS-12. Name a case, a folder above the cases, or `.` for all. The folder out has to be new, and outside backup. `--at` takes a local time, as `2027-03-01`, `"2027-03-01 18:04"` or `"2027-03-01 18:04:11"`, and means the end of that day, minute or second. Without it, each case gets its current copy.

    2 restored, 1 not restored
    missing	OS-14	no state from that time

A listed case is `missing` or `failed`, and the exit code is then 1. Both commands only read the backup folder, and take none of a run's options. They're refused, with exit code 2, while a run is using it, and a run is refused while they are.

**Don't edit anything in backup/cases.** A file that hasn't changed is one file, shared by the current copy and the earlier states, so an edit may spoil those too. The next run replaces the edited copy with a true one, but can't mend them. Restore a case, and edit that. To move the backup folder, use something that keeps hard links, such as `cp -a` or `rsync -aH`.

That's safe even after a run was killed in the middle of replacing a copy, since the old and the new one are told apart by what they hold. Sometimes that can't be done, as when the move lost the files' times or owners, or an older version of this program made the run. Then a restore of that state lists the case as `failed`, and `--history` calls the state `uncertain`. The case's other states are restored, and it's copied as usual.

## ACLs
ACLs aren't kept. So a file or folder that has one, other than just a default ACL, is copied with no access for its group or for others, and is restored that way. An order with mode 600 that one more user may open comes back as 600, and a folder with mode 755 that keeps one user out comes back as 700. The rule has its limits:
- The users whom an ACL let in are shut out, until someone sets it again on what's restored. A default ACL is lost too, but what has inherited an ACL from it counts as having one.
- Copies that were made before this rule stay as they are, and are restored as they are, so they may be open to their whole group. A case is mended when it's next copied: `touch` its folder to bring that about. The folders above the cases are mended by the next run.
- Only POSIX ACLs, those of `setfacl`, are noticed. NFSv4's, and those that Samba keeps by itself, aren't.
- A folder's ACL doesn't change the modes of what's in it, so a file that's taken out of a restored folder has only its own mode to guard it. And what's restored below a folder with a default ACL inherits that, as any new file would.

## A wrong clock
States are dated and removed by the machine's clock, so COPY remembers when its last run began. A run is refused, with exit code 2, if the clock is more than an hour before that, or more than 40 days after it:

    evening-copy: the clock may be wrong: it's 2026-03-02 18:00:00, and the last run began at 2027-03-01 18:00:00. If it's right, run with --trust-clock

It changes nothing in COPY, so report.txt is still the last run's. Mend the clock, or if it's right, as after a long vacation, run once with `--trust-clock`. The next run is measured from that one. The rule has its limits:
- A smaller error passes. A clock that's 39 days fast removes states 39 days early, and it's the next run, with the right clock, that's refused. One that's under an hour slow can make `--at` give the newer state for that hour. Errors that small can add up from run to run.
- The clock is checked only as a run begins, so a jump during one isn't noticed until the next.
- There's no check if the remembered time is missing or can't be read, as at the first run on a new backup, or on one made before this rule.
- With `--trust-clock`, a wrong clock does all its harm, so keep that out of the nightly command.

## Clearing away
A case that has moved from pending/ to disposed/ is listed as gone under its old name every evening. `evening-copy court backup --depth 2 --clear pending` takes such cases out of backup/cases, and lists them one last time:

    1 copied, 2 unchanged, 0 left behind, 1 gone
    gone	pending/A	it's no longer in the typists' tree	copy cleared

Name a case, a folder above the cases, or `.` for all. A name that matches nothing is no error, so the option can stay in the nightly command. The folders above the cases stay, and so does an emptied case. Nothing is cleared if any case is left behind, since that may be the same case under its new name. One that can't be cleared is listed as `failed`.

Nor is anything cleared if one of those cases is below a folder that's still in the tree with nothing in it. That folder is listed, and its cases are still listed as gone:

    failed	pending	it's empty, so its disk may not be mounted	-

If its cases really have all left, remove the folder or put any name in it. The rule has its limits:
- Any name hides a missing disk, even a hidden file, a lost+found or an empty folder that was left in the mount point. So does a mount point that's removed when its disk goes, as an automounter's may be, or the wrong disk being mounted there.
- It goes by the run's last listing of the tree, which comes after the last look and before the clearing.
- A run that wouldn't clear those cases only lists them as gone, and can exit with 0.

A cleared copy becomes an earlier state, so it takes room until `--keep` has passed. Until then `--history` shows it and `--at` brings it back, but a restore of its folder or of `.` without `--at` leaves it out. If the case comes back, it's copied as usual.

## How it works
1. A check records the size, inode, mode, owner and times of everything in a case. That includes the change time, which an editor can't put back. A case that's just as it was at its last copy is skipped.
2. The case comes up again when its latest save will be `--quiet` old. Meanwhile the others go on.
3. Once it has rested, it's checked, copied to a staging folder and checked again. A file that matches the last copy's, byte for byte, is linked to in place of being copied.
4. If the checks agree, the new copy is synced and exchanged with the old one in a single rename, which leaves the old one among the earlier states. If not, the new copy is thrown away, and the case has to rest twice as long.
5. Once every case is decided, each that isn't left behind is looked at again. One that has changed since its turn gets one more turn, with fresh patience.
6. If any had a further turn, there's one last look, and each that has changed by then is listed as `unfinished`.

Before all that, the run removes the states that were replaced or cleared more than `--keep` ago. After it all, `--clear` moves each copy that it takes to the earlier states, in a single rename.

Four tries or looks run at once. One that has lasted 3s stops counting toward the four, so another may begin, up to sixteen in all. Each try may need room for a spare copy of its case. Sixteen stalled tries, as in a year that hangs partway through, still hold up the rest until `--limit`.

The backup disk has to support that exchange, as ext4, XFS and Btrfs do. One that doesn't, such as NFS, is refused at the start. Checks don't read contents, so they're only as good as the source's timestamps: run it on the file server, since a network mount may cache them, and a server whose clock is slow makes a case look rested.

## What's proved
A *try* is one attempt at copying a case, and a *worker* makes it. A case's *turn* is its tries until it's decided, and a *look* is a check made after that. A *receipt* records which state of a case its copy was made from. A *listing* is a search of the tree for cases.

Two gaps run through all of these rules:
- **They take a check at its word.** It's only tested that a check finds everything in a case, that it and its hash change at every kind of save, and that it finds a case absent only if it really is.
- **Most say what may happen, and not that it does.** It's only tested that a quiet case does arrive, with the right contents, that an unchanged one is skipped, that unchanged files get shared, that overdue states get removed, and that a case that's due to be cleared is.

**Accepting a case**
- A case is copied only once it has rested for `--quiet`. Its timestamps can vouch for part of that, but it's always seen unchanged for 2 seconds. Linux has then been asked about each of its files, and hasn't said that one is open for writing.
- It's put in place only after it was copied from one check's list, and a second check, begun after that copy, gave the same list. A try that finds it unsettled never puts a new copy in place.
- It gets a receipt only once it's in place, for the state that was copied. When an earlier state is removed, the receipt is renewed only if it matched the copy before, and only change times have moved since.
- A case is called unchanged only if its receipt matches both the case and its copy, as they've just been found.
- A folder above the cases is never copied as one case, and a folder's copy is never exchanged for a file or a link.
- A case with no file or link never replaces a copy that has one. It's called emptied only once it has rested with none, and only if its copy has one.

**What's changed on disk**
- A run changes nothing but through the folder that was opened as COPY. A restore changes nothing but through TO, which it has just made, with mode 700. `--history` changes nothing.
- In COPY, files are written, linked and removed only in the staging folder, apart from the report, the receipts, and the records of the depth, `--keep`, the last run's start, and the cases' dates and names.
- A case reaches COPY/cases only by one rename or exchange of its staged copy, after its files and folders have been synced. It leaves only by a rename or exchange that puts it among the earlier states. Otherwise the program only makes folders there, and sets modes, owners or times.

It's only tested that each copy gets the right mode, with or without an ACL, that modes, owners and times are set there just for the folders above the cases, that no two cases share a staged copy or a receipt, and that each case is whole after a kill, a power cut or a full disk.

**Earlier states**
- A copy is replaced only by an exchange that leaves it among its case's earlier states.
- An earlier state is thrown away only if its name says that it was replaced or cleared more than `--keep` ago, or if it has the hash or the inode that was recorded for a new copy before its exchange. `--keep` is the one given, or else the one that's saved, and 90 days only if none is.
- A file is shared only with one of the same size and modification time, after a comparison of their contents has found them the same.
- With `--at`, a case is restored only from a state whose dates cover that time and that isn't uncertain, and is `missing` only if none that was found does. Without it, the case comes from COPY/cases.
- A case is built under another name, and gets its own in TO only after its copy and a sync have succeeded.
- A restore chooses exit code 0 only if it has counted no case as `missing` or `failed`.
- TO is made only after it has been found to be outside COPY.

It's only tested that:
- the old copy is told rightly from the new after a break, even if COPY has been moved, or else is called uncertain
- the dates are right, `--keep` is read rightly and COPY remembers it, and the comparison of contents is sound
- a restore reads WHEN rightly and uses it, finds every state and case, syncs every file, and counts each case truly, leaving out only cleared ones
- `--history` and a restore print the right lines, and the locks work
- every state survives a kill, a power cut or a full disk.

**Refusing a run**
- Unless `--trust-clock` is given, nothing in COPY is made or saved until the clock has been checked. The check refuses the run just if a remembered time was read, and the clock is over an hour before it or over 40 days after it.
- COPY isn't opened for a `--keep` in which a part in `m` was found.

It's only tested that such a part is found, that each run's start is remembered and read back, and that a refusal has its message and exit code.

**Clearing**
- A case is cleared only if `--clear` was given, and it's at or below NAME.
- It's cleared only if a look, made after the last turn had ended, found that it had left the tree. So an emptied case is never cleared. A loose file also counts as having left if a folder above the cases has taken its name.
- Nothing is cleared if any case on the list that the clearing is given was left behind.
- No case is cleared from below a folder that the clearing is told is empty. If one would have been, that folder is listed as failed, and every case is listed as it was.
- A cleared copy is moved to its case's earlier states in one synced rename, under a name that's dated by that moment. A folder above the cases is never moved.
- A case is marked as cleared for the report only if its copy was moved. Clearing drops no case from the list, and changes only those that were due to be cleared.

It's only tested that NAME is read rightly, that the clearing is given the run's whole list and the empty folders of its last listing, that later runs and restores leave a cleared case out, that a signal stops the clearing, and that the copy is whole and can be restored after a kill, a power cut or a full disk.

**Busy cases**
- A case takes up one worker at most. The worker makes one try, doesn't wait for the case to rest, and is free again once its reply is heard.
- A try begins only if there's room: fewer than sixteen are running, and fewer than four of those are under 3s old.
- Between listings, the run waits only if no case is due or there's no room. Unless sixteen tries are running, it asks to wait no longer than until a case is due and there's room for it.
- The case that's been due longest goes first, and none is lost.
- Each repeated try uses up some of a case's `--patience`. Its pauses add up to no more than that, and it's postponed only when that's spent. A further turn starts afresh, and so does a case that was found gone and comes back.

No proof says how long a try or a listing takes. It's only tested that cases reach the workers and their replies come back on time, and that a year which hung before the run doesn't stop the other years.

**The list**
- A case is counted as copied, unchanged or gone only on a worker's word, and a worker says so only if its try found that.
- Every other case that a listing found has a line with its name in the report. So has each that's gone but has a copy, unless it has become a folder above the cases.
- If no case is left behind, each that a listing found was looked at after the last turn had ended, and was found to match its receipt and its copy, or to be gone. A look changes nothing on disk.
- Once the report is made, the exit code chosen is 0 only if no case is left behind and the report was saved and printed.
- Signals are caught from before COPY is opened, and the earlier report is withdrawn before any case is touched.

It's only tested that a listing finds every case, that the tree is listed again at the end and fails if it's empty, that a case that has changed gets one further turn and no more, that a worker's word is passed on unchanged, that the report's counts and dates are right, that the program exits with the code chosen, and that a signal or `--limit` ends the run with its report. If the backup disk has hung, there may be none.

## What's checked at run time
The limits in package.stet: the program can only read the first folder that it's given, and only write in the second. Also that SOURCE and COPY aren't inside one another, and that a reply is about a case that was handed out, and answers a look only if that's what was asked for.

## The tests
Those in src/ run the program on a simulated machine, with a save, a move, a signal, a hang or a fault at each file operation, and with generated evenings of saves and moves, whose states are compared with a plain model. The scripts in test/ use real files, hard links, ACLs, writers, leases and signals. `PROGRAM=out/evening-copy slow/hung_year.py` hangs a real listing, needs strace and takes five minutes. slow/leases.py, run the same way, stalls twelve tries on real leases and takes a minute. slow/moved.py needs strace too, and moves a real backup after a kill. Power cuts, full or damaged disks and a user who isn't root are only simulated.
