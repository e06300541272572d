# Notes

## Rules that must always hold
1. A case is accepted only when the checks before and after its copy agree.
2. Each case in COPY/cases is whole or absent, even after a kill, a crash or a full disk. One that never settles keeps its previous good copy.
3. Busy or slow cases never hold up a quiet one, unless sixteen tries have stalled at once.
4. Every case that wasn't brought up to date is on the list. Exit code 0 means that, after the last new copy was put in place, every case was looked at and found to be as its copy is, or gone.
5. No case is waited for without end.
6. The typists' tree is never changed.
7. A copy that holds documents is never replaced by one that holds none.
8. Until its time is up, every state can be restored just as it was copied, whatever later runs, kills, power cuts or full disks have come since. Moving COPY with its hard links never makes a restore give the wrong contents, even after a kill.
9. A restore never changes anything that was already there.
10. A case is cleared only if it's at or below `--clear`'s NAME, the run's last look found that it had left the tree, and it isn't below a folder that's empty in the tree.
11. A run that's refused for its clock or its `--keep` changes nothing in COPY.

## Other rules
- A file or link that's outside any case folder is treated as a case of its own.
- A file that's removed from a case leaves the copy when that case is next accepted.
- A case folder with no file or link at any depth is gone, once it has rested, if its copy is or holds one. It's copied as usual once it holds one again, or the old copy has been moved away. A file of no bytes counts, and a new, empty case is copied. If the copy of an empty case can't be read, the case is listed as failed.
- Links are copied as links, and never followed. Pipes, sockets and devices are left out. Hard links become separate files, and a sparse file may take up its full size.
- Modes and modification times are kept, and so are owners if root runs the program. Extended attributes aren't, and nor are the times of the folders above the cases.
- What has an ACL in the tree keeps its set-ID and sticky bits. A case fails if it can't be told whether it has one, unless its disk has no ACLs at all. A restore goes by the modes in COPY, and ignores any ACL there.
- A copied folder can always be written by its owner. Unless root runs the program, files lose their set-ID bits, and can always be read by their owner.
- Only the user who runs the program can open COPY/cases, the earlier states, the report and a restore's TO.
- A file that's open for writing postpones its case, even if it's left open overnight.
- A case that fails isn't tried again until the next run. One whose copy finds the disk full first gets one more try after `--quiet`, or is postponed if its patience is spent.
- A case is also listed as failed if its new copy is in place, but its date or its receipt can't be saved. What can't be removed is named on standard error by each later run, and stops only its own case from being copied.
- A folder above the cases that can't be listed, even once, is listed as failed. It gets a minute each time, during which no try begins. If it has hung at the start, its known cases are listed as failed without a try.
- A folder's copy is never replaced by a file or a link. The case is listed as failed until someone moves the old copy away. The same goes for a copied file or link whose name has become a folder above the cases, and for the cases in it.
- Patience counts only a case's own pauses, and not time spent copying or in line. At its last try, a case needs only `--quiet` of rest, however many of its copies were spoiled.
- New cases are looked for each minute until `--patience` has passed since the start, and at the end, even after a signal. One that's found later than that is listed as unfinished. If the tree can't be listed then, or takes over 10s after a signal, `.` is listed as failed.
- If SOURCE is empty when it's last listed, `.` is listed as failed. Any name in it will do, even an empty year.
- The second look waits for a case that has hung. If the run ends first, a save in a case that has had its turn is neither copied nor listed until the next run.
- A new case that's found after a look has its turn, and then all are looked at again. That's another second look if no case has had a further turn, and otherwise another last look.
- A case that can't be read at a look is listed as failed. So is one whose year had hung in the listing just before, without a look.
- A case is counted once, by how it ended. It's `copied` if it ends up to date and any of its turns copied it.
- If a signal or `--limit` ends the run before it has finished looking, and nothing else is left behind, `.` is listed as unfinished.
- A case that's gone isn't listed if it was never copied. If it left the tree and comes back during the run, it's treated as a new case.
- During a run, and after one that was killed, report.txt says only that the run hasn't finished. If even that can't be saved, it's removed. A run begins once SOURCE and COPY have passed the checks below, so until then the earlier report stays, for good if SOURCE hangs in those checks.
- A single case that takes longer than `--limit` is never copied.
- After a signal the run has 30s to write its report, and then it's killed. `--limit` acts like a signal but never kills, so it can't end a run that's stuck in those checks or on the backup disk.
- A run is refused if SOURCE is empty, if one folder is inside the other, or if COPY is in use by a run, a restore or `--history`, was made with another `--depth`, or is someone else's folder that isn't empty.
- A run's start is remembered before it copies, so one that's then killed counts as the last run, and one that's refused doesn't. If the time can't be read or saved, the run says so on standard error. One that can't save it leaves the older time in force.

### Earlier states
- A state is dated by when it was put in place, and is kept even if it's just like the one before. A copy that can't be kept isn't replaced, and its case is left behind.
- A file takes no more room if the last copy has it at the same path, with the same contents, mode, owner and modification time. If it can't be linked to, it's copied.
- A file that was renamed or moved is a new file, so it takes room again until the state with its old name is removed.
- A current copy is never removed, and a full disk removes nothing early. A state that's overdue can be restored until a run removes it.
- Only the unit `m` is refused in `--keep`, so `ms` and `min` are taken.
- `--keep` can be 0s. A run that can't save it ends with exit code 2, before it copies. If the one that COPY remembers can't be read, or a state can't be removed, the run says so on standard error, leaves the states, and copies as usual.
- A run that's cut off while it removes a state may cost that case a new copy.
- A copy that predates the keeping of states is dated by its receipt, or failing that by its change time.
- If someone takes a current copy away, its earlier states stay, and the case has no state from the time of that copy.
- States are in the order that they were made, even if the clock was set back. If two claim the same time, `--at` gives the newer.
- If COPY is moved after a run broke off at an exchange of two copies that are alike, the exchange counts as having happened.
- The first run that finds a state uncertain says so on standard error, and dates the copy that's in place from the broken run.
- No receipt holds after COPY is moved, so the next run gives every case a new state, which shares its files.

### `--clear`
- A copy that can't be kept as an earlier state, as on a full disk, isn't cleared. A case that fails to be cleared counts as left behind, and not as gone.
- Each empty folder that's above a case that would be cleared is listed as failed, even if NAME is below it. None is if a case is already left behind.
- A NAME inside a case matches nothing. If the option is given twice, the last one counts.
- A signal or `--limit` stops the clearing between two cases. Those that were still to be cleared are listed as unfinished.
- A case that was cleared by a run that was then killed is in no report. A power cut just then may put its copy back, whole, and a loose file's may then be listed as an earlier state too.

### `--history` and `--restore`
- Any number of them can read COPY at once. A name may be written as `A/` or `./A`.
- `--history` takes only a case, and exits with 2 if one of its states can't be read. A file that has become a folder is `removed`. The owner includes the group.
- A WHEN that the clocks showed twice means the later time, and one that they skipped means the moment before the jump.
- The folder above TO has to exist. The folders above the cases are made only for cases that are restored, with the modes and owners that they have in COPY now.
- Without `--at`, a case that has only earlier states is `missing`, unless it was cleared and isn't asked for by its own name. A folder that has only such cleared cases gives `0 restored, 0 not restored`. A folder of COPY that can't be listed is `failed`.
- With `--at`, a cleared case that still has a state is `missing` from the time that it was cleared.
- A restore that's killed may leave part of a case in TO, under a name that begins with `.unfinished`.
