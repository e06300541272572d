# Notes

## Open questions
- **Which folders are cases?** The spec doesn't say. They're taken to be the folders at one depth of the tree, by default those at its top.
- **Should a case that has left the typists' tree leave the copy?** It's kept and listed, since its removal may have been a mistake. So a renamed case is there under both names until someone removes the old one.
- **Is a case settled while one of its files is open for writing?** It's taken not to be, since a save that has stalled halfway looks quiet. The cost is that a document left open overnight can postpone its case.

## Rules that must always hold
1. A case is accepted only when the checks before and after its copy agree.
2. A case that never settles keeps its previous good copy whole. No crash or full disk leaves a case half old and half new.
3. One busy case never holds up the quiet ones.
4. Every case that wasn't brought up to date is on the list.
5. No case is waited for without end.
6. The typists' tree is never changed.

## Other rules
- A file or link that's outside any case folder is treated as a case of its own.
- A file that's removed from a case leaves the copy when that case is next accepted.
- Links are copied as links, and never followed. Pipes, sockets and devices are left out. Hard links become separate files.
- Modes and modification times are kept, and so are owners if root runs the program. ACLs and extended attributes aren't, and nor are the times of the folders above the cases.
- A copied folder can always be written by its owner. Unless root runs the program, files lose their set-ID bits.
- Only the user who runs the program can open COPY/cases and the report.
- A file that's open for writing is noticed only on a local disk, and only if root or the file's owner runs the program.
- A case that fails isn't tried again until the next run.
- A folder's copy is never replaced by a file or a link. The case is listed as failed until someone moves the old copy away.
- Patience counts only a case's own pauses, and not time spent copying or in line. At its last try, a case needs only `--quiet` of rest, however many of its copies were spoiled.
- New cases are looked for each minute until `--patience` has passed since the start, and at the end, even after a signal. One that's found later than that is listed as unfinished. If the tree can't be listed then, or takes over 10s after a signal, `.` is listed as failed.
- A case that's gone doesn't count as left behind, and isn't listed if it was never copied. If it comes back during the run, it's treated as a new case.
- During a run, and after one that was killed, report.txt says only that the run hasn't finished. If even that can't be saved, it's removed. A run begins once SOURCE and COPY have passed the checks below, so until then the earlier report stays.
- After a signal the run has 30s to write its report, and then it's killed.
- A run is refused if SOURCE is empty, if one folder is inside the other, or if COPY is in use, was made with another `--depth`, or is someone else's folder that isn't empty.
