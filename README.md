# evening-copy

Copies a court's tree of case folders while typists are still saving in it. Each case arrives whole, in a state that it really rested in. A case that never rests keeps its previous copy, and is listed. It runs on Linux.

    stet release -o out/evening-copy
    out/evening-copy court backup

The copy is in backup/cases, as ordinary files, so `cp -a` restores a case. Use the same backup folder each evening. The report is printed, and saved as backup/report.txt:

    Evening copy of 2027-03-02 18:00 IST
    41 copied, 5210 unchanged, 2 left behind, 0 gone
    postponed	CC-88-2026	it kept changing	copy made 2027-03-01 18:00 IST
    postponed	OS-12-2027	OS-12-2027/order.odt is open for writing	no copy

A listed case is `postponed`, `failed` (it couldn't be read or written), `unfinished` (the run ended first) or `gone` (it has left the typists' tree, and its copy is kept). The exit code is 0 if no case is left behind, 1 if any is, and 2 if the run couldn't start or couldn't write its report.

| Option | Default | Meaning |
|-|-|-|
| `--depth N` | 1 | How far down the case folders are. For court/2027/OS-12, it's 2 |
| `--quiet TIME` | 30s | How long a case has to rest before it's copied, 2s at least |
| `--patience TIME` | 30m | How long to wait for one case before postponing it |

SIGTERM or Ctrl-C ends the run with its report, so this sets a hard limit:

    timeout 3h out/evening-copy court backup --patience 1h

## How it works
1. A check records the size, inode, mode, owner and times of everything in a case. That includes the change time, which an editor can't put back. A case that's just as it was at its last copy is skipped.
2. The case comes up again when its latest save will be `--quiet` old. Meanwhile four workers go on with the others.
3. Once it has rested, it's checked, copied to a staging folder and checked again.
4. If the checks agree, the new copy is synced and exchanged with the old one in a single rename. If not, it's thrown away, and the case has to rest twice as long.

The backup disk has to support that exchange, as ext4, XFS and Btrfs do. One that doesn't, such as NFS, is refused at the start. Checks don't read contents, so they're only as good as the source's timestamps: run it on the file server, since a network mount may cache them.

## What's proved
- A case is put in place only after it was copied from one check's list, and a second check, begun after that copy, gave the same list.
- A try that finds a case unsettled never puts a new copy in place. Cases are built and thrown away only in the staging folder.
- A case isn't judged to have rested until it's been seen unchanged for 2 seconds, whatever its timestamps say.
- The pauses chosen for one case add up to no more than `--patience`, and the choice to give up comes only when that's spent.
- The agenda of waiting cases always gives out the one that's been due longest, and loses none.

The limits in package.stet are checked at run time: the program can only read the typists' tree, and only write in the backup folder.

## What's only tested
That a check notices every kind of save, that a copy has the right contents, that a kill, a power cut or a full disk leaves each case whole, that busy or hung cases leave workers free for the quiet ones, and that every case left behind reaches the report. The tests in src/ do that on a simulated machine, and the scripts in test/ use real files and real writers.
