# Notes

## Open questions
- **Which folders are cases?** The spec doesn't say. They're taken to be the folders at one depth of the tree, by default those at its top.
- **Should a case that has left the typists' tree leave the copy?** It's kept and listed, since its removal may have been a mistake. So a renamed case is there under both names until someone removes the old one.
- **Is a case settled while one of its files is open for writing?** It's taken not to be, since a save that has stalled halfway looks quiet. The cost is that a document left open overnight can postpone its case.

## Rules that must always hold
1. A case is accepted only when the checks before and after its copy agree.
2. A case that never settles keeps its previous good copy whole. No crash or full disk leaves a case half old and half new.
3. One busy case never holds up the quiet ones.
4. Every case that wasn't brought up to date is on the list.
5. No case is waited for without end.
6. The typists' tree is never changed.
