# Notes

## Open questions
SPEC.md leaves these open. Each has the answer that the program gives today.

- **Does a parent wait for an optional child?** No. Its commit discards the optional children that are still open.
- **Is a commit refused while a required child is open, or does it wait?** It waits.
- **What becomes of a parent whose required child has failed?** It stays open and can go on working, but its commit aborts it. Only an optional child can be replaced.
- **May a parent work while its children are open?** Yes. It waits for their locks as a sibling would, and they never wait for its locks.
- **Who loses a deadlock?** Work that can't commit anyway, or else optional work, or else a whole root. Among equals, the one that began last.

## Rules that must always hold
1. A child's writes reach its siblings only after it commits to their parent, and reach outsiders only when the root commits.
2. Aborting a transaction removes all its descendants' work, and nobody else's.
3. A parent can't commit while a required child is open or failed.
4. What commits is what would have happened had the transactions run one at a time, and no child waits for its own ancestor's lock.
5. Nobody is left waiting in a deadlock, and nobody is aborted for one that isn't there.
6. A root that was reported as committed survives a crash or a power cut. No root is ever saved in part, and nothing else is saved.
