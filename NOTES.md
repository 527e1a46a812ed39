# Notes

## Open questions about the spec
- **Should a cut by last year's pattern be refused when it would take one figure below zero?** We
  assume not, since the other figures can still absorb it. That figure stops at zero, and the rest
  of the cut falls on the others.
- **What if the pattern is all zeros, as for a new product?** We assume that the edit should still
  go through. It follows the other pattern, or else is spread evenly, and the screen says so.
- **Is a lock part of the saved forecast?** We assume so, so that a colleague who opens the file is
  held to it too. Anyone can remove a lock.

## Rules that must always hold
1. Every total is the sum of the whole-number figures beneath it, in every view.
2. When I type over a total, it becomes exactly what I typed, the figures beneath it share the
   difference in proportion, and no other figure moves.
3. Nothing beneath a locked total changes while the lock is there.
4. No forecast goes below zero. An edit that the unlocked figures can't absorb is refused and changes
   nothing, and one that they can absorb is accepted.
5. Swapping or regrouping rows and columns never changes a figure.
6. What I save is what I get back, and a save never leaves half a file.
