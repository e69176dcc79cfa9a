# Notes

## Open questions
- **Does an ephemeron count as "referring to" its value, when finalisers are ordered?** Taken as yes, for both its key and its holder. If that makes a cycle, as it does when a tooltip points back at its owner, strong references decide, so the tooltip goes first.
- **Is "at most once" for each object, or for each registration?** Taken as for each object: a revived object can't be given a second finaliser.

## Rules that must always hold
1. Nothing that I can reach from a root is ever reclaimed.
2. The survivors are exactly those found by slowly rescanning until nothing changes. So my tooltip goes when its owner does, even if it points back.
3. A weak reference clears when its target dies, and no sooner. Neither it nor an old handle ever leads to some other object.
4. Each finaliser runs at most once, and finds everything that it can reach still intact.
5. An object is finalised ahead of those it refers to, unless they lead back to it.
6. A collection takes time linear in the heap, however my ephemerons are chained.
