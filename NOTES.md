# Notes

## Open questions
- **Does an ephemeron count as "referring to" its value, when finalisers are ordered?** Taken as yes, for both its key and its holder. If that makes a cycle, as it does when a tooltip points back at its owner, strong references decide, so the tooltip goes first.
- **Is "at most once" for each object, or for each registration?** Taken as for each object: a revived object can't be given a second finaliser.
- **Should objects be able to hold a `cleanup` that waits?** Taken as no: `collect` doesn't compile for them. Allowing it means giving up marking on a second core, which made collections about 1.5 times as fast for types without `can_trace_on_any_core`.
- **Should a handle from another heap be refused?** Taken as no, so it can silently read or change an unrelated object. Refusing it needs an id for each heap, which would make every handle larger.

## Rules that must always hold
1. Nothing that I can reach from a root is ever reclaimed.
2. The survivors are exactly those found by slowly rescanning until nothing changes. So my tooltip goes when its owner does, even if it points back. Besides the roots, only a finaliser that has yet to run keeps anything.
3. A weak reference clears when its target dies, and no sooner. Neither it nor an old handle ever leads to some other object.
4. Each finaliser runs at most once, and finds everything that it can reach still intact.
5. An object is finalised ahead of those it refers to, unless they lead back to it.
6. A collection takes time linear in the heap, however my ephemerons are chained.

## Other rules
- A call that fails with a `Problem` changes nothing. Looking in a table that has been reclaimed fails, and doesn't pass for finding nothing.
- An owner has one attachment in each table, and attaching again replaces it.
- A table can be a key, an attachment or a weak reference's target, and can have a finaliser. `get` gives none for it.
- Tracing a handle whose object has been reclaimed is allowed, and keeps nothing alive.
- A weak reference that's made to a dead object, as in a finaliser, works until that object is next found dead.
- Swapping two heaps that are both running finalisers doesn't panic. Each goes on with its own finalisers, under the other's call of `collect`.
- If none of the objects being finalised leads to another, they go in the order they were registered.
- Beyond that and README.md's rules, the order of finalisers isn't promised. It's the same from run to run, on any number of cores.
- `trace` is only called on objects that a root or a finaliser that's due can reach, but may be called more than once in a collection.
- The values that one collection reclaims are dropped after its last finaliser, in no particular order. That's when their cleanups run.
