# Notes

## Rules that must always hold
1. Nothing is found dead or reclaimed while a root leads to it, whatever I do between steps. I never have to report a change.
2. The survivors are exactly those found by slowly rescanning until nothing changes. So my tooltip goes when its owner does, even if it points back. Besides the roots, only a finaliser that has yet to run keeps anything. Rules 8 and 9 say what more may survive a collection in steps.
3. A weak reference clears when its target dies, and no sooner. Those of the dead clear together, before the first finaliser. Neither a weak reference nor an old handle ever leads to some other object.
4. Each object's finaliser runs at most once, and finds everything that it can reach still intact. All that a collection reclaims goes in its last step.
5. An object is finalised ahead of those it refers to, unless they lead back to it. The exception is a postponed finaliser, which waits for the next collection while those that were already due still run.
6. A collection takes time linear in the heap, however my ephemerons are chained. In steps, an edited object is traced again in full, on top of that.
7. If nothing changes the heap meanwhile, a collection in steps gives a whole one's answers. It may choose another order of finalisers where the rules leave that open.
8. A collection in steps finds dead every object that was there at its start and that no root leads to, counting every root and reference that existed during it. Reading that object, changing it or having new objects refer to it doesn't prevent this.
9. A collection in steps keeps only what a root, a new object or a postponed finaliser leads to. New objects may go with the dead that they refer to or in the next collection, but nothing that stays loses what it leads to.
10. A collection in steps always ends. However fast I allocate and however often I edit, its steps are at most in proportion to the objects and entries at the start, over the budget. Late ephemerons, below, count as if they'd been there at the start.
11. A step goes over its budget only in proportion to what has changed since the previous one, or to find and order the dead, or to reclaim them, which also takes time for each live table. Finalisers always keep to the budget.
12. A finaliser that I've withdrawn doesn't run, and keeps nothing alive, unless I register it again. Withdrawing changes no root, reference or attachment, and no other finaliser's turn among those that were due.
13. Withdrawing takes constant time on average. However often I register and withdraw, later collections are no slower and memory doesn't keep growing.
14. A collection's memory stays in proportion to the heap, however often I edit it. The memory limit that a heap needs is a small multiple of the memory that it uses, whatever its size and however many tables it has.

## Other rules
**New objects in a collection in steps**
- New objects that no root leads to die in the collection that they were made in, like any others. So one whose finaliser falls due while others run is counted as `postponed`.
- The exception is a *flood*, which is when I've added more than there were objects at the start, counting each new object and each use of one as an entry's table or owner. If finalisers are due, the new objects may then be kept for the next collection, with all that they lead to.
- A collection finalises at most as many new objects as there were objects at its start. If more are due, it leaves the rest for the next collection, with every finaliser that's later in the order, even in the same cycle. So a dead widget that they refer to is found dead and its weak references clear, but its finaliser waits with theirs.
- An object that a collection keeps in those two ways isn't counted as `postponed`. Its finaliser runs in the next collection.

**The number of steps**
- The number of steps gives way to the budget for *late ephemerons*, which are added where marking hasn't been and are reached later. Those are entries that wait on a table or an owner, old or new, that's dead once the finalisers have begun and is then revived, and ephemerons between old objects that are put in an old object before it has been marked.
- An ephemeron that an object reports counts as an entry, for the number of steps. It comes out of the budget only if it has to wait for its key. Those whose holders, keys or values are new share one unit among as many as any one object has left waiting.

**Finalisers**
- If none of the objects being finalised leads to another, they go in the order they were registered.
- Beyond that and README.md's rules, the order of finalisers isn't promised, but it's the same from run to run and on any number of cores.
- If I withdraw a finaliser that was due and register it again, it waits for the next collection, like any that's postponed.
- `is_collecting` is also true inside a whole collection's finaliser.
- Swapping two heaps that are both running finalisers doesn't panic. Each goes on with its own finalisers, under the other's call, whose `finalised` can't be relied on. It does panic if one collection is whole and the other is in steps.

**Objects and tables**
- A call that fails with a `Problem` changes nothing. Looking in a table that has been reclaimed fails, and doesn't pass for finding nothing.
- An owner has one attachment in each table, and attaching again replaces it.
- A table can be a key, an attachment or a weak reference's target, and can have a finaliser. `get` gives none for it.
- Tracing a handle whose object has been reclaimed is allowed, and keeps nothing alive.
- A weak reference that's made to a dead object, as in a finaliser, works until that object is next found dead.
- `trace` is only called on objects that a root or a finaliser that's due can reach, or that rule 9 allows to be kept. It may be called more than once in a collection.
- The values that one collection reclaims are dropped after its last finaliser, in no particular order. That's when their cleanups run.
