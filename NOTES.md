# Notes

## Open questions
- **If I flood a collection in steps with new objects that have finalisers and refer to a dead widget, is the widget finalised in that collection?** Taken as no. They go ahead of it by rule 5, and rule 9 leaves no time to finalise them all. So the widget is found dead and its weak references clear, but its finaliser waits with theirs for the next collection. This only happens if they outnumber the objects that were there at the start.

## Rules that must always hold
1. Nothing that I can reach from a root is ever reclaimed.
2. The survivors are exactly those found by slowly rescanning until nothing changes. So my tooltip goes when its owner does, even if it points back. Besides the roots, only a finaliser that has yet to run keeps anything. Rule 8 says what more may survive a collection in steps.
3. A weak reference clears when its target dies, and no sooner. Neither it nor an old handle ever leads to some other object.
4. Each object's finaliser runs at most once, and finds everything that it can reach still intact.
5. An object is finalised ahead of those it refers to, unless they lead back to it.
6. A collection takes time linear in the heap, however my ephemerons are chained. In steps, an edited object is traced again in full, on top of that.
7. Whatever I do between steps, nothing is found dead or reclaimed while a root leads to it. I never have to report a change.
8. A collection in steps gives a whole one's answers if nothing changes the heap meanwhile, though it may choose another order of finalisers where the rules leave that open. Otherwise it finds dead every object that was there at the start and that no root leads to, counting every root and reference that existed during it, whatever new objects refer to it. Those may go with it or in the next collection, but nothing that stays loses what it leads to. It keeps only what a root, a new object or a postponed finaliser leads to. Reading or changing a dead object doesn't keep it.
9. A collection in steps always ends. Its steps are at most in proportion to the objects and entries at the start, over the budget, however fast I allocate. Late ephemerons, below, count as if they'd been there at the start.
10. A step goes over its budget only in proportion to what has changed since the previous one, or to find and order the dead, or to reclaim them, which also takes time for each live table. Finalisers always keep to the budget.
11. The weak references of the dead clear together, before the first finaliser, and all that a collection reclaims goes in its last step.
12. A finaliser that I've withdrawn doesn't run, and keeps nothing alive, unless I register it again. Withdrawing changes no root, reference or attachment, and no other finaliser's turn among those that were due. So withdrawing a dialog's finaliser and rooting it doesn't stop its children's, if they were due.
13. Withdrawing takes constant time on average. However often I register and withdraw, later collections are no slower and memory doesn't keep growing.
14. If I never withdraw, being able to changes no answer and costs me no speed.
15. A collection's memory and its number of steps stay in proportion to the heap, however often I edit it.
16. The memory limit that a heap needs is a small multiple of the memory that it uses, whatever its size and however many tables it has.

## Other rules
- The number of steps gives way to the budget for late ephemerons, which are added where marking hasn't been and are reached later. Those are entries that wait on a table or an owner, old or new, that's dead once the finalisers have begun and is then revived, and ephemerons between old objects that are put in an old object before it has been marked.
- New objects that no root leads to die in the collection in steps that they were made in, like any others, so one whose finaliser falls due while others run is counted as `postponed`. The exception is when finalisers are due, and I've added more than there were objects at the start, counting each new object and each use of one as an entry's table or owner. Then they may be kept for the next collection, with all that they lead to.
- A collection in steps finalises at most as many new objects as there were objects at its start. If more are due, it leaves the rest for the next collection, with every finaliser that's later in the order, even in the same cycle.
- An object that a collection in steps keeps in those ways, or hasn't found dead, isn't counted as `postponed`, such as one that's unrooted once the finalisers have begun. Its finaliser runs in the next collection.
- Once a finaliser has started, withdrawing says that none was waiting, and the object can't be registered again.
- A withdrawn finaliser takes none of a step's budget, and isn't counted as finalised or postponed.
- If I withdraw a finaliser and register it again, the new registration gives its place in the order. If it was due, it now waits for the next collection, so the objects that it refers to may be finalised ahead of it, as they may for any that's postponed.
- An ephemeron that an object reports counts as an entry, for the number of steps. It comes out of the budget only if it has to wait for its key. Those whose holders, keys or values are new share one unit among as many as any one object has left waiting.
- `is_collecting` is also true inside a whole collection's finaliser.
- A call that fails with a `Problem` changes nothing. Looking in a table that has been reclaimed fails, and doesn't pass for finding nothing.
- An owner has one attachment in each table, and attaching again replaces it.
- A table can be a key, an attachment or a weak reference's target, and can have a finaliser. `get` gives none for it.
- Tracing a handle whose object has been reclaimed is allowed, and keeps nothing alive.
- A weak reference that's made to a dead object, as in a finaliser, works until that object is next found dead.
- Swapping two heaps that are both running finalisers doesn't panic. Each goes on with its own finalisers, under the other's call, whose `finalised` can't be relied on. It does panic if one collection is whole and the other is in steps.
- If none of the objects being finalised leads to another, they go in the order they were registered.
- Beyond that and README.md's rules, the order of finalisers isn't promised. It's the same from run to run, on any number of cores, but steps may choose differently from a whole collection, and from one budget to another.
- `trace` is only called on objects that a root or a finaliser that's due can reach, or that rule 8 allows to be kept. It may be called more than once in a collection.
- The values that one collection reclaims are dropped after its last finaliser, in no particular order. That's when their cleanups run.
