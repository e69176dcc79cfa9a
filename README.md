# ephemeral
A tracing heap with ephemerons, weak references and ordered finalisers. It lets a widget toolkit keep tooltips and bindings in side tables, and have them disappear with their owners even when they point back.

Add it to a Stet program with `stet add PATH-TO-THIS-FOLDER local/ephemeral`.

```stet
import local/ephemeral { Handle, Traced, TracedHeap, Tracer }

data Widget { name: Text, refers_to: List<Handle> = [] }

Widget is Traced {
  can_trace_on_any_core = true

  fn trace(self, edit tracer: Tracer) { tracer.strong_all(@refers_to) }
}

fn tidy(edit heap: TracedHeap<Widget>) {
  collection = heap.collect((edit intact, handle) => {
    widget = intact.get(handle) else panic("a finaliser's object is intact")
    Console.print("finalising {widget.name}")
  })

  Console.print("{collection.reclaimed} reclaimed")
}

fn main() {
  var heap = TracedHeap<Widget>.new()
  tooltips = heap.allocate_table()
  heap.root(tooltips.handle)

  button = heap.allocate(Widget { name: "button" })
  heap.root(button)
  heap.register_finaliser(button)

  tooltip = heap.allocate(Widget { name: "tooltip", refers_to: [button] })
  heap.attach(tooltips, button, tooltip)
  tidy(edit heap)  // 0 reclaimed

  heap.unroot(button)
  tidy(edit heap)  // finalising button, and then 2 reclaimed
}
```

demo/main.stet is a small toolkit to start from: `stet build demo/main.stet -o tmp/demo && tmp/demo`.

## Using it
Your type's `trace` reports each handle that should keep an object alive, with `strong`, `strong_all` or `ephemeron(key, value)`. A handle that it leaves out, or that's held outside the heap, keeps nothing alive. Nothing is reclaimed until you call `collect`, or `collect_step` ends a collection.

`can_trace_on_any_core = true` lets several cores trace a large heap, which is quicker and keeps the same rules. Leave it out if your objects hold something that has to stay on its thread, such as a host's window, or that has a `cleanup`. The compiler tells you if they do. Finalisers and cleanups always run on the thread that collects. Collecting doesn't compile if a cleanup can wait, so do that work in a finaliser.

| Call | What it does |
|-|-|
| `allocate(value)` | Adds an object and returns its handle. |
| `get(handle)`, `has(handle)`, `size()` | `get` gives the value to read, or none once it's reclaimed. |
| `get_to_edit(handle)` | Gives the value to change in place. |
| `root(handle)`, `unroot(handle)` | Keeps an object alive, or lets it go. Roots are counted. |
| `allocate_table()` | Adds a side table. It's an object too, so root or trace its `handle`. |
| `attach(table, owner, attachment)` | Adds an ephemeron, which keeps the attachment alive while the table and the owner are reachable by other means. |
| `attachment(table, owner)`, `attachments(table)`, `detach(table, owner)` | Finds, lists or removes entries. |
| `weak(handle)`, `upgrade(weak)` | Makes a weak reference, or gives its target unless that has died. |
| `register_finaliser(handle)` | Has a collection finalise the object when it dies. |
| `withdraw_finaliser(handle)` | Undoes that, and says whether a finaliser was waiting to run. |
| `collect(finalise)` | Calls `finalise` for each dead object that's registered, and then reclaims the dead. |
| `collect_step(budget, finalise)` | Does one step of a collection, and gives `:more` or `:done(totals)`. |
| `is_collecting()` | Says whether a collection is under way. |

Use a handle only with the heap that it came from, since a mix-up isn't detected. Slots and waiting ephemerons are numbered in 32 bits, and one collection can order finalisers among 2^30 dead objects and references.

## Finalisers
A collection finds the dead, clears their weak references, runs their finalisers, marks again, and only then reclaims anything. So a finaliser finds every object and table entry still there. It may use the heap freely, but collecting it again, taking a step or replacing it panics. What it allocates in a whole collection is reclaimed by that collection, unless something keeps it.

**Order.** It's fixed before the first finaliser runs.
1. An object goes ahead of those it leads to, directly or through other dead objects. An ephemeron leads to its value from both its key and its holder, provided that each of those can be reached from the roots or the objects being finalised.
2. Where ephemerons close a cycle, strong references alone decide. So a tooltip that points back goes ahead of its owner.
3. The members of a cycle of strong references go in the order they were registered, all in one collection. A later one can still read an earlier one, which has been finalised.

Where these rules leave the order open, steps may choose differently from a whole collection, and from one budget to another.

**Revival.** What a finaliser makes reachable again survives, with its references and attachments. Its old weak references stay clear, and its finaliser still runs if it was due. An object is never finalised twice, and can't be registered again.

A finaliser that falls due while others are running waits for the next collection, and what it can reach is kept until then. The result's `postponed` counts those. If a finaliser fails, `collect` passes that on and reclaims nothing, and the finalisers that hadn't started are left for the next collection. One that's postponed or left over runs only when its object is next found dead, so reviving the object puts it off.

**Withdrawing.** When you dispose of an object by hand, call `_ = heap.withdraw_finaliser(handle)`. It works at once, even inside a finaliser or between steps. The finaliser doesn't run, even if it was due, and the others that were due keep their order. So withdrawing a dialog's finaliser and rooting it doesn't stop its children's, if they were due: withdraw those too. It keeps nothing alive, takes none of a step's budget, and isn't counted as finalised or postponed. You can register the object again, and then the new registration counts, for the order and for postponing. It's no error if no finaliser was waiting. That includes one that has started, whose object still can't be registered again.

## Collecting in steps
To spread a collection over many frames, take one step in each. A step starts a collection if none is under way.

```stet
fn after_frame(edit heap: TracedHeap<Widget>) {
  progress = heap.collect_step(10_000, (edit intact, handle) => {
    widget = intact.get(handle) else panic("a finaliser's object is intact")
    Console.print("finalising {widget.name}")
  })

  if progress is :done(collection) { Console.print("{collection.reclaimed} reclaimed") }
}
```

**Between steps** you can use the heap as usual, with any handle that still works. Root or link a new object before the next step. You needn't report changes: `get_to_edit` does that, and has the next step trace the object again in full, so use `get` when you only read. However often you edit, a collection's memory and its number of steps stay in proportion to the heap.

**The budget.** Tracing an object, following a table's entry and running a finaliser each cost one, and a budget under 1 counts as 1. An ephemeron that has to wait for its key costs up to one more, and a root that marking has already met costs one. A step goes over only to catch up with what has changed since the last one, or to find, order or reclaim the dead, which it does all at once. Finalisers always keep to the budget. Each new object adds up to two to the next step's work. So the number of steps stays in proportion to the heap at the start, however fast you allocate, with the exception in NOTES.md.

**What dies.** If nothing changes the heap meanwhile, the results are those of `collect`, except where the order of finalisers is open. Otherwise the next collection may be left with what a root led to, counting every root and reference that existed during this one. So an object that you let go of midway may not be found dead yet, and then it isn't counted in `postponed`. Reading or changing a dead object doesn't keep it, and it's found dead whatever new objects refer to it. Those normally go with it. But if you add more than the heap had at the start, they may stay until the next collection, with all that they lead to, and some finalisers may wait for it too (NOTES.md).

**Finalisers.** The weak references of the dead clear together, before the first finaliser. From then on, what you do between steps counts as a finaliser's doing, for revival and postponing. Everything is reclaimed in the last step. A finaliser that fails ends the collection, and `collect` ends it in the same way, with no failure, before it collects afresh.

## Speed
A collection takes time linear in the objects and references that the heap has now. Once there are thousands of objects, it uses other cores too. A heap of a few objects takes about 0.3 µs.

In steps, an edited object is traced again in full, on top of the linear time. Editing an object with a million references after each step, with a budget of 100, took 19 s in place of 42 ms. So keep what changes in every frame in a small object of its own.

A memory limit also counts the room that lists have yet to fill. Allow a heap two or three times the memory that it uses, whatever its size and however many tables it has.

test/working_day.stet runs 40 rounds of a toolkit with a million objects, and then builds and collects four chains of a million ephemerons. To repeat it, run `stet build test/working_day.stet -o tmp/day && tmp/day day && tmp/day chains`. These times are from a shared machine with four cores, which at its quietest was about 1.5 times as fast.

| | Whole run | A round's collection | A live chain's collection | Peak memory |
|-|-:|-:|-:|-:|
| With `can_trace_on_any_core` | 2.3 s | 19 ms | 7 ms | 102 MB |
| Without it | 3.1 s | 30 ms | 11 ms | 99 MB |
| Before tuning | 9.8 s | 63 ms | 80 to 240 ms | 204 MB |

`tmp/day steps` runs the same day in steps, with a budget of 10,000, and then again with dialogs replaced between the steps. A collection takes about 155 steps, and 33 ms in all.

| A usual step | The step that finds and orders the dead | The last step | The longest in a day |
|-:|-:|-:|-:|
| 0.2 ms | 4.3 ms | 1.7 ms | Usually 4 to 7 ms |

Over 80 such days, 24 of the half a million steps took more than 8 ms, and **the longest took 23 ms**. Those delays don't repeat from run to run, and also fall on steps that usually take 0.2 ms, so they seem to come from sharing the machine.

The long steps grow with the dead. If a million objects die at once, reclaiming them takes 8 to 60 ms, and ordering a million finalisers takes up to 120 ms. The last step also grows with the live tables, and took 44 ms to reclaim one object among a million of them. Steps mark on one core, and follow a live chain of a million ephemerons in about 0.25 s, with no step over 3 ms.

Withdrawing takes constant time on average, about 20 ns together with registering again. Now and then one call does the tidying for many, which takes a few milliseconds among a million finalisers.

test/million.stet times other shapes of a million objects, scattered at random over the heap. These are without `can_trace_on_any_core`.

| Shape | All alive | All dead |
|-|-:|-:|
| A random graph with four references each | 0.05 s | 0.06 s |
| One chain of ephemerons, backward or shuffled | 0.014 s | 0.007 s |
| The backward chain, with a finaliser on every object | 0.015 s | 0.11 s |
| One chain of strong references | 0.16 s | 0.10 s |
| The strong chain, with a finaliser on every object | 0.14 s | 0.23 s |

## What's proved and what's tested
The main rules, that a collection keeps all that's reachable and reclaims the rest, are **only tested**. So are the timing and order of finalisers.

**Proved,** for calls that return:
- **Handles.** `allocate` gives a handle that has never been used, and it leads to the value that was given. A handle works until the end of a collection removes its object, and then never works again, however its slot is reused. Allocating, sweeping and the calls for roots, tables and finalisers change no surviving object's value.
- **Weak references.** A new one works, `upgrade` gives its own target or none, and one that has cleared stays clear.
- **Finalisers.** Once an object's finaliser has started, the object can't be registered again. Only registering makes a finaliser wait to run.
- **Withdrawing.** It fails only if the object is gone, and otherwise says whether a finaliser was waiting. That one then no longer waits, and the object can be registered again unless its finaliser had started. The other finalisers stay registered, and no object, root, table or weak reference changes.
- **Sweeping.** A collection marks the objects to keep, and then sweeps. The sweep keeps just those that are marked.
- **Pieces of marking.** Following a batch of references marks just their targets that are in the heap, and queues the new ones to be traced. In `collect`, waking the ephemerons that wait on some keys marks just their values, merging the cores' marks loses and adds none, and the shortcuts found along a chain stay on that chain.
- **Pieces of a step.** Marking in steps loses no mark, and stops short of its budget only when it has no work queued. When it's told of an edit it marks nothing, and nor does it for a new object until the dead have been found. When it's told of a new root it marks that.

These proofs cover the heap's calls one at a time, and each phase of a collection. They don't cover `get_to_edit`, or how `collect` and `collect_step` put the phases together and call your finalisers. Generic code is proved for the object types and closures that this project gives it.

The rest isn't proved:
- **Checked on every call,** by a panic if it's broken: no finaliser starts twice or while it's withdrawn, an object isn't reclaimed while its finaliser is waiting, collections don't nest, and a finaliser doesn't put an idle heap in place of its own. Indexes and arithmetic that aren't proved are checked too.
- **Only tested:** which objects are found reachable, the counting of roots, what tables hold, when weak references clear, that a dead object's finaliser runs, what it finds, the order, revival and the totals. So is that a withdrawn finaliser keeps nothing alive, and that the others still run in their turn. Random histories, with finalisers that change the heap, withdraw others or fail, are compared with a model that rescans until nothing changes (tests/model.tests). Histories with tens of thousands of objects, which reach the code that only runs at scale, are compared with the heap as it was before tuning (tests/plain/). Their survivors, weak references and order are also checked against the rules themselves (tests/support/rules.stet). test/cores.sh plays such histories on real threads, and compares one core with several.
- **Only tested, in steps:** that every change is noticed, that waiting ephemerons are woken, that nothing reachable is found dead, that new objects keep no more than they may, that no more garbage is left than is allowed, the budget, the number of steps, and that a collection ends. Random histories with changes between steps are checked against the model. Large ones with no such changes are compared with the plain heap. tests/step_counts.tests counts the steps, and test/budget.py counts the objects that each one traces. tests/edits.tests and test/memory.py check that repeated edits don't pile up steps or memory.
- **Only measured:** linear time, memory, and how long a step takes. test/memory.py runs heaps of many sizes under a limit of three times their peaks. test/linear.py counts the instructions for thirteen shapes at two sizes, in steps and with and without `can_trace_on_any_core`, and is skipped if there's no valgrind. test/linear_withdrawing.sh does so for five ways of withdrawing, and test/million.stet times them all at a million objects.
