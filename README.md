# ephemeral
This package gives a Stet program a garbage-collected heap, with ephemerons, weak references and ordered finalisers. It's meant for widget toolkits, which attach tooltips and bindings to widgets through side tables, and leak when an attachment points back at its owner. In this heap, an attachment goes when its owner does, even if it points back.

## Collecting a widget and its tooltip
Make a program with `stet new myapp tool empty`. In its folder, run `stet add PATH-TO-THIS-FOLDER local/ephemeral`, and put this in src/main.stet.

```stet
import local/ephemeral { Handle, Traced, TracedHeap, Tracer }

data Widget { name: Text, refers_to: List<Handle> = [] }

Widget is Traced {
  can_trace_on_any_core = true

  fn trace(self, edit tracer: Tracer) { tracer.strong_all(@refers_to) }
}

fn tidy(edit heap: TracedHeap<Widget>) {
  collection = heap.collect((edit intact, handle) => {
    widget = intact.get(handle) else panic("a finaliser's object is intact")
    Console.print("finalising {widget.name}")
  })

  Console.print("{collection.reclaimed} reclaimed")
}

fn main() {
  var heap = TracedHeap<Widget>.new()
  tooltips = heap.allocate_table()
  heap.root(tooltips.handle)

  button = heap.allocate(Widget { name: "button" })
  heap.root(button)
  heap.register_finaliser(button)

  tooltip = heap.allocate(Widget { name: "tooltip", refers_to: [button] })
  heap.attach(tooltips, button, tooltip)
  tidy(edit heap)  // 0 reclaimed

  heap.unroot(button)
  tidy(edit heap)  // finalising button, and then 2 reclaimed
}
```

Then `stet run src/main.stet` prints these lines. The first collection keeps the tooltip, because its button is a root. The second finalises the button and reclaims both.

```
0 reclaimed
finalising button
2 reclaimed
```

demo/main.stet is a small toolkit to start from. To see it work, run `stet run demo/main.stet` in this folder.

## Using the heap
You reach objects by handles, and an object survives for as long as a root leads to it. Your type's `trace` reports each handle that should keep an object alive, with `strong`, `strong_all` or `ephemeron(key, value)`. A handle that it leaves out, or that's held outside the heap, keeps nothing alive. Nothing is reclaimed until you call `collect`, or `collect_step` ends a collection.

| Call | What it does |
|-|-|
| `allocate(value)` | Adds an object and returns its handle. |
| `get(handle)`, `has(handle)`, `size()` | `get` gives the value to read, or none once it's reclaimed. |
| `get_to_edit(handle)` | Gives the value to change in place. |
| `root(handle)`, `unroot(handle)` | Keeps an object alive, or lets it go. Roots are counted. |
| `allocate_table()` | Adds a side table. It's an object too, so root or trace its `handle`. |
| `attach(table, owner, attachment)` | Adds an ephemeron, which keeps the attachment alive while the table and the owner are reachable by other means. |
| `attachment(table, owner)`, `attachments(table)`, `detach(table, owner)` | Finds, lists or removes entries. |
| `weak(handle)`, `upgrade(weak)` | Makes a weak reference, or gives its target unless that has died. |
| `register_finaliser(handle)` | Has a collection finalise the object when it dies. |
| `withdraw_finaliser(handle)` | Undoes that, and says whether a finaliser was waiting to run. |
| `collect(finalise)` | Calls `finalise` for each dead object that's registered, and then reclaims the dead. |
| `collect_step(budget, finalise)` | Does one step of a collection, and gives `:more` or `:done(totals)`. |
| `is_collecting()` | Says whether a collection is under way. |

Setting `can_trace_on_any_core = true` lets several cores trace a large heap, which is quicker and keeps the same rules. Leave it out if your objects hold something that has to stay on its thread, such as a host's window, or that has a `cleanup`. The compiler tells you if they do. Finalisers and cleanups always run on the thread that collects.

## Finalisers
A collection finds the dead, clears their weak references, runs their finalisers, marks again, and only then reclaims anything. So a finaliser finds every object and table entry still there. It may use the heap freely, but collecting it again, taking a step or replacing it panics. What it allocates in a whole collection is reclaimed by that collection, unless something keeps it.

**Order.** It's fixed before the first finaliser runs.
1. An object goes ahead of those it leads to, directly or through other dead objects. An ephemeron leads to its value from both its key and its holder, provided that each of those can be reached from the roots or the objects being finalised.
2. Where ephemerons close a cycle, strong references alone decide. So a tooltip that points back goes ahead of its owner.
3. The members of a cycle of strong references go in the order they were registered, all in one collection. A later one can still read an earlier one, which has been finalised.

Where these rules leave the order open, steps may choose differently from a whole collection, and from one budget to another.

**Revival.** What a finaliser makes reachable again survives, with its references and attachments. Its old weak references stay clear, and its finaliser still runs if it was due. An object is never finalised twice, and can't be registered again.

**Postponing.** A finaliser that falls due while others are running waits for the next collection, and what it can reach is kept until then. The result's `postponed` counts those. One runs only when its object is next found dead, so reviving the object puts it off.

**Failing.** If a finaliser fails, the collection passes that on and ends with nothing reclaimed. The finalisers that hadn't started wait for the next one, as postponed ones do.

**Withdrawing.** When you dispose of an object by hand, call `_ = heap.withdraw_finaliser(handle)`. It works at once, even inside a finaliser or between steps. The finaliser then doesn't run, keeps nothing alive, takes none of a step's budget, and isn't counted as finalised or postponed. The others that were due still run in their order, so if you withdraw a dialog's finaliser and root it, withdraw its children's too. You can register the object again, and then the new registration counts, for the order and for postponing. Once a finaliser has started, withdrawing it just says that none was waiting.

## Collecting in steps
To spread a collection over many frames, take one step in each. A step starts a collection if none is under way.

```stet
fn after_frame(edit heap: TracedHeap<Widget>) {
  progress = heap.collect_step(10_000, (edit intact, handle) => {
    widget = intact.get(handle) else panic("a finaliser's object is intact")
    Console.print("finalising {widget.name}")
  })

  if progress is :done(collection) { Console.print("{collection.reclaimed} reclaimed") }
}
```

**The budget** limits a step's work. Tracing an object, following a table's entry and running a finaliser each cost one, and a budget under 1 counts as 1. An ephemeron that has to wait for its key costs up to one more, and a root that marking has already met costs one. A step goes over only to catch up with your changes, such as up to two for each new object, or to find, order or reclaim the dead.

**Between steps** you can use the heap as usual, and needn't report your changes. Root or link a new object before the next step. If nothing changes, the results are those of `collect`, except where the order of finalisers is open. An object that you let go of midway may not be found dead until the next collection, and then it isn't counted in `postponed`.

**Finalisers** start once the dead have been found. From then on, what you do between steps counts as a finaliser's doing, for revival and postponing. Everything is reclaimed in the last step. If you call `collect` meanwhile, it ends that collection with nothing reclaimed, and starts afresh.

## Speed and limits
A collection takes time linear in the objects and references that the heap has now. For a million objects, that's usually some tens of milliseconds, and under a second in awkward shapes. Withdrawing a finaliser takes constant time on average. To time them on your machine, build test/working_day.stet or test/million.stet, as in `stet build test/working_day.stet -o tmp/day && tmp/day`.

- **Use a handle only with the heap that it came from.** A mix-up isn't detected, and can act on the wrong object.
- **Keep what changes in every frame in a small object.** In steps, `get_to_edit` has the next step trace the object again in full, on top of the linear time. Use `get` when you only read.
- **Some steps are long.** One step finds and orders all of the dead, and the last reclaims them all and takes time for each live table. With a million of either, that can be a tenth of a second. Steps mark on one core.
- **A flood of new objects may wait.** However fast you allocate, the number of steps stays in proportion to the heap at the start. So if you add more than that, the new objects, what they lead to and some finalisers may be left for the next collection. NOTES.md has the exact rules, and one exception for the number of steps.
- **Each failing finaliser costs a collection,** and nothing is reclaimed until one ends without a failure.
- **Allow two or three times the memory that a heap uses,** since a memory limit also counts the room that lists have yet to fill.
- **A cleanup can't wait.** Collecting doesn't compile if one can, so do that work in a finaliser.
- **Slots and waiting ephemerons are numbered in 32 bits,** and a slot is retired once it has been used about 2^31 times. One collection can order finalisers among 2^30 dead objects and references.

## What's proved and what's tested
The main rules, that a collection keeps all that's reachable and reclaims the rest, are **only tested**. So are the timing and order of finalisers. To check it all, run `stet prove --thorough`, and then `stet test --thorough --scripts`.

**Proved,** for calls that return:
- **Handles.** `allocate` gives a handle that has never been used, and it leads to the value that was given. A handle works until the end of a collection removes its object, and then never works again, however its slot is reused. Allocating, sweeping and the calls for roots, tables and finalisers change no surviving object's value.
- **Weak references.** A new one works, `upgrade` gives its own target or none, and one that has cleared stays clear.
- **Finalisers.** Once an object's finaliser has started, the object can't be registered again. Only registering makes a finaliser wait to run.
- **Withdrawing.** It fails only if the object is gone, and otherwise says whether a finaliser was waiting. That one then no longer waits, and the object can be registered again unless its finaliser had started. The other finalisers stay registered, and no object, root, table or weak reference changes.
- **Sweeping.** A collection marks the objects to keep, and then sweeps. The sweep keeps just those that are marked.
- **Pieces of marking.** Following a batch of references marks just their targets that are in the heap, and queues the new ones to be traced. In `collect`, waking the ephemerons that wait on some keys marks just their values, merging the cores' marks loses and adds none, and the shortcuts found along a chain stay on that chain.
- **Pieces of a step.** Marking in steps loses no mark, and stops short of its budget only when it has no work queued. When it's told of an edit it marks nothing, and nor does it for a new object until it's told that the dead have been found. When it's told of a new root it marks that.

These proofs cover the heap's calls one at a time, and each phase of a collection. They don't cover `get_to_edit`, or how `collect` and `collect_step` put the phases together and call your finalisers. Generic code is proved for the object types and closures that this project gives it.

**Checked on every call,** by a panic if it's broken: no finaliser starts twice or while it's withdrawn, an object isn't reclaimed while its finaliser is waiting, collections don't nest, and a finaliser doesn't put an idle heap in place of its own. Indexes and arithmetic that aren't proved are checked too.

**Only tested:**
- **Collections.** Tests cover which objects are found reachable, the counting of roots, what tables hold, when weak references clear, and the totals.
- **Finalisers.** They cover that a dead object's finaliser runs, what it finds, the order and revival. They also cover that a withdrawn finaliser keeps nothing alive, and that the others still run in their turn.
- **Steps.** They cover that every change is noticed, that waiting ephemerons are woken, that nothing reachable is found dead, and that no more garbage is left than is allowed. They also cover the budget, the number of steps, and that a collection ends.

Besides examples, the tests play random histories. Small ones, with changes between steps and inside finalisers, are compared with a model that rescans until nothing changes. Large ones are compared with a plain, untuned heap and with the rules themselves, on one core and on several.

**Only measured:** scripts count instructions to check that the time is linear, though they're skipped if there's no valgrind. Another runs heaps of many sizes under a memory limit. How long a step takes is printed, and isn't checked.
