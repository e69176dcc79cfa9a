# ephemeral
A tracing heap with ephemerons, weak references and ordered finalisers. It lets a widget toolkit keep tooltips and bindings in side tables, and have them disappear with their owners even when they point back.

Add it to a Stet program with `stet add PATH-TO-THIS-FOLDER local/ephemeral`.

```stet
import local/ephemeral { Handle, Traced, TracedHeap, Tracer }

data Widget { name: Text, refers_to: List<Handle> = [] }

Widget is Traced {
  can_trace_on_any_core = true

  fn trace(self, edit tracer: Tracer) { tracer.strong_all(@refers_to) }
}

fn tidy(edit heap: TracedHeap<Widget>) {
  collection = heap.collect((edit intact, handle) => {
    widget = intact.get(handle) else panic("a finaliser's object is intact")
    Console.print("finalising {widget.name}")
  })

  Console.print("{collection.reclaimed} reclaimed")
}

fn main() {
  var heap = TracedHeap<Widget>.new()
  tooltips = heap.allocate_table()
  heap.root(tooltips.handle)

  button = heap.allocate(Widget { name: "button" })
  heap.root(button)
  heap.register_finaliser(button)

  tooltip = heap.allocate(Widget { name: "tooltip", refers_to: [button] })
  heap.attach(tooltips, button, tooltip)
  tidy(edit heap)  // 0 reclaimed

  heap.unroot(button)
  tidy(edit heap)  // finalising button, and then 2 reclaimed
}
```

demo/main.stet is a small toolkit to start from: `stet build demo/main.stet -o tmp/demo && tmp/demo`.

## Using it
Your type's `trace` reports each handle that should keep an object alive, with `strong`, `strong_all` or `ephemeron(key, value)`. A handle that it leaves out, or that's held outside the heap, keeps nothing alive. Nothing is reclaimed until you call `collect`.

`can_trace_on_any_core = true` lets several cores trace a large heap, which is quicker and keeps the same rules. Leave it out if your objects hold something that has to stay on its thread, such as a host's window, or that has a `cleanup`. The compiler tells you if they do. Finalisers and cleanups always run on the thread that calls `collect`. `collect` doesn't compile if a cleanup can wait, so do that work in a finaliser.

| Call | What it does |
|-|-|
| `allocate(value)` | Adds an object and returns its handle. |
| `get(handle)`, `has(handle)`, `size()` | `get` gives the value to read, or none once it's reclaimed. |
| `get_to_edit(handle)` | Gives the value to change in place. |
| `root(handle)`, `unroot(handle)` | Keeps an object alive, or lets it go. Roots are counted. |
| `allocate_table()` | Adds a side table. It's an object too, so root or trace its `handle`. |
| `attach(table, owner, attachment)` | Adds an ephemeron, which keeps the attachment alive while the table and the owner are reachable by other means. |
| `attachment(table, owner)`, `attachments(table)`, `detach(table, owner)` | Finds, lists or removes entries. |
| `weak(handle)`, `upgrade(weak)` | Makes a weak reference, or gives its target unless that has died. |
| `register_finaliser(handle)` | Has `collect` finalise the object when it dies. |
| `collect(finalise)` | Calls `finalise` for each dead object that's registered, and then reclaims the dead. |

Use a handle only with the heap that it came from, since a mix-up isn't detected. Slots and waiting ephemerons are numbered in 32 bits, and one collection can order finalisers among 2^30 dead objects and references.

## Finalisers
A collection finds the dead, clears their weak references, runs their finalisers, marks again, and only then reclaims anything. So a finaliser finds every object and table entry still there. It may use the heap freely, but collecting it again or replacing it panics. What it allocates is reclaimed by the same collection, unless something keeps it.

**Order.** It's fixed before the first finaliser runs.
1. An object goes ahead of those it leads to, directly or through other dead objects. An ephemeron leads to its value from both its key and its holder, provided that each of those can be reached from the roots or the objects being finalised.
2. Where ephemerons close a cycle, strong references alone decide. So a tooltip that points back goes ahead of its owner.
3. The members of a cycle of strong references go in the order they were registered, all in one collection. A later one can still read an earlier one, which has been finalised.

**Revival.** What a finaliser makes reachable again survives, with its references and attachments. Its old weak references stay clear, and its finaliser still runs if it was due. An object is never finalised twice, and can't be registered again.

A finaliser that falls due while others are running waits for the next collection, and what it can reach is kept until then. The result's `postponed` counts those. If a finaliser fails, `collect` passes that on and reclaims nothing, and the finalisers that hadn't started are left for the next collection. One that's postponed or left over runs only when its object is next found dead, so reviving the object puts it off.

## Speed
A collection takes time linear in the objects and references that the heap has now. Once there are thousands of objects, it uses other cores too. A heap of a few objects takes about 0.3 µs.

test/working_day.stet runs 40 rounds of a toolkit with a million objects, and then builds and collects four chains of a million ephemerons. To repeat it, run `stet build test/working_day.stet -o tmp/day && tmp/day`. These times are from a shared machine with four cores, which at its quietest was about 1.5 times as fast.

| | Whole run | A round's collection | A live chain's collection | Peak memory |
|-|-:|-:|-:|-:|
| With `can_trace_on_any_core` | 2.3 s | 19 ms | 7 ms | 102 MB |
| Without it | 3.1 s | 30 ms | 11 ms | 99 MB |
| Before tuning | 9.8 s | 63 ms | 80 to 240 ms | 204 MB |

test/million.stet times other shapes of a million objects, scattered at random over the heap. These are without `can_trace_on_any_core`.

| Shape | All alive | All dead |
|-|-:|-:|
| A random graph with four references each | 0.05 s | 0.06 s |
| One chain of ephemerons, backward or shuffled | 0.014 s | 0.007 s |
| The backward chain, with a finaliser on every object | 0.015 s | 0.11 s |
| One chain of strong references | 0.16 s | 0.10 s |
| The strong chain, with a finaliser on every object | 0.14 s | 0.23 s |

## What's proved and what's tested
**Proved,** for calls that return:
- **Handles.** `allocate` gives a handle that's neither in use nor expired. It leads to the value that was given, and the other objects' handles lead where they did. A handle that has stopped working never works again, however its slot is reused. Only `collect` removes an object, and a value changes only through `get_to_edit`.
- **Sweeping.** Just the marked objects survive, and `get` gives each the value that it had. What happens to tables' entries is only tested.
- **Steps of marking.** Marking a batch's references marks just their targets that are in the heap. Waking some keys marks just the values that wait on them. Each queues what it newly marks. Merging a helper's marks and work loses none and adds none. Each shortcut that's found leads only where its chain does. That these steps add up to all that's reachable, and no more, is only tested.
- **Finalisers.** An object whose finaliser has started stays recorded as such until it's reclaimed, and can't be registered again.
- **Weak references.** A new one works, `upgrade` gives its own target or none, and one that has cleared stays clear. When they clear is only tested.

The rules about handles, finalisers and weak references are proved of each method that changes the heap, including each phase of a collection. They aren't proved of `collect` as a whole, since it lends the heap to your finalisers. Generic code is proved for the object types and closures that this project gives it.

The rest isn't proved:
- **Checked on every call:** a finaliser that has started isn't started again, an object isn't reclaimed while its finaliser is pending, collections don't nest, and a finaliser doesn't put an idle heap in place of its own. Indexes and arithmetic that aren't proved are checked too.
- **Only tested:** which objects are found reachable, when weak references clear, what finalisers find, their order, and revival. Random histories, with finalisers that change the heap or fail, are compared with a model that rescans until nothing changes (tests/model.tests). Histories with tens of thousands of objects, which reach the code that only runs at scale, are compared with the heap as it was before tuning (tests/plain/). Their survivors, weak references and order are also checked against the rules themselves (tests/support/rules.stet). test/cores.sh plays such histories on real threads, and compares one core with several.
- **Only measured:** linear time. test/linear.py counts the instructions for twelve shapes at two sizes, with and without `can_trace_on_any_core`, and is skipped if there's no valgrind. test/million.stet times them at a million objects.
