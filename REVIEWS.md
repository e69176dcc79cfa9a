# Reviews
These describe the heap as it was. Bugs 1 to 3 have since been fixed, and so has the closed widget that stayed for ever.

## 2027-01-07, of 144557f

### Bugs
Both were seen with this heap, which is a toolkit that keeps its attachments in an object of its own:
- A rooted registry reports two ephemerons for each of N widgets, by `tracer.ephemeron(widget, tooltip)` and `tracer.ephemeron(widget, binding)`. Each tooltip and binding points back at its widget.
- An unrooted dialog refers to the widgets. Only the widgets have finalisers.
- I call `collect_step` until it's done. After each step I *touch* the registry, by adding 1 to a counter in it through `get_to_edit`. Nothing is allocated, and no ephemeron is added or changed.

**1. The number of steps grows with the square of the heap, once dead widgets are revived.** Rule 9 in NOTES.md says that steps are at most in proportion to the objects and entries at the start, over the budget. Its exception for late ephemerons doesn't help, since all of these were there at the start. So doubling N should double the steps, as it does when I don't touch the registry. It nearly quadruples them. With a budget of 100:

| N | Untouched, and the last finaliser roots the dialog | Touched, and the last finaliser roots the dialog | Touched, and each finaliser roots its own widget |
|-:|-:|-:|-:|
| 4,000 | 241 | 3,361 | 902 |
| 8,000 | 481 | 13,121 | 3,402 |
| 16,000 | 961 | 51,841 | 13,203 |

At 60 frames a second, 51,841 steps are 14 minutes in place of 16 seconds, and nothing is reclaimed meanwhile. A million objects (N = 333,000) with a budget of 10,000 take 2,332 steps in place of 200. With one ephemeron for each widget the steps stay linear. The totals were right in every run.

**2. A collection in steps takes gigabytes for a heap of 45 MB, with no revival.** Take N = 100,000, a budget of 100 and finalisers that do nothing. The heap doesn't grow, so memory should stay near the 45 MB that it peaks at untouched. It peaked at 2,333 MB, over the same 1,001 steps. With one ephemeron for each widget, and the same touching, it peaked at 41 MB.

### For the owner to decide
I saw each of these, and README.md or NOTES.md allows it.
- **A dialog that's reused midway can have a finalised button.** A dialog and its button are both due. Between steps I withdraw the dialog's finaliser, register it again and root it. The button's finaliser still runs, though a root now leads to it. If I don't root the dialog, the button is finalised ahead of it. So code that pools a dialog has to withdraw its children's finalisers too.
- **A widget that's pooled by its own finaliser never gets another.** Withdrawing says false, and registering fails with `already_registered`. This is the open question in NOTES.md.
- **Steps can give another order of finalisers than `collect`, with no changes between them.** A rooted object refers to two tables, which attach a tooltip and a binding to one dead button. They're registered as tooltip, binding, button, and none points back. `collect` and a budget of 1 finalise button, binding, tooltip, and a budget of 10,000 finalises button, tooltip, binding. Both keep the rules of order, but README.md's "the results are those of `collect`" reads as promising more.
- **Each failing finaliser costs a whole collection, and nothing is reclaimed until the last has failed.** A million finalisers, of which one in 1,000 fails, took 1,001 collections and 28 s. The owner has already settled that a failure stops its collection.
- **Another heap's handle silently acts on the wrong object.** `get` gave the other object's value, and `withdraw_finaliser` said true for it. The owner has already settled that this isn't detected.

### What I tried, and found nothing in
- About 68,000 random histories of eight collections each, with up to 25,000 calls between collections, against a rescanning model of my own. They had changes between steps, tables large enough to change form, and finalisers that allocate, revive, register, withdraw and fail. I checked survivors, weak references, table entries, totals and the three rules of order.
- Twelve shapes of a million objects with finalisers, alive and dead, on one core, on any, and in steps. They included one chain over 1 to a million tables, a million nested tables, chains side by side, and a crowd on one key. No collection took over 1.3 s.
- A heap that shrank from a million objects to about a hundred, one object with a million references, the least and greatest budgets, README.md's first example and the demo.

## 2027-01-07, of b797304
This second review looked where the first didn't. Both of the bugs above are still there.

### Bugs
**3. Under a memory limit, a heap of 26 MB runs out of 256 MB.** Allocate N widgets, and a rooted object that refers to them all. Add some rooted tables, and in each attach that object to every tenth widget. Do this inside `tasks.isolated`, with `tasks.Limits { memory }`. It should finish under any limit that's well above the memory that it uses, and 2,000 more widgets should make little difference. With 130,000 widgets it does. With 132,000 it's stopped in `attach`, with "the work ran out of memory":

| Widgets | Tables | The process's peak, with no limit | The greatest limit that stopped it | The least that let it finish |
|-:|-:|-:|-:|-:|
| 130,000 | 2 | 13 MB | None | 16 MB |
| 132,000 | 2 | 13 MB | 32 MB | 48 MB |
| 130,000 | 10 | 14 MB | None | 16 MB |
| 132,000 | 10 | 15 MB | 96 MB | 128 MB |
| 130,000 | 30 | 24 MB | 16 MB | 24 MB |
| 132,000 | 30 | 26 MB | 256 MB | 320 MB |

I tried twelve limits, from 16 to 512 MB. The same happens under `STET_MEMORY`, which Stet's manual says is the container's limit unless it's set. A heap in `main` isn't stopped, but the program's other work is. With `STET_MEMORY=128M` and the last row's heap in `main`, an unrelated `tasks.isolated` job that needed 1 MB was stopped, "with 260 MB in use". The process peaked at 25 MB. With 130,000 widgets the job finished.

**Another input for bugs 1 and 2.** They don't need two ephemerons for a widget in one object. Take two rooted registries, one for tooltips and one for bindings, that each report one, and touch both after each step. With a budget of 100, and each finaliser rooting its own widget, 8,000 widgets took 3,405 steps (481 untouched) and 16,000 took 13,208. With no revival, 100,000 widgets peaked at 2,330 MB (42 MB untouched).

### For the owner to decide
I saw each of these, and README.md or NOTES.md allows it.
- **In steps, a closed widget can stay for ever.** A widget has a finaliser, and only a weak reference leads to it, as the focus might. In each frame I upgrade that, and allocate an event that refers to the widget. Nothing keeps the event. With `collect` in each frame, the first finalises the widget. With a step in each frame, it was still there and unfinalised after 1,000 collections, since rule 8 keeps what a new object leads to.
- **Editing one large object in each frame makes a collection in steps take quadratic time.** A root refers to N objects, and I add 1 to a counter in it after each step. With a budget of 100, N = 500,000 took 5.7 s in all. A million took 26.5 s, or 2.7 ms a step, and 39 ms untouched. README.md says that an edited object is traced again, but rule 6 promises linear time with no exception.
- **The last step grows with the live tables, and not just with the dead.** With a million live objects that each have a table of one entry, it took 29 ms to reclaim one object, and under 1 ms to reclaim none. With 100,000 tables of ten entries it took 9 ms. Rule 10 allows this, but README.md only says that "the long steps grow with the dead".

### What I tried, and found nothing in
- Large heaps that change between steps and inside finalisers, against a rescanning model of my own. There were 400 histories from 5,000 objects and 40 from 200,000, of four collections each. I checked for lost objects and entries, early finalisers and weak references, and wrong totals, and for leftover garbage when nothing changed.
- Using the package from another project, by `stet add`: README.md's first example through `stet release`, `stet prove deps`, and handles, tables and weak references as keys. Forging a `Table` doesn't compile, and nor does holding an edit across a step.
- Collecting inside `cores.map`, a parallel loop, a locked type and `tasks.isolated`, and a `trace` that recurses 20,000 deep on any core.
- A million objects with eight busy processes on four cores, and with four threads on one core. No collection took over 0.13 s.
- The demo and tests/support/histories.stet as JavaScript. They printed just what the native builds do.
- Reusing one slot 2^31 times, until it was retired. Its first handle and weak reference never worked again.
- 100 million rounds of allocating, rooting, attaching, registering and withdrawing, among steps. Memory stayed at 13 MB. Tables and roots that had once been large left a small heap's collection under 2 µs.
