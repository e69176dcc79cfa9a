# Reviews

## 2027-01-07, of 144557f

### Bugs
Both were seen with this heap, which is a toolkit that keeps its attachments in an object of its own:
- A rooted registry reports two ephemerons for each of N widgets, by `tracer.ephemeron(widget, tooltip)` and `tracer.ephemeron(widget, binding)`. Each tooltip and binding points back at its widget.
- An unrooted dialog refers to the widgets. Only the widgets have finalisers.
- I call `collect_step` until it's done. After each step I *touch* the registry, by adding 1 to a counter in it through `get_to_edit`. Nothing is allocated, and no ephemeron is added or changed.

**1. The number of steps grows with the square of the heap, once dead widgets are revived.** Rule 9 in NOTES.md says that steps are at most in proportion to the objects and entries at the start, over the budget. Its exception for late ephemerons doesn't help, since all of these were there at the start. So doubling N should double the steps, as it does when I don't touch the registry. It nearly quadruples them. With a budget of 100:

| N | Untouched, and the last finaliser roots the dialog | Touched, and the last finaliser roots the dialog | Touched, and each finaliser roots its own widget |
|-:|-:|-:|-:|
| 4,000 | 241 | 3,361 | 902 |
| 8,000 | 481 | 13,121 | 3,402 |
| 16,000 | 961 | 51,841 | 13,203 |

At 60 frames a second, 51,841 steps are 14 minutes in place of 16 seconds, and nothing is reclaimed meanwhile. A million objects (N = 333,000) with a budget of 10,000 take 2,332 steps in place of 200. With one ephemeron for each widget the steps stay linear. The totals were right in every run.

**2. A collection in steps takes gigabytes for a heap of 45 MB, with no revival.** Take N = 100,000, a budget of 100 and finalisers that do nothing. The heap doesn't grow, so memory should stay near the 45 MB that it peaks at untouched. It peaked at 2,333 MB, over the same 1,001 steps. With one ephemeron for each widget, and the same touching, it peaked at 41 MB.

### For the owner to decide
I saw each of these, and README.md or NOTES.md allows it.
- **A dialog that's reused midway can have a finalised button.** A dialog and its button are both due. Between steps I withdraw the dialog's finaliser, register it again and root it. The button's finaliser still runs, though a root now leads to it. If I don't root the dialog, the button is finalised ahead of it. So code that pools a dialog has to withdraw its children's finalisers too.
- **A widget that's pooled by its own finaliser never gets another.** Withdrawing says false, and registering fails with `already_registered`. This is the open question in NOTES.md.
- **Steps can give another order of finalisers than `collect`, with no changes between them.** A rooted object refers to two tables, which attach a tooltip and a binding to one dead button. They're registered as tooltip, binding, button, and none points back. `collect` and a budget of 1 finalise button, binding, tooltip, and a budget of 10,000 finalises button, tooltip, binding. Both keep the rules of order, but README.md's "the results are those of `collect`" reads as promising more.
- **Each failing finaliser costs a whole collection, and nothing is reclaimed until the last has failed.** A million finalisers, of which one in 1,000 fails, took 1,001 collections and 28 s. The owner has already settled that a failure stops its collection.
- **Another heap's handle silently acts on the wrong object.** `get` gave the other object's value, and `withdraw_finaliser` said true for it. The owner has already settled that this isn't detected.

### What I tried, and found nothing in
- About 68,000 random histories of eight collections each, with up to 25,000 calls between collections, against a rescanning model of my own. They had changes between steps, tables large enough to change form, and finalisers that allocate, revive, register, withdraw and fail. I checked survivors, weak references, table entries, totals and the three rules of order.
- Twelve shapes of a million objects with finalisers, alive and dead, on one core, on any, and in steps. They included one chain over 1 to a million tables, a million nested tables, chains side by side, and a crowd on one key. No collection took over 1.3 s.
- A heap that shrank from a million objects to about a hundred, one object with a million references, the least and greatest budgets, README.md's first example and the demo.
