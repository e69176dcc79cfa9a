// However often the heap is edited, a collection's steps and memory stay in proportion to it.
import ephemeral { Collection, Handle, Table }
import random
import tasks
import ../support/nodes {
  Node, Nodes, add_finalisable, add_nodes, add_rooted_table, node, node_to_edit,
}
import ../support/registry { Toolkit }

test "touching a registry doesn't multiply the steps, when the last finaliser revives everything" {
  var ui = Toolkit.new(16_000, registry_count: each(1, 2))
  outcome = ui.collect(:dialog_at_the_end, is_touched: true, most_steps: 2000)
  expect outcome?.totals == Collection { reclaimed: 0, finalised: 16_000 }
}

test "touching a registry doesn't multiply the steps, when each finaliser revives its widget" {
  var ui = Toolkit.new(16_000, registry_count: each(1, 2))
  outcome = ui.collect(:each_widget, is_touched: true, most_steps: 2000)
  expect outcome?.totals == Collection { reclaimed: 1, finalised: 16_000 }
}

// The ways to change ephemerons and entries that leave no more of them than there were.
type Edit =
  | touch
  | reverse_ephemerons
  | redraw_ephemerons
  | move_ephemerons
  | attach_again
  | replace_entries
  | detach_and_attach
  | move_entries

// Some live objects and tables, each with as many ephemerons as there are widgets. The widgets are
// their keys, and are dead until the last finaliser roots the dialog.
type Scene {
  heap: Nodes,
  rng: random.Rng,
  holders: List<Handle> = [],
  tables: List<Table> = [],
  widgets: List<Handle>,
  values: List<Handle>,
  dialog: Handle,
}

fn Scene.new(seed: u32, size: Size) -> Scene {
  var heap = Nodes.new()
  widgets = add_finalisable(edit heap, size)
  values = add_nodes(edit heap, size)
  dialog = heap.allocate(Node { id: 0, strong: widgets + values })
  var scene = Scene { heap, rng: random.new(seed), widgets, values, dialog }
  for at in 0..2 {
    ephemerons = List.filled_by(size, _ => scene.draw())
    holder = scene.heap.allocate(Node { id: 0, ephemerons })
    scene.heap.root(holder)
    table = add_rooted_table(edit scene.heap)
    scene.holders.push(holder)
    scene.tables.push(table)
    scene.apply(:replace_entries, at)
  }

  scene
}

fn Scene.draw(edit self) -> (Handle, Handle) {
  key = @widgets[@rng.below(@widgets.size)]
  (key, @values[@rng.below(@values.size)])
}

// `at` picks the object or the table.
fn Scene.apply(edit self, change: Edit, at: Size) {
  (holder, table) = (@holders[at], @tables[at])
  match change {
    :touch => node_to_edit(edit @heap, holder).id += 1
    :reverse_ephemerons => node_to_edit(edit @heap, holder).ephemerons.reverse()
    :redraw_ephemerons => {
      drawn = List.filled_by(node(@heap, holder).ephemerons.size, _ => @draw())
      node_to_edit(edit @heap, holder).ephemerons = drawn
    }
    :move_ephemerons => {
      moved = replace(edit node_to_edit(edit @heap, holder).ephemerons, [])
      node_to_edit(edit @heap, @holders[1 - at]).ephemerons.append(moved)
    }
    :attach_again => for (owner, value) in @heap.attachments(table) {
      @heap.attach(table, owner, value)
    }
    :replace_entries => for index in 0..@widgets.size {
      (_, value) = @draw()
      @heap.attach(table, @widgets[index], value)
    }
    :detach_and_attach | :move_entries => for (owner, value) in @heap.attachments(table) {
      _ = @heap.detach(table, owner)
      @heap.attach(if change is :move_entries { @tables[1 - at] } else { table }, owner, value)
    }
  }
}

// Makes one of these edits after each step, and returns how many steps there were.
fn Scene.collect(edit self, budget: Int, changes: [Edit]) -> Size {
  var steps = 0, finalisers_left = @widgets.size
  dialog = @dialog
  loop {
    steps += 1
    progress = @heap.collect_step(budget, (edit heap, _) => {
      finalisers_left -= 1
      if finalisers_left == 0 { heap.root(dialog) }
    })

    if progress is :done(collection) {
      if collection.reclaimed > 0 { panic("a live object was reclaimed") }
      return steps
    }

    change = changes[@rng.below(changes.size)]
    @apply(change, at: steps % 2)
  }
}

test "edits that add nothing leave the steps within what the heap costs" (seed: u32, first: Edit) {
  var rng = random.new(seed)
  size = rng.between(5, 40)
  budget = rng.between(1, 8)
  changes = [first] + Edit.all.filter(_ => rng.chance(0.2))
  var scene = Scene.new(seed, size)

  // These are README.md's costs. Every ephemeron has to wait, and half of them are entries.
  cost = scene.heap.size() + size + 4 * size + 2 * size
  expect scene.collect(budget, changes) <= cost / budget + 1
}

// The heap takes about 200 kB, and its collection takes thousands of steps.
test "edits that add nothing leave a collection's memory in proportion to the heap" {
  set_time_limit(120s)
  change = each(Edit.all)
  tasks.isolated(limits: tasks.Limits { memory: 2 << 20 }, () => {
    var scene = Scene.new(1, size: 500)
    _ = scene.collect(budget: 1, [change])
  })
}
