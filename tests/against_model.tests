// Takes the same steps in the real heap and in the model, and compares all that can be seen.
import ephemeral { Handle, Table, Weak }
import random
import ./model { Model, Object }
import ./nodes { Node, Nodes, add_ephemeron, node_to_edit }

type Action =
  | allocate
  | root
  | unroot
  | link
  | unlink
  | add_ephemeron
  | allocate_table
  | attach
  | detach
  | register_finaliser
  | make_weak

// The numbers pick the objects that the action is about.
data Change { action: Action, first: u8, second: u8, third: u8 }

// What one finaliser does.
data Script { changes: List<Change>, should_fail: Bool }
data Jammed {}

// Each round ends with a collection, whose first few finalisers follow the scripts.
data Round { changes: List<Change>, scripts: List<Script> }

// The model, and what stands for each of its ids in the real heap.
type Mirror {
  model: Model = Model {},
  handles: List<Handle> = [],
  tables: Map<Int, Table> = Map(),
  weaks: List<Weak> = [],
}

test "the heap agrees with the model" (rounds: List<Round>) { play(rounds) }

// Generated lists are short, so they seldom build a tangled heap.
test "the heap agrees with the model over long histories" (seed: u32) {
  var rng = random.new(seed)
  play(List.filled_by(12, _ => random_round(edit rng)))
}

// Most of these objects die together, with finalisers, so there's a lot to put in order.
test "the heap agrees with the model on tangles of finalisers" (seed: u32) {
  var rng = random.new(seed)
  for _ in 0..10 {
    var changes = List<Change>()
    for (action, limit) in tangle {
      for _ in 0..rng.below(limit + 1) { changes.push(random_change(edit rng, action)) }
    }

    play([Round { changes, scripts: [] }])
  }
}

// The actions that build a tangle, and the most times that each is taken.
const tangle: List<(Action, Int)> = [
  (:allocate_table, 2),
  (:root, 1),
  (:allocate, 12),
  (:root, 1),
  (:register_finaliser, 16),
  (:link, 14),
  (:add_ephemeron, 5),
  (:attach, 6),
]

fn random_round(edit rng: random.Rng) -> Round {
  changes = random_changes(edit rng, 60)
  scripts = List.filled_by(3, _ => {
    should_fail = rng.chance(0.1)
    Script { changes: random_changes(edit rng, 8), should_fail }
  })

  Round { changes, scripts }
}

fn random_changes(edit rng: random.Rng, limit: Size) -> List<Change> {
  count = rng.below(limit)
  List.filled_by(count, _ => {
    action = Action.all[rng.below(Action.all.size)]
    random_change(edit rng, action)
  })
}

fn random_change(edit rng: random.Rng, action: Action) -> Change {
  picks = rng.bytes(3)
  Change { action, first: picks[0], second: picks[1], third: picks[2] }
}

fn play(rounds: [Round]) {
  var heap = Nodes.new(), mirror = Mirror {}
  for round in rounds {
    for change in round.changes { mirror.apply(edit heap, change) }
    mirror.collect(edit heap, round.scripts)
    mirror.compare(heap)
  }
}

fn pick(ids: [Int], number: u8) -> Int? {
  if ids.is_empty() { none } else { ids[Int(number) % ids.size] }
}

fn Mirror.apply(edit self, edit heap: Nodes, change: Change) {
  present = @model.ids_where(_ => true)
  nodes = @model.ids_where(object => not object.is_table)
  tables = @model.ids_where(object => object.is_table)
  match change.action {
    :allocate => {
      @handles.push(heap.allocate(Node { id: @handles.size }))
      @model.objects.push(Object {})
    }
    :root => {
      id = pick(present, change.first) else return
      heap.root(@handles[id])
      @model.objects[id].root_count += 1
    }
    :unroot => {
      id = pick(@model.roots(), change.first) else return
      heap.unroot(@handles[id])
      @model.objects[id].root_count -= 1
    }
    :link => {
      from = pick(nodes, change.first) else return
      to = pick(@targets(), change.second) else return
      node_to_edit(edit heap, @handles[from]).strong.push(@handles[to])
      @model.objects[from].strong.push(to)
    }
    :unlink => {
      from = pick(nodes, change.first) else return
      _ = node_to_edit(edit heap, @handles[from]).strong.pop()
      _ = @model.objects[from].strong.pop()
    }
    :add_ephemeron => {
      holder = pick(nodes, change.first) else return
      key = pick(@targets(), change.second) else return
      value = pick(@targets(), change.third) else return
      add_ephemeron(edit heap, @handles[holder], @handles[key], @handles[value])
      @model.objects[holder].ephemerons.push((key, value))
    }
    :allocate_table => {
      table = heap.allocate_table()
      @tables[@handles.size] = table
      @handles.push(table.handle)
      @model.objects.push(Object { is_table: true })
    }
    :attach => {
      table = pick(tables, change.first) else return
      owner = pick(present, change.second) else return
      attachment = pick(present, change.third) else return
      heap.attach(@table(table), @handles[owner], @handles[attachment])
      @model.objects[table].detach(owner)
      @model.objects[table].ephemerons.push((owner, attachment))
    }
    :detach => {
      table = pick(tables, change.first) else return
      owner = pick(@targets(), change.second) else return
      expected = @model.objects[table].attachment(owner).map(id => @handles[id])
      expect heap.detach(@table(table), @handles[owner]) == expected
      @model.objects[table].detach(owner)
    }
    :register_finaliser => {
      id = pick(present, change.first) else return
      if @model.objects[id].finaliser is :absent {
        heap.register_finaliser(@handles[id])
        @model.objects[id].finaliser = :waiting
        @model.registered.push(id)
      } else {
        expect heap.register_finaliser(@handles[id]) fails :already_registered
      }
    }
    :make_weak => {
      id = pick(present, change.first) else return
      @weaks.push(heap.weak(@handles[id]))
      @model.weak_targets.push(id)
    }
  }
}

fn Mirror.table(self, id: Int) -> Table { @tables.get(id) else panic("it isn't a table") }

// A value may hold any handle, so these are the objects that are present and one that's gone.
fn Mirror.targets(self) -> List<Int> {
  var ids = @model.ids_where(_ => true)
  if @model.objects.find_last_where(object => not object.is_present) is some(id) { ids.push(id) }
  ids
}

fn Mirror.collect(edit self, edit heap: Nodes, scripts: [Script]) {
  @model.clear_weak_references()
  due = @model.due()
  required_order = @model.required_order()
  var order = List<Int>()
  collection = heap.collect((edit inner, handle) => {
    id = @handles.find(handle) else panic("an unknown object was finalised")
    expect due.has(id) and @model.objects[id].finaliser is :waiting
    expect required_order.all(((earlier, later)) => later != id or order.has(earlier))
    @model.objects[id].finaliser = :done
    order.push(id)

    // The model hasn't reclaimed anything yet, so this shows that everything is intact.
    @compare(inner)

    script = scripts.get(order.size - 1) else return
    for change in script.changes { @apply(edit inner, change) }
    if script.should_fail { fail Jammed {} }
  }) catch Jammed(_) {
    return
  }

  expect not scripts.first_items(order.size).any(script => script.should_fail)
  expect order.sorted() == due and collection.finalised == due.size
  expect collection.postponed == @model.due().size
  size_before = @model.objects.count(object => object.is_present)
  @model.reclaim()
  expect collection.reclaimed == size_before - heap.size()
}

fn Mirror.compare(self, heap: Nodes) {
  for at, target in @model.weak_targets {
    expect heap.upgrade(@weaks[at]) == target.map(id => @handles[id])
  }

  expect heap.size() == @model.objects.count(object => object.is_present)
  for id, object in @model.objects {
    handle = @handles[id]
    strong = object.strong.map(target => @handles[target])
    ephemerons = object.ephemerons.map(((key, value)) => (@handles[key], @handles[value]))
    expect heap.has(handle) == object.is_present
    if not object.is_present {
      expect heap.get(handle) is none
    } else if @tables.get(id) is some(table) {
      expect Set.of(heap.attachments(table)) == Set.of(ephemerons)
      for (owner, attachment) in ephemerons {
        expect heap.attachment(table, owner) == attachment and heap.has(attachment)
      }
    } else {
      expect heap.get(handle) == Node { id, strong, ephemerons }
    }
  }
}
