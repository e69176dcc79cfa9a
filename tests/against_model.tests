// Takes the same steps in the real heap and in the model, and compares all that can be seen.
import ephemeral { Collection, Handle, Table, Weak }
import random
import ./model { Model, Object }
import ./support/collecting { Jammed }
import ./support/nodes { Node, Nodes, add_ephemeron, node_to_edit }

type Action =
  | allocate
  | allocate_referrer
  | root
  | unroot
  | link
  | unlink
  | add_ephemeron
  | remove_ephemeron
  | allocate_table
  | attach
  | detach
  | register_finaliser
  | withdraw_finaliser
  | renew_finaliser
  | make_weak

// The numbers pick the objects that the action is about.
data Change { action: Action, first: u8, second: u8, third: u8 }

// What one finaliser does.
data Script { changes: List<Change>, should_fail: Bool }

// Each round ends with a collection, whose first few finalisers follow the scripts.
data Round { changes: List<Change>, scripts: List<Script> }

// One step of a collection, and the changes that come before it.
data Frame { changes: List<Change>, budget: Budget }
type Budget = Int where -1 <= it <= 6

// A round whose collection is in steps. If the frames run out, it goes on with no more changes, or
// else a whole collection interrupts it.
data SteppedRound { round: Round, frames: List<Frame>, is_interrupted: Bool }

// The finalisers of one collection.
data Turns { due: List<Int>, required_order: List<(Int, Int)>, taken: List<Int> = [] }

// The model, and what stands for each of its ids in the real heap.
type Mirror {
  model: Model = Model {},
  handles: List<Handle> = [],
  tables: Map<Int, Table> = Map(),
  weaks: List<Weak> = [],
  withdrawn: Set<Int> = Set(),  // Since the dead were last found.

  // These are for a collection in steps. The probes are weak references to all the objects, which
  // show which ones it has found dead.
  history: Model? = none,
  probes: List<(Int, Weak)> = [],
}

test "the heap agrees with the model" (rounds: List<Round>) { play(rounds) }

// Generated lists are short, so they seldom build a tangled heap.
test "the heap agrees with the model over long histories" (seed: u32) {
  var rng = random.new(seed)
  play(List.filled_by(12, _ => random_round(edit rng)))
}

// Most of these objects die together, with finalisers, so there's a lot to put in order.
test "the heap agrees with the model on tangles of finalisers" (seed: u32) {
  var rng = random.new(seed)
  for _ in 0..10 { play([random_heap(edit rng, tangle)]) }
}

test "collections in steps keep to the model" (rounds: List<SteppedRound>) { play_in_steps(rounds) }

test "collections in steps keep to the model over long histories" (seed: u32) {
  var rng = random.new(seed)
  play_in_steps(List.filled_by(6, _ => {
    round = random_round(edit rng)
    with_random_frames(edit rng, round)
  }))
}

test "collections in steps keep to the model on tangles of finalisers" (seed: u32) {
  var rng = random.new(seed)
  for _ in 0..10 {
    round = random_heap(edit rng, tangle)
    play_in_steps([with_random_frames(edit rng, round)])
  }
}

// These tables are large enough to be stored in either form.
test "collections in steps keep to the model on crowded tables" (seed: u32) {
  var rng = random.new(seed)
  play_in_steps(List.filled_by(2, _ => {
    round = random_heap(edit rng, crowd)
    with_random_frames(edit rng, round)
  }))
}

// Many of these withdrawals are of finalisers that are due.
test "the heap keeps to the model when finalisers are withdrawn from a tangle" (seed: u32) {
  var rng = random.new(seed)
  for _ in 0..4 {
    var round = random_heap(edit rng, tangle + disposal)
    round.scripts = List.filled_by(3, _ => {
      Script { changes: random_heap(edit rng, disposal).changes, should_fail: rng.chance(0.1) }
    })

    play([round, round])
    var stepped = with_random_frames(edit rng, round)
    for edit frame in stepped.frames {
      if rng.chance(0.3) {
        frame.changes.append(random_heap(edit rng, disposal).changes)
      }
    }

    play_in_steps([stepped, stepped])
  }
}

// The new objects often outnumber the old, and are tangled with them.
test "collections in steps keep to the model when a tangle is added between steps" (seed: u32) {
  var rng = random.new(seed)
  for _ in 0..10 {
    round = random_heap(edit rng, tangle)
    var stepped = with_random_frames(edit rng, round)
    for edit frame in stepped.frames {
      if rng.chance(0.15) { frame.changes.append(random_heap(edit rng, tangle).changes) }
    }

    play_in_steps([stepped])
  }
}

// The actions that build a tangle, and the most times that each is taken.
const tangle: List<(Action, Int)> = [
  (:allocate_table, 2),
  (:root, 1),
  (:allocate, 12),
  (:root, 1),
  (:register_finaliser, 16),
  (:link, 14),
  (:add_ephemeron, 5),
  (:attach, 6),
]

const disposal: List<(Action, Int)> = [
  (:withdraw_finaliser, 2),
  (:renew_finaliser, 2),
  (:register_finaliser, 1),
]

const crowd: List<(Action, Int)> = [
  (:allocate_table, 2),
  (:root, 3),
  (:allocate, 80),
  (:root, 8),
  (:register_finaliser, 12),
  (:link, 20),
  (:attach, 120),
]

fn random_heap(edit rng: random.Rng, recipe: [(Action, Int)]) -> Round {
  var changes = List<Change>()
  for (action, limit) in recipe {
    for _ in 0..rng.below(limit + 1) { changes.push(random_change(edit rng, action)) }
  }

  Round { changes, scripts: [] }
}

// Some of these have no changes between steps, which leaves the collection no choice of survivors.
fn with_random_frames(edit rng: random.Rng, round: Round) -> SteppedRound {
  limit = rng.between(1, 8)
  frames = List.filled_by(rng.below(30), _ => {
    changes = random_changes(edit rng, limit)
    Frame { changes, budget: rng.between(-1, 6) }
  })

  SteppedRound { round, frames, is_interrupted: rng.chance(0.2) }
}

fn random_round(edit rng: random.Rng) -> Round {
  changes = random_changes(edit rng, 60)
  scripts = List.filled_by(3, _ => {
    should_fail = rng.chance(0.1)
    Script { changes: random_changes(edit rng, 8), should_fail }
  })

  Round { changes, scripts }
}

fn random_changes(edit rng: random.Rng, limit: Size) -> List<Change> {
  count = rng.below(limit)
  List.filled_by(count, _ => {
    action = Action.all[rng.below(Action.all.size)]
    random_change(edit rng, action)
  })
}

fn random_change(edit rng: random.Rng, action: Action) -> Change {
  picks = rng.bytes(3)
  Change { action, first: picks[0], second: picks[1], third: picks[2] }
}

fn play(rounds: [Round]) {
  var heap = Nodes.new(), mirror = Mirror {}
  for round in rounds {
    mirror.apply_all(edit heap, round.changes)
    mirror.collect(edit heap, round.scripts)
    mirror.compare(heap)
  }
}

fn play_in_steps(rounds: [SteppedRound]) {
  var heap = Nodes.new(), mirror = Mirror {}
  for stepped in rounds {
    mirror.apply_all(edit heap, stepped.round.changes)
    mirror.collect_in_steps(edit heap, stepped) catch Jammed(_) {}
    mirror.history = none
    mirror.model.spared = []
    if stepped.is_interrupted { mirror.collect(edit heap, stepped.round.scripts) }
    expect not heap.is_collecting()
    mirror.compare(heap)
  }
}

fn pick(ids: [Int], number: u8) -> Int? {
  if ids.is_empty() { none } else { ids[Int(number) % ids.size] }
}

fn Mirror.apply_all(edit self, edit heap: Nodes, changes: [Change]) {
  for change in changes {
    @apply(edit heap, change)
    if edit @history is some(history) { history.take_in(@model) }
  }
}

fn Mirror.apply(edit self, edit heap: Nodes, change: Change) {
  present = @model.ids_where(_ => true)
  nodes = @model.ids_where(object => not object.is_table)
  tables = @model.ids_where(object => object.is_table)
  match change.action {
    :allocate => {
      @handles.push(heap.allocate(Node { id: @handles.size }))
      @model.objects.push(Object {})
    }
    :allocate_referrer => {
      target = pick(@targets(), change.first) else return
      key = pick(@targets(), change.second) else return
      value = pick(@targets(), change.third) else return
      ephemerons: List<(Handle, Handle)> = [(@handles[key], @handles[value])]
      node = Node { id: @handles.size, strong: [@handles[target]], ephemerons }
      @handles.push(heap.allocate(node))
      @model.objects.push(Object { strong: [target], ephemerons: [(key, value)] })
    }
    :root => {
      id = pick(present, change.first) else return
      heap.root(@handles[id])
      @model.objects[id].root_count += 1
    }
    :unroot => {
      id = pick(@model.roots(), change.first) else return
      heap.unroot(@handles[id])
      @model.objects[id].root_count -= 1
    }
    :link => {
      from = pick(nodes, change.first) else return
      to = pick(@targets(), change.second) else return
      node_to_edit(edit heap, @handles[from]).strong.push(@handles[to])
      @model.objects[from].strong.push(to)
    }
    :unlink => {
      from = pick(nodes, change.first) else return
      _ = node_to_edit(edit heap, @handles[from]).strong.pop()
      _ = @model.objects[from].strong.pop()
    }
    :add_ephemeron => {
      holder = pick(nodes, change.first) else return
      key = pick(@targets(), change.second) else return
      value = pick(@targets(), change.third) else return
      add_ephemeron(edit heap, @handles[holder], @handles[key], @handles[value])
      @model.objects[holder].ephemerons.push((key, value))
    }
    :remove_ephemeron => {
      holders = nodes.filter(id => not @model.objects[id].ephemerons.is_empty())
      holder = pick(holders, change.first) else return
      _ = node_to_edit(edit heap, @handles[holder]).ephemerons.pop()
      _ = @model.objects[holder].ephemerons.pop()
    }
    :allocate_table => {
      table = heap.allocate_table()
      @tables[@handles.size] = table
      @handles.push(table.handle)
      @model.objects.push(Object { is_table: true })
    }
    :attach => {
      table = pick(tables, change.first) else return
      owner = pick(present, change.second) else return
      attachment = pick(present, change.third) else return
      heap.attach(@table(table), @handles[owner], @handles[attachment])
      @model.objects[table].detach(owner)
      @model.objects[table].ephemerons.push((owner, attachment))
      @model.attach_count += 1
    }
    :detach => {
      table = pick(tables, change.first) else return
      owner = pick(@targets(), change.second) else return
      expected = @model.objects[table].attachment(owner).map(id => @handles[id])
      expect heap.detach(@table(table), @handles[owner]) == expected
      @model.objects[table].detach(owner)
    }
    :register_finaliser => {
      id = pick(present, change.first) else return
      @register(edit heap, id)
    }
    :withdraw_finaliser => {
      id = pick(@targets(), change.first) else return
      @withdraw(edit heap, id)
    }
    :renew_finaliser => {
      id = pick(@model.ids_where(object => object.finaliser is not :absent), change.first)
        else return
      @withdraw(edit heap, id)
      @register(edit heap, id)
    }
    :make_weak => {
      id = pick(present, change.first) else return
      @weaks.push(heap.weak(@handles[id]))
      @model.weak_targets.push(id)
    }
  }
}

fn Mirror.register(edit self, edit heap: Nodes, id: Int) {
  if @model.objects[id].finaliser is :absent {
    heap.register_finaliser(@handles[id])
    @model.objects[id].finaliser = :waiting
    @model.registered.push(id)
  } else {
    expect heap.register_finaliser(@handles[id]) fails :already_registered
  }
}

fn Mirror.withdraw(edit self, edit heap: Nodes, id: Int) {
  if @model.objects[id].is_present {
    was_waiting = @model.withdraw(id)
    expect heap.withdraw_finaliser(@handles[id]) == was_waiting
    if was_waiting { @withdrawn.add(id) }
  } else {
    expect heap.withdraw_finaliser(@handles[id]) fails :reclaimed
  }
}

fn Mirror.table(self, id: Int) -> Table { @tables.get(id) else panic("it isn't a table") }

// A value may hold any handle, so these are the objects that are present and one that's gone.
fn Mirror.targets(self) -> List<Int> {
  var ids = @model.ids_where(_ => true)
  if @model.objects.find_last_where(object => not object.is_present) is some(id) { ids.push(id) }
  ids
}

fn Mirror.collect(edit self, edit heap: Nodes, scripts: [Script]) {
  var turns = @find_the_dead()
  collection = heap.collect(
    (edit inner, handle) => @finalise(edit inner, handle, edit turns, scripts)
  ) catch Jammed(_) {
    return
  }

  @finish(heap, collection, turns, scripts)
}

fn Mirror.collect_in_steps(edit self, edit heap: Nodes, stepped: SteppedRound) {
  scripts = stepped.round.scripts
  var turns: Turns? = none, frames = stepped.frames.reversed()
  while not (frames.is_empty() and stepped.is_interrupted) {
    frame = frames.pop() else Frame { changes: [], budget: 3 }
    @apply_all(edit heap, frame.changes)
    if @history is none { @history = @model }
    @probe(heap)
    var finalisers_left = max(frame.budget, 1)
    progress = heap.collect_step(frame.budget, (edit inner, handle) => {
      finalisers_left -= 1
      expect finalisers_left >= 0
      if turns is none {
        @spare(inner, has_found_the_dead: false)
        turns = @find_the_dead()
      }

      edit current = turns else panic("the dead have been found")
      @finalise(edit inner, handle, edit current, scripts)
      @probe(inner)
    })

    if progress is :done(collection) {
      @spare(heap, has_found_the_dead: turns is not none)
      @finish(heap, collection, turns else @find_the_dead(), scripts)
      return
    }

    // Nothing has been reclaimed, and no weak reference has cleared since the first finaliser.
    expect heap.is_collecting() and @probes.all(((_, weak)) => heap.upgrade(weak) is not none)
    @compare(heap)
  }
}

fn Mirror.probe(edit self, heap: Nodes) {
  @probes.clear()
  for id in @model.ids_where(_ => true) { @probes.push((id, heap.weak(@handles[id]))) }
}

// Has the model spare the objects that the heap has, provided that the rules allow it.
fn Mirror.spare(edit self, heap: Nodes, has_found_the_dead: Bool) {
  ids = @probes.filter_map(((id, weak)) => heap.upgrade(weak).map(_ => id))
  expect @history is some(history) and @model.may_spare(ids, history, has_found_the_dead)
  @model.spared = ids
}

fn Mirror.find_the_dead(edit self) -> Turns {
  @model.clear_weak_references()
  @withdrawn.clear()
  Turns { due: @model.due(), required_order: @model.required_order() }
}

fn Mirror.finalise(
  edit self,
  edit heap: Nodes,
  handle: Handle,
  edit turns: Turns,
  scripts: [Script],
) {
  id = @handles.find(handle) else panic("an unknown object was finalised")
  expect turns.due.has(id) and @model.objects[id].finaliser is :waiting and not @withdrawn.has(id)
  for (earlier, later) in turns.required_order {
    if later == id { expect turns.taken.has(earlier) or @withdrawn.has(earlier) }
  }

  @model.objects[id].finaliser = :done
  turns.taken.push(id)

  // The model hasn't reclaimed anything yet, so this shows that everything is intact.
  @compare(heap)

  script = scripts.get(turns.taken.size - 1) else return
  @apply_all(edit heap, script.changes)
  if script.should_fail { fail Jammed {} }
}

fn Mirror.finish(edit self, heap: Nodes, collection: Collection, turns: Turns, scripts: [Script]) {
  expect not scripts.first_items(turns.taken.size).any(script => script.should_fail)
  left = turns.due.filter(id => not @withdrawn.has(id) and not turns.taken.has(id))
  expect left.is_empty() or (@history is some(history) and history.may_leave(left, turns.due))
  expect collection.finalised == turns.taken.size
  expect collection.postponed == @model.due().size
  size_before = @model.objects.count(object => object.is_present)
  @model.reclaim()
  expect collection.reclaimed == size_before - heap.size()
}

fn Mirror.compare(self, heap: Nodes) {
  for at, target in @model.weak_targets {
    expect heap.upgrade(@weaks[at]) == target.map(id => @handles[id])
  }

  expect heap.size() == @model.objects.count(object => object.is_present)
  for id, object in @model.objects {
    handle = @handles[id]
    strong = object.strong.map(target => @handles[target])
    ephemerons = object.ephemerons.map(((key, value)) => (@handles[key], @handles[value]))
    expect heap.has(handle) == object.is_present
    if not object.is_present {
      expect heap.get(handle) is none
    } else if @tables.get(id) is some(table) {
      expect Set.of(heap.attachments(table)) == Set.of(ephemerons)
      for (owner, attachment) in ephemerons {
        expect heap.attachment(table, owner) == attachment and heap.has(attachment)
      }
    } else {
      expect heap.get(handle) == Node { id, strong, ephemerons }
    }
  }
}
