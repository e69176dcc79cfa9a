// Plays a history in the real heap, for a test or a script, and checks it against the rules.
import ephemeral { Handle, Table, Weak }
import ./collecting { Jammed, collect_with }
import ./history { Change, Script, Sight }
import ./nodes { NodeOn, NodesOn }
import ./rules { Snapshot, Verdict }

pub type RealPlayer {
  handles: List<Handle> = [],
  ids: Map<Handle, Int> = Map(),
  tables: Map<Int, Table> = Map(),
  weaks: List<Weak> = [],
  weak_targets: List<Int?> = [],  // Until the rules say that they've cleared.
  root_counts: Map<Int, Int> = Map(),
  registered: List<Int> = [],
  started: Set<Int> = Set(),
  withdrawn: Set<Int> = Set(),  // Since the latest collection began.
  sight: Sight = Sight {},
}

pub fn RealPlayer.new() -> RealPlayer { RealPlayer {} }

// Makes the changes, and then collects. It panics if the collection breaks one of the rules. These
// are a whole collection's rules, so if there's a budget, the script may only change finalisers.
pub fn RealPlayer.play<cores>(
  edit self,
  edit heap: NodesOn<cores>,
  changes: [Change],
  script: Script,
  budget: Int? = none,
) -> Sight {
  @apply_all(edit heap, changes)
  before = @snapshot(heap)
  var verdict = before.verdict()
  @withdrawn.clear()
  @clear_weak_targets(verdict)
  var latest = copy before, present = @present(heap)
  {
    collection = collect_with(edit heap, budget, (edit inner, handle) => {
      @started.add(@ids[handle])
      @sight.finalised.push(@ids[handle])
      if @sight.finalised.size == 1 {
        if @present(inner) != present { panic("a finaliser found an object missing") }
        @apply_all(edit inner, script.changes)
        verdict.due.retain(id => not @withdrawn.has(id))
        @look(inner)
        latest = @snapshot(inner)
        present = @present(inner)
      }

      if @sight.finalised.size == script.limit { fail Jammed {} }
    })

    @sight.counts = (collection.reclaimed, collection.postponed)
    if @sight.finalised.size != verdict.due.size { panic("the wrong finalisers ran") }
    if collection.finalised != verdict.due.size { panic("the finalisers were miscounted") }
    latest.pending.retain(id => not @started.has(id))
    outcome = latest.verdict()
    @clear_weak_targets(outcome)
    present = outcome.is_needed
  } catch Jammed(_) {}

  if @present(heap) != present { panic("wrong survivors") }
  if not before.allows_order(verdict, @sight.finalised) {
    panic("the finalisers ran in the wrong order")
  }

  @look(heap)
  replace(edit @sight, Sight {})
}

// By id, whether each object is still in the heap.
pub fn RealPlayer.present<cores>(self, heap: NodesOn<cores>) -> List<Bool> {
  @handles.map(handle => heap.has(handle))
}

fn RealPlayer.clear_weak_targets(edit self, verdict: Verdict) {
  for edit target in @weak_targets {
    if target is some(id) and not verdict.is_alive[id] { target = none }
  }
}

fn RealPlayer.snapshot<cores>(self, heap: NodesOn<cores>) -> Snapshot {
  var snapshot = Snapshot {
    count: @handles.size,
    roots: @root_counts.keys().filter(id => @root_counts[id] > 0),
    pending: @registered.filter(id => not @started.has(id)),
  }

  for id, handle in @handles {
    node = heap.get(handle) else continue
    for target in node.strong {
      if heap.has(target) { snapshot.strong.push((id, @ids[target])) }
    }

    for (key, value) in node.ephemerons {
      if heap.has(key) and heap.has(value) {
        snapshot.ephemerons.push((id, @ids[key], @ids[value]))
      }
    }
  }

  for id, table in @tables {
    if not heap.has(table.handle) { continue }
    for (key, value) in heap.attachments(table) {
      snapshot.ephemerons.push((id, @ids[key], @ids[value]))
    }
  }

  snapshot
}

fn RealPlayer.apply_all<cores>(edit self, edit heap: NodesOn<cores>, changes: [Change]) {
  for at, change in changes {
    @apply(edit heap, change) catch problem { @sight.refusals.push("{at}: {problem}") }
  }
}

fn RealPlayer.apply<cores>(edit self, edit heap: NodesOn<cores>, change: Change) {
  match change {
    :allocate => @add(heap.allocate(NodeOn<cores> {}))
    :allocate_table => {
      table = heap.allocate_table()
      @tables[@handles.size] = table
      @add(table.handle)
    }
    :root(id) => {
      heap.root(@handles[id])
      @root_counts.increment(id)
    }
    :unroot(id) => {
      heap.unroot(@handles[id])
      @root_counts[id] -= 1
    }
    :link(from, to) => if edit heap.get_to_edit(@handles[from]) is some(node) {
      node.strong.push(@handles[to])
    }
    :unlink(from) => if edit heap.get_to_edit(@handles[from]) is some(node) {
      _ = node.strong.pop()
    }
    :add_ephemeron(holder, key, value) => if edit heap.get_to_edit(@handles[holder]) is some(node) {
      node.ephemerons.push((@handles[key], @handles[value]))
    }
    :attach(table, owner, value) => heap.attach(@tables[table], @handles[owner], @handles[value])
    :detach(table, owner) => if heap.detach(@tables[table], @handles[owner]) is some(value) {
      @sight.entries.push((table, owner, @ids[value]))
    }
    :register_finaliser(id) => {
      heap.register_finaliser(@handles[id])
      @registered.push(id)
    }
    :withdraw_finaliser(id) => {
      was_waiting = heap.withdraw_finaliser(@handles[id])
      @sight.withdrawals.push(was_waiting)
      if not was_waiting { return }
      @registered.retain(other => other != id)
      @withdrawn.add(id)
    }
    :make_weak(id) => {
      @weaks.push(heap.weak(@handles[id]))
      @weak_targets.push(id)
    }
  }
}

fn RealPlayer.add(edit self, handle: Handle) {
  @ids[handle] = @handles.size
  @handles.push(handle)
}

fn RealPlayer.look<cores>(edit self, heap: NodesOn<cores>) {
  @sight.present.append(@present(heap))
  for at, weak in @weaks {
    target = heap.upgrade(weak)
    if target != @weak_targets[at].map(id => @handles[id]) { panic("a weak reference is wrong") }
    @sight.weak_references.push(target is not none)
  }

  for id, table in @tables {
    if not heap.has(table.handle) { continue }
    entries = heap.attachments(table)
    if entries.any(((owner, value)) => heap.attachment(table, owner) != value) {
      panic("a table lists an entry that it can't find")
    }

    @sight.entries.append(entries.map(((owner, value)) => (id, @ids[owner], @ids[value])).sorted())
  }
}
