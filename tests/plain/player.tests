// Plays a history in the plain heap, as ../support/real_player.stet does in the real one. It's a
// near copy of that, and has its own node, because the plain heap's types are all its own, and a
// mistake that the two shared would pass the comparison.
import ../support/collecting { Jammed }
import ../support/history { Change, Script, Sight }
import ./heap as plain

pub data PlainNode {
  strong: List<plain.Handle> = [],
  ephemerons: List<(plain.Handle, plain.Handle)> = [],
}

pub PlainNode is plain.Traced {
  fn trace(self, edit tracer: plain.Tracer) {
    tracer.strong_all(@strong)
    for (key, value) in @ephemerons { tracer.ephemeron(key, value) }
  }
}

pub type PlainNodes = plain.TracedHeap<PlainNode>

pub type PlainPlayer {
  handles: List<plain.Handle> = [],
  ids: Map<plain.Handle, Int> = Map(),
  tables: Map<Int, plain.Table> = Map(),
  weaks: List<plain.Weak> = [],
  sight: Sight = Sight {},
}

pub fn PlainPlayer.new() -> PlainPlayer { PlainPlayer {} }

// Makes the changes, and then collects.
pub fn PlainPlayer.play(
  edit self,
  edit heap: PlainNodes,
  changes: [Change],
  script: Script,
) -> Sight {
  @apply_all(edit heap, changes)
  {
    collection = heap.collect((edit inner, handle) => {
      @sight.finalised.push(@ids[handle])
      if @sight.finalised.size == 1 {
        @apply_all(edit inner, script.changes)
        @look(inner)
      }

      if @sight.finalised.size == script.limit { fail Jammed {} }
    })

    @sight.counts = (collection.reclaimed, collection.postponed)
  } catch Jammed(_) {}

  @look(heap)
  replace(edit @sight, Sight {})
}

fn PlainPlayer.apply_all(edit self, edit heap: PlainNodes, changes: [Change]) {
  for at, change in changes {
    @apply(edit heap, change) catch problem { @sight.refusals.push("{at}: {problem}") }
  }
}

fn PlainPlayer.apply(edit self, edit heap: PlainNodes, change: Change) {
  match change {
    :allocate => @add(heap.allocate(PlainNode {}))
    :allocate_table => {
      table = heap.allocate_table()
      @tables[@handles.size] = table
      @add(table.handle)
    }
    :root(id) => heap.root(@handles[id])
    :unroot(id) => heap.unroot(@handles[id])
    :link(from, to) => if edit heap.get(@handles[from]) is some(node) {
      node.strong.push(@handles[to])
    }
    :unlink(from) => if edit heap.get(@handles[from]) is some(node) { _ = node.strong.pop() }
    :add_ephemeron(holder, key, value) => if edit heap.get(@handles[holder]) is some(node) {
      node.ephemerons.push((@handles[key], @handles[value]))
    }
    :attach(table, owner, value) => heap.attach(@tables[table], @handles[owner], @handles[value])
    :detach(table, owner) => if heap.detach(@tables[table], @handles[owner]) is some(value) {
      @sight.entries.push((table, owner, @ids[value]))
    }
    :register_finaliser(id) => heap.register_finaliser(@handles[id])
    :withdraw_finaliser(id) => @sight.withdrawals.push(heap.withdraw_finaliser(@handles[id]))
    :make_weak(id) => @weaks.push(heap.weak(@handles[id]))
  }
}

fn PlainPlayer.add(edit self, handle: plain.Handle) {
  @ids[handle] = @handles.size
  @handles.push(handle)
}

fn PlainPlayer.look(edit self, heap: PlainNodes) {
  for handle in @handles { @sight.present.push(heap.has(handle)) }
  for weak in @weaks { @sight.weak_references.push(heap.upgrade(weak) is not none) }
  for id, table in @tables {
    if not heap.has(table.handle) { continue }
    entries = heap.attachments(table)
    expect entries.all(((owner, value)) => heap.attachment(table, owner) == value)
    @sight.entries.append(entries.map(((owner, value)) => (id, @ids[owner], @ids[value])).sorted())
  }
}
