// A heap fits under a memory limit that's a small multiple of what it uses.
import ephemeral { Collection }
import tasks
import ./support/nodes { Node, Nodes, add_nodes, add_rooted_table, step }

test "132,000 widgets and 30 tables fit in 96 MB" {
  tasks.isolated(limits: tasks.Limits { memory: 96 << 20 }, () => {
    var heap = Nodes.new()
    widgets = add_nodes(edit heap, 132_000)
    parent = heap.allocate(Node { id: 0, strong: widgets })
    heap.root(parent)
    for _ in 0..30 {
      table = add_rooted_table(edit heap)
      for at in 0..widgets.size by 10 { heap.attach(table, widgets[at], parent) }
    }

    expect heap.collect((edit _, _) => {}) == Collection { reclaimed: 0 }
    expect heap.size() == 132_031
  })
}

// The heap takes about 20 MB. It grew after the tables were filled, and each gets one more entry.
test "small tables stay small, when they get a distant owner while steps are going through them" {
  delay = each(0..6)
  tasks.isolated(limits: tasks.Limits { memory: 48 << 20 }, () => {
    var heap = Nodes.new(), ids = List<Int>()
    owners = add_nodes(edit heap, 40)
    tables = List.filled_by(120, _ => add_rooted_table(edit heap))
    for table in tables {
      for owner in owners { heap.attach(table, owner, owner) }
    }

    distant = add_nodes(edit heap, 200_000)[199_999]

    // With the three that an attachment adds, each step gets through one table.
    budget = owners.size - 3
    for _ in 0..delay { _ = step(edit heap, edit ids, budget) }
    for table in tables {
      if step(edit heap, edit ids, budget) is :done(_) { break }
      heap.attach(table, distant, distant)
      expect heap.attachments(table).size == owners.size + 1
    }
  })
}
