// A heap fits under a memory limit that's a small multiple of what it uses.
import ephemeral { Collection }
import tasks
import ./nodes { Node, Nodes, add_nodes }

test "132,000 widgets and 30 tables fit in 96 MB" {
  tasks.isolated(limits: tasks.Limits { memory: 96 << 20 }, () => {
    var heap = Nodes.new()
    widgets = add_nodes(edit heap, 132_000)
    parent = heap.allocate(Node { id: 0, strong: widgets })
    heap.root(parent)
    for _ in 0..30 {
      table = heap.allocate_table()
      heap.root(table.handle)
      for at in 0..widgets.size by 10 { heap.attach(table, widgets[at], parent) }
    }

    expect heap.collect((edit _, _) => {}) == Collection { reclaimed: 0 }
    expect heap.size() == 132_031
  })
}
