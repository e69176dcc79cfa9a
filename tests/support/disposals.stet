// Ways of withdrawing many finalisers, for the scripts that measure how the work grows.
import ephemeral { Collection, Handle }
import random
import ./collecting { collect_with }
import ./nodes { Nodes, add_finalisable }

pub type Disposal = every_second | pool_of_all | pool_of_one | while_due | in_small_collections

// Does this in a heap of `size` unrelated objects, and checks the results. The collections are in
// steps if there's a budget.
pub fn dispose(disposal: Disposal, size: Size, budget: Int?) {
  var heap = Nodes.new(), rng = random.new(1)
  var nodes = add_finalisable(edit heap, size)
  match disposal {
    :every_second => {
      for at in 0..size by 2 { withdraw(edit heap, nodes[at]) }
      collect(edit heap, budget, List.filled_by(size / 2, at => nodes[2 * at + 1]))
    }
    :pool_of_all => {
      for _ in 0..2 {
        rng.shuffle(edit nodes)
        for node in nodes { renew(edit heap, node) }
      }

      collect(edit heap, budget, nodes)
    }
    :pool_of_one => {
      for node in nodes[..size - 1] { withdraw(edit heap, node) }
      for _ in 0..size { renew(edit heap, nodes[size - 1]) }
      collect(edit heap, budget, nodes[size - 1..])
    }
    :while_due => {
      rng.shuffle(edit nodes[1..size - 1])
      collect(edit heap, budget, [nodes[0], nodes[size - 1]], withdrawn: nodes[1..size - 1])
    }
    :in_small_collections => {
      collect(edit heap, budget, nodes[..1], withdrawn: nodes[1..])
      for _ in 0..size / 20 {
        few = add_finalisable(edit heap, 3)
        collect(edit heap, budget, [few[0], few[2]], withdrawn: few[1..2])
      }
    }
  }
}

fn withdraw(edit heap: Nodes, node: Handle) {
  if not heap.withdraw_finaliser(node) { panic("a finaliser was lost") }
}

fn renew(edit heap: Nodes, node: Handle) {
  withdraw(edit heap, node)
  heap.register_finaliser(node)
}

// Collects the whole heap. The first finaliser withdraws those of `withdrawn`.
fn collect(edit heap: Nodes, budget: Int?, finalised: [Handle], withdrawn: [Handle] = []) {
  expected = Collection { reclaimed: heap.size(), finalised: finalised.size }
  var order = List<Handle>()
  collection = collect_with(edit heap, budget, (edit inner, handle) => {
    if order.is_empty() {
      for node in withdrawn { withdraw(edit inner, node) }
    }

    order.push(handle)
  })

  if collection != expected { panic("wrong totals") }
  if order != finalised { panic("the wrong finalisers ran, or in the wrong order") }
}
