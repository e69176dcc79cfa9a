// Compares the heap with the plain one in plain/, on heaps that are too large for the model.
import ./plain/player { PlainNodes, PlainPlayer }
import ./support/author { Author }
import ./support/nodes { Nodes, NodesOn }
import ./support/real_player { RealPlayer }

test "the heap agrees with the plain one on small heaps" (seed: u32, has_other_holders: Bool) {
  compare(seed, has_other_holders, rounds: 8, clump_size: 30)
}

test "the heap agrees with the plain one on larger heaps" {
  set_time_limit(120s)
  compare(each(0..6), each(false, true), rounds: 6, clump_size: 600)
}

// These are large enough for the code that only runs at scale.
test "the heap agrees with the plain one on very large heaps" {
  set_time_limit(120s)
  compare(each(0..2), each(false, true), rounds: 3, clump_size: 12_000)
}

test "undisturbed steps agree with the plain heap" (seed: u32, has_other_holders: Bool) {
  compare(seed, has_other_holders, rounds: 8, clump_size: 30, budget: Int(seed % 20))
}

test "undisturbed steps agree with the plain heap on larger heaps" {
  set_time_limit(120s)
  compare(each(0..3), each(false, true), rounds: 6, clump_size: 600, budget: each(1, 200))
}

test "undisturbed steps agree with the plain heap on very large heaps" {
  set_time_limit(120s)
  compare(2, each(false, true), rounds: 3, clump_size: 12_000, budget: 1000)
}

// With other holders, the heaps may differ in which finaliser goes first and withdraws the others.
test "the heap agrees with the plain one when finalisers are withdrawn" (seed: u32) {
  budget = if seed % 2 == 0 { none } else { Int(seed % 20) }
  compare(seed, has_other_holders: false, rounds: 8, clump_size: 30, budget, disposals: 4)
}

test "large heaps agree with the plain one when finalisers are withdrawn" {
  set_time_limit(120s)
  compare(each(0..2), false, rounds: 4, clump_size: 3000, each<Int?>(none, 200), disposals: 40)
}

fn compare(
  seed: Int,
  has_other_holders: Bool,
  rounds: Size,
  clump_size: Size,
  budget: Int? = none,
  disposals: Size = 0,
) {
  var author = Author.new(seed, has_other_holders)
  var plain_heap = PlainNodes.new(), plain_player = PlainPlayer.new()
  var heap = Nodes.new(), player = RealPlayer.new()
  var shared_heap = NodesOn<4>.new(), shared_player = RealPlayer.new()
  for _ in 0..rounds {
    changes = author.round(clump_size) + author.disposals(disposals)
    var script = author.script(may_fail: not has_other_holders)
    if budget is not none { script.changes.clear() }
    script.changes.append(author.disposals(disposals))
    var expected = plain_player.play(edit plain_heap, changes, script)
    var sights = [
      player.play(edit heap, changes, script, budget),
      shared_player.play(edit shared_heap, changes, script, budget),
    ]

    // `play` has already checked the real heaps' orders against the rules.
    if has_other_holders {
      expected.finalised.sort()
      for edit sight in sights { sight.finalised.sort() }
    }

    expect sights[0] == expected and heap.size() == plain_heap.size()
    expect sights[1] == expected and shared_heap.size() == plain_heap.size()
  }
}
