// Compares the heap with the untuned one, on heaps that are too large for the model.
import random
import ./subjects { Nodes, PlainNodes, Script, Step, Tuned, Untuned }

// The first few objects are tables, which stay rooted.
const rooted_tables = 3

// A clump is a group of new objects, connected in one of these ways.
type Shape = dialog | strong_chain | ephemeron_chain | tangle

// Makes up the steps of a history.
type Author {
  rng: random.Rng,

  // Whether there are ephemerons outside the rooted tables. With those, the two heaps may differ in
  // the order of finalisers that no rule orders.
  has_other_holders: Bool,
  count: Size = 0,
  tables: List<Int> = [],
  roots: List<Int> = [],
  steps: List<Step> = [],
}

test "the heap agrees with the plain one on small heaps" (seed: u32, has_other_holders: Bool) {
  compare(seed, has_other_holders, rounds: 8, clump_size: 30)
}

test "the heap agrees with the plain one on larger heaps" {
  set_time_limit(120s)
  compare(each(0..6), each(false, true), rounds: 6, clump_size: 600)
}

// These are large enough for the code that only runs at scale.
test "the heap agrees with the plain one on very large heaps" {
  set_time_limit(120s)
  compare(each(0..2), each(false, true), rounds: 3, clump_size: 12_000)
}

fn compare(seed: Int, has_other_holders: Bool, rounds: Size, clump_size: Size) {
  var author = Author { rng: random.new(seed), has_other_holders }
  var plain_heap = PlainNodes.new(), untuned = Untuned.new()
  var heap = Nodes<1>.new(), tuned = Tuned.new()
  var shared_heap = Nodes<4>.new(), shared_tuned = Tuned.new()
  for _ in 0..rooted_tables { author.steps.push(:root(author.add_table())) }
  for _ in 0..rounds {
    steps = author.round(clump_size)
    script = author.script()
    var expected = untuned.play(edit plain_heap, steps, script)
    var sights = [
      tuned.play(edit heap, steps, script),
      shared_tuned.play(edit shared_heap, steps, script),
    ]

    // `play` has already checked the real heaps' orders against the rules.
    if has_other_holders {
      expected.finalised.sort()
      for edit sight in sights { sight.finalised.sort() }
    }

    expect sights[0] == expected and heap.size() == plain_heap.size()
    expect sights[1] == expected and shared_heap.size() == plain_heap.size()
  }
}

fn Author.round(edit self, clump_size: Size) -> List<Step> {
  for shape in Shape.all { @add_clump(shape, @rng.between(1, clump_size)) }
  for _ in 0..@rng.below(5) {
    if @roots.is_empty() { break }
    @steps.push(:unroot(@roots.swap_remove(@rng.below(@roots.size))))
  }

  @meddle(@rng.below(12))
  @steps.take()
}

// A script has no steps that allocate, since it isn't run if no finaliser is due.
fn Author.script(edit self) -> Script {
  if @rng.chance(0.7) { @meddle(@rng.below(12)) }
  should_fail = not @has_other_holders and @rng.chance(0.2)
  Script { steps: @steps.take(), limit: if should_fail { @rng.between(1, 9) } else { none } }
}

fn Author.add_table(edit self) -> Int {
  @steps.push(:allocate_table)
  @tables.push(@count)
  @count += 1
  @count - 1
}

fn Author.any_table(edit self) -> Int { @tables[@rng.below(@tables.size)] }

fn Author.add_clump(edit self, shape: Shape, size: Size) {
  var ids = List.filled_by(size, at => @count + at)
  @steps.grow_by(size, :allocate)
  @count += size
  if @rng.chance(0.7) { @rng.shuffle(edit ids) }

  var table = @any_table()
  if @has_other_holders and @rng.chance(0.5) {
    table = @add_table()
    @steps.push(:link(ids[0], table))
  }

  for at in 1..size {
    match shape {
      :dialog => if at % 2 == 0 {
        parent = ids[(at / 2 - 1) / 5 * 2]
        @steps.extend([:link(parent, ids[at]), :link(ids[at], parent)])
      } else {
        @steps.extend([:attach(table, ids[at - 1], ids[at]), :link(ids[at], ids[at - 1])])
      }
      :strong_chain => @steps.push(:link(ids[at - 1], ids[at]))
      :ephemeron_chain => @steps.push(:attach(table, ids[size - at - 1], ids[size - at]))
      :tangle => for _ in 0..3 { @connect(ids[@rng.below(at)], ids[@rng.below(size)]) }
    }
  }

  share = @rng.choice([0.0, 0.3, 1.0]) else panic("there are three")
  for id in @count - size..@count {
    if @rng.chance(share) { @steps.push(:register_finaliser(id)) }
    if @rng.chance(0.1) { @steps.push(:make_weak(id)) }
  }

  if @rng.chance(0.8) {
    @steps.push(:root(ids[0]))
    @roots.push(ids[0])
  }
}

fn Author.connect(edit self, from: Int, to: Int) {
  table = @any_table()
  match @rng.below(4) {
    0 => @steps.push(:attach(table, from, to))
    1 if @has_other_holders => {
      other = @rng.below(@count)
      is_holder = @rng.chance(0.5)
      @steps.push(
        if is_holder { :add_ephemeron(from, other, to) } else { :add_ephemeron(other, from, to) }
      )
    }
    else => @steps.push(:link(from, to))
  }
}

// Changes objects at random, including some that have been reclaimed.
fn Author.meddle(edit self, changes: Size) {
  for _ in 0..changes {
    id = @rng.between(rooted_tables, @count - 1)
    match @rng.below(8) {
      0 => {
        @steps.push(:root(id))
        @roots.push(id)
      }
      1 => @steps.push(:unroot(@rng.choice(@roots) else id))
      2 => @steps.push(:unlink(id))
      3 => @steps.push(:detach(@any_table(), id))
      4 => @steps.push(:register_finaliser(id))
      5 => @steps.push(:make_weak(id))
      else => @connect(id, @rng.below(@count))
    }
  }
}
