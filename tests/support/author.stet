// Makes up histories of large heaps.
import random
import ./history { Change, Script }

// The first few objects are tables, which stay rooted.
const rooted_tables = 3

// A clump is a group of new objects, connected in one of these ways.
type Shape = dialog | strong_chain | ephemeron_chain | tangle

// Makes up the changes of a history.
pub type Author {
  rng: random.Rng,

  // Whether there are ephemerons outside the rooted tables. With those, the two heaps may differ in
  // the order of finalisers that no rule orders.
  has_other_holders: Bool,
  count: Size = 0,
  tables: List<Int> = [],
  roots: List<Int> = [],
  changes: List<Change> = [],
}

pub fn Author.new(seed: Int, has_other_holders: Bool) -> Author {
  var author = Author { rng: random.new(seed), has_other_holders }
  for _ in 0..rooted_tables { author.changes.push(:root(author.add_table())) }
  author
}

pub fn Author.round(edit self, clump_size: Size) -> List<Change> {
  for shape in Shape.all { @add_clump(shape, @rng.between(1, clump_size)) }
  for _ in 0..@rng.below(5) {
    if @roots.is_empty() { break }
    @changes.push(:unroot(@roots.swap_remove(@rng.below(@roots.size))))
  }

  @meddle(@rng.below(12))
  @changes.take()
}

// A script has no changes that allocate, since it isn't run if no finaliser is due.
pub fn Author.script(edit self, may_fail: Bool) -> Script {
  if @rng.chance(0.7) { @meddle(@rng.below(12)) }
  should_fail = may_fail and @rng.chance(0.2)
  Script { changes: @changes.take(), limit: if should_fail { @rng.between(1, 9) } else { none } }
}

// Like `script`, but with enough changes that some are likely to touch the dead.
pub fn Author.busy_script(edit self) -> Script {
  @meddle(60)
  @script(may_fail: true)
}

// Withdraws the finalisers of some runs of neighbours, and registers a few of those again.
pub fn Author.disposals(edit self, runs: Size) -> List<Change> {
  for _ in 0..runs {
    first = @rng.below(@count)
    var ids = List.filled_by(min(@rng.between(1, 20), @count - first), at => first + at)
    @rng.shuffle(edit ids)
    for id in ids {
      @changes.push(:withdraw_finaliser(id))
      if @rng.chance(0.3) { @changes.push(:register_finaliser(id)) }
    }
  }

  @changes.take()
}

fn Author.add_table(edit self) -> Int {
  @changes.push(:allocate_table)
  @tables.push(@count)
  @count += 1
  @count - 1
}

fn Author.any_table(edit self) -> Int { @tables[@rng.below(@tables.size)] }

fn Author.add_clump(edit self, shape: Shape, size: Size) {
  var ids = List.filled_by(size, at => @count + at)
  @changes.grow_by(size, :allocate)
  @count += size
  if @rng.chance(0.7) { @rng.shuffle(edit ids) }

  var table = @any_table()
  if @has_other_holders and @rng.chance(0.5) {
    table = @add_table()
    @changes.push(:link(ids[0], table))
  }

  for at in 1..size {
    match shape {
      :dialog => if at % 2 == 0 {
        parent = ids[(at / 2 - 1) / 5 * 2]
        @changes.extend([:link(parent, ids[at]), :link(ids[at], parent)])
      } else {
        @changes.extend([:attach(table, ids[at - 1], ids[at]), :link(ids[at], ids[at - 1])])
      }
      :strong_chain => @changes.push(:link(ids[at - 1], ids[at]))
      :ephemeron_chain => @changes.push(:attach(table, ids[size - at - 1], ids[size - at]))
      :tangle => for _ in 0..3 { @connect(ids[@rng.below(at)], ids[@rng.below(size)]) }
    }
  }

  share = @rng.choice([0.0, 0.3, 1.0]) else panic("there are three")
  for id in @count - size..@count {
    if @rng.chance(share) { @changes.push(:register_finaliser(id)) }
    if @rng.chance(0.1) { @changes.push(:make_weak(id)) }
  }

  if @rng.chance(0.8) {
    @changes.push(:root(ids[0]))
    @roots.push(ids[0])
  }
}

fn Author.connect(edit self, from: Int, to: Int) {
  table = @any_table()
  match @rng.below(4) {
    0 => @changes.push(:attach(table, from, to))
    1 if @has_other_holders => {
      other = @rng.below(@count)
      is_holder = @rng.chance(0.5)
      @changes.push(
        if is_holder { :add_ephemeron(from, other, to) } else { :add_ephemeron(other, from, to) }
      )
    }
    else => @changes.push(:link(from, to))
  }
}

// Changes objects at random, including some that have been reclaimed.
fn Author.meddle(edit self, count: Size) {
  for _ in 0..count {
    id = @rng.between(rooted_tables, @count - 1)
    match @rng.below(8) {
      0 => {
        @changes.push(:root(id))
        @roots.push(id)
      }
      1 => @changes.push(:unroot(@rng.choice(@roots) else id))
      2 => @changes.push(:unlink(id))
      3 => @changes.push(:detach(@any_table(), id))
      4 => @changes.push(:register_finaliser(id))
      5 => @changes.push(:make_weak(id))
      else => @connect(id, @rng.below(@count))
    }
  }
}
