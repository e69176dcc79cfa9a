// Shortcuts along long chains, whose links are numbered, as slots are.
//
// Following a chain takes one cache miss after another. So one number in each group is a
// *milestone*, and the stretches from every milestone to the next are walked side by side, before
// it's known which will be needed. Then whoever follows a chain can hop from one milestone to the
// next, and work on all of those stretches at once.
import ./bits { Bits, group_of, group_size }

pub trait Chains {
  // Every link is less than this.
  link_count(self) -> Size uses nothing
  next(self, link: u32) -> u32? uses nothing

  // Says that `next` will soon be asked about this link.
  prefetch(self, link: u32) uses nothing
}

const groups_per_job = 1024

// Chains can merge or loop, so the walks give up after this many steps for each milestone.
const steps_per_milestone = 2 * group_size
const steps_to_first_milestone = 8 * group_size

// By group, a link that its milestone leads to, which may be the milestone itself.
pub type Shortcuts { ends: List<u32> }

// The place within the group is scrambled, so that no regular pattern of links misses them all.
fn milestone(group: u32) -> u32 { group * group_size + ((group *% 0x9e37_79b1) >> 26) }

fn is_milestone(link: u32) -> Bool { link == milestone(group_of(link)) }

// Whether no chain leads out of the set.
spec fn is_closed<C: Chains>(set: Bits, chains: C) -> Bool {
  opaque
  every link: u32 {
    if set.has(link) and chains.next(link) returns some(next) { set.has(next) }
  }
}

// Whether following the chain from one link gets to the other, in no steps or more.
spec fn leads_to<C: Chains>(from: u32, to: u32, chains: C) -> Bool {
  opaque

  claim if from == to { result }

  every set: Bits {
    if is_closed(set, chains) and set.has(from) { set.has(to) }
  }
}

inline fn follow<C: Chains>(link: u32, chains: C) -> u32? {
  claim if result is some(next) {
    every from: u32 {
      if leads_to(from, link, chains) { leads_to(from, next, chains) }
    }
  }

  chains.next(link)
}

// Takes time for each group, and for each milestone that leads somewhere.
pub fn Shortcuts.find<C: Chains>(chains: C) -> Shortcuts {
  require chains.link_count() <= 1 << 32
  claim every group, end in result.ends {
    group < 1 << 26 and leads_to(milestone(u32(group)), end, chains)
  }

  var ends =
    List.filled_by(chains.link_count().ceil_div(group_size), group => milestone(u32(group)))
  ends.parallel_chunks(groups_per_job, (_, edit chunk) => {
    walk(edit chunk, chains, _ => {})
  })

  Shortcuts { ends }
}

// Moves each of these milestones along its chain to the next one, a step at a time for them all,
// and visits the links on the way.
inline fn walk<C: Chains>(edit places: [u32], chains: C, visit: fn(u32)) {
  claim every i in 0..places.size { leads_to((old places)[i], places[i], chains) }

  var walkers = List<u32>()
  for walker, edit place in places {
    if place >= chains.link_count() { continue }
    place = follow(place, chains) else continue
    walkers.push(u32(walker))
  }

  var steps_left = walkers.size * steps_per_milestone
  while steps_left > 0 and not walkers.is_empty() {
    steps_left -= walkers.size
    walkers.retain(walker => {
      edit place = places[walker]
      visit(place)
      if is_milestone(place) { return false }
      place = follow(place, chains) else return false
      chains.prefetch(place)
      true
    })
  }
}

// Visits links that `start` leads to, a stretch apart, for as long as `visit` returns true. The
// last may come up again and again.
pub inline fn Shortcuts.hop<C: Chains>(self, start: u32, chains: C, visit: fn(u32) -> Bool) {
  var place = start
  for _ in 0..steps_to_first_milestone {
    if is_milestone(place) { break }
    place = chains.next(place) else return
  }

  while is_milestone(place) {
    place = @ends[group_of(place)]
    if not visit(place) { return }
  }
}

// Prefetches and visits roughly the next `count` links, out of order.
pub inline fn Shortcuts.preview<C: Chains>(
  self,
  start: u32,
  count: Size,
  chains: C,
  visit: fn(u32),
) {
  var places = List<u32>()
  @hop(start, chains, place => {
    places.push(place)
    places.size * group_size < count
  })

  walk(edit places, chains, visit)
}
