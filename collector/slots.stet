// Hands out the numbered slots that objects live in, and knows which handles are still good. The
// rest of the heap keeps its data in lists that are indexed by slot.
import ./bits { Bits, Group, GroupIndex, any_has, group_of, group_size }

// A slot's generation goes up when it's occupied and again when it's vacated, so it's odd while the
// slot is in use. A slot that gets this far is retired, since starting over would revive its old
// handles.
const retired_generation: u32 = 0xffff_fffe

// Refers to an object, and never to another that takes its place. Use it only with the heap that it
// came from.
pub type Handle { pub readonly slot: u32, generation: u32 } where generation % 2 == 1

Handle is Equal

pub type Slots {
  generations: List<u32> = [],
  vacancies: List<Group> = [],  // None of these is empty, and the last is used first.
  pub readonly occupied: Bits = Bits {},
  pub readonly occupied_count: Size = 0,

  // The groups that have a slot in use. A collection walks this list, so it doesn't pay for the
  // empty slots of a heap that used to be large.
  pub readonly groups: List<GroupIndex> = [],
}
  claim are_odd_where_occupied(@generations, @occupied)
  claim are_vacant(@vacancies, @generations)
  claim lists_each_group_once(@groups, @occupied)
  // A handle only stops working by expiring, and then it never works again.
  claim every method {
    every handle: Handle {
      if (old self).has(handle) { @has(handle) or @has_expired(handle) }
    }
  }
  claim every method {
    every handle: Handle {
      if (old self).has_expired(handle) { @has_expired(handle) and not @has(handle) }
    }
  }

pub fn Slots.new() -> Slots {
  claim result.count() == 0

  Slots {}
}

// How many slots there are, whether or not they're in use.
pub fn Slots.count(self) -> Size { @generations.size }

// A pass over every group, empty or not, takes time for all that the heap has ever held. To keep a
// collection linear, it has to trace this many objects before each one.
pub fn Slots.price_of_a_pass(self) -> Size { max(256, @count() / 512) }

pub fn Slots.has(self, handle: Handle) -> Bool {
  claim if result { @occupied.has(handle.slot) }

  @generations.get(handle.slot) == handle.generation
}

pub fn Slots.prefetch(self, slot: u32) { @generations.prefetch(slot) }

// The handle of an occupied slot.
pub fn Slots.handle(self, slot: u32) -> Handle { Handle { slot, generation: @generations[slot] } }

// Takes a vacant slot, or else the next new one. Returns none if all 2^32 are used up.
pub fn Slots.occupy(edit self) -> Handle? {
  // The handle is a new one, and all the others work just as they did.
  claim if result is some(handle) {
    not (old self).has(handle)
      and not (old self).has_expired(handle)
      and not (old @occupied).has(handle.slot)
  }

  claim every handle: Handle { @has(handle) == (handle == result or (old self).has(handle)) }
  claim every slot: u32 {
    @occupied.has(slot) == (slot == result?.slot or (old @occupied).has(slot))
  }

  claim if result is some(handle) {
    @count() == max((old self).count(), handle.slot + 1)
  } else {
    @count() == (old self).count() >= 1 << 32
  }

  slot = take_vacancy(edit @vacancies, @generations) else {
    try add_slot(edit @generations, edit @occupied)
  }

  @generations[slot] += 1
  if @occupied.group(group_of(slot)).is_empty() { @groups.push(group_of(slot)) }
  @occupied.add(slot)
  @occupied_count += 1
  @handle(slot)
}

fn take_vacancy(edit vacancies: List<Group>, _generations: [u32]) -> u32? {
  proved require are_vacant(vacancies, _generations)
  claim are_vacant(vacancies, _generations)
  claim if result is some(slot) {
    is_vacant(slot, _generations) and every group in vacancies { not group.has(slot) }
  }

  edit group = vacancies.last() else return none
  slot = group.next()
  if group.is_empty() { _ = vacancies.pop() }
  slot
}

fn add_slot(edit generations: List<u32>, edit occupied: Bits) -> u32? {
  claim every slot: u32 { occupied.has(slot) == (old occupied).has(slot) }
  claim if result is some(slot) {
    slot == old generations.size and generations == old generations + [0]
  } else {
    generations.size >= 1 << 32 and generations == old generations
  }

  slot = try u32.of(generations.size)
  generations.push(0)
  if slot % group_size == 0 { occupied.words.push(0) }
  slot
}

// Vacates the occupied slots that aren't survivors, and returns them.
pub fn Slots.retain(edit self, survivors: Bits) -> List<Group> {
  // Each survivor's handle still works, and no other does.
  claim every handle: Handle {
    @has(handle) == ((old self).has(handle) and survivors.has(handle.slot))
  }

  claim every slot: u32 {
    @occupied.has(slot) == ((old @occupied).has(slot) and survivors.has(slot))
  }

  claim every slot: u32 {
    any_has(result, slot) == ((old @occupied).has(slot) and not survivors.has(slot))
  }

  claim @count() == (old self).count()

  vacated = @occupied_except(survivors)
  if vacated.is_empty() { return vacated }

  // Slots are reused in rising order, so that objects that are made together are traced together.
  for at, group in reverse vacated {
    invariant every slot: u32 {
      if @occupied.has(slot) {
        (old @occupied).has(slot)
      } else if (old @occupied).has(slot) {
        not survivors.has(slot)
      }
    }

    invariant every i in 0..vacated.size {
      every slot: u32 {
        if vacated[i].has(slot) { @occupied.has(slot) == (i < at) }
      }
    }

    invariant every slot: u32 {
      if slot < @generations.size {
        @generations[slot]
          == (old @generations)[slot] + Int(@occupied.has(slot) != (old @occupied).has(slot))
      }
    }

    reusable = expire(edit @generations, group)
    if not reusable.is_empty() { @vacancies.push(reusable) }
    @occupied.remove_all(group)
    @occupied_count -= group.size()
  }

  forget_empty(edit @groups, @occupied)
  vacated
}

// The groups are in rising order.
fn Slots.occupied_except(self, survivors: Bits) -> List<Group> {
  claim every slot: u32 {
    any_has(result, slot) == (@occupied.has(slot) and not survivors.has(slot))
  }

  claim every j in 0..result.size {
    every i in 0..j { result[i].index != result[j].index }
  }

  var found = List<Group>()
  for at, index in @groups {
    invariant every group in found { @groups[..at].has(group.index) }

    invariant every slot: u32 {
      any_has(found, slot)
        == (@groups[..at].has(group_of(slot)) and @occupied.has(slot) and not survivors.has(slot))
    }

    group = @occupied.group(index).without(survivors)
    if not group.is_empty() { found.push(group) }
  }

  if found.size > 1 { found.sort_by_int(group => group.index) }
  found
}

// Moves these slots on to their next generation, and returns those that aren't retired.
fn expire(edit generations: List<u32>, group: Group) -> Group {
  claim generations.size == old generations.size
  claim every slot: u32 {
    if slot < generations.size {
      generations[slot] == (old generations)[slot] + Int(group.has(slot))
    }
  }

  claim every slot: u32 {
    if result.has(slot) { group.has(slot) }
  }

  var reusable = group
  for slot in group {
    invariant every other: u32 {
      if _rest.has(other) or reusable.has(other) { group.has(other) }
    }

    invariant every other: u32 {
      if other < generations.size {
        generations[other]
          == (old generations)[other] + Int(group.has(other) and not _rest.has(other))
      }
    }

    generations[slot] += 1
    if generations[slot] >= retired_generation { reusable.remove(slot) }
  }

  reusable
}

fn forget_empty(edit groups: List<GroupIndex>, occupied: Bits) {
  proved require every j in 0..groups.size {
    every i in 0..j { groups[i] != groups[j] }
  }

  proved require every slot: u32 {
    if occupied.has(slot) { groups.has(group_of(slot)) }
  }

  claim lists_each_group_once(groups, occupied)

  groups.retain(index => not occupied.group(index).is_empty())
}

pub spec fn Slots.has_expired(self, handle: Handle) -> Bool {
  handle.slot < @generations.size and handle.generation < @generations[handle.slot]
}

spec fn are_odd_where_occupied(generations: [u32], occupied: Bits) -> Bool {
  opaque
  every slot: u32 {
    occupied.has(slot) == (slot < generations.size and generations[slot] % 2 == 1)
  }
}

// Whether none of their slots is occupied, or is among them twice.
spec fn are_vacant(groups: [Group], generations: [u32]) -> Bool {
  opaque
  every j in 0..groups.size {
    every slot: u32 {
      if groups[j].has(slot) {
        is_vacant(slot, generations) and every i in 0..j { not groups[i].has(slot) }
      }
    }
  }
}

spec fn is_vacant(slot: u32, generations: [u32]) -> Bool {
  slot < generations.size and generations[slot] % 2 == 0
}

spec fn lists_each_group_once(groups: [GroupIndex], occupied: Bits) -> Bool {
  opaque
  (every slot: u32 {
    if occupied.has(slot) { groups.has(group_of(slot)) }
  })
    and (every index in groups {
      any slot: u32 { occupied.has(slot) and group_of(slot) == index }
    })
    and every j in 0..groups.size {
      every i in 0..j { groups[i] != groups[j] }
    }
}
