// Hands out the numbered slots that objects live in, and knows which handles are still good. The
// rest of the heap keeps its data in lists that are indexed by slot.
import ./bits { Bits, Group, GroupIndex, group_of, group_size }
import ./room { make_room }

// A slot's generation goes up when it's occupied and again when it's vacated, so it's odd while the
// slot is in use. A slot that gets this far is retired, since starting over would revive its old
// handles.
const retired_generation: u32 = 0xffff_fffe

// Refers to an object, and never to another that takes its place. Use it only with the heap that it
// came from.
pub type Handle { pub readonly slot: u32, generation: u32 } where generation % 2 == 1

Handle is Equal

pub type Slots {
  generations: List<u32> = [],
  vacancies: List<Group> = [],  // None of these is empty, and the last is used first.
  pub readonly occupied: Bits = Bits {},
  pub readonly occupied_count: Size = 0,

  // The groups that have a slot in use. A collection walks this list, so it doesn't pay for the
  // empty slots of a heap that used to be large.
  pub readonly groups: List<GroupIndex> = [],
}
  // A handle only stops working by expiring, and then it never works again.
  claim every method {
    every handle: Handle {
      if (old self).has(handle) { @has(handle) or @has_expired(handle) }
    }
  }
  claim every method {
    every handle: Handle {
      if (old self).has_expired(handle) { @has_expired(handle) and not @has(handle) }
    }
  }

pub fn Slots.new() -> Slots { Slots {} }

// How many slots there are, whether or not they're in use.
pub fn Slots.count(self) -> Size { @generations.size }

// A pass over every group, empty or not, takes time for all that the heap has ever held. To keep a
// collection linear, it has to trace this many objects before each one.
pub fn Slots.price_of_a_pass(self) -> Size { max(256, @count() / 512) }

pub fn Slots.has(self, handle: Handle) -> Bool {
  @generations.get(handle.slot) == handle.generation
}

pub fn Slots.prefetch(self, slot: u32) { @generations.prefetch(slot) }

// The handle of an occupied slot.
pub fn Slots.handle(self, slot: u32) -> Handle { Handle { slot, generation: @generations[slot] } }

// Takes a vacant slot, or else the next new one. Returns none if all 2^32 are used up.
pub fn Slots.occupy(edit self) -> Handle? {
  slot = @take_vacancy() else { try @add_slot() }
  @generations[slot] += 1
  if @occupied.word(group_of(slot)) == 0 { @groups.push(group_of(slot)) }
  @occupied.add(slot)
  @occupied_count += 1
  @handle(slot)
}

fn Slots.take_vacancy(edit self) -> u32? {
  edit group = @vacancies.last() else return none
  slot = group.index * group_size + u32(group.bits.trailing_zeros())
  group.bits &= group.bits - 1
  if group.bits == 0 { _ = @vacancies.pop() }
  slot
}

fn Slots.add_slot(edit self) -> u32? {
  slot = try u32.of(@generations.size)
  make_room(edit @generations, @generations.size + 1)
  @generations.push(0)
  if slot % group_size == 0 { @occupied.words.push(0) }
  slot
}

// Vacates the occupied slots that aren't survivors, and returns them.
pub fn Slots.retain(edit self, survivors: Bits) -> List<Group> {
  var vacated = List<Group>()
  for index in @groups {
    bits = @occupied.word(index) & ~survivors.word(index)
    if bits != 0 { vacated.push(Group { index, bits }) }
  }

  if vacated.is_empty() { return vacated }

  // Slots are reused in rising order, so that objects that are made together are traced together.
  vacated.sort_by_int(group => group.index)
  for group in reverse vacated { @vacate(group) }
  @groups.retain(index => @occupied.word(index) != 0)
  vacated
}

fn Slots.vacate(edit self, group: Group) {
  var reusable = group
  for slot in group {
    @generations[slot] += 1
    if @generations[slot] >= retired_generation { reusable.remove(slot) }
  }

  if reusable.bits != 0 { @vacancies.push(reusable) }
  @occupied.remove_all(group)
  @occupied_count -= group.size()
}

spec fn Slots.has_expired(self, handle: Handle) -> Bool {
  handle.slot < @generations.size and handle.generation < @generations[handle.slot]
}
