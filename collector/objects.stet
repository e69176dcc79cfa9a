// Holds the heap's objects, which are the caller's values and the side tables.
import ./bits { Bits, Group, any_has }
import ./entries { Entries, Scan, SideTable }
import ./slots { Handle, Slots }
import ./tracing { Tracer }

// A table's slot has its number in `Objects.tables`. Keeping the tables apart from the caller's
// values lets another core read them, whatever those values hold.
type Contents<T: Any> = vacant | object(T) | table(u32)

// `Any` lets other cores read these. The methods that may drop a value list T again, without it.
pub type Objects<T: Owned + Any> {
  pub readonly slots: Slots = Slots.new(),
  pub readonly tables: List<SideTable> = [],
  contents: List<Contents<T>> = [],  // By slot.
}
  claim @contents.size == @slots.count()
  claim every table in @tables {
    @slots.occupied.has(table.slot) and @contents.get(table.slot) is some(:table(_))
  }
  claim every method except [get, entries] {
    every other: Handle {
      if (old @slots).has_expired(other) or ((old @slots).has(other) and not @slots.has(other)) {
        @slots.has_expired(other)
      }
    }
  }

pub fn Objects.new() -> Objects<T> { Objects {} }

// These return none if there are no slots left.
pub inline fn Objects.add_value<T>(edit self, take value: T) -> Handle? { @add(:object(value)) }

pub fn Objects.add_table<T>(edit self) -> Handle? {
  claim every other: Handle { identical(@get(other), (old self).get(other)) }

  handle = try @add(:table(try u32.of(@tables.size)))
  @tables.push(SideTable { slot: handle.slot })
  handle
}

inline fn Objects.add<T>(edit self, take contents: Contents<T>) -> Handle? {
  claim if result is some(handle) {
    not (old @slots).has(handle) and not (old @slots).has_expired(handle)
  }

  claim if result is some(handle) {
    identical(@contents[handle.slot], old contents)
  } else {
    @slots.count() >= 1 << 32
  }

  claim every other: Handle {
    @slots.has(other) == (other == result or (old @slots).has(other))
  }

  claim every other: Handle {
    other == result or identical(@get(other), (old self).get(other))
  }

  handle = try @slots.occupy()
  if handle.slot == @contents.size {
    @contents.push(contents)
  } else {
    @contents[handle.slot] = contents
  }

  handle
}

pub fn Objects.get(self, handle: Handle) -> edit T? {
  if not @slots.has(handle) { return none }
  if edit @contents[handle.slot] is :object(value) { value } else { none }
}

pub fn Objects.entries(self, table: Handle) -> edit Entries { @tables[@number_of(table)].entries }

pub fn Objects.put_entry(edit self, table: Handle, owner: u32, attachment: u32, edit scan: Scan?) {
  number = @number_of(table)
  @tables[number].put(owner, attachment, @slots.count(), edit scan)
}

fn Objects.number_of(self, table: Handle) -> u32 {
  @table_number(table.slot) else panic("the table is from another heap")
}

pub fn Objects.table_number(self, slot: u32) -> u32? {
  if @contents[slot] is :table(number) { number } else { none }
}

pub inline fn Objects.trace(self, slot: u32, edit tracer: Tracer, trace_value: fn(T, edit Tracer)) {
  match @contents[slot] {
    :object(value) => trace_value(value, edit tracer)
    :table(number) => tracer.tables.push(number)
    :vacant => panic("only occupied slots are marked")
  }
}

// Says that the object will soon be read.
pub fn Objects.prefetch(self, slot: u32) { @contents.prefetch(slot) }

// Says that the object will soon be looked up by its handle.
pub fn Objects.prefetch_for_get(self, slot: u32) {
  @slots.prefetch(slot)
  @prefetch(slot)
}

// Gives each table the form that suits it now.
pub fn Objects.refit_tables(edit self) {
  for edit table in @tables { table.entries.refit(@slots.count()) }
}

// Reclaims the other objects and their entries in tables, and returns their slots.
pub fn Objects.retain<T>(edit self, survivors: Bits) -> List<Group> {
  claim every handle: Handle {
    @slots.has(handle) == ((old @slots).has(handle) and survivors.has(handle.slot))
  }

  claim every handle: Handle {
    if survivors.has(handle.slot) { identical(@get(handle), (old self).get(handle)) }
  }

  claim every slot: u32 {
    if any_has(result, slot) { not survivors.has(slot) }
  }

  reclaimed = @slots.retain(survivors)
  if reclaimed.is_empty() { return reclaimed }

  for group in reclaimed {
    for slot in group {
      invariant every other: u32 {
        if _rest.has(other) { not survivors.has(other) }
      }

      invariant are_unchanged(survivors, old @contents, @contents)

      @contents[slot] = :vacant
    }
  }

  @tables.retain(table => survivors.has(table.slot))
  for number, edit table in @tables {
    @contents[table.slot] = :table(u32(number))
    table.entries.retain(survivors)
  }

  reclaimed
}

// A table counts as unchanged if it only has another number.
spec fn are_unchanged<T>(slots: Bits, before: [Contents<T>], after: [Contents<T>]) -> Bool {
  after.size == before.size and every slot: u32 {
    if slots.has(slot) and slot < before.size {
      if before[slot] is :table(_) {
        after[slot] is :table(_)
      } else {
        identical(after[slot], before[slot])
      }
    }
  }
}
