// Holds the heap's objects, which are the caller's values and the side tables.
import ./bits { Bits, Group }
import ./entries { Entries, SideTable }
import ./slots { Handle, Slots }
import ./tracing { Traced, Tracer }

// A table's slot has its number in `Objects.tables`. Keeping the tables apart from the caller's
// values lets another core read them, whatever those values hold.
type Contents<T: Traced> = vacant | object(T) | table(u32)

pub type Objects<T: Traced> {
  pub readonly slots: Slots = Slots.new(),
  pub readonly tables: List<SideTable> = [],
  contents: List<Contents<T>> = [],  // By slot.
}

pub fn Objects.new() -> Objects<T> { Objects {} }

// These return none if there are no slots left.
pub inline fn Objects.add_value(edit self, take value: T) -> Handle? { @add(:object(value)) }

pub fn Objects.add_table(edit self) -> Handle? {
  handle = try @add(:table(try u32.of(@tables.size)))
  @tables.push(SideTable { slot: handle.slot })
  handle
}

inline fn Objects.add(edit self, take contents: Contents<T>) -> Handle? {
  handle = try @slots.occupy()
  if handle.slot == @contents.size {
    @contents.push(contents)
  } else {
    @contents[handle.slot] = contents
  }

  handle
}

pub fn Objects.get(self, handle: Handle) -> edit T? {
  if not @slots.has(handle) { return none }
  if edit @contents[handle.slot] is :object(value) { value } else { none }
}

pub fn Objects.entries(self, table: Handle) -> edit Entries {
  :table(number) = @contents[table.slot] else panic("the table is from another heap")
  @tables[number].entries
}

pub inline fn Objects.trace(self, slot: u32, edit tracer: Tracer) {
  match @contents[slot] {
    :object(value) => value.trace(edit tracer)
    :table(number) => tracer.tables.push(number)
    :vacant => panic("only occupied slots are marked")
  }
}

// Says that the object will soon be read.
pub fn Objects.prefetch(self, slot: u32) { @contents.prefetch(slot) }

// Says that the object will soon be looked up by its handle.
pub fn Objects.prefetch_for_get(self, slot: u32) {
  @slots.prefetch(slot)
  @prefetch(slot)
}

// Gives each table the form that suits it now.
pub fn Objects.refit_tables(edit self) {
  for edit table in @tables { table.entries.refit(@slots.count()) }
}

// Reclaims the other objects and their entries in tables, and returns their slots.
pub fn Objects.retain(edit self, survivors: Bits) -> List<Group> {
  reclaimed = @slots.retain(survivors)
  if reclaimed.is_empty() { return reclaimed }

  for group in reclaimed {
    for slot in group { @contents[slot] = :vacant }
  }

  @tables.retain(table => survivors.has(table.slot))
  for number, edit table in @tables {
    @contents[table.slot] = :table(u32(number))
    table.entries.retain(survivors)
  }

  reclaimed
}
