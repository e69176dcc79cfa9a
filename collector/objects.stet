// Holds the heap's objects, which are the caller's values and the side tables.
import ./bits { Bits, Group }
import ./entries { Column, Entries }
import ./slots { Handle, Slots }
import ./tracing { Traced, Tracer }

// A table is boxed so that it doesn't make every slot as large as a Map.
pub type Contents<T: Traced> = vacant | object(T) | table(Box<Entries>)

pub type Objects<T: Traced> {
  pub readonly slots: Slots = Slots.new(),
  contents: List<Contents<T>> = [],  // By slot.
  tables: List<u32> = [],
}

pub fn Objects.new() -> Objects<T> { Objects {} }

// Returns none if there are no slots left.
pub fn Objects.add(edit self, take contents: Contents<T>) -> Handle? {
  handle = try @slots.occupy()
  if contents is :table(_) { @tables.push(handle.slot) }
  if handle.slot == @contents.size {
    @contents.push(contents)
  } else {
    @contents[handle.slot] = contents
  }

  handle
}

pub fn Objects.get(self, handle: Handle) -> edit T? {
  if not @slots.has(handle) { return none }
  if edit @contents[handle.slot] is :object(value) { value } else { none }
}

pub fn Objects.entries(self, table: u32) -> edit Entries {
  :table(entries) = edit @contents[table] else panic("the table is from another heap")
  entries.value
}

pub fn Objects.column(self, table: u32) -> read Column {
  :column(column) = @entries(table) else panic("a table keeps its form while it's marked")
  column
}

pub inline fn Objects.trace(self, slot: u32, edit tracer: Tracer) {
  match @contents[slot] {
    :object(value) => value.trace(edit tracer)
    :table(_) => tracer.tables.push(slot)
    :vacant => panic("only occupied slots are marked")
  }
}

// Says that the object will soon be traced.
pub fn Objects.prefetch(self, slot: u32) { @contents.prefetch(slot) }

// Gives each table the form that suits it now.
pub fn Objects.refit_tables(edit self) {
  for at in 0..@tables.size {
    slot_count = @slots.count()
    @entries(@tables[at]).refit(slot_count)
  }
}

// Reclaims the other objects and their entries in tables, and returns their slots.
pub fn Objects.retain(edit self, survivors: Bits) -> List<Group> {
  reclaimed = @slots.retain(survivors)
  if reclaimed.is_empty() { return reclaimed }

  for group in reclaimed {
    group.each(slot => { @contents[slot] = :vacant })
  }

  @tables.retain(table => survivors.has(table))
  for at in 0..@tables.size { @entries(@tables[at]).retain(survivors) }
  reclaimed
}
