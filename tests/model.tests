// A slow and obvious heap, written from the spec. It shares no code with the real one, and never
// reuses an object's id.

pub type Finaliser = absent | waiting | done

pub data Object {
  is_present: Bool = true,
  is_table: Bool = false,
  root_count: Int = 0,
  finaliser: Finaliser = :absent,
  strong: List<Int> = [],
  ephemerons: List<(Int, Int)> = [],
}

pub data Model { objects: List<Object> = [] }

pub fn Model.ids_where(self, matches: fn(Object) -> Bool) -> List<Int> {
  var ids = List<Int>()
  for id, object in @objects {
    if object.is_present and matches(object) { ids.push(id) }
  }

  ids
}

pub fn Model.roots(self) -> List<Int> { @ids_where(object => object.root_count > 0) }

// Says which objects the starts keep alive, by rescanning until nothing changes.
pub fn Model.rescan(self, starts: [Int]) -> List<Bool> {
  var is_found = List.filled_by(@objects.size, id => starts.has(id))
  loop {
    before = copy is_found
    for id, object in @objects {
      if not before[id] { continue }
      for target in object.strong { is_found[target] = @objects[target].is_present }
      for (key, value) in object.ephemerons {
        if before[key] { is_found[value] = @objects[value].is_present }
      }
    }

    if is_found == before { return is_found }
  }
}

// The objects that are dead and have yet to be finalised.
pub fn Model.due(self) -> List<Int> {
  is_alive = @rescan(@roots())
  @ids_where(object => object.finaliser is :waiting).filter(id => not is_alive[id])
}

pub fn Model.reclaim(edit self) {
  survives = @rescan(@roots() + @due())
  for id, edit object in @objects {
    object.is_present = survives[id]
    if object.is_table { object.ephemerons.retain(((key, _)) => survives[key]) }
  }
}

pub fn Object.attachment(self, owner: Int) -> Int? {
  @ephemerons.first_where(((key, _)) => key == owner)?.1
}

pub fn Object.detach(edit self, owner: Int) { @ephemerons.retain(((key, _)) => key != owner) }
