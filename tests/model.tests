// A slow and obvious heap, written from the spec. It shares no code with the real one, and never
// reuses an object's id.

pub type Finaliser = absent | waiting | done

pub data Object {
  is_present: Bool = true,
  is_table: Bool = false,
  root_count: Int = 0,
  finaliser: Finaliser = :absent,
  strong: List<Int> = [],
  ephemerons: List<(Int, Int)> = [],
}

// `registered` has the objects that were given finalisers, in order, and `weak_targets` has each
// weak reference's target until it clears.
pub data Model {
  objects: List<Object> = [],
  registered: List<Int> = [],
  weak_targets: List<Int?> = [],
}

pub fn Model.ids_where(self, matches: fn(Object) -> Bool) -> List<Int> {
  var ids = List<Int>()
  for id, object in @objects {
    if object.is_present and matches(object) { ids.push(id) }
  }

  ids
}

pub fn Model.roots(self) -> List<Int> { @ids_where(object => object.root_count > 0) }

// Says which objects the starts keep alive, by rescanning until nothing changes.
pub fn Model.rescan(self, starts: [Int]) -> List<Bool> {
  var is_found = List.filled_by(@objects.size, id => starts.has(id))
  loop {
    before = copy is_found
    for id, object in @objects {
      if not before[id] { continue }
      for target in object.strong { is_found[target] = @objects[target].is_present }
      for (key, value) in object.ephemerons {
        if before[key] { is_found[value] = @objects[value].is_present }
      }
    }

    if is_found == before { return is_found }
  }
}

// The objects that are dead and have yet to be finalised.
pub fn Model.due(self) -> List<Int> {
  is_alive = @rescan(@roots())
  @ids_where(object => object.finaliser is :waiting).filter(id => not is_alive[id])
}

pub fn Model.clear_weak_references(edit self) {
  is_alive = @rescan(@roots())
  for edit target in @weak_targets {
    if target is some(id) and not is_alive[id] { target = none }
  }
}

pub fn Model.reclaim(edit self) {
  @clear_weak_references()
  survives = @rescan(@roots() + @due())
  for id, edit object in @objects {
    object.is_present = survives[id]
    if object.is_table { object.ephemerons.retain(((key, _)) => survives[key]) }
  }
}

pub fn Object.attachment(self, owner: Int) -> Int? {
  @ephemerons.first_where(((key, _)) => key == owner)?.1
}

pub fn Object.detach(edit self, owner: Int) { @ephemerons.retain(((key, _)) => key != owner) }

// Each (earlier, later) pair of objects whose finalisers have to run in that order.
pub fn Model.required_order(self) -> List<(Int, Int)> {
  due = @due()
  (strong_edges, ephemeron_edges) = @edges_among_the_dead()
  holds = due.map(id => descendants(id, strong_edges))
  leads_to = due.map(id => descendants(id, strong_edges + ephemeron_edges))

  var pairs = List<(Int, Int)>()
  for i, a in due {
    for j, b in due {
      is_registered_first = @registered.first_where(id => id == a or id == b) != b
      if leads_to[i].has(b) and not leads_to[j].has(a) { pairs.push((a, b)) }
      if holds[i].has(b) and (is_registered_first or not holds[j].has(a)) { pairs.push((a, b)) }
    }
  }

  pairs
}

// An ephemeron counts if the roots and the finalisers between them can reach its holder and key.
fn Model.edges_among_the_dead(self) -> (List<(Int, Int)>, List<(Int, Int)>) {
  is_alive = @rescan(@roots())
  is_needed = @rescan(@roots() + @due())
  var strong = List<(Int, Int)>(), ephemerons = List<(Int, Int)>()
  for id, object in @objects {
    if not is_needed[id] { continue }
    for target in object.strong { strong.push((id, target)) }
    for (key, value) in object.ephemerons {
      if is_needed[key] { ephemerons.extend([(id, value), (key, value)]) }
    }
  }

  strong.retain(((_, to)) => not is_alive[to])
  ephemerons.retain(((_, to)) => not is_alive[to])
  (strong, ephemerons)
}

fn descendants(start: Int, edges: [(Int, Int)]) -> Set<Int> {
  var found = Set.of([start])
  while edges.first_where(((from, to)) => found.has(from) and not found.has(to)) is some(edge) {
    found.add(edge.1)
  }

  found
}
