// A slow and obvious heap, written from the spec. It shares no code with the real one, and never
// reuses an object's id.

pub type Finaliser = absent | waiting | done

pub data Object {
  is_present: Bool = true,
  is_table: Bool = false,
  is_new: Bool = false,  // In a history, whether it was allocated during the collection.
  root_count: Int = 0,
  finaliser: Finaliser = :absent,
  strong: List<Int> = [],
  ephemerons: List<(Int, Int)> = [],
}

// `registered` has the objects that were given finalisers, in order, and `weak_targets` has each
// weak reference's target until it clears.
pub data Model {
  objects: List<Object> = [],
  registered: List<Int> = [],
  weak_targets: List<Int?> = [],
  spared: List<Int> = [],  // What a collection in steps takes to be alive, even if it isn't.
  attach_count: Int = 0,
}

pub fn Model.ids_where(self, matches: fn(Object) -> Bool) -> List<Int> {
  var ids = List<Int>()
  for id, object in @objects {
    if object.is_present and matches(object) { ids.push(id) }
  }

  ids
}

pub fn Model.roots(self) -> List<Int> { @ids_where(object => object.root_count > 0) }

fn Model.sources(self) -> List<Int> { @roots() + @spared }

// Says which objects the starts keep alive, by rescanning until nothing changes.
pub fn Model.rescan(self, starts: [Int]) -> List<Bool> {
  var is_found = List.filled_by(@objects.size, id => starts.has(id))
  loop {
    before = copy is_found
    for id, object in @objects {
      if not before[id] { continue }
      for target in object.strong { is_found[target] = @objects[target].is_present }
      for (key, value) in object.ephemerons {
        if before[key] { is_found[value] = @objects[value].is_present }
      }
    }

    if is_found == before { return is_found }
  }
}

// The objects that are dead and have yet to be finalised.
pub fn Model.due(self) -> List<Int> {
  is_alive = @rescan(@sources())
  @ids_where(object => object.finaliser is :waiting).filter(id => not is_alive[id])
}

// Says whether a finaliser was waiting. One that's done stays so, since none may run twice.
pub fn Model.withdraw(edit self, id: Int) -> Bool {
  if @objects[id].finaliser is not :waiting { return false }
  @objects[id].finaliser = :absent
  @registered.retain(other => other != id)
  true
}

pub fn Model.clear_weak_references(edit self) {
  is_alive = @rescan(@sources())
  for edit target in @weak_targets {
    if target is some(id) and not is_alive[id] { target = none }
  }
}

pub fn Model.reclaim(edit self) {
  @clear_weak_references()
  survives = @rescan(@sources() + @due())
  for id, edit object in @objects {
    object.is_present = survives[id]
    if object.is_table { object.ephemerons.retain(((key, _)) => survives[key]) }
  }
}

// Adds the objects, roots and references of a later moment to these. So a model that takes in every
// moment of a collection in steps is its *history*, which says what it may spare.
pub fn Model.take_in(edit self, later: Model) {
  for id, object in later.objects {
    if id == @objects.size { @objects.push(Object { is_new: true }) }
    edit known = @objects[id]
    known.root_count = max(known.root_count, object.root_count)
    for target in object.strong { known.strong.push_unique(target) }
    for ephemeron in object.ephemerons { known.ephemerons.push_unique(ephemeron) }
  }
}

// Whether a collection in steps may find just these objects alive, given all its moments so far.
// New objects can only keep anything once the dead have been found, and after many additions.
pub fn Model.may_spare(self, ids: [Int], history: Model, has_found_the_dead: Bool) -> Bool {
  new = history.ids_where(object => object.is_new)
  most_added = new.size + 2 * (@attach_count - history.attach_count)
  kept = new.filter(_ => has_found_the_dead and most_added > history.size_at_start())
  is_allowed = history.rescan(history.roots() + kept)
  is_needed = @rescan(@roots() + ids)
  ids.all(id => is_allowed[id]) and is_needed.count(found => found) == ids.size
}

fn Model.size_at_start(self) -> Size { @ids_where(object => not object.is_new).size }

// Whether a collection with this history may leave some of the finalisers that were due.
pub fn Model.may_leave(self, left: [Int], due: [Int]) -> Bool {
  new = due.filter(id => @objects[id].is_new)
  new.size > @size_at_start() and new.count(id => not left.has(id)) >= @size_at_start()
}

pub fn Object.attachment(self, owner: Int) -> Int? {
  @ephemerons.first_where(((key, _)) => key == owner)?.1
}

pub fn Object.detach(edit self, owner: Int) { @ephemerons.retain(((key, _)) => key != owner) }

// Each (earlier, later) pair of objects whose finalisers have to run in that order.
pub fn Model.required_order(self) -> List<(Int, Int)> {
  due = @due()
  (strong_edges, ephemeron_edges) = @edges_among_the_dead()
  holds = due.map(id => descendants(id, strong_edges))
  leads_to = due.map(id => descendants(id, strong_edges + ephemeron_edges))

  var pairs = List<(Int, Int)>()
  for i, a in due {
    for j, b in due {
      is_registered_first = @registered.first_where(id => id == a or id == b) != b
      if leads_to[i].has(b) and not leads_to[j].has(a) { pairs.push((a, b)) }
      if holds[i].has(b) and (is_registered_first or not holds[j].has(a)) { pairs.push((a, b)) }
    }
  }

  pairs
}

// An ephemeron counts if the roots and the finalisers between them can reach its holder and key.
fn Model.edges_among_the_dead(self) -> (List<(Int, Int)>, List<(Int, Int)>) {
  is_alive = @rescan(@sources())
  is_needed = @rescan(@sources() + @due())
  var strong = List<(Int, Int)>(), ephemerons = List<(Int, Int)>()
  for id, object in @objects {
    if not is_needed[id] { continue }
    for target in object.strong { strong.push((id, target)) }
    for (key, value) in object.ephemerons {
      if is_needed[key] { ephemerons.extend([(id, value), (key, value)]) }
    }
  }

  strong.retain(((_, to)) => not is_alive[to])
  ephemerons.retain(((_, to)) => not is_alive[to])
  (strong, ephemerons)
}

fn descendants(start: Int, edges: [(Int, Int)]) -> Set<Int> {
  var found = Set.of([start])
  while edges.first_where(((from, to)) => found.has(from) and not found.has(to)) is some(edge) {
    found.add(edge.1)
  }

  found
}
