// Finds the machines with the nearest leftovers for a need, without visiting those in between.
import sorted { SortedMap }
import ./names { Name }
import ./requirements { Requirement }
import ./rules { Recipe }
import ./steps { Leftover }

// The machines that have leftovers of some kind, and how many each has.
type Holders { counts: SortedMap<Size, Size> = SortedMap() }

// A lot, and the least that its edge can be. The edge is a need's position plus the distance within
// which the lot could fill its set. It never falls as leftovers dwindle or the needs go down the
// line, so only the lots at the front of a queue have to be measured again.
data Candidate { lot: Name, edge: Size = 0 }

// The lots that may still fill a set of one model and size, for needs from `center` on.
type Queue { center: Size, candidates: Heap<Candidate> }

pub type Spares {
  by_model: Map<Name, Holders> = Map(),
  by_lot: Map<Name, Map<Name, Holders>> = Map(),
  queues: Map<(Name, Size), Queue> = Map(),
}

pub fn Spares.new() -> Spares { Spares {} }

pub fn Spares.add(edit self, leftovers: [Leftover]) {
  for leftover in leftovers {
    part = leftover.part
    @by_model.get_or_insert(part.model, Holders {}).add(leftover.machine)
    lot = part.lot else continue
    @by_lot.get_or_insert(part.model, Map()).get_or_insert(lot, Holders {}).add(leftover.machine)
  }

  // A lot may now be nearer than its queue allows for.
  @queues.clear()
}

pub fn Spares.remove(edit self, leftovers: [Leftover]) {
  for leftover in leftovers {
    part = leftover.part
    @by_model[part.model].remove(leftover.machine)
    if part.lot is some(lot) { @by_lot[part.model][lot].remove(leftover.machine) }
  }
}

// Returns the machines whose leftovers are the nearest that would make up the recipe for each of
// the requirement's slots, or none if they aren't all within this distance of `center`. They're in
// order of distance, and then in line order. If lots tie, it has the machines for them all.
pub fn Spares.nearest(
  edit self,
  requirement: Requirement,
  recipe: Recipe,
  center: Size,
  distance: Size,
) -> List<Size>? {
  claim if result is some(machines) { machines.all_distinct(machine => machine) }

  var machines = Set<Size>()
  if requirement.needs_one_lot(recipe) {
    machines = try @nearest_lots(recipe[0], requirement.part_count(recipe), center, distance)
  } else {
    for model in recipe {
      holders = try @by_model.get(model)
      (found, radius) = try holders.nearest(center, recipe.count(each => each == model))
      if radius > distance { return none }
      machines.extend(found)
    }
  }

  machines.keys().sorted_by(machine => ((machine - center).abs(), machine))
}

fn Spares.nearest_lots(
  edit self,
  model: Name,
  size: Size,
  center: Size,
  distance: Size,
) -> Set<Size>? {
  lots = try @by_lot.get(model)
  edit queue = @queues.get_or_insert_by((model, size), () => Queue(lots))
  if center < queue.center { queue = Queue(lots) }
  queue.center = center

  var last_edge = center + distance, best = List<Candidate>(), machines = Set<Size>()
  while queue.candidates.peek() is some(front) and front.edge <= last_edge {
    next = queue.candidates.pop(is_nearer) else panic("the queue has a front")
    (found, radius) = lots[next.lot].nearest(center, size) else continue
    if center + radius > next.edge {
      queue.candidates.push(Candidate { ..next, edge: center + radius }, is_nearer)
    } else {
      last_edge = next.edge
      machines.extend(found)
      best.push(next)
    }
  }

  for candidate in take best { queue.candidates.push(candidate, is_nearer) }
  if machines.is_empty() { none } else { machines }
}

fn Queue.new(lots: Map<Name, Holders>) -> Queue {
  Queue { center: 0, candidates: Heap.of(lots.map((lot, _) => Candidate { lot }), is_nearer) }
}

fn is_nearer(a: Candidate, b: Candidate) -> Bool { a.edge < b.edge }

fn Holders.add(edit self, machine: Size) { @counts.get_or_insert(machine, 0) += 1 }

fn Holders.remove(edit self, machine: Size) {
  edit count = @counts.get(machine) else panic("the machine has such a leftover")
  count -= 1
  if count == 0 { _ = @counts.remove(machine) }
}

// Returns the nearest machines that have this many between them, and how far away the last is. Of
// two that are as near, the earlier comes first.
fn Holders.nearest(self, center: Size, wanted: Size) -> (List<Size>, Size)? {
  var earlier = @counts.iter().at_most(center).descending()
  var later = @counts.iter().greater_than(center)
  var left = earlier.next(), right = later.next(), machines = List<Size>(), count = 0
  loop {
    goes_left =
      left is some(a) and (right is none or right is some(b) and center - a.key <= b.key - center)
    holder = try if goes_left { left } else { right }
    machines.push(holder.key)
    count += holder.value
    if count >= wanted { return (machines, (holder.key - center).abs()) }
    if goes_left { left = earlier.next() } else { right = later.next() }
  }
}
