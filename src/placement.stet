// Chooses a slot for each part that goes into a machine.
import ./inspection { Verdict, in_rework }
import ./names { Name }
import ./rules { Rules }
import ./sourcing { Sources }
import ./steps { Fetch, Leftover, Move, Spot }

pub data Placements { swaps: List<(Leftover, Leftover)>, moves: List<Move>, fetches: List<Fetch> }

// The ordered slots that a supply's parts have yet to fill. A slot is listed twice for a pair.
data Opening { machine: Size, slots: List<Name> }

// A part that's on its way to an opening.
data Arrival { leftover: Leftover, opening: Size }

// `free` has each machine's slots that are empty or hold a leftover, and haven't been promised yet.
type Layout { verdicts: [Verdict], free: List<List<Name>>, openings: List<Opening> }
  claim every opening in @openings { in_rework(@verdicts, opening.machine) }

spec fn come_from_rework(verdicts: [Verdict], arrivals: [Arrival]) -> Bool {
  every arrival in arrivals { in_rework(verdicts, arrival.leftover.machine) }
}

pub spec fn swap_in_rework(verdicts: [Verdict], swaps: [(Leftover, Leftover)]) -> Bool {
  every (first, second) in swaps {
    in_rework(verdicts, first.machine) and in_rework(verdicts, second.machine)
  }
}

pub fn place(rules: Rules, verdicts: [Verdict], sources: Sources) -> Placements {
  proved require sources.stay_in_rework(verdicts)
  claim swap_in_rework(verdicts, result.swaps)
  claim every move in result.moves { move.stays_in_rework(verdicts) }
  claim every fetch in result.fetches { in_rework(verdicts, fetch.machine) }

  var layout = Layout {
    verdicts,
    free: verdicts.map(verdict => if verdict is :rework(found) { found.free_slots() } else { [] }),
    openings: sources.from_line.map(supply => Opening {
      machine: supply.need.machine,
      slots: supply.need.requirement.slots.flat_map(slot => List.filled(supply.recipe.size, slot)),
    }),
  }

  // The good half of a set or a pair stays where it is.
  var arrivals = List<Arrival>()
  for opening, supply in sources.from_line {
    invariant come_from_rework(verdicts, arrivals)

    for leftover in supply.parts {
      invariant come_from_rework(verdicts, arrivals)

      arrival = Arrival { leftover, opening }
      if layout.suits(rules, arrival, leftover.spot()) {
        layout.promise(rules, arrival, leftover.part.slot)
      } else {
        arrivals.push(arrival)
      }
    }
  }

  swaps = layout.take_swaps(rules, edit arrivals)
  var moves = List<Move>()
  for arrival in arrivals {
    machine = layout.openings[arrival.opening].machine
    slot = layout.slot_like(rules, machine, layout.openings[arrival.opening].slots[0])
    layout.promise(rules, arrival, slot)
    moves.push(Move { leftover: arrival.leftover, to: Spot { machine, slot } })
  }

  fetches = sources.from_stores.map(need => Fetch {
    machine: need.machine,
    model: need.requirement.model,
    slots: need.requirement.slots.map(ordered => {
      slot = layout.slot_like(rules, need.machine, ordered)
      layout.free[need.machine].retain(other => other != slot)
      slot
    }),
  })

  Placements { swaps, moves, fetches }
}

// Takes out the arrivals that can go straight into each other's slots.
fn Layout.take_swaps(
  edit self,
  rules: Rules,
  edit arrivals: List<Arrival>,
) -> List<(Leftover, Leftover)> {
  proved require come_from_rework(@verdicts, arrivals)
  claim come_from_rework(@verdicts, arrivals) and swap_in_rework(@verdicts, result)

  var swaps = List<(Leftover, Leftover)>(), by_route = Map<(Size, Size), List<Arrival>>()
  for arrival in arrivals {
    invariant every _, route in by_route { come_from_rework(@verdicts, route) }

    from = arrival.leftover.machine
    to = @openings[arrival.opening].machine
    edit opposite = by_route.get_or_insert((to, from), [])
    index = opposite.find_where(other => {
      @suits(rules, arrival, other.leftover.spot())
        and @suits(rules, other, arrival.leftover.spot())
    }) else {
      by_route.get_or_insert((from, to), []).push(arrival)
      continue
    }

    partner = opposite.remove(index)
    @promise(rules, arrival, partner.leftover.part.slot)
    @promise(rules, partner, arrival.leftover.part.slot)
    swaps.push((arrival.leftover, partner.leftover))
  }

  arrivals = by_route.values().flat_map(route => copy route)
  swaps
}

fn Layout.suits(self, rules: Rules, arrival: Arrival, spot: Spot) -> Bool {
  opening = @openings[arrival.opening]
  spot.machine == opening.machine
    and opening.slots.any(ordered => rules.group(ordered) == rules.group(spot.slot))
}

fn Layout.promise(edit self, rules: Rules, arrival: Arrival, slot: Name) {
  edit opening = @openings[arrival.opening]
  index = opening.slots.find(slot)
    else opening.slots.find_where(ordered => rules.group(ordered) == rules.group(slot))
    else panic("the slot suits the part")
  _ = opening.slots.remove(index)
  @free[opening.machine].retain(other => other != slot)
}

// Returns the ordered slot if it's free, or else an equivalent one. That's sought from the end of
// the list, where the slots that no other line names are.
fn Layout.slot_like(self, rules: Rules, machine: Size, ordered: Name) -> Name {
  if @free[machine].has(ordered) { return ordered }
  @free[machine].last_where(slot => rules.group(slot) == rules.group(ordered))
    else panic("Room keeps a slot for every part")
}
