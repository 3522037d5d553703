// Chooses a slot for each part that goes into a machine.
import ./inspection { Verdict, in_rework }
import ./names { Name }
import ./rules { Rules }
import ./stock { Item }
import ./steps { Draw, Fetch, Leftover, Move, Spot, times_moved, times_swapped }
import ./supplies { Need, Sources, times_drawn, times_given }

pub data Placements {
  swaps: List<(Leftover, Leftover)>,
  moves: List<Move>,
  fetches: List<Fetch>,
  draws: List<Draw>,
}

// The ordered slots that a supply's parts have yet to fill. A slot is listed twice for a pair.
data Opening { machine: Size, slots: List<Name> }

// A part that's on its way to an opening.
data Arrival { leftover: Leftover, opening: Size }

// `free` has each machine's slots that are empty or hold a leftover, and haven't been promised yet.
type Layout { verdicts: [Verdict], free: List<List<Name>>, openings: List<Opening> }
  claim every opening in @openings { in_rework(@verdicts, opening.machine) }

// There's an opening for each supply, with some of its need's slots.
spec fn Layout.is_for(self, sources: Sources) -> Bool {
  @openings.size == sources.supplies.size and every at, opening in @openings {
    need = sources.supplies[at].need
    opening.machine == need.machine
      and every slot in opening.slots { need.requirement.slots.has(slot) }
  }
}

spec fn were_chosen(sources: Sources, arrivals: [Arrival]) -> Bool {
  every arrival in arrivals {
    sources.supplies.get(arrival.opening) is some(supply) and supply.parts.has(arrival.leftover)
  }
}

pub spec fn swap_as_chosen(rules: Rules, sources: Sources, swaps: [(Leftover, Leftover)]) -> Bool {
  every (first, second) in swaps { sources.call_for(rules, :swap(first, second)) }
}

// The draws are just the parts that were chosen from the stock.
pub spec fn draw_as_chosen(rules: Rules, sources: Sources, draws: [Draw]) -> Bool {
  (every draw in draws { sources.call_for(rules, :draw(draw)) }) and every item: Item {
    draws.count(draw => draw.item == item) == times_drawn(sources.supplies, item)
  }
}

spec fn times_sent(arrivals: [Arrival], part: Leftover) -> Int {
  arrivals.count(arrival => arrival.leftover == part)
}

spec fn come_from_rework(verdicts: [Verdict], arrivals: [Arrival]) -> Bool {
  every arrival in arrivals { in_rework(verdicts, arrival.leftover.machine) }
}

pub spec fn swap_in_rework(verdicts: [Verdict], swaps: [(Leftover, Leftover)]) -> Bool {
  every (first, second) in swaps {
    in_rework(verdicts, first.machine) and in_rework(verdicts, second.machine)
  }
}

// Parts that stay put keep their slots, and swaps take each other's. Then each supply's open slots
// go in order to its other leftovers, and last to what it drew. `replacement_for` in keeping.stet
// foretells that order, so the two have to change together.
pub fn place(rules: Rules, verdicts: [Verdict], sources: Sources) -> Placements {
  proved require sources.stay_in_rework(verdicts)
  claim swap_in_rework(verdicts, result.swaps)
  claim every move in result.moves { move.stays_in_rework(verdicts) }
  claim every fetch in result.fetches { in_rework(verdicts, fetch.machine) }
  claim swap_as_chosen(rules, sources, result.swaps)
  claim every move in result.moves { sources.call_for(rules, :move(move)) }
  claim result.fetches.size == sources.from_stores.size
  claim every at, need in sources.from_stores { need.is_met_by(rules, result.fetches[at]) }
  claim draw_as_chosen(rules, sources, result.draws)
  claim every part: Leftover {
    times_swapped(result.swaps, part) + times_moved(result.moves, part)
      <= times_given(sources.supplies, part)
  }

  seatings = sources.supplies.map(supply => supply.seating(rules))
  var layout = Layout {
    verdicts,
    free: verdicts.map(verdict => if verdict is :rework(found) { found.free_slots() } else { [] }),
    openings: List.filled_by(seatings.size, at => Opening {
      machine: sources.supplies[at].need.machine,
      slots: seatings[at].open,
    }),
  }

  var arrivals = List<Arrival>()
  for opening, supply in sources.supplies {
    invariant every part: Leftover {
      times_sent(arrivals, part) <= times_given(sources.supplies[..opening], part)
    }

    invariant come_from_rework(verdicts, arrivals),
      were_chosen(sources, arrivals),
      layout.is_for(sources)

    for at, leftover in supply.parts {
      invariant every part: Leftover {
        times_sent(arrivals, part)
          <= times_given(sources.supplies[..opening], part) + supply.parts[..at].count_of(part)
      }

      invariant come_from_rework(verdicts, arrivals),
        were_chosen(sources, arrivals),
        layout.is_for(sources)

      if seatings[opening].stays[at] {
        layout.occupy(leftover.machine, leftover.part.slot)
      } else {
        arrivals.push(Arrival { leftover, opening })
      }
    }
  }

  swaps = layout.take_swaps(rules, edit arrivals, proof_only(sources))
  var moves = List<Move>()
  for at, arrival in arrivals {
    invariant every part: Leftover { times_moved(moves, part) == times_sent(arrivals[..at], part) }
    invariant layout.is_for(sources)
    invariant every move in moves { sources.call_for(rules, :move(move)) }

    moves.push(Move { leftover: arrival.leftover, to: layout.promise_next(rules, arrival.opening) })
  }

  var fetches = List<Fetch>()
  for need in sources.from_stores { fetches.push(layout.fetch_for(rules, need)) }

  draws = layout.draws_for(rules, sources)
  Placements { swaps, moves, fetches, draws }
}

fn Layout.draws_for(edit self, rules: Rules, sources: Sources) -> List<Draw> {
  proved require @is_for(sources)
  claim draw_as_chosen(rules, sources, result)

  var draws = List<Draw>()
  for opening, supply in sources.supplies {
    invariant @is_for(sources) and every draw in draws { sources.call_for(rules, :draw(draw)) }
    invariant every other: Item {
      draws.count(draw => draw.item == other) == times_drawn(sources.supplies[..opening], other)
    }

    for at, item in supply.drawn {
      invariant @is_for(sources) and every draw in draws { sources.call_for(rules, :draw(draw)) }
      invariant every other: Item {
        draws.count(draw => draw.item == other)
          == times_drawn(sources.supplies[..opening], other) + supply.drawn[..at].count_of(other)
      }

      to = @promise_next(rules, opening)
      draws.push(Draw { item, to, ordered: supply.need.requirement.model })
    }
  }

  draws
}

fn Layout.fetch_for(edit self, rules: Rules, need: Need) -> Fetch {
  claim need.is_met_by(rules, result)

  var slots = List<Name>()
  for ordered in need.requirement.slots {
    slot = @slot_like(rules, need.machine, ordered)
    @occupy(need.machine, slot)
    slots.push(slot)
  }

  Fetch { machine: need.machine, model: need.requirement.model, slots }
}

// Takes out the arrivals that can go straight into each other's slots.
fn Layout.take_swaps(
  edit self,
  rules: Rules,
  edit arrivals: List<Arrival>,
  sources: ProofOnly<Sources>,
) -> List<(Leftover, Leftover)> {
  proved require come_from_rework(@verdicts, arrivals)
  proved require @is_for(sources) and were_chosen(sources, arrivals)
  claim @is_for(sources)
    and were_chosen(sources, arrivals)
    and swap_as_chosen(rules, sources, result)
  claim come_from_rework(@verdicts, arrivals) and swap_in_rework(@verdicts, result)
  claim every part: Leftover {
    times_swapped(result, part) + times_sent(arrivals, part) == times_sent(old arrivals, part)
  }

  var swaps = List<(Leftover, Leftover)>(), by_route = Map<(Size, Size), List<Arrival>>()
  for at, arrival in arrivals {
    invariant every part: Leftover {
      times_swapped(swaps, part) + by_route.values().sum(route => times_sent(route, part))
        == times_sent(arrivals[..at], part)
    }

    invariant every _, route in by_route { come_from_rework(@verdicts, route) }
    invariant every _, route in by_route { were_chosen(sources, route) }
    invariant @is_for(sources) and swap_as_chosen(rules, sources, swaps)

    prove every part: Leftover {
      times_sent(arrivals[..at + 1], part)
        == times_sent(arrivals[..at], part) + Int(arrival.leftover == part)
    }

    from = arrival.leftover.machine
    to = @openings[arrival.opening].machine
    edit opposite = by_route.get_or_insert((to, from), [])
    index = opposite.find_where(other => {
      @suits(rules, arrival, other.leftover.spot())
        and @suits(rules, other, arrival.leftover.spot())
    }) else {
      by_route.get_or_insert((from, to), []).push(arrival)
      continue
    }

    spec waiting = opposite
    partner = opposite.remove(index)
    prove every part: Leftover {
      times_sent(opposite, part) + Int(partner.leftover == part) == times_sent(waiting, part)
    }

    proof a_suitable_spot_was_chosen(self, rules, sources, arrival, partner.leftover.spot())
    proof a_suitable_spot_was_chosen(self, rules, sources, partner, arrival.leftover.spot())
    @promise(rules, arrival.opening, partner.leftover.part.slot)
    @promise(rules, partner.opening, arrival.leftover.part.slot)
    swaps.push((arrival.leftover, partner.leftover))
  }

  prove arrivals[..arrivals.size] == arrivals
  proof routes_add_up(by_route.values())
  arrivals = by_route.values().flat_map(route => copy route)
  swaps
}

proof fn a_suitable_spot_was_chosen(
  layout: Layout,
  rules: Rules,
  sources: Sources,
  arrival: Arrival,
  spot: Spot,
) {
  require layout.is_for(sources), were_chosen(sources, [arrival])
  require layout.suits(rules, arrival, spot)
  claim sources.send(rules, arrival.leftover, spot.machine, spot.slot)
}

proof fn routes_add_up(routes: [List<Arrival>]) {
  claim every part: Leftover {
    times_sent(routes.flat_map(route => copy route), part)
      == routes.sum(route => times_sent(route, part))
  }

  if routes.size > 0 { routes_add_up(routes[..routes.size - 1]) }
}

fn Layout.suits(self, rules: Rules, arrival: Arrival, spot: Spot) -> Bool {
  opening = @openings[arrival.opening]
  spot.machine == opening.machine
    and opening.slots.any(ordered => rules.group(ordered) == rules.group(spot.slot))
}

// Chooses a slot for the opening's next part.
fn Layout.promise_next(edit self, rules: Rules, opening: Size) -> Spot {
  claim every sources: Sources {
    if (old self).is_for(sources) {
      need = sources.supplies[opening].need
      @is_for(sources)
        and result.machine == need.machine
        and any ordered in need.requirement.slots {
          rules.group(ordered) == rules.group(result.slot)
        }
    }
  }

  machine = @openings[opening].machine
  slot = @slot_like(rules, machine, @openings[opening].slots[0])
  @promise(rules, opening, slot)
  Spot { machine, slot }
}

fn Layout.promise(edit self, rules: Rules, at: Size, slot: Name) {
  claim every sources: Sources {
    if (old self).is_for(sources) { @is_for(sources) }
  }

  edit opening = @openings[at]
  index = rules.find_like(opening.slots, slot) else panic("the slot suits the part")
  _ = opening.slots.remove(index)
  @occupy(@openings[at].machine, slot)
}

fn Layout.occupy(edit self, machine: Size, slot: Name) {
  @free[machine].retain(other => other != slot)
}

// Returns the ordered slot if it's free, or else an equivalent one. That's sought from the end of
// the list, where the slots that no other line names are.
fn Layout.slot_like(self, rules: Rules, machine: Size, ordered: Name) -> Name {
  if @free[machine].has(ordered) { return ordered }
  @free[machine].last_where(slot => rules.group(slot) == rules.group(ordered))
    else panic("Room keeps a slot for every part")
}
