// Writes the rework list, in an order in which it can be carried out.
part proofs/rework

import ./batch { Machine }
import ./inspection { Verdict }
import ./meeting { share_a_lot }
import ./names { Name }
import ./orders { Order }
import ./placement
import ./requirements { Requirement, stand_for, stands_for }
import ./rules { Rules }
import ./sets
import ./sourcing
import ./stock { Count, Entry, Item, Stock, stocked }
import ./steps {
  Draw, Leftover, Move, Spot, Step, asks_for, may_get, order_at, times_delivered, times_fetched,
  times_moved, times_swapped, times_taken_out,
}
import ./supplies { Need, Sources, Supply, is_leftover, is_need, is_permitted, times_drawn }

// `picks` and `short` are empty if the stock isn't known.
pub data Plan { steps: List<Step>, picks: List<Entry>, short: List<Need> }

pub fn plan(rules: Rules, verdicts: [Verdict], stock: Stock?) -> Plan {
  proved require inspection.are_unambiguous(verdicts)

  // No step touches a machine that passes or is on hold.
  claim every step in result.steps { step.stays_in_rework(verdicts) }

  // Only leftovers are taken out, each at most once, and each then goes to exactly one place.
  claim every part: Leftover {
    times_taken_out(result.steps, part) <= Int(is_leftover(verdicts, part))
      and times_delivered(result.steps, part) == times_taken_out(result.steps, part)
  }

  // With a stock, every part that's fetched is drawn from it, and no more than it has. The pick
  // list is exactly those parts.
  claim every step in result.steps {
    if stock is none { step is not :draw(_) } else { step is not :fetch(_) }
  }

  claim every item: Item {
    times_fetched(result.steps, item) <= stocked(stock, item)
      and times_fetched(result.steps, item) == times_picked(result.picks, item)
      and times_fetched(result.steps, item)
        == times_drawn(sourcing.choose(rules, verdicts, stock).supplies, item)
  }

  // A need is short only if what's left of the stock, with the parts that its machine returns,
  // couldn't give each of its lines one part. Pairs are only tested.
  claim result.short == sourcing.choose(rules, verdicts, stock).short
  claim every need in result.short {
    every item: Item {
      left = stocked(stock, item) - times_fetched(result.steps, item)
      not need.could_have(item, left, sourcing.choose(rules, verdicts, stock).unused)
    }
  }

  // A step puts in only what was chosen for that machine, in a slot where it counts.
  claim every step in result.steps {
    sourcing.choose(rules, verdicts, stock).call_for(rules, step)
  }

  // So no machine gets a part that its own order doesn't allow, and a substitute is fetched only
  // from a known stock.
  claim every order_book: Map<Name, Order> {
    every machines: List<Machine> {
      if inspection.are_sound(rules, order_book, machines, verdicts) {
        every step in result.steps { step.keeps_to_orders(rules, order_book, machines) }
      }
    }
  } by {
    prove every step in result.steps { step.keeps_to_orders(rules, order_book, machines) } by {
      choices_keep_to_orders(
        rules,
        order_book,
        machines,
        verdicts,
        sourcing.choose(rules, verdicts, stock),
        step,
      )
    }
  }

  // Nor are leftovers or stock put together into mixed memory.
  claim every order_book: Map<Name, Order> {
    every machines: List<Machine> {
      if inspection.are_sound(rules, order_book, machines, verdicts) {
        every supply in sourcing.choose(rules, verdicts, stock).supplies {
          supplied_modules_match(rules, order_book, machines, supply)
        }
      }
    }
  } by {
    prove every supply in sourcing.choose(rules, verdicts, stock).supplies {
      supplied_modules_match(rules, order_book, machines, supply)
    } by {
      a_whole_supply_is_unmixed(rules, order_book, machines, verdicts, supply)
    }
  }

  sources = sourcing.choose(rules, verdicts, stock)
  placements = placement.place(rules, verdicts, sources)
  proof steps_count_as_their_parts(sources.unused, placements)
  listed = sources.unused.map(leftover => Step.remove(leftover))
    + placements.swaps.map(((first, second)) => Step.swap(first, second))
    + sequence(placements.moves)
    + placements.fetches.map(fetch => Step.fetch(fetch))
    + placements.draws.map(draw => Step.draw(draw))
  picks = if stock is some(known) { pick_list(known, placements.draws) } else { [] }
  Plan { steps: listed, picks, short: sources.short }
}

// Totals each entry that's drawn on, in the stock's order.
fn pick_list(stock: Stock, draws: [Draw]) -> List<Entry> {
  claim every item: Item {
    times_picked(result, item)
      == if stock.counts.has(item) { draws.count(draw => draw.item == item) } else { 0 }
  }

  var totals = Map<Item, Count>(), picks = List<Entry>()
  for at, draw in draws {
    invariant every item: Item {
      (totals.get(item) else 0) == draws[..at].count(other => other.item == item)
    }

    totals.get_or_insert(draw.item, 0) += 1
  }

  for item, _ in stock.counts {
    invariant every other: Item {
      times_picked(picks, other)
        == if stock.counts.has(other) and not _rest.has(other) {
          totals.get(other) else 0
        } else {
          0
        }
    }

    count = totals.get(item) else continue
    picks.push(Entry { model: item.model, lot: item.lot, count })
  }

  picks
}

spec fn times_picked(picks: [Entry], item: Item) -> Int {
  picks.sum(pick => if pick.item() == item { pick.count } else { 0 })
}

spec fn supplied_modules_match(
  rules: Rules,
  order_book: Map<Name, Order>,
  machines: [Machine],
  supply: Supply,
) -> Bool {
  order_at(order_book, machines, supply.need.machine) is some(order)
    and sets.are_unmixed(rules, order, supply.need.requirement, supply.modules())
}

spec fn carries_out(moves: [Move], step: Step) -> Bool {
  match step {
    :move(move) | :refit(move) => moves.has(move)
    :set_aside(leftover) => moves.any(move => move.leftover == leftover)
    else => false
  }
}

// Orders the moves so that each slot is emptied before it's filled. At most one part leaves a slot
// and one enters it, so the moves form separate chains and circles.
fn sequence(moves: [Move]) -> List<Step> {
  claim every step in result { carries_out(moves, step) }
  claim every part: Leftover {
    times_taken_out(result, part) <= times_moved(moves, part)
      and times_delivered(result, part) == times_taken_out(result, part)
  }

  var waiting = Map.of(moves, move => (move.leftover.spot(), move)), steps = List<Step>()
  for start in moves {
    invariant every step in steps { carries_out(moves, step) }
    invariant every from, move in waiting { moves.has(move) and move.leftover.spot() == from }
    invariant every part: Leftover {
      times_taken_out(steps, part) + Int(is_waiting(waiting, part)) <= times_moved(moves, part)
        and times_delivered(steps, part) == times_taken_out(steps, part)
    }

    var chain = List<Move>(), spot = start.leftover.spot()
    while waiting.swap_remove(spot) is some(move) {
      invariant every link in chain { moves.has(link) }
      invariant every from, other in waiting { moves.has(other) and other.leftover.spot() == from }
      invariant every part: Leftover {
        times_taken_out(steps, part) + times_moved(chain, part) + Int(is_waiting(waiting, part))
          <= times_moved(moves, part)
      }

      spot = move.to
      chain.push(move)
    }

    steps.append(from_far_end(chain, is_circle: spot == start.leftover.spot()))
  }

  steps
}

// Each move in the chain fills the slot that the next one empties.
fn from_far_end(chain: [Move], is_circle: Bool) -> List<Step> {
  claim every step in result { carries_out(chain, step) }
  claim every part: Leftover {
    times_taken_out(result, part) == times_moved(chain, part)
      and times_delivered(result, part) == times_moved(chain, part)
  }

  first = chain.first() else return []
  var steps = List<Step>()
  if is_circle { steps.push(:set_aside(first.leftover)) }
  for at in reverse 1..chain.size {
    invariant every part: Leftover {
      times_delivered(steps, part) == times_moved(chain[at..], part)
        and times_taken_out(steps, part)
          == times_delivered(steps, part) + Int(is_circle and first.leftover == part)
    }

    steps.push(:move(chain[at]))
  }

  steps.push(if is_circle { :refit(first) } else { :move(first) })
  steps
}
