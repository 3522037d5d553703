// Writes the rework list, in an order in which it can be carried out.
import ./inspection { Verdict }
import ./placement
import ./rules { Rules }
import ./sourcing
import ./steps { Move, Spot, Step }

pub fn plan(rules: Rules, verdicts: [Verdict]) -> List<Step> {
  // No step touches a machine that passes or is on hold.
  claim every step in result { step.stays_in_rework(verdicts) }

  sources = sourcing.choose(rules, verdicts)
  placements = placement.place(rules, verdicts, sources)
  sources.unused.map(leftover => Step.remove(leftover))
    + placements.swaps.map(((first, second)) => Step.swap(first, second))
    + sequence(placements.moves)
    + placements.fetches.map(fetch => Step.fetch(fetch))
}

spec fn carries_out(moves: [Move], step: Step) -> Bool {
  match step {
    :move(move) | :refit(move) => moves.has(move)
    :set_aside(leftover) => moves.any(move => move.leftover == leftover)
    else => false
  }
}

// Orders the moves so that each slot is emptied before it's filled. At most one part leaves a slot
// and one enters it, so the moves form separate chains and circles.
fn sequence(moves: [Move]) -> List<Step> {
  claim every step in result { carries_out(moves, step) }

  var waiting = Map.of(moves, move => (move.leftover.spot(), move)), steps = List<Step>()
  for first in moves {
    invariant every step in steps { carries_out(moves, step) }
    invariant every _, move in waiting { moves.has(move) }

    var chain = List<Move>(), spot = first.leftover.spot()
    while waiting.swap_remove(spot) is some(move) {
      invariant every link in chain { moves.has(link) }
      invariant every _, other in waiting { moves.has(other) }

      spot = move.to
      chain.push(move)
    }

    if chain.is_empty() { continue }
    is_circle = spot == first.leftover.spot()
    if is_circle { steps.push(:set_aside(first.leftover)) }
    for move in reverse chain[1..] { steps.push(:move(move)) }
    steps.push(if is_circle { :refit(first) } else { :move(first) })
  }

  steps
}
