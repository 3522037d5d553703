// Writes the rework list, in an order in which it can be carried out.
import ./inspection { Verdict }
import ./placement
import ./rules { Rules }
import ./sourcing
import ./steps { Move, Spot, Step }

pub fn plan(rules: Rules, verdicts: [Verdict]) -> List<Step> {
  sources = sourcing.choose(rules, verdicts)
  placements = placement.place(rules, verdicts, sources)
  sources.unused.map(leftover => Step.remove(leftover))
    + placements.swaps.map(((first, second)) => Step.swap(first, second))
    + sequence(placements.moves)
    + placements.fetches.map(fetch => Step.fetch(fetch))
}

// Orders the moves so that each slot is emptied before it's filled. At most one part leaves a slot
// and one enters it, so the moves form separate chains and circles.
fn sequence(moves: [Move]) -> List<Step> {
  var waiting = Map.of(moves, move => (move.leftover.spot(), move)), steps = List<Step>()
  for first in moves {
    var chain = List<Move>(), spot = first.leftover.spot()
    while waiting.swap_remove(spot) is some(move) {
      spot = move.to
      chain.push(move)
    }

    if chain.is_empty() { continue }
    is_circle = spot == first.leftover.spot()
    if is_circle { steps.push(:set_aside(first.leftover)) }
    for move in reverse chain[1..] { steps.push(:move(move)) }
    steps.push(if is_circle { :refit(first) } else { :move(first) })
  }

  steps
}
