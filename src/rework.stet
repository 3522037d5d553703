// Writes the rework list, in an order in which it can be carried out.
import ./inspection { Verdict }
import ./placement
import ./rules { Rules }
import ./sourcing
import ./steps { Step }

pub fn plan(rules: Rules, verdicts: [Verdict]) -> List<Step> {
  sources = sourcing.choose(verdicts)
  placements = placement.place(rules, verdicts, sources)
  sources.unused.map(leftover => Step.remove(leftover))
    + placements.fetches.map(fetch => Step.fetch(fetch))
}
