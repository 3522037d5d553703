// Decides where the parts for each unmet requirement come from.
import ./inspection { Verdict }
import ./requirements { Requirement }
import ./steps { Leftover }

// A requirement that a machine doesn't meet.
pub data Need { machine: Size, requirement: Requirement }

pub data Sources { from_stores: List<Need>, unused: List<Leftover> }

pub fn choose(verdicts: [Verdict]) -> Sources {
  var sources = Sources { from_stores: [], unused: [] }
  for machine, verdict in verdicts {
    :rework(findings) = verdict else continue
    sources.from_stores.append(findings.unmet().map(requirement => Need { machine, requirement }))
    sources.unused.append(findings.leftovers().map(part => Leftover { machine, part }))
  }

  sources
}
