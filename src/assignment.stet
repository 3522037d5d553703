// Finds the best way to give a machine's parts to its requirements.
import graph
import ./batch { Part }
import ./requirements { Requirement }
import ./rules { Rules }

// Returns, for each part, the index of the one requirement that it serves, if any. It meets as many
// requirements as it can, then prefers ordered models, and then ordered slots.
pub fn assign(rules: Rules, requirements: [Requirement], parts: [Part]) -> List<Size?> {
  // Each cost is more than all the cheaper ones can add up to.
  substitute_cost = requirements.size + 1
  unmet_cost = substitute_cost * (substitute_cost + 1)
  var costs = List<u32>()
  for requirement in requirements {
    for part in parts {
      model_cost = if part.model == requirement.model { 0 } else { substitute_cost }
      slot_cost = if part.slot == requirement.slot { 0 } else { 1 }
      costs.push(
        u32(
          if requirement.accepts_alone(rules, part) { model_cost + slot_cost } else { unmet_cost }
        )
      )
    }
  }

  var serves = List<Size?>.filled(parts.size, none)
  for index, chosen in graph.min_cost_assignment(requirements.size, parts.size, costs) {
    if chosen is some(part) and requirements[index].accepts_alone(rules, parts[part]) {
      serves[part] = index
    }
  }

  serves
}
