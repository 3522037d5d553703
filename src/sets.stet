// What it takes for no mixed memory to ship, judged by the modules that are fitted and not by the
// model that was ordered. Only claims use this module.
import ./batch { Part }
import ./meeting { meets, share_a_lot }
import ./names { Name }
import ./orders { Order }
import ./requirements { Requirement, stand_for }
import ./rules { Rules, is_one_model }

// If any of the modules that fill the requirement comes in matched sets, then they fill all of the
// order's lines for that model, and are one module, or are of one model and one known lot.
pub spec fn are_unmixed(
  rules: Rules,
  order: Order,
  requirement: Requirement,
  modules: [Part],
) -> Bool {
  if any part in modules { rules.is_matched(part.model) } {
    (every line in order.lines {
      if line.model == requirement.model { requirement.slots.has(line.slot) }
    })
      and (modules.size == 1 or share_a_lot(modules))
      and every part in modules { part.model == modules[0].model }
  }
}

// A listed module is allowed only where a set is required, since the rules approve it nowhere else.
pub proof fn only_sets_allow_listed_models(
  rules: Rules,
  order: Order,
  required: [Requirement],
  requirement: Requirement,
) {
  require stand_for(rules, order, required), required.has(requirement)
  claim every model: Name {
    if requirement.allows(model) and rules.is_matched(model) { requirement.is_matched }
  }

  claim if requirement.is_matched {
    (every recipe in requirement.recipes { is_one_model(recipe) }) and every line in order.lines {
      if line.model == requirement.model { requirement.slots.has(line.slot) }
    }
  }
}

pub proof fn a_met_requirement_is_unmixed(
  rules: Rules,
  order: Order,
  required: [Requirement],
  requirement: Requirement,
  modules: [Part],
) {
  require stand_for(rules, order, required), required.has(requirement)
  require modules.size == 0 or meets(rules, requirement, modules)
  claim are_unmixed(rules, order, requirement, modules)

  only_sets_allow_listed_models(rules, order, required, requirement)
  meeting.sets_are_one_model(rules, requirement, modules)
  prove every part in modules {
    meeting.fitted(rules, modules, rules.group(part.slot), part.model) > 0
  }

  prove every part in modules { requirement.allows(part.model) }
}
