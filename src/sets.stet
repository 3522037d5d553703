// What it takes for no mixed memory to ship, judged by the modules that are fitted and not by the
// model that was ordered. Only claims use this module.
import ./batch { Part }
import ./meeting { share_a_lot }
import ./orders { Order }
import ./requirements { Requirement, stand_for }
import ./rules { Rules }

// If any of the modules that fill the requirement comes in matched sets, then they fill all of the
// order's lines for that model, and are one module, or are of one model and one known lot.
pub spec fn are_unmixed(
  rules: Rules,
  order: Order,
  requirement: Requirement,
  modules: [Part],
) -> Bool {
  if any part in modules { rules.is_matched(part.model) } {
    (every line in order.lines {
      if line.model == requirement.model { requirement.slots.has(line.slot) }
    })
      and (modules.size == 1 or share_a_lot(modules))
      and every part in modules { part.model == modules[0].model }
  }
}
