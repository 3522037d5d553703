// A pair takes two slots for one line, and mustn't take a slot that another line needs.
import ./names { Name }
import ./requirements { Requirement }
import ./rules { Recipe, Rules }

// The slots in each group that are left once every line has one.
pub type Room { spare: Map<Name, Int> }
  claim every _, count in @spare { count >= 0 }

// `slots` has each slot that's available, once. A group with too few for its lines has no room.
pub fn Room.new(rules: Rules, requirements: [Requirement], slots: [Name]) -> Room {
  var spare = Map<Name, Int>()
  for slot in slots { spare.increment(rules.group(slot)) }
  for requirement in requirements {
    for slot in requirement.slots { spare.get_or_insert(rules.group(slot), 0) -= 1 }
  }

  spare.retain((_, count) => count > 0)
  Room { spare }
}

// Returns the room that's left if the requirement is met in this way, or none if it doesn't fit.
pub fn Room.after(self, rules: Rules, requirement: Requirement, recipe: Recipe) -> Room? {
  claim if recipe.size == 1 { result is not none }

  var spare = copy @spare
  for slot in requirement.slots {
    invariant recipe.size > 1 or every _, count in spare { count >= 0 }

    spare.get_or_insert(rules.group(slot), 0) -= recipe.size - 1
  }

  if spare.any((_, count) => count < 0) { none } else { Room { spare } }
}

// How many slots are left in the groups that these requirements are in.
pub fn Room.spare_beside(self, rules: Rules, requirements: [Requirement]) -> Int {
  slots = requirements.flat_map(requirement => copy requirement.slots)
  Set.of(slots.map(slot => rules.group(slot))).map(group => @spare.get(group) else 0).sum()
}
