// What an order asks of a machine, once the factory's rules and the customer's bans are applied.
import ./bans
import ./batch { Part }
import ./names { Name }
import ./orders { Line, Order }
import ./rules { Recipe, Rules, is_one_model }

// One line of an order, or all the lines of a matched set. It's met whole or not at all, with the
// same recipe for each slot. `recipes` has every way to meet it, so a ban is applied only here.
// `has_ban` just says who is served first.
pub data Requirement {
  model: Name,
  slots: List<Name>,
  recipes: List<Recipe>,
  is_matched: Bool,
  has_ban: Bool,
}
  where if is_matched {
    slots.size > 0 and recipes.all(recipe => recipe.all(used => used == recipe[0]))
  } else {
    slots.size == 1
  }

pub fn Requirement.allows(self, model: Name) -> Bool { @recipes.any(recipe => recipe.has(model)) }

// The requirement asks for the line's part, with the rest of its set if it has one. It allows only
// approved substitutes, and none if the customer has said so.
pub spec fn stands_for(rules: Rules, order: Order, requirement: Requirement, line: Line) -> Bool {
  set = order.lines.filter(other => other.model == line.model).map(member => member.slot)
  requirement.model == line.model
    and requirement.is_matched == rules.is_matched(line.model)
    and requirement.slots.has(line.slot)
    and (if requirement.is_matched {
      requirement.slots == set
    } else {
      requirement.slots.size == 1
    })
    and every recipe in requirement.recipes {
      (recipe == [line.model] or (not order.bans(line) and rules.approves(line.model, recipe)))
        and (is_one_model(recipe) or not requirement.is_matched)
    }
}

spec fn are_apart(requirements: [Requirement]) -> Bool {
  every j in 0..requirements.size {
    every i in 0..j {
      every slot in requirements[i].slots { not requirements[j].slots.has(slot) }
    }
  }
}

// Each line of the order has one requirement, and there are no others.
pub spec fn stand_for(rules: Rules, order: Order, requirements: [Requirement]) -> Bool {
  (every line in order.lines {
    any requirement in requirements { stands_for(rules, order, requirement, line) }
  })
    and (every requirement in requirements {
      (any line in order.lines { stands_for(rules, order, requirement, line) })
        and every slot in requirement.slots {
          any line in order.lines {
            line.slot == slot and stands_for(rules, order, requirement, line)
          }
        }
    })
    and (are_apart(requirements) or not order.names_each_slot_once())
}

pub fn of(rules: Rules, order: Order) -> List<Requirement> {
  claim stand_for(rules, order, result)
  claim bans.are_reserved(rules, order, result, order.lines.size)

  var requirements = List<Requirement>()
  for at, line in order.lines {
    invariant every requirement in requirements {
      every other in order.lines {
        if requirement.is_matched and other.model == requirement.model {
          stands_for(rules, order, requirement, other)
        }
      }
    }

    invariant every done in 0..at {
      any requirement in requirements { stands_for(rules, order, requirement, order.lines[done]) }
    }

    invariant every requirement in requirements {
      any done in 0..at { stands_for(rules, order, requirement, order.lines[done]) }
    }

    invariant every requirement in requirements {
      every slot in requirement.slots {
        any own in order.lines {
          own.slot == slot and stands_for(rules, order, requirement, own)
        }
      }
    }

    invariant bans.are_reserved(rules, order, requirements, at)
    invariant are_apart(requirements) or not order.names_each_slot_once()

    if requirements.any(set => set.is_matched and set.model == line.model) { continue }
    next = for_line(rules, order, line)
    proof bans.a_line_is_reserved(rules, order, requirements, at, next)
    requirements.push(next)
  }

  requirements
}

fn for_line(rules: Rules, order: Order, line: Line) -> Requirement {
  claim result.model == line.model
  claim if order.lines.has(line) { stands_for(rules, order, result, line) }
  claim every other in order.lines {
    if result.is_matched and other.model == line.model { stands_for(rules, order, result, other) }
  }

  is_matched = rules.is_matched(line.model)
  lines: List<Line> = if is_matched {
    order.lines.filter(other => other.model == line.model)
  } else {
    [line]
  }

  // A set is all of one model, so a ban on one of its lines covers the rest.
  ban_substitutes = order.ban_substitutes or lines.any(member => member.ban_substitutes)
  Requirement {
    model: line.model,
    slots: lines.map(member => member.slot),
    recipes: rules.recipes(line.model, ban_substitutes),
    is_matched,
    has_ban: ban_substitutes,
  }
}

pub fn Requirement.part_count(self, recipe: Recipe) -> Int { @slots.size * recipe.size }

// A part whose lot is unknown can't be shown to match another, but it may be a set by itself.
pub fn Requirement.needs_one_lot(self, recipe: Recipe) -> Bool {
  @is_matched and @part_count(recipe) > 1
}

pub fn Requirement.accepts_alone(self, rules: Rules, part: Part) -> Bool {
  @slots is [slot] and rules.group(part.slot) == rules.group(slot) and @recipes.has([part.model])
}

// Whether the part is of an ignored model, and no requirement could use it where it is.
// findings.stet compares this with like terms.
pub fn is_bystander(rules: Rules, requirements: [Requirement], part: Part) -> Bool {
  rules.is_ignored(part.model) and not requirements.any(requirement => {
    requirement.allows(part.model)
      and requirement.slots.any(slot => rules.group(slot) == rules.group(part.slot))
  })
}

// Whether the two could trade parts and both still be met.
pub fn Requirement.is_like(self, rules: Rules, other: Requirement) -> Bool {
  not @is_matched
    and @recipes == other.recipes
    and rules.group(@slots[0]) == rules.group(other.slots[0])
}
