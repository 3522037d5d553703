// What an order asks of a machine, once the factory's rules and the customer's bans are applied.
import ./batch { Part }
import ./names { Name }
import ./orders { Line, Order }
import ./rules { Recipe, Rules }

// One line of an order, or all the lines of a matched set. It's met whole or not at all, with the
// same recipe for each slot. `recipes` has every way to meet it, so a ban is applied only here.
pub data Requirement { model: Name, slots: List<Name>, recipes: List<Recipe>, is_matched: Bool }

pub fn Requirement.allows(self, model: Name) -> Bool { @recipes.any(recipe => recipe.has(model)) }

// The requirement asks for the line's part, and allows nothing else if the customer has said so.
pub spec fn stands_for(order: Order, requirement: Requirement, line: Line) -> Bool {
  requirement.model == line.model
    and requirement.slots.has(line.slot)
    and if order.ban_substitutes or line.ban_substitutes {
      every recipe in requirement.recipes {
        every model in recipe { model == line.model }
      }
    } else {
      true
    }
}

pub fn of(rules: Rules, order: Order) -> List<Requirement> {
  claim every line in order.lines {
    any requirement in result { stands_for(order, requirement, line) }
  }

  var requirements = List<Requirement>()
  for line in order.lines {
    invariant every requirement in requirements {
      every other in order.lines {
        if requirement.is_matched and other.model == requirement.model {
          stands_for(order, requirement, other)
        }
      }
    }

    if requirements.any(set => set.is_matched and set.model == line.model) { continue }
    requirements.push(for_line(rules, order, line))
  }

  requirements
}

fn for_line(rules: Rules, order: Order, line: Line) -> Requirement {
  claim result.model == line.model
  claim if order.lines.has(line) { stands_for(order, result, line) }
  claim every other in order.lines {
    if result.is_matched and other.model == line.model { stands_for(order, result, other) }
  }

  is_matched = rules.is_matched(line.model)
  lines: List<Line> = if is_matched {
    order.lines.filter(other => other.model == line.model)
  } else {
    [line]
  }

  // A set is all of one model, so a ban on one of its lines covers the rest.
  ban_substitutes = order.ban_substitutes or lines.any(member => member.ban_substitutes)
  Requirement {
    model: line.model,
    slots: lines.map(member => member.slot),
    recipes: rules.recipes(line.model, ban_substitutes),
    is_matched,
  }
}

pub fn Requirement.part_count(self, recipe: Recipe) -> Int { @slots.size * recipe.size }

// A part whose lot is unknown can't be shown to match another, but it may be a set by itself.
pub fn Requirement.needs_one_lot(self, recipe: Recipe) -> Bool {
  @is_matched and @part_count(recipe) > 1
}

pub fn Requirement.accepts_alone(self, rules: Rules, part: Part) -> Bool {
  @slots is [slot] and rules.group(part.slot) == rules.group(slot) and @recipes.has([part.model])
}

// Whether the two could trade parts and both still be met.
pub fn Requirement.is_like(self, rules: Rules, other: Requirement) -> Bool {
  not @is_matched
    and @recipes == other.recipes
    and rules.group(@slots[0]) == rules.group(other.slots[0])
}
