// What an order asks of a machine, once the factory's rules and the customer's bans are applied.
import ./batch { Part }
import ./names { Name }
import ./orders { Line, Order }
import ./rules { Recipe, Rules }

// One line of an order, or all the lines of a matched set. It's met whole or not at all, with the
// same recipe for each slot. `recipes` has every way to meet it, so a ban is applied only here.
pub data Requirement { model: Name, slots: List<Name>, recipes: List<Recipe>, is_matched: Bool }

pub fn of(rules: Rules, order: Order) -> List<Requirement> {
  var requirements = List<Requirement>()
  for line in order.lines {
    lines = lines_met_with(rules, order, line)
    if lines[0].slot != line.slot { continue }

    // A set is all of one model, so a ban on one of its lines covers the rest.
    ban_substitutes = order.ban_substitutes or lines.any(member => member.ban_substitutes)
    requirements.push(Requirement {
      model: line.model,
      slots: lines.map(member => member.slot),
      recipes: rules.recipes(line.model, ban_substitutes),
      is_matched: rules.is_matched(line.model),
    })
  }

  requirements
}

fn lines_met_with(rules: Rules, order: Order, line: Line) -> List<Line> {
  if not rules.is_matched(line.model) { return [line] }
  order.lines.filter(other => other.model == line.model)
}

pub fn Requirement.part_count(self, recipe: Recipe) -> Int { @slots.size * recipe.size }

// A part whose lot is unknown can't be shown to match another, but it may be a set by itself.
pub fn Requirement.needs_one_lot(self, recipe: Recipe) -> Bool {
  @is_matched and @part_count(recipe) > 1
}

pub fn Requirement.accepts_alone(self, rules: Rules, part: Part) -> Bool {
  @slots is [slot] and rules.group(part.slot) == rules.group(slot) and @recipes.has([part.model])
}

// Whether the two could trade parts and both still be met.
pub fn Requirement.is_like(self, rules: Rules, other: Requirement) -> Bool {
  not @is_matched
    and @recipes == other.recipes
    and rules.group(@slots[0]) == rules.group(other.slots[0])
}
