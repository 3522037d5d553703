// What an order asks of a machine, once the factory's rules and the customer's bans are applied.
import ./batch { Part }
import ./names { Name }
import ./orders { Order }
import ./rules { Recipe, Rules }

// `recipes` has every way that the requirement may be met, so a ban is applied only here.
pub data Requirement { model: Name, slot: Name, recipes: List<Recipe> }

pub fn of(rules: Rules, order: Order) -> List<Requirement> {
  order.lines.map(line => Requirement {
    model: line.model,
    slot: line.slot,
    recipes: rules.recipes(line.model, order.ban_substitutes or line.ban_substitutes),
  })
}

pub fn Requirement.accepts_alone(self, rules: Rules, part: Part) -> Bool {
  rules.group(part.slot) == rules.group(@slot) and @recipes.has([part.model])
}

// Whether the two could trade parts and both still be met.
pub fn Requirement.is_like(self, rules: Rules, other: Requirement) -> Bool {
  @recipes == other.recipes and rules.group(@slot) == rules.group(other.slot)
}
