// The factory's rules about what may stand in for what.
import json { Json }
import ./names { Name, refuse_repeats }

// The models of the parts that together fill one line of an order.
pub type Recipe = List<Name> where 1 <= it.size <= 2, "must name one model or two"

pub data Substitute { model: Name, recipe: Recipe }
  where not recipe.has(model), "a model can't be part of its own substitute"

Substitute is Json {
  model as "for"
  recipe as "use"
}

pub data RulesFile is Json {
  equivalent_slots: List<List<Name>> = [],
  substitutes: List<Substitute> = [],
  matched_sets: List<Name> = [],
}

pub type Rules { groups: Map<Name, Name>, substitutes: Map<Name, List<Recipe>>, matched: Set<Name> }

pub data MixedSet { model: Name }

MixedSet is Shown {
  fn text(self) -> Text {
    "{@model} comes in matched sets, so two different models can't replace it"
  }
}

pub fn parse(source: [u8]) -> Rules { Rules(json.decode_strict<RulesFile>(source)) }

pub fn Rules.new(file: RulesFile) -> Rules {
  refuse_repeats("equivalent slot", file.equivalent_slots.flat_map(slots => copy slots))
  var rules = Rules { groups: Map(), substitutes: Map(), matched: Set.of(file.matched_sets) }
  for slots in file.equivalent_slots {
    for slot in slots { rules.groups[slot] = slots[0] }
  }

  for substitute in file.substitutes {
    is_mixed = substitute.recipe.any(model => model != substitute.recipe[0])
    if is_mixed and rules.is_matched(substitute.model) { fail MixedSet { model: substitute.model } }
    rules.substitutes.get_or_insert(substitute.model, []).push_unique(substitute.recipe)
  }

  rules
}

// Two slots are equivalent when they have the same group, which is named after its first slot.
pub fn Rules.group(self, slot: Name) -> Name { @groups.get(slot) else slot }

// Whether all of an order's lines for this model have to be filled from one model and one lot.
pub fn Rules.is_matched(self, model: Name) -> Bool { @matched.has(model) }

// Returns the ways to fill a line: the ordered model first, and then its substitutes.
pub fn Rules.recipes(self, model: Name, ban_substitutes: Bool) -> List<Recipe> {
  claim if ban_substitutes {
    result.size == 1 and result[0].size == 1 and result[0][0] == model
  }

  var recipes: List<Recipe> = [[model]]
  if not ban_substitutes and @substitutes.get(model) is some(approved) { recipes.extend(approved) }
  recipes
}
