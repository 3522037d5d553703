// The factory's rules about what may stand in for what.
import json { Json }
import ./batch { plain_serial }
import ./names { Name, refuse_repeats }

// The models of the parts that together fill one line of an order.
pub type Recipe = List<Name> where 1 <= it.size <= 2, "must name one model or two"

pub data Substitute { model: Name, recipe: Recipe }
  where not recipe.has(model), "a model can't be part of its own substitute"

Substitute is Json {
  model as "for"
  recipe as "use"
}

pub data RulesFile is Json {
  equivalent_slots: List<List<Name>> = [],
  substitutes: List<Substitute> = [],
  matched_sets: List<Name> = [],
  placeholder_serials: List<Text> = [],  // They stand for lots too.
  ignored_models: List<Name> = [],
}

pub type Rules {
  groups: Map<Name, Name>,
  substitutes: Map<Name, List<Recipe>>,
  matched: Set<Name>,
  ignored: Set<Name>,
  placeholders: Set<Text>,  // as `plain_serial` spells them
}
  claim every model, recipes in @substitutes {
    every recipe in recipes { is_one_model(recipe) or not @matched.has(model) }
  }
  // The ordered model decides what's matched, so a listed model replaces only a listed one.
  claim every model, recipes in @substitutes {
    every recipe in recipes {
      @matched.has(model) or every used in recipe { not @matched.has(used) }
    }
  }

pub spec fn is_one_model(recipe: Recipe) -> Bool {
  every model in recipe { model == recipe[0] }
}

pub data MixedSet { model: Name }

MixedSet is Shown {
  fn text(self) -> Text {
    "{@model} comes in matched sets, so two different models can't replace it"
  }
}

pub data UnmatchedModel { model: Name, replaced_by: Name }

UnmatchedModel is Shown {
  fn text(self) -> Text {
    "{@replaced_by} comes in matched sets, so {@model}, which it replaces, "
      + "must be in matched_sets too"
  }
}

pub fn parse(source: [u8]) -> Rules {
  claim if succeeds { result.keep_to(json.decode_strict<RulesFile>(source)) }

  Rules(json.decode_strict<RulesFile>(source))
}

pub spec fn Rules.approves(self, model: Name, recipe: Recipe) -> Bool {
  @substitutes.get(model) is some(approved) and approved.has(recipe)
}

pub spec fn Rules.may_use(self, ordered: Name, model: Name) -> Bool {
  @substitutes.get(ordered) is some(approved) and any recipe in approved { recipe.has(model) }
}

pub spec fn Rules.has_placeholder(self, plain: Text) -> Bool { @placeholders.has(plain) }

// The rules allow no slot or substitute that the file doesn't, and have just the matched models,
// ignored models and placeholders that it lists.
pub spec fn Rules.keep_to(self, file: RulesFile) -> Bool {
  (every a: Name {
    every b: Name {
      if a != b and @group(a) == @group(b) {
        any slots in file.equivalent_slots { slots.has(a) and slots.has(b) }
      }
    }
  })
    and (every model: Name {
      every recipe: Recipe {
        if @approves(model, recipe) {
          any listed in file.substitutes { listed.model == model and listed.recipe == recipe }
        }
      }
    })
    and (every plain: Text {
      @has_placeholder(plain)
        == any listed in file.placeholder_serials { plain_serial(listed) == plain }
    })
    and (every model: Name { @is_ignored(model) == file.ignored_models.has(model) })
    and every model: Name { @is_matched(model) == file.matched_sets.has(model) }
}

proof fn groups_are_apart(groups: [List<Name>], i: Int, j: Int, slot: Name) {
  require 0 <= i < j < groups.size, groups[i].has(slot), groups[j].has(slot)
  claim not groups.flat_map(slots => copy slots).all_distinct(name => name)
}

pub fn Rules.new(file: RulesFile) -> Rules {
  claim if succeeds { result.keep_to(file) }

  refuse_repeats("equivalent slot", file.equivalent_slots.flat_map(slots => copy slots))
  spec groups = file.equivalent_slots
  prove every j in 0..groups.size {
    every i in 0..j {
      if groups[i].size > 0 and groups[j].size > 0 { groups[i][0] != groups[j][0] }
    }
  } by {
    if groups[i][0] == groups[j][0] { groups_are_apart(groups, i, j, groups[i][0]) }
  }

  var rules = Rules {
    groups: Map(),
    substitutes: Map(),
    matched: Set.of(file.matched_sets),
    ignored: Set.of(file.ignored_models),
    placeholders: Set.of(file.placeholder_serials.map(listed => plain_serial(listed))),
  }

  for slots in file.equivalent_slots {
    invariant every member, name in rules.groups {
      any group in groups { group.has(member) and group[0] == name }
    }

    for slot in slots {
      invariant every member, name in rules.groups {
        any group in groups { group.has(member) and group[0] == name }
      }

      rules.groups[slot] = slots[0]
    }
  }

  for substitute in file.substitutes {
    invariant every model, recipes in rules.substitutes {
      every recipe in recipes {
        any listed in file.substitutes { listed.model == model and listed.recipe == recipe }
      }
    }

    is_mixed = substitute.recipe.any(model => model != substitute.recipe[0])
    if is_mixed and rules.is_matched(substitute.model) { fail MixedSet { model: substitute.model } }
    if not rules.is_matched(substitute.model)
        and substitute.recipe.first_where(model => rules.is_matched(model)) is some(replaced_by) {
      fail UnmatchedModel { model: substitute.model, replaced_by }
    }

    rules.substitutes.get_or_insert(substitute.model, []).push_unique(substitute.recipe)
  }

  rules
}

// Two slots are equivalent when they have the same group, which is named after its first slot.
pub fn Rules.group(self, slot: Name) -> Name { @groups.get(slot) else slot }

// Returns the slot's position in the list, or else the first equivalent one's.
pub fn Rules.find_like(self, slots: [Name], slot: Name) -> Size? {
  group = @group(slot)
  slots.find(slot) else slots.find_where(other => @group(other) == group)
}

// Whether all of an order's lines for this model have to be filled from one model and one lot.
pub fn Rules.is_matched(self, model: Name) -> Bool { @matched.has(model) }

// A module is a part that can be in a matched set, as ordered or as a substitute.
pub fn Rules.module_models(self) -> Set<Name> {
  var models = copy @matched
  for model, recipes in @substitutes {
    if @is_matched(model) { models.extend(recipes.flat_map(recipe => copy recipe[..])) }
  }

  models
}

// Whether a machine may have parts of this model that its order doesn't ask for.
pub fn Rules.is_ignored(self, model: Name) -> Bool { @ignored.has(model) }

// Whether the text stands in for a serial number or a lot that isn't known.
pub fn Rules.is_placeholder(self, text: Str) -> Bool {
  // Respelling is slow, so it's skipped if there's nothing to compare with.
  not @placeholders.is_empty() and @placeholders.has(plain_serial(text))
}

// Returns the ways to fill a line: the ordered model first, and then its substitutes.
pub fn Rules.recipes(self, model: Name, ban_substitutes: Bool) -> List<Recipe> {
  claim if ban_substitutes {
    result.size == 1 and result[0].size == 1 and result[0][0] == model
  }

  claim every recipe in result { recipe == [model] or @approves(model, recipe) }
  claim every recipe in result { is_one_model(recipe) or not @is_matched(model) }

  var recipes: List<Recipe> = [[model]]
  if not ban_substitutes and @substitutes.get(model) is some(approved) { recipes.extend(approved) }
  recipes
}
