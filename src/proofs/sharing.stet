// Terms and lemmas which show that what's gathered is spare, and makes a whole supply.
part of sourcing

spec fn Floor.may_give(self, recipe: Recipe, parts: [Leftover], taken: [Leftover]) -> Bool {
  are_spare(@stations, parts, taken) and every given in parts {
    in_rework(@verdicts, given.machine) and recipe.has(given.part.model)
  }
}

// The bundles hold only leftovers that the search won't come to again: those of the machines that
// are done, and those in `seen`.
spec fn were_passed(bundles: Map<Name?, List<Leftover>>, done: [Size], seen: [Leftover]) -> Bool {
  every _, parts in bundles {
    every given in parts { done.has(given.machine) or seen.has(given) }
  }
}

// The bundle has no more of any model than is wanted, and is of this lot if it has to match.
spec fn is_a_start(
  requirement: Requirement,
  recipe: Recipe,
  lot: Name?,
  bundle: [Leftover],
) -> Bool {
  (every model: Name {
    count_model(bundle, model) <= requirement.slots.size * recipe.count_of(model)
  })
    and every given in bundle {
      if requirement.is_matched and requirement.slots.size * recipe.size > 1 {
        lot is not none and given.part.lot == lot
      }
    }
}

spec fn Floor.has_gathered(
  self,
  need: Need,
  recipe: Recipe,
  taken: [Leftover],
  by_lot: Map<Name?, List<Leftover>>,
  complete: [List<Leftover>],
) -> Bool {
  (every lot, parts in by_lot {
    @may_give(recipe, parts, taken) and is_a_start(need.requirement, recipe, lot, parts)
  })
    and every parts in complete {
      @may_give(recipe, parts, taken) and Supply { need, recipe, parts }.is_whole()
    }
}

proof fn a_full_bundle_is_whole(need: Need, recipe: Recipe, lot: Name?, parts: List<Leftover>) {
  require need.requirement.recipes.has(recipe), is_a_start(need.requirement, recipe, lot, parts)
  require every given in parts { recipe.has(given.part.model) }
  claim if parts.size == need.requirement.slots.size * recipe.size {
    Supply { need, recipe, parts }.is_whole()
  }

  first = recipe[0]
  last = recipe[recipe.size - 1]
  two_models_add_up(parts, first, last)
}

proof fn two_models_add_up(bundle: [Leftover], a: Name, b: Name) {
  require every given in bundle { given.part.model == a or given.part.model == b }
  claim bundle.size == count_model(bundle, a) + if a == b { 0 } else { count_model(bundle, b) }
}
