// What it means for parts to meet a requirement. Only claims use this module.
//
// `serves` has an entry for each part: the index of the requirement that it serves, or none.
import ./batch { Part }
import ./names { Name }
import ./requirements { Requirement }
import ./rules { Recipe, Rules, is_one_model }

// The parts that serve a requirement, or for none, the leftovers.
pub spec fn serving(parts: [Part], serves: [Size?], index: Size?) -> [Part] {
  claim if parts.size == serves.size { (result.size > 0) == serves.has(index) }
  claim every part in result { parts.has(part) }
  claim every part: Part { result.count_of(part) <= parts.count_of(part) }

  if parts.size == 0 or serves.size == 0 { return [] }
  earlier = serving(parts[..parts.size - 1], serves[..serves.size - 1], index)
  if serves[serves.size - 1] == index { earlier + [parts[parts.size - 1]] } else { earlier }
}

// How many of the parts are of this model, and in this group of equivalent slots.
pub spec fn fitted(rules: Rules, parts: [Part], group: Name, model: Name) -> Int {
  parts.count(part => rules.group(part.slot) == group and part.model == model)
}

pub spec fn slots_in(rules: Rules, slots: [Name], group: Name) -> Int {
  slots.count(slot => rules.group(slot) == group)
}

pub spec fn share_a_lot(parts: [Part]) -> Bool {
  every a in parts {
    every b in parts { a.lot is not none and a.lot == b.lot }
  }
}

// The parts are exactly one whole recipe for each ordered slot, in slots that are equivalent to it.
pub spec fn follows(rules: Rules, requirement: Requirement, recipe: Recipe, parts: [Part]) -> Bool {
  parts.size == requirement.slots.size * recipe.size and every group: Name {
    every model: Name {
      fitted(rules, parts, group, model)
        == slots_in(rules, requirement.slots, group) * recipe.count_of(model)
    }
  }
}

pub spec fn meets(rules: Rules, requirement: Requirement, parts: [Part]) -> Bool {
  (any recipe in requirement.recipes { follows(rules, requirement, recipe, parts) })
    and (not requirement.is_matched or parts.size <= 1 or share_a_lot(parts))
}

// Each requirement is met in full, or has no part at all.
pub spec fn is_whole(
  rules: Rules,
  requirements: [Requirement],
  parts: [Part],
  serves: [Size?],
) -> Bool {
  every index: Size {
    if index < requirements.size and serves.has(index) {
      meets(rules, requirements[index], serving(parts, serves, index))
    }
  }
}

pub proof fn order_is_ignored(rules: Rules, requirement: Requirement, a: [Part], b: [Part]) {
  require is_permutation(a, b), meets(rules, requirement, b)
  claim meets(rules, requirement, a)
}

pub proof fn a_part_is_among_those_serving(parts: [Part], serves: [Size?], at: Int) {
  require parts.size == serves.size, 0 <= at < parts.size
  decreases parts.size
  claim serving(parts, serves, serves[at]).has(parts[at])

  last = parts.size - 1
  if at < last {
    a_part_is_among_those_serving(parts[..last], serves[..last], at)
  }
}

// Giving a free part to a requirement adds it to that one's parts, and to no other's.
pub proof fn giving_adds_one(parts: [Part], serves: [Size?], at: Int, index: Size) {
  require parts.size == serves.size, 0 <= at < serves.size, serves[at] is none
  decreases parts.size

  spec after = serves.with_item_at(at, index)
  claim is_permutation(serving(parts, after, index), serving(parts, serves, index) + [parts[at]])
  claim every other: Size {
    other == index or serving(parts, after, other) == serving(parts, serves, other)
  }

  last = parts.size - 1
  if at < last { giving_adds_one(parts[..last], serves[..last], at, index) }
}

pub proof fn sets_are_one_model(rules: Rules, requirement: Requirement, parts: [Part]) {
  claim if meets(rules, requirement, parts)
      and (every recipe in requirement.recipes { is_one_model(recipe) }) {
    every part in parts { part.model == parts[0].model }
  }

  prove every part in parts { fitted(rules, parts, rules.group(part.slot), part.model) > 0 }
}
