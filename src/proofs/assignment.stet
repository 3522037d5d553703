// Lemmas which show that the search meets each requirement in full, or not at all.
part of assignment

// `serves` is `before`, with the parts in `given` added to one requirement.
spec fn Area.has_given(
  self,
  before: [Size?],
  serves: [Size?],
  index: Size,
  way: Way,
  given: [Part],
) -> Bool {
  is_approved(@requirements, @parts, serves)
    and is_permutation(serving(@parts, serves, index), given)
    and (every part in given { way.lot is none or part.lot == way.lot })
    and (every served in serves { served == index or before.has(served) })
    and every other: Size {
      other == index or serving(@parts, serves, other) == serving(@parts, before, other)
    }
}

// The parts are a whole recipe for each slot that's done, and its first pieces for the next.
spec fn is_partway(
  rules: Rules,
  done: [Name],
  recipe: Recipe,
  next: Name?,
  pieces: Int,
  given: [Part],
) -> Bool {
  0 <= pieces <= recipe.size
    and given.size == done.size * recipe.size + pieces
    and every group: Name {
      every model: Name {
        fitted(rules, given, group, model)
          == slots_in(rules, done, group) * recipe.count_of(model)
            + if next is some(slot) and rules.group(slot) == group {
              recipe[..pieces].count_of(model)
            } else {
              0
            }
      }
    }
}

proof fn gives_one_more(
  area: Area,
  before: [Size?],
  serves: [Size?],
  index: Size,
  way: Way,
  given: [Part],
  at: Int,
) {
  require area.has_given(before, serves, index, way, given)
  require 0 <= at < serves.size, serves[at] is none
  require index < area.requirements.size, area.requirements[index].allows(area.parts[at].model)
  require way.lot is none or area.parts[at].lot == way.lot
  claim area.has_given(before, serves.with_item_at(at, index), index, way, given + [area.parts[at]])

  giving_adds_one(area.parts, serves, at, index)
}

proof fn gets_further(
  rules: Rules,
  done: [Name],
  recipe: Recipe,
  slot: Name,
  piece: Int,
  given: [Part],
  part: Part,
) {
  require is_partway(rules, done, recipe, slot, piece, given), piece < recipe.size
  require part.model == recipe[piece], rules.group(part.slot) == rules.group(slot)
  claim is_partway(rules, done, recipe, slot, piece + 1, given + [part])
}

proof fn finishes_a_line(rules: Rules, slots: [Name], line: Int, recipe: Recipe, given: [Part]) {
  require 0 <= line < slots.size
  require is_partway(rules, slots[..line], recipe, slots[line], recipe.size, given)
  claim is_partway(rules, slots[..line + 1], recipe, slots.get(line + 1), 0, given)
}

proof fn giving_ends_well(
  area: Area,
  rules: Rules,
  before: [Size?],
  serves: [Size?],
  index: Size,
  way: Way,
  given: [Part],
) {
  require area.allows(rules, before), area.has_given(before, serves, index, way, given)
  require index < area.requirements.size, way.is_for(area.requirements[index])
  require is_partway(rules, area.requirements[index].slots, way.recipe, none, 0, given)
  claim area.allows(rules, serves)

  prove follows(rules, area.requirements[index], way.recipe, given)

  order_is_ignored(rules, area.requirements[index], serving(area.parts, serves, index), given)
}

proof fn one_part_is_enough(area: Area, rules: Rules, serves: [Size?], at: Int, index: Size) {
  require area.allows(rules, serves), 0 <= at < serves.size, serves[at] is none
  require index < area.requirements.size, not serves.has(index)
  require area.requirements[index].accepts_alone(rules, area.parts[at])
  claim area.allows(rules, serves.with_item_at(at, index))

  requirement = area.requirements[index]
  part = area.parts[at]
  giving_adds_one(area.parts, serves, at, index)
  prove every recipe in requirement.recipes {
    if recipe == [part.model] { follows(rules, requirement, recipe, [part]) }
  }

  order_is_ignored(rules, requirement, serving(area.parts, serves.with_item_at(at, index), index), [
    part,
  ])
}
