// Lemmas which show that the search meets each requirement in full, or not at all.
part of assignment

// `serves` is `before`, with the parts in `given` added to one requirement.
spec fn Area.has_given(
  self,
  before: [Size?],
  serves: [Size?],
  index: Size,
  way: Way,
  given: [Part],
) -> Bool {
  is_approved(@requirements, @parts, serves)
    and is_permutation(serving(@parts, serves, index), given)
    and (every part in given { way.lot is none or part.lot == way.lot })
    and (every served in serves { served == index or before.has(served) })
    and every other: Size {
      other == index or serving(@parts, serves, other) == serving(@parts, before, other)
    }
}

// The parts are a whole recipe for each slot that's done, and its first pieces for the next.
spec fn is_partway(
  rules: Rules,
  done: [Name],
  recipe: Recipe,
  next: Name?,
  pieces: Int,
  given: [Part],
) -> Bool {
  0 <= pieces <= recipe.size
    and given.size == done.size * recipe.size + pieces
    and every group: Name {
      every model: Name {
        fitted(rules, given, group, model)
          == slots_in(rules, done, group) * recipe.count_of(model)
            + if next is some(slot) and rules.group(slot) == group {
              recipe[..pieces].count_of(model)
            } else {
              0
            }
      }
    }
}

proof fn gives_one_more(
  area: Area,
  before: [Size?],
  serves: [Size?],
  index: Size,
  way: Way,
  given: [Part],
  at: Int,
) {
  require area.has_given(before, serves, index, way, given)
  require 0 <= at < serves.size, serves[at] is none
  require index < area.requirements.size, area.requirements[index].allows(area.parts[at].model)
  require way.lot is none or area.parts[at].lot == way.lot
  claim area.has_given(before, serves.with_item_at(at, index), index, way, given + [area.parts[at]])

  giving_adds_one(area.parts, serves, at, index)
}

proof fn gets_further(
  rules: Rules,
  done: [Name],
  recipe: Recipe,
  slot: Name,
  piece: Int,
  given: [Part],
  part: Part,
) {
  require is_partway(rules, done, recipe, slot, piece, given), piece < recipe.size
  require part.model == recipe[piece], rules.group(part.slot) == rules.group(slot)
  claim is_partway(rules, done, recipe, slot, piece + 1, given + [part])
}

proof fn finishes_a_line(rules: Rules, slots: [Name], line: Int, recipe: Recipe, given: [Part]) {
  require 0 <= line < slots.size
  require is_partway(rules, slots[..line], recipe, slots[line], recipe.size, given)
  claim is_partway(rules, slots[..line + 1], recipe, slots.get(line + 1), 0, given)
}

proof fn giving_ends_well(
  area: Area,
  rules: Rules,
  before: [Size?],
  serves: [Size?],
  index: Size,
  way: Way,
  given: [Part],
) {
  require area.allows(rules, before), area.has_given(before, serves, index, way, given)
  require index < area.requirements.size, way.is_for(area.requirements[index])
  require is_partway(rules, area.requirements[index].slots, way.recipe, none, 0, given)
  claim area.allows(rules, serves)

  order_is_ignored(rules, area.requirements[index], serving(area.parts, serves, index), given)
}

proof fn one_part_is_enough(area: Area, rules: Rules, serves: [Size?], at: Int, index: Size) {
  require area.allows(rules, serves), 0 <= at < serves.size, serves[at] is none
  require index < area.requirements.size, not serves.has(index)
  require area.requirements[index].accepts_alone(rules, area.parts[at])
  claim area.allows(rules, serves.with_item_at(at, index))

  requirement = area.requirements[index]
  part = area.parts[at]
  giving_adds_one(area.parts, serves, at, index)
  prove every recipe in requirement.recipes {
    if recipe == [part.model] { follows(rules, requirement, recipe, [part]) }
  }

  order_is_ignored(rules, requirement, serving(area.parts, serves.with_item_at(at, index), index), [
    part,
  ])
}

// No index is listed twice, in one area or in two.
spec fn are_separate(areas: Map<Name?, List<Size>>) -> Bool {
  every name, members in areas {
    members.all_distinct(index => index) and every other_name, others in areas {
      name == other_name or every index in members { not others.has(index) }
    }
  }
}

// A machine's answer with an area's copied into it. `candidates` and `members` give the machine's
// indexes for the area's parts and requirements.
spec fn merged(serves: [Size?], candidates: [Size], members: [Size], answer: [Size?]) -> [Size?] {
  claim result.size == serves.size
  claim every at in 0..serves.size {
    result[at] == serves[at]
      or (candidates.has(at) and result[at] is some(index) and members.has(index))
  }

  if answer.size == 0 { return serves }
  last = answer.size - 1
  earlier = merged(serves, candidates, members, answer[..last])
  if answer[last] is some(member)
      and member < members.size
      and last < candidates.size
      and candidates[last] < serves.size {
    earlier.with_item_at(candidates[last], members[member])
  } else {
    earlier
  }
}

spec fn can_merge(
  parts: [Part],
  serves: [Size?],
  candidates: [Size],
  members: [Size],
  local: [Part],
) -> Bool {
  parts.size == serves.size
    and local.size == candidates.size
    and candidates.all_distinct(at => at)
    and members.all_distinct(index => index)
    and (every index in members { not serves.has(index) })
    and every k, at in candidates {
      at < serves.size and serves[at] is none and local[k] == parts[at]
    }
}

proof fn merging_moves_parts(
  parts: [Part],
  serves: [Size?],
  candidates: [Size],
  members: [Size],
  local: [Part],
  answer: [Size?],
) {
  require can_merge(parts, serves, candidates, members, local), answer.size <= local.size
  decreases answer.size

  spec after = merged(serves, candidates, members, answer)
  claim every k in answer.size..candidates.size { after[candidates[k]] is none }
  claim every member: Size {
    if member < members.size {
      is_permutation(
        serving(parts, after, members[member]),
        serving(local[..answer.size], answer, member),
      )
    }
  }

  claim every other: Size {
    members.has(other) or serving(parts, after, other) == serving(parts, serves, other)
  }

  if answer.size > 0 {
    last = answer.size - 1
    merging_moves_parts(parts, serves, candidates, members, local, answer[..last])
    prove local[..answer.size][..last] == local[..last]
    if answer[last] is some(member) and member < members.size {
      giving_adds_one(
        parts,
        merged(serves, candidates, members, answer[..last]),
        candidates[last],
        members[member],
      )
    }
  }
}

proof fn merging_keeps_whole(
  rules: Rules,
  requirements: [Requirement],
  parts: [Part],
  serves: [Size?],
  candidates: [Size],
  members: [Size],
  area: Area,
  answer: [Size?],
) {
  require can_merge(parts, serves, candidates, members, area.parts)
  require area.requirements.size == members.size
  require every member, index in members {
    index < requirements.size and area.requirements[member] == requirements[index]
  }

  require is_whole(rules, requirements, parts, serves), area.allows(rules, answer)

  spec after = merged(serves, candidates, members, answer)
  claim is_whole(rules, requirements, parts, after)

  merging_moves_parts(parts, serves, candidates, members, area.parts, answer)
  prove area.parts[..answer.size] == area.parts
  prove every member: Size {
    if member < members.size and after.has(members[member]) {
      meets(rules, requirements[members[member]], serving(parts, after, members[member]))
    }
  } by {
    order_is_ignored(
      rules,
      area.requirements[member],
      serving(parts, after, members[member]),
      serving(area.parts, answer, member),
    )
  }
}
