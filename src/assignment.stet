// Finds the best way to give a machine's parts to its requirements.
//
// Requirements that take one part each are a matching problem, which is quick to solve. Those that
// take several parts aren't, so a search tries each choice for them, and matches the rest.
part proofs/assignment

import graph
import ./batch { Part }
import ./names { Name }
import ./requirements { Requirement, is_bystander }
import ./room { Room }
import ./rules { Recipe, Rules }
import ./meeting {
  fitted, follows, giving_adds_one, is_whole, meets, order_is_ignored, serving, slots_in,
}

// Requirements that compete for the same parts, and those parts. Each area is searched by itself,
// so that the choices in different areas don't multiply.
data Area { requirements: List<Requirement>, parts: List<Part> }

// A way to meet a requirement with several parts. With no lot, they may come from any.
data Way { recipe: Recipe, lot: Name? }

spec fn Way.is_for(self, requirement: Requirement) -> Bool {
  requirement.recipes.has(@recipe) and (@lot is not none or not requirement.is_matched)
}

// A partial answer for an area.
data Draft { serves: List<Size?>, room: Room }

// All that the rest of the search depends on. Many orders of choices lead to the same position.
data Position { is_used: List<Bool>, is_met: List<Bool>, score: Score, first_way: Size }

// Higher is better, and the first field matters most.
data Score is Ordered { is_complete: Bool, met_lines: Int, exact_lines: Int }

data Answer { serves: List<Size?>, score: Score }

// No part serves a requirement that doesn't allow its model.
pub spec fn is_approved(requirements: [Requirement], parts: [Part], serves: [Size?]) -> Bool {
  serves.size == parts.size and every at in 0..parts.size {
    if serves[at] is some(index) {
      index < requirements.size and requirements[index].allows(parts[at].model)
    }
  }
}

spec fn Area.allows(self, rules: Rules, serves: [Size?]) -> Bool {
  is_approved(@requirements, @parts, serves) and is_whole(rules, @requirements, @parts, serves)
}

// Returns, for each part, the index of the one requirement that it serves, if any. If an area's
// parts can meet all its requirements with none left over, they do, and otherwise they fill as many
// lines as they can. Either way, as many of those lines as possible get the ordered model, and of
// lines for one model, those with a ban come first. A part of an ignored model may serve a
// requirement, but needn't.
pub fn assign(rules: Rules, requirements: [Requirement], parts: [Part], room: Room) -> List<Size?> {
  claim is_approved(requirements, parts, result)
  claim is_whole(rules, requirements, parts, result)

  var serves = List<Size?>.filled(parts.size, none)
  areas = area_names(rules, requirements)
  parts_by_area = indexes(parts).group_by(index => {
    part = parts[index]
    if is_bystander(rules, requirements, part) { none } else { areas.get(rules.group(part.slot)) }
  })

  in_search_order = indexes(requirements).sorted_by(index => search_key(rules, requirements[index]))
  requirements_by_area =
    in_search_order.group_by(index => areas.get(rules.group(requirements[index].slots[0])))
  prove in_search_order.all_distinct(index => index)
  prove every _, members in requirements_by_area { members.all_distinct(index => index) }
  prove are_separate(parts_by_area)
  prove are_separate(requirements_by_area)
  for name, members in requirements_by_area {
    invariant is_approved(requirements, parts, serves)
    invariant is_whole(rules, requirements, parts, serves)
    invariant every later, waiting in requirements_by_area {
      if _rest.has(later) {
        every index in waiting { not serves.has(index) }
      }
    }

    invariant every later, waiting in parts_by_area {
      if _rest.has(later) {
        every at in waiting { at < serves.size and serves[at] is none }
      }
    }

    candidates = parts_by_area.get(name) else continue
    area = Area {
      requirements: members.map(index => requirements[index]),
      parts: candidates.map(index => parts[index]),
    }

    blank = Draft { serves: List.filled(candidates.size, none), room: copy room }
    var best = area.finish(rules, blank.serves), seen = Set<Position>()
    area.search(rules, blank, 0, 0, edit best, edit seen)
    spec before = serves
    proof merging_keeps_whole(
      rules, requirements, parts, before, candidates, members, area, best.serves,
    )
    for index, served in best.serves {
      invariant serves == merged(before, candidates, members, best.serves[..index])

      if served is some(member) { serves[candidates[index]] = members[member] }
    }
  }

  serves
}

fn indexes<T>(items: [T]) -> List<Size> { List.filled_by(items.size, index => index) }

// Maps each ordered slot group to its area. A matched set joins all of its groups into one area.
fn area_names(rules: Rules, requirements: [Requirement]) -> Map<Name, Name> {
  var areas = Map<Name, Name>()
  for requirement in requirements {
    joined = requirement.slots
      .map(slot => rules.group(slot))
      .map(group => copy areas.get_or_insert(group, group))
    if joined.size == 1 { continue }
    for _, edit area in areas {
      if joined.has(area) { area = joined[0] }
    }
  }

  areas
}

// Matched sets go first, since only they care which lot they get. Interchangeable requirements end
// up next to each other.
fn search_key(rules: Rules, requirement: Requirement) -> (Bool, Name, Name, Int) {
  group = rules.group(requirement.slots[0])
  (not requirement.is_matched, group, requirement.model, requirement.recipes.size)
}

// Replaces `best` with any better answer that adds to the draft, giving several parts only to the
// requirements from `start` on. A run of interchangeable requirements is filled from its front,
// with its ways in order from `first_way`, so each combination is tried once.
fn Area.search(
  self,
  rules: Rules,
  draft: Draft,
  start: Size,
  first_way: Size,
  edit best: Answer,
  edit seen: Set<Position>,
) {
  proved require @allows(rules, draft.serves) and @allows(rules, best.serves)
  proved require every served in draft.serves {
    if served is some(index) { index < start }
  }

  claim @allows(rules, best.serves)

  for index in start..@requirements.size {
    is_repeat = index > 0 and @requirements[index].is_like(rules, @requirements[index - 1])
    if is_repeat and index > start { continue }
    ways = @ways(@requirements[index])
    if ways.is_empty() { continue }
    limit = @limit(rules, draft, index)
    for way in (if is_repeat { first_way } else { 0 })..ways.size {
      if best.score >= limit { return }
      next = @give(rules, draft, index, ways[way]) else continue
      position = @position(rules, next, way)
      if seen.has(position) { continue }
      seen.add(position)
      answer = @finish(rules, next.serves)
      if answer.score > best.score { best = answer }
      @search(rules, next, index + 1, way, edit best, edit seen)
    }
  }
}

// No answer that adds to the draft, giving several parts only to the requirements from `start` on,
// scores higher than this. It counts the free parts by model, and ignores their lots and groups.
fn Area.limit(self, rules: Rules, draft: Draft, start: Size) -> Score {
  var free = Map<Name, Int>()
  for at, part in @parts {
    if draft.serves[at] is none { free.increment(part.model) }
  }

  // The lines that the free parts are enough for, by ordered model, and the recipes they could use.
  var wanted = Map<Name, Int>(), recipes = Set<Recipe>()
  for index, requirement in @requirements {
    if draft.serves.has(index) { continue }
    usable = requirement.recipes.filter(recipe => {
      (index >= start or requirement.part_count(recipe) == 1) and recipe.all(model => {
        (free.get(model) else 0) >= requirement.slots.size * recipe.count(each => each == model)
      })
    })

    if usable.is_empty() { continue }
    wanted.get_or_insert(requirement.model, 0) += requirement.slots.size
    recipes.extend(usable)
  }

  so_far = @score(rules, draft.serves)
  spare_slots = draft.room.spare_beside(rules, @requirements)
  added = min(wanted.values().sum(), most_lines(free, recipes, spare_slots))
  exact = wanted.map((model, count) => min(count, free.get(model) else 0)).sum()

  // To use every part that isn't ignored, each one beyond one for every line has to go in a pair.
  free.retain((model, _) => not rules.is_ignored(model))
  pairs = max(free.values().sum() - added, 0)
  is_complete = so_far.met_lines + added == @line_count()
    and pairs <= added
    and free.all((model, _) => recipes.any(recipe => recipe.has(model)))
  Score {
    is_complete,
    met_lines: so_far.met_lines + added,
    exact_lines: so_far.exact_lines + min(exact, if is_complete { added - pairs } else { added }),
  }
}

// `free` counts parts by model. They can't fill more lines than this, if each pair needs a spare
// slot.
fn most_lines(free: Map<Name, Int>, recipes: Set<Recipe>, spare_slots: Int) -> Int {
  var singles = 0, twins = 0, mixable = 0
  for model, count in free {
    if recipes.has([model]) {
      singles += count
    } else if recipes.any(recipe => recipe.has(model) and recipe.any(other => other != model)) {
      mixable += count
    } else if recipes.has([model, model]) {
      twins += count / 2
    }
  }

  singles + min(twins + mixable / 2, spare_slots)
}

fn Area.position(self, rules: Rules, draft: Draft, first_way: Size) -> Position {
  Position {
    is_used: draft.serves.map(served => served is not none),
    is_met: indexes(@requirements).map(index => draft.serves.has(index)),
    score: @score(rules, draft.serves),
    first_way,
  }
}

fn Area.ways(self, requirement: Requirement) -> List<Way> {
  claim every way in result { way.is_for(requirement) }

  var ways = List<Way>()
  for recipe in requirement.recipes {
    if requirement.needs_one_lot(recipe) {
      for part in @parts {
        if part.model == recipe[0] and part.lot is not none {
          ways.push_unique(Way { recipe, lot: part.lot })
        }
      }
    } else if requirement.part_count(recipe) > 1 {
      ways.push(Way { recipe, lot: none })
    }
  }

  ways
}

// Returns the draft with one more requirement met, or none if the parts or the room are lacking.
fn Area.give(self, rules: Rules, draft: Draft, index: Size, way: Way) -> Draft? {
  proved require @allows(rules, draft.serves) and not draft.serves.has(index)
  proved require index < @requirements.size and way.is_for(@requirements[index])
  claim if result is some(next) { @allows(rules, next.serves) }
  claim if result is some(next) {
    every served in next.serves { served == index or draft.serves.has(served) }
  }

  var serves = copy draft.serves
  spec slots = @requirements[index].slots
  spec var given: [Part] = []
  for line, slot in @requirements[index].slots {
    for piece, model in way.recipe {
      invariant @has_given(draft.serves, serves, index, way, given)

      // `given` is a whole recipe for each earlier line, and the first pieces of this one's.
      invariant is_partway(rules, slots[..line], way.recipe, slot, piece, given)

      found = try indexes(@parts).first_where(at => {
        part = @parts[at]
        serves[at] is none
          and part.model == model
          and (way.lot is none or part.lot == way.lot)
          and rules.group(part.slot) == rules.group(slot)
      })

      proof gives_one_more(self, draft.serves, serves, index, way, given, found)
      proof gets_further(rules, slots[..line], way.recipe, slot, piece, given, @parts[found])
      spec given = given + [@parts[found]]
      serves[found] = index
    }

    proof finishes_a_line(rules, slots, line, way.recipe, given)
  }

  proof giving_ends_well(self, rules, draft.serves, serves, index, way, given)
  Draft { serves, room: try draft.room.after(rules, @requirements[index], way.recipe) }
}

// Returns the best answer that gives the open requirements one part each. The cheapest matching may
// use an ignored part and leave another over, so one that avoids ignored parts is tried too.
fn Area.finish(self, rules: Rules, serves: List<Size?>) -> Answer {
  proved require @allows(rules, serves)
  claim @allows(rules, result.serves)

  cheapest = @match_free(rules, serves, avoids_ignored: false)
  if not @parts.any(part => rules.is_ignored(part.model)) { return cheapest }
  avoiding = @match_free(rules, serves, avoids_ignored: true)
  if avoiding.score >= cheapest.score { avoiding } else { cheapest }
}

// Matches the free parts, one each, with the requirements that are still open.
fn Area.match_free(self, rules: Rules, take serves: List<Size?>, avoids_ignored: Bool) -> Answer {
  proved require @allows(rules, serves)
  claim @allows(rules, result.serves)

  open = indexes(@requirements).filter(index => not serves.has(index))
  free = indexes(@parts).filter(index => serves[index] is none)
  var costs = List<u32>()
  for index in open {
    for part in free {
      is_avoided = avoids_ignored and rules.is_ignored(@parts[part].model)
      penalty = if is_avoided { unmet_cost(open.size) } else { 0 }
      costs.push(u32(cost(rules, @requirements[index], @parts[part], open.size) + penalty))
    }
  }

  var matching = graph.min_cost_assignment(open.size, free.size, costs)
    .map(chosen => chosen.map(column => free[column]))
  @put_bans_first(rules, open, edit matching)
  for row, chosen in matching {
    invariant every later in row..open.size { not serves.has(open[later]) }

    part = chosen else continue
    if serves[part] is not none { panic("the matching gives each part to one row") }
    if not @requirements[open[row]].accepts_alone(rules, @parts[part]) { continue }
    proof one_part_is_enough(self, rules, serves, part, open[row])
    serves[part] = open[row]
  }

  score = @score(rules, serves)
  Answer { serves, score }
}

// `matching` has a part for each open requirement, which it may not accept. An unfilled line with a
// ban takes the ordered model from an equivalent line with none, which could take a substitute
// later.
//
// This is apart from `cost` on purpose. Many matchings cost the same, and a weight for bans would
// change which of them is found, even where no ban was passed over. A swap here leaves every other
// tie as it was settled.
fn Area.put_bans_first(self, rules: Rules, open: [Size], edit matching: [Size?]) {
  for row, index in open {
    banned = @requirements[index]
    if not banned.has_ban { continue }
    if matching[row] is some(own) and banned.accepts_alone(rules, @parts[own]) { continue }
    var rivals = List<(Bool, Size)>()
    for other in reverse 0..open.size {
      rival = @requirements[open[other]]
      part = @parts[matching[other] else continue]
      if not rival.has_ban
          and rival.model == banned.model
          and rival.accepts_alone(rules, part)
          and banned.accepts_alone(rules, part) {
        rivals.push((rival.slots.has(part.slot), other))
      }
    }

    // A line whose part is in its own slot gives way only if no other can.
    (_, other) = rivals.min_by(rival => rival.0) else continue
    matching.swap(row, other)
  }
}

// An unmet line costs more than any number of substitutes, and a substitute costs more than any
// number of parts that are in an equivalent slot. Bans are left to `put_bans_first`.
fn cost(rules: Rules, requirement: Requirement, part: Part, line_count: Size) -> Int {
  substitute_cost = line_count + 1
  if not requirement.accepts_alone(rules, part) { return unmet_cost(line_count) }
  model_cost = if part.model == requirement.model { 0 } else { substitute_cost }
  model_cost + if requirement.slots.has(part.slot) { 0 } else { 1 }
}

fn unmet_cost(line_count: Size) -> Int { (line_count + 1) * (line_count + 2) }

fn Area.score(self, rules: Rules, serves: [Size?]) -> Score {
  var met_lines = 0, exact_lines = 0
  for index, requirement in @requirements {
    part = serves.find(index) else continue
    met_lines += requirement.slots.size
    if @parts[part].model == requirement.model { exact_lines += requirement.slots.size }
  }

  is_complete = met_lines == @line_count()
    and indexes(@parts).all(at => serves[at] is not none or rules.is_ignored(@parts[at].model))
  Score { is_complete, met_lines, exact_lines }
}

fn Area.line_count(self) -> Int { @requirements.sum(requirement => requirement.slots.size) }
