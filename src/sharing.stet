// Shares out the leftovers among the needs, the nearest first.
part of sourcing

// How far from a need a stage looks for leftovers.
type Reach = own_machine | neighbors | whole_batch

fn Reach.distance(self, machine_count: Size) -> Size {
  match self {
    :own_machine => 0
    :neighbors => 1
    :whole_batch => machine_count
  }
}

// The search has two steps. The index only counts leftovers, so it can quickly name the few
// machines that matter. `gather` then picks the parts from those, and settles ties between lots.
// That way the proofs needn't trust the index, which is only tested.
fn Floor.supply_within(edit self, rules: Rules, reach: Reach) {
  distance = reach.distance(@stations.size)

  // A need with a ban can take nothing but the ordered model, so it goes first.
  for (models, has_ban) in [
    (Models.ordered, true),
    (Models.ordered, false),
    (Models.approved, false),
  ] {
    for machine in 0..@stations.size {
      needs = copy @stations[machine].needs
      for at, need in needs {
        invariant every later in at..needs.size { is_open(@stations, needs[later]) }

        if need.requirement.has_ban != has_ban { continue }
        for recipe in models.recipes_for(need) {
          sources = @spares.nearest(need.requirement, recipe, machine, distance) else continue
          supply = @find_supply(rules, need, [recipe], sources) else continue
          @commit(rules, supply)
          break
        }
      }
    }
  }
}

// Finds neighbors that each hold what the other needs. This comes before one-way moves, which could
// take half of an exchange elsewhere.
fn Floor.undo_exchanges(edit self, rules: Rules) {
  for models in Models.all {
    for right in 1..@stations.size {
      // Each gets a turn to choose first, since one may take the only lot that suits the other.
      for (chooser, neighbor) in [(right - 1, right), (right, right - 1)] {
        while @find_exchange(rules, models, chooser, neighbor) is some((first, second)) {
          @commit(rules, first)
          @commit(rules, second)
        }
      }
    }
  }
}

fn Floor.find_exchange(
  self,
  rules: Rules,
  models: Models,
  chooser: Size,
  neighbor: Size,
) -> (Supply, Supply)? {
  proved require chooser != neighbor
  claim if result is some((first, second)) { first.is_whole() and second.is_whole() }
  claim if result is some((first, second)) {
    is_permitted(@verdicts, first)
      and is_permitted(@verdicts, second)
      and is_open(@stations, first.need)
      and is_open(@stations, second.need)
      and first.need.machine == chooser
      and second.need.machine == neighbor
      and are_spare(@stations, first.parts, [])
      and are_spare(@stations, second.parts, first.parts)
      and first.drawn.is_empty()
      and second.drawn.is_empty()
  }

  for need in copy @stations[chooser].needs {
    for recipe in models.recipes_for(need) {
      first = @find_supply(rules, need, [recipe], [chooser, neighbor]) else continue
      for other in copy @stations[neighbor].needs {
        second = @find_supply(
          rules,
          other,
          models.recipes_for(other),
          [neighbor, chooser],
          taken: first.parts,
        ) else continue
        return (first, second)
      }
    }
  }

  none
}

// `sources` has the machines that may give parts, the nearest first.
fn Floor.find_supply(
  self,
  rules: Rules,
  need: Need,
  recipes: [Recipe],
  sources: [Size],
  taken: [Leftover] = [],
) -> Supply? {
  proved require sources.all_distinct(source => source)
  proved require is_need(@verdicts, need)
  proved require every recipe in recipes { need.requirement.recipes.has(recipe) }
  claim if result is some(supply) { is_permitted(@verdicts, supply) and supply.is_whole() }
  claim if result is some(supply) {
    supply.need == need and are_spare(@stations, supply.parts, taken) and supply.drawn.is_empty()
  }

  for recipe in recipes {
    if @stations[need.machine].room.after(rules, need.requirement, recipe) is none { continue }
    if @gather(need, recipe, sources, taken) is some(parts) {
      return Supply { need, recipe, parts }
    }
  }

  none
}

// Returns the first of these machines' leftovers that are enough, of one lot if that's needed.
fn Floor.gather(
  self,
  need: Need,
  recipe: Recipe,
  sources: [Size],
  taken: [Leftover],
) -> List<Leftover>? {
  proved require sources.all_distinct(source => source)
  proved require need.requirement.recipes.has(recipe)
  claim if result is some(parts) { @may_give(recipe, parts, taken) }
  claim if result is some(parts) { Supply { need, recipe, parts }.is_whole() }

  var by_lot = Map<Name?, List<Leftover>>(), complete = List<List<Leftover>>()
  for done, source in sources {
    invariant @has_gathered(need, recipe, taken, by_lot, complete)
    invariant were_passed(by_lot, sources[..done], [])

    for at, leftover in @stations[source].leftovers {
      invariant @has_gathered(need, recipe, taken, by_lot, complete)
      invariant were_passed(by_lot, sources[..done], @stations[source].leftovers[..at])

      if not can_help(need.requirement, recipe, leftover.part) or taken.has(leftover) { continue }
      lot = if need.requirement.needs_one_lot(recipe) { leftover.part.lot } else { none }
      edit bundle = by_lot.get_or_insert(lot, [])
      if not is_short_of(need.requirement, recipe, bundle, leftover.part.model) { continue }
      prove not bundle.has(leftover)
      bundle.push(leftover)
      prove @may_give(recipe, bundle, taken)
      prove is_a_start(need.requirement, recipe, lot, bundle)
      proof a_full_bundle_is_whole(need, recipe, lot, bundle)
      if bundle.size == need.requirement.part_count(recipe) { complete.push(bundle) }
    }
  }

  // Keep the lot that the machine already has most of.
  complete.min_by(bundle => bundle.count(leftover => leftover.machine != need.machine))
}

fn can_help(requirement: Requirement, recipe: Recipe, part: Part) -> Bool {
  recipe.has(part.model) and (part.lot is not none or not requirement.needs_one_lot(recipe))
}

fn is_short_of(requirement: Requirement, recipe: Recipe, bundle: [Leftover], model: Name) -> Bool {
  wanted = requirement.slots.size * recipe.count(each => each == model)
  bundle.count(leftover => leftover.part.model == model) < wanted
}
