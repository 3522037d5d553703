// Shares out the stock among the needs that leftovers couldn't meet.
part of sourcing

fn Floor.draw_from_stock(edit self, rules: Rules) {
  claim every need: Need {
    if is_open(@stations, need) { @has_nothing_for(need) }
  }

  queue = List<Size>
    .filled_by(@stations.size, machine => machine)
    .sorted_by(machine => not @stations[machine].needs.any(need => need.requirement.has_ban))

  // Scarce parts should finish machines, so those that can't be finished go last.
  for models in Models.all {
    for machine in queue { @finish_or_leave(rules, machine, models) }
  }

  prove every machine: Size {
    if machine < @stations.size { queue.has(machine) }
  }

  for at, machine in queue {
    invariant every need: Need {
      if is_open(@stations, need) and queue[..at].has(need.machine) { @has_nothing_for(need) }
    }

    @take_turn(rules, machine, :approved)
  }
}

// Takes the machine's turn, and undoes it unless it meets every need.
fn Floor.finish_or_leave(edit self, rules: Rules, machine: Size, models: Models) {
  before = copy @stations[machine]
  supply_count = @supplies.size
  @take_turn(rules, machine, models)
  if @stations[machine].needs.is_empty() { return }
  spec tried = @supplies
  undone = @supplies.split_off(supply_count)
  prove tried == @supplies + undone and @supplies == old @supplies
  proof draws_add_up(undone)
  @shelves.put_back(undone.flat_map(supply => copy supply.drawn))
  for supply in undone { @spares.add(supply.parts) }
  @stations[machine] = before
}

fn Floor.take_turn(edit self, rules: Rules, machine: Size, models: Models) {
  claim @continues(old self, machine) and @has_no_more_than(old self)
  claim every need: Need {
    if models is :approved and need.machine == machine and is_open(@stations, need) {
      @has_nothing_for(need)
    }
  }

  @draw_for(rules, machine, :ordered)
  if models is :approved { @draw_for(rules, machine, :approved) }
}

fn Floor.draw_for(edit self, rules: Rules, machine: Size, models: Models) {
  claim @continues(old self, machine) and @has_no_more_than(old self)
  claim every need: Need {
    if models is :approved and need.machine == machine and is_open(@stations, need) {
      @has_nothing_for(need)
    }
  }

  needs = @stations[machine].needs.sorted_by(need => not need.requirement.has_ban)
  for at, need in needs {
    invariant every later in at..needs.size { is_open(@stations, needs[later]) }
    invariant @continues(old self, machine) and @has_no_more_than(old self)
    invariant every other: Need {
      if models is :approved and needs[..at].has(other) and is_open(@stations, other) {
        @has_nothing_for(other)
      }
    }

    supply = @find_in_stock(rules, need, models.recipes_for(need)) else continue
    prove is_local(supply)
    @commit(rules, supply)
  }
}

fn Floor.find_in_stock(self, rules: Rules, need: Need, recipes: [Recipe]) -> Supply? {
  proved require is_open(@stations, need)
  proved require every recipe in recipes { need.requirement.recipes.has(recipe) }
  claim if result is some(supply) {
    tops_up(supply, need, @stations[need.machine].leftovers, @shelves)
      and is_permitted(@verdicts, supply)
  }

  claim every item: Item {
    if result is none and recipes.has([item.model]) {
      not need.could_have(item, @shelves.left(item), @stations[need.machine].leftovers)
    }
  }

  own = @stations[need.machine].leftovers
  for at, recipe in recipes {
    invariant every item: Item {
      if recipes[..at].has([item.model]) { not need.could_have(item, @shelves.left(item), own) }
    }

    if @stations[need.machine].room.after(rules, need.requirement, recipe) is none { continue }
    found = if need.requirement.needs_one_lot(recipe) {
      from_one_lot(@shelves, need, recipe, own)
    } else {
      from_any_lots(rules, @shelves, need, recipe, own)
    }

    if found is not none { return found }
  }

  none
}

// The supply fills the need whole, with some of these leftovers and parts that the shelves have.
spec fn tops_up(supply: Supply, need: Need, own: [Leftover], shelves: Shelves) -> Bool {
  supply.need == need
    and supply.is_whole()
    and shelves.have(supply.drawn)
    and supply.parts.all_distinct(given => given)
    and (every given in supply.parts { own.has(given) and supply.recipe.has(given.part.model) })
    and every item in supply.drawn { supply.recipe.has(item.model) }
}

// Fills a set of several modules. `own` has the leftovers that its machine would return.
fn from_one_lot(shelves: Shelves, need: Need, recipe: Recipe, own: [Leftover]) -> Supply? {
  proved require need.requirement.recipes.has(recipe) and need.requirement.needs_one_lot(recipe)
  proved require own.all_distinct(leftover => leftover)
  claim if result is some(supply) { tops_up(supply, need, own, shelves) }
  claim every item: Item {
    if result is none and recipe == [item.model] {
      not need.could_have(item, shelves.left(item), own)
    }
  }

  size = need.requirement.part_count(recipe)
  modules = own.filter(leftover => leftover.part.model == recipe[0])
  item = try shelves.best_for_set(recipe[0], size, modules.map(module => module.part.lot))
  parts = copy modules.filter(module => module.part.lot == item.lot).first_items(size)
  drawn = List.filled(size - parts.size, item)
  prove modules.all_distinct(module => module)
  prove modules.filter(module => module.part.lot == item.lot).all_distinct(module => module)
  prove every given in parts {
    given.part.model == item.model and given.part.lot == item.lot
  }

  proof one_lot_is_whole(Supply { need, recipe, parts, drawn }, item)
  Supply { need, recipe, parts, drawn }
}

// Fills one line, with one part or a pair.
fn from_any_lots(
  rules: Rules,
  shelves: Shelves,
  need: Need,
  recipe: Recipe,
  own: [Leftover],
) -> Supply? {
  proved require need.requirement.recipes.has(recipe) and not need.requirement.needs_one_lot(recipe)
  claim if result is some(supply) { tops_up(supply, need, own, shelves) }
  claim every item: Item {
    if result is none and recipe == [item.model] {
      not need.could_have(item, shelves.left(item), own)
    }
  }

  group = rules.group(need.requirement.slots[0])
  var parts = List<Leftover>(), drawn = List<Item>()
  for at, model in recipe {
    invariant parts.size + drawn.size == at and shelves.have(drawn)
    invariant parts.all_distinct(given => given)
    invariant every name: Name {
      count_model(parts, name) + drawn.count(item => item.model == name)
        == recipe[..at].count_of(name)
    }

    usable = own.filter(leftover => leftover.part.model == model and not parts.has(leftover))

    // One that can stay where it is saves a step.
    if usable.min_by(leftover => rules.group(leftover.part.slot) != group) is some(kept) {
      parts.push(kept)
    } else {
      drawn.push(try shelves.scarcest(model, taken: drawn))
    }
  }

  Supply { need, recipe, parts, drawn }
}
