// Shares out the stock among the needs that leftovers couldn't meet.
part of sourcing

fn Line.draw_from_stock(edit self, rules: Rules) {
  queue = List<Size>
    .filled_by(@stations.size, machine => machine)
    .sorted_by(machine => not @stations[machine].needs.any(need => need.requirement.has_ban))

  // Scarce parts should finish machines, so those that can't be finished go last.
  for models in Models.all {
    for machine in queue { @finish_or_leave(rules, machine, models) }
  }

  for machine in queue { @take_turn(rules, machine, :approved) }

  @supplies.sort_by(supply => supply.rank(@verdicts))
}

// Takes the machine's turn, and undoes it unless it meets every need.
fn Line.finish_or_leave(edit self, rules: Rules, machine: Size, models: Models) {
  before = copy @stations[machine]
  supply_count = @supplies.size
  @take_turn(rules, machine, models)
  if @stations[machine].needs.is_empty() { return }
  @shelves.put_back(@supplies.split_off(supply_count).flat_map(supply => copy supply.drawn))
  @stations[machine] = before
}

fn Line.take_turn(edit self, rules: Rules, machine: Size, models: Models) {
  @draw_for(rules, machine, :ordered)
  if models is :approved { @draw_for(rules, machine, :approved) }
}

fn Line.draw_for(edit self, rules: Rules, machine: Size, models: Models) {
  for need in copy @stations[machine].needs {
    supply = @find_in_stock(rules, need, need.recipes(models)) else continue
    @commit(rules, supply)
  }
}

fn Line.find_in_stock(self, rules: Rules, need: Need, recipes: [Recipe]) -> Supply? {
  own = @stations[need.machine].leftovers
  for recipe in recipes {
    if @stations[need.machine].room.after(rules, need.requirement, recipe) is none { continue }
    found = if need.requirement.needs_one_lot(recipe) {
      from_one_lot(@shelves, need, recipe, own)
    } else {
      from_any_lots(rules, @shelves, need, recipe, own)
    }

    if found is not none { return found }
  }

  none
}

// Fills a set of several modules. `own` has the leftovers that its machine would return.
fn from_one_lot(shelves: Shelves, need: Need, recipe: Recipe, own: [Leftover]) -> Supply? {
  size = need.requirement.part_count(recipe)
  modules = own.filter(leftover => leftover.part.model == recipe[0])
  item = try shelves.best_for_set(recipe[0], size, modules.map(module => module.part.lot))
  parts = copy modules.filter(module => module.part.lot == item.lot).first_items(size)
  Supply { need, recipe, parts, drawn: List.filled(size - parts.size, item) }
}

// Fills one line, with one part or a pair.
fn from_any_lots(
  rules: Rules,
  shelves: Shelves,
  need: Need,
  recipe: Recipe,
  own: [Leftover],
) -> Supply? {
  group = rules.group(need.requirement.slots[0])
  var parts = List<Leftover>(), drawn = List<Item>()
  for model in recipe {
    usable = own.filter(leftover => leftover.part.model == model and not parts.has(leftover))

    // One that can stay where it is saves a step.
    if usable.min_by(leftover => rules.group(leftover.part.slot) != group) is some(kept) {
      parts.push(kept)
    } else {
      drawn.push(try shelves.scarcest(model, taken: drawn))
    }
  }

  Supply { need, recipe, parts, drawn }
}

// Supplies of leftovers alone stay first. The rest go by machine, and then by `missing` line.
fn Supply.rank(self, verdicts: [Verdict]) -> (Int, Int) {
  if @drawn.is_empty() { return (-1, 0) }
  :rework(findings) = verdicts[@need.machine] else panic("only a machine in rework has needs")
  line = findings.requirements.find(@need.requirement) else panic("a need is a requirement")
  (@need.machine, line)
}
