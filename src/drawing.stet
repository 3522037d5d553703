// Shares out the stock among the needs that leftovers couldn't meet.
part of sourcing

fn Line.draw_from_stock(edit self, rules: Rules) {
  for machine in 0..@stations.size {
    for models in Models.all { @draw_for(rules, machine, models) }
  }

  @supplies.sort_by(supply => supply.rank(@verdicts))
}

fn Line.draw_for(edit self, rules: Rules, machine: Size, models: Models) {
  for need in copy @stations[machine].needs {
    supply = @find_in_stock(rules, need, need.recipes(models)) else continue
    @commit(rules, supply)
  }
}

fn Line.find_in_stock(self, rules: Rules, need: Need, recipes: [Recipe]) -> Supply? {
  for recipe in recipes {
    if @stations[need.machine].room.after(rules, need.requirement, recipe) is none { continue }
    found = if need.requirement.needs_one_lot(recipe) {
      from_one_lot(@shelves, need, recipe)
    } else {
      from_any_lots(@shelves, need, recipe)
    }

    if found is not none { return found }
  }

  none
}

fn from_one_lot(shelves: Shelves, need: Need, recipe: Recipe) -> Supply? {
  size = need.requirement.part_count(recipe)
  item = try shelves.best_for_set(recipe[0], size)
  Supply { need, recipe, parts: [], drawn: List.filled(size, item) }
}

// Fills a need that has one line.
fn from_any_lots(shelves: Shelves, need: Need, recipe: Recipe) -> Supply? {
  var drawn = List<Item>()
  for model in recipe { drawn.push(try shelves.scarcest(model, taken: drawn)) }
  Supply { need, recipe, parts: [], drawn }
}

// Supplies of leftovers alone stay first. The rest go by machine, and then by `missing` line.
fn Supply.rank(self, verdicts: [Verdict]) -> (Int, Int) {
  if @drawn.is_empty() { return (-1, 0) }
  :rework(findings) = verdicts[@need.machine] else panic("only a machine in rework has needs")
  line = findings.requirements.find(@need.requirement) else panic("a need is a requirement")
  (@need.machine, line)
}
