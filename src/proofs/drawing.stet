// Terms and lemmas which show that the stock isn't overdrawn, and that what's short can't be
// filled.
part of sourcing

proof fn draws_add_up(supplies: [Supply]) {
  claim every item: Item {
    supplies.flat_map(supply => copy supply.drawn).count_of(item) == times_drawn(supplies, item)
  }

  if supplies.size > 0 { draws_add_up(supplies[..supplies.size - 1]) }
}

proof fn one_lot_is_whole(supply: Supply, item: Item) {
  spec requirement = supply.need.requirement

  require requirement.is_matched, requirement.recipes.has(supply.recipe)
  require item.model == supply.recipe[0], item.lot is not none
  require supply.part_count() == requirement.slots.size * supply.recipe.size
  require every given in supply.parts {
    given.part.model == item.model and given.part.lot == item.lot
  }

  require every other in supply.drawn { other == item }

  claim supply.is_whole()

  prove every model: Name {
    supply.recipe.count_of(model) == (if model == item.model { supply.recipe.size } else { 0 })
      and count_model(supply.parts, model)
        == (if model == item.model { supply.parts.size } else { 0 })
      and supply.drawn.count(other => other.model == model)
        == if model == item.model { supply.drawn.size } else { 0 }
  }
}

// All that has happened since is that this machine has drawn.
spec fn Floor.continues(self, earlier: Floor, machine: Size) -> Bool {
  @supplies.size >= earlier.supplies.size
    and @supplies[..earlier.supplies.size] == earlier.supplies
    and differ_only_at(@stations, earlier.stations, machine)
}

spec fn differ_only_at(stations: [Station], earlier: [Station], machine: Size) -> Bool {
  stations.size == earlier.size and every other in 0..stations.size {
    other == machine or identical(stations[other], earlier[other])
  }
}

// The supply takes no leftover from another machine.
spec fn is_local(supply: Supply) -> Bool {
  every given in supply.parts { given.machine == supply.need.machine }
}

spec fn Floor.has_nothing_for(self, need: Need) -> Bool {
  need.machine < @stations.size and every item: Item {
    not need.could_have(item, @shelves.left(item), @stations[need.machine].leftovers)
  }
}

// The stock, the needs and the leftovers only dwindle, so what can't be filled now never can.
spec fn Floor.has_no_more_than(self, earlier: Floor) -> Bool {
  have_no_more_than(@stations, earlier.stations)
    and (every need: Need {
      if is_open(@stations, need) { is_open(earlier.stations, need) }
    })
    and every item: Item { @shelves.left(item) <= earlier.shelves.left(item) }
}

spec fn have_no_more_than(stations: [Station], earlier: [Station]) -> Bool {
  stations.size == earlier.size and every machine: Size {
    every item: Item {
      if machine < stations.size {
        own_count(stations[machine].leftovers, machine, item)
          <= own_count(earlier[machine].leftovers, machine, item)
      }
    }
  }
}
