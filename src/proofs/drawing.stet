// Lemmas about what's drawn from the stock.
part of sourcing

proof fn draws_add_up(supplies: [Supply]) {
  claim every item: Item {
    supplies.flat_map(supply => copy supply.drawn).count_of(item) == times_drawn(supplies, item)
  }

  if supplies.size > 0 { draws_add_up(supplies[..supplies.size - 1]) }
}

proof fn one_lot_is_whole(supply: Supply, item: Item) {
  spec requirement = supply.need.requirement

  require requirement.is_matched, requirement.recipes.has(supply.recipe)
  require item.model == supply.recipe[0], item.lot is not none
  require supply.parts.size + supply.drawn.size == requirement.slots.size * supply.recipe.size
  require every given in supply.parts {
    given.part.model == item.model and given.part.lot == item.lot
  }

  require every other in supply.drawn { other == item }

  claim supply.is_whole()

  prove every model: Name {
    supply.recipe.count_of(model) == (if model == item.model { supply.recipe.size } else { 0 })
      and count_model(supply.parts, model)
        == (if model == item.model { supply.parts.size } else { 0 })
      and supply.drawn.count(other => other.model == model)
        == if model == item.model { supply.drawn.size } else { 0 }
  }
}
