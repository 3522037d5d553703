// Terms and a lemma which show that a supply stays whole when a part is traded for one just like
// it.
part of sourcing

spec fn has_like(supply: Supply, piece: Piece, part: Part) -> Bool {
  match piece {
    :leftover(at) => supply.parts.get(at) is some(given)
      and given.part.model == part.model
      and given.part.lot == part.lot
    :drawn(at) => supply.drawn.get(at) == Item { model: part.model, lot: part.lot }
  }
}

// The supply has as many of each model as it had, and is still of one lot if it was.
spec fn is_as_good_as(supply: Supply, earlier: Supply) -> Bool {
  supply.need == earlier.need
    and supply.recipe == earlier.recipe
    and supply.part_count() == earlier.part_count()
    and (every model: Name { supply.count_of(model) == earlier.count_of(model) })
    and every lot: Name? {
      if earlier.is_of_lot(lot) { supply.is_of_lot(lot) }
    }
}

proof fn stays_whole(earlier: Supply, supply: Supply) {
  require earlier.is_whole(), is_as_good_as(supply, earlier)
  claim supply.is_whole()
}
