// Terms and a lemma which show that a supply stays whole when a part is traded for one just like
// it.
part of sourcing

spec fn Supply.has_like(self, piece: Piece, part: Part) -> Bool {
  match piece {
    :leftover(at) => @parts.get(at) is some(given)
      and given.part.model == part.model
      and given.part.lot == part.lot
    :drawn(at) => @drawn.get(at) == Item { model: part.model, lot: part.lot }
  }
}

spec fn Supply.is_of_lot(self, lot: Name?) -> Bool {
  (every given in @parts { given.part.lot == lot }) and every item in @drawn { item.lot == lot }
}

// The supply has as many of each model as it had, and is still of one lot if it was.
spec fn Supply.is_as_good_as(self, earlier: Supply) -> Bool {
  @need == earlier.need
    and @recipe == earlier.recipe
    and @parts.size + @drawn.size == earlier.parts.size + earlier.drawn.size
    and (every model: Name {
      count_model(@parts, model) + @drawn.count(item => item.model == model)
        == count_model(earlier.parts, model) + earlier.drawn.count(item => item.model == model)
    })
    and every lot: Name? {
      if earlier.is_of_lot(lot) { @is_of_lot(lot) }
    }
}

proof fn stays_whole(earlier: Supply, supply: Supply) {
  require earlier.is_whole(), supply.is_as_good_as(earlier)
  claim supply.is_whole()
}
