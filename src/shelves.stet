// What's left of the stock as parts are drawn, and which lot each should come from.
import ./names { Name }
import ./stock { Count, Item, Stock }

// Each model's lots are in the file's order, which settles ties.
pub type Shelves { by_model: Map<Name, Map<Name?, Count>> }

pub fn Shelves.new(stock: Stock) -> Shelves {
  claim every item: Item { result.left(item) == stock.count(item) }

  var shelves = Shelves { by_model: Map() }
  for item, count in stock.counts { shelves.set_left(item, count) }
  shelves
}

pub fn Shelves.left(self, item: Item) -> Count {
  lots = @by_model.get(item.model) else return 0
  lots.get(item.lot) else 0
}

fn Shelves.set_left(edit self, item: Item, count: Count) {
  claim every other: Item {
    @left(other) == if other == item { count } else { (old self).left(other) }
  }

  @by_model.get_or_insert(item.model, Map())[item.lot] = count
}

pub spec fn Shelves.have(self, items: [Item]) -> Bool {
  every item: Item { items.count_of(item) <= @left(item) }
}

pub fn Shelves.draw(edit self, items: [Item]) {
  proved require @have(items)
  claim every item: Item { @left(item) == (old self).left(item) - items.count_of(item) }

  for item in items { @set_left(item, @left(item) - 1) }
}

pub fn Shelves.put_back(edit self, items: [Item]) {
  claim every item: Item { @left(item) == (old self).left(item) + items.count_of(item) }

  for item in items { @set_left(item, @left(item) + 1) }
}

// Returns the model's entry with the fewest left above zero, once `taken` has been drawn.
pub fn Shelves.scarcest(self, model: Name, taken: [Item]) -> Item? {
  claim if result is some(item) { item.model == model and taken.count_of(item) < @left(item) }
  claim every item: Item {
    if result is none and item.model == model { @left(item) <= taken.count_of(item) }
  }

  lots = try @by_model.get(model)
  var best: Item? = none, fewest = 0
  for lot, count in lots {
    invariant every item: Item {
      if best is none and item.model == model and not _rest.has(item.lot) {
        @left(item) <= taken.count_of(item)
      }
    }

    left = count - taken.count(item => item.model == model and item.lot == lot)
    if left > 0 and (best is none or left < fewest) {
      best = Item { model, lot }
      fewest = left
    }
  }

  best
}

// Of the known lots that can fill a set of this size, returns the one that needs the fewest
// fetched, and then the one with the fewest left. `own` has the lot of each module that's there
// already.
pub fn Shelves.best_for_set(self, model: Name, size: Int, own: [Name?]) -> Item? {
  claim if result is some(item) {
    item.model == model and item.lot is not none and size <= own.count_of(item.lot) + @left(item)
  }

  claim every item: Item {
    if result is none and item.model == model and item.lot is not none and @left(item) > 0 {
      own.count_of(item.lot) + @left(item) < size
    }
  }

  lots = try @by_model.get(model)

  // A lot that's there already needs fewer fetched than any other, so the rest needn't be searched.
  started = own.filter(lot => {
    lot is not none
      and lots.get(lot) is some(left)
      and size - own.count(each => each == lot) <= left
  })

  topped_up = started.min_by(lot => {
    at = lots.position(lot) else panic("the lot is in stock")
    (size - own.count(each => each == lot), lots.value_at(at), at)
  })

  if topped_up is some(lot) { return Item { model, lot } }

  var best: Item? = none, fewest = 0
  for lot, left in lots {
    invariant every other, count in lots {
      if best is none and other is not none and not _rest.has(other) { count < size }
    }

    if lot is not none and size <= left and (best is none or left < fewest) {
      best = Item { model, lot }
      fewest = left
    }
  }

  best
}
