// What stores have.
import json { Json }
import ./names { Name, Repeated }
import ./placeholders { cleared_entries }

pub type Count = Int where it >= 0, "can't be negative"

// A kind of part that stores count. Parts with no known lot are counted by themselves.
pub data Item { model: Name, lot: Name? }

Item is Shown {
  fn text(self) -> Text {
    if @lot is some(lot) { "{@model} (lot {lot})" } else { @model }
  }
}

pub data Entry is Json { model: Name, lot: Name? = none, count: Count }

pub fn Entry.item(self) -> Item { Item { model: @model, lot: @lot } }

// `counts` is in the file's order.
pub data Stock { counts: Map<Item, Count> = Map() }

pub fn Stock.count(self, item: Item) -> Count { @counts.get(item) else 0 }

pub spec fn stocked(stock: Stock?, item: Item) -> Int {
  if stock is some(known) { known.count(item) } else { 0 }
}

// Placeholders are cleared first, so an entry with one repeats its model's entry with no lot.
pub fn parse(source: [u8], placeholder_lots: [Text]) -> Stock {
  claim if succeeds {
    result.is_just(cleared_entries(placeholder_lots, json.decode_strict<List<Entry>>(source)))
  }

  Stock(cleared_entries(placeholder_lots, json.decode_strict<List<Entry>>(source)))
}

// The stock has each entry's count, and nothing else.
pub spec fn Stock.is_just(self, entries: [Entry]) -> Bool {
  (every entry in entries { @counts.get(entry.item()) == entry.count })
    and every item, _ in @counts {
      any entry in entries { entry.item() == item }
    }
}

pub fn Stock.new(entries: [Entry]) -> Stock {
  claim if succeeds { result.is_just(entries) }
  claim succeeds == entries.all_distinct(entry => entry.item())

  var stock = Stock {}
  for entry in entries {
    if stock.counts.has(entry.item()) { fail Repeated { kind: "entry", name: "{entry.item()}" } }
    stock.counts[entry.item()] = entry.count
  }

  stock
}
