// What stores have.
import json { Json }
import ./names { Name, Repeated }
import ./placeholders { clear_lot, cleared_lot }
import ./rules { Rules }

pub type Count = Int where it >= 0, "can't be negative"

// A kind of part that stores count. Parts with no known lot are counted by themselves.
pub data Item { model: Name, lot: Name? }

Item is Shown {
  fn text(self) -> Text {
    if @lot is some(lot) { "{@model} (lot {lot})" } else { @model }
  }
}

pub data Entry is Json { model: Name, lot: Name? = none, count: Count }

pub fn Entry.item(self) -> Item { Item { model: @model, lot: @lot } }

// `counts` is in the file's order.
pub data Stock { counts: Map<Item, Count> = Map() }

pub fn Stock.count(self, item: Item) -> Count { @counts.get(item) else 0 }

pub spec fn stocked(stock: Stock?, item: Item) -> Int {
  if stock is some(known) { known.count(item) } else { 0 }
}

// Placeholders are cleared first, so an entry with one repeats its model's entry with no lot.
pub fn parse(source: [u8], rules: Rules) -> Stock {
  claim if succeeds {
    result.is_just(cleared(rules, json.decode_strict<List<Entry>>(source)))
  }

  Stock(cleared(rules, json.decode_strict<List<Entry>>(source)))
}

// Returns the entries as if they had no lot in place of a placeholder.
fn cleared(rules: Rules, take entries: List<Entry>) -> List<Entry> {
  claim result.size == (old entries).size
  claim every at, entry in old entries {
    result[at] == Entry { ..entry, lot: cleared_lot(rules, entry.lot) }
  }

  for edit entry in entries { clear_lot(rules, edit entry.lot) }
  entries
}

// The stock has each entry's count, and nothing else.
pub spec fn Stock.is_just(self, entries: [Entry]) -> Bool {
  (every entry in entries { @counts.get(entry.item()) == entry.count })
    and every item, _ in @counts {
      any entry in entries { entry.item() == item }
    }
}

pub fn Stock.new(entries: [Entry]) -> Stock {
  claim if succeeds { result.is_just(entries) }
  claim succeeds == entries.all_distinct(entry => entry.item())

  var stock = Stock {}
  for entry in entries {
    if stock.counts.has(entry.item()) { fail Repeated { kind: "entry", name: "{entry.item()}" } }
    stock.counts[entry.item()] = entry.count
  }

  stock
}
