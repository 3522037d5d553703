// A short notation for tests. An order's line is SLOT=MODEL, followed by ! if it bans substitutes.
// A part is SLOT=MODEL or SLOT=MODEL/LOT, and a slot by itself is reported as empty.
import json
import unicode
import ./batch { Machine, Part }
import ./names { Name }
import ./orders { Line, Order }
import ./rules { Rules, RulesFile }
import ./stock { Entry }

// D1 to D4 are equivalent, and so are A1 with A2, and B1 with B2. Every other slot stands alone.
const rules_json = `
  {
    "equivalent_slots": [["D1", "D2", "D3", "D4"], ["A1", "A2"], ["B1", "B2"]],
    "substitutes": [
      {"for": "X", "use": ["Y"]},
      {"for": "Y", "use": ["Z"]},
      {"for": "BIG", "use": ["X", "X"]},
      {"for": "BIG", "use": ["X", "Z"]},
      {"for": "BIG", "use": ["W"]},
      {"for": "M32", "use": ["M16", "M16"]},
      {"for": "M16", "use": ["N16"]},
      {"for": "X", "use": ["N16"]}
    ],
    "matched_sets": ["M16", "M32"]
  }
  `

pub fn sample_rules() -> Rules { rules.parse(rules_json) }

pub fn sample_rules_ignoring(models: Str) -> Rules {
  Rules(RulesFile { ..sample_file(), ignored_models: models.words().map(word => Name(word)) })
}

pub fn sample_file() -> RulesFile { json.decode_strict<RulesFile>(rules_json) }

fn slot_and_rest(word: Str) -> (Text, Text) {
  (slot, some(rest)) = word.cut('=') else panic("expected SLOT=MODEL")
  (slot, rest)
}

pub fn order_of(lines: Str, id: Str = "SO-0") -> Order {
  Order {
    id,
    ban_substitutes: false,
    lines: lines.words().map(word => {
      (slot, rest) = slot_and_rest(word)
      Line { slot, model: rest.trim_suffix("!"), ban_substitutes: rest.ends_with("!") }
    }),
  }
}

pub fn machine_of(parts: Str, id: Str = "PC-0", order: Str = "SO-0") -> Machine {
  Machine {
    id,
    order,
    empty_slots: parts.words().filter(word => not word.has('=')).map(word => "{word}"),
    parts: parts.words().filter(word => word.has('=')).map(word => {
      (slot, rest) = slot_and_rest(word)
      (model, lot) = rest.cut('/')
      Part { slot, model, lot }
    }),
  }
}

// Each item is a machine, as "its order's lines | its parts". They're named a, b, c and so on.
pub fn line_of(line: [Str]) -> (List<Order>, List<Machine>) {
  var orders = List<Order>(), machines = List<Machine>()
  for position, item in line {
    (lines, some(parts)) = item.cut('|') else panic("expected LINES | PARTS")
    id = "abcdefgh"[position..position + 1]
    orders.push(order_of(lines, id))
    machines.push(machine_of(parts, id, order: id))
  }

  (orders, machines)
}

// An entry is MODEL=COUNT or MODEL/LOT=COUNT.
pub fn entries_of(entries: Str) -> List<Entry> {
  entries.words().map(word => {
    (item, some(count)) = word.cut('=') else panic("expected MODEL=COUNT")
    (model, lot) = item.cut('/')
    Entry { model, lot, count: count.to_int() else panic("expected a count") }
  })
}

pub fn chars_where(is_wanted: fn(Char) -> Bool) -> List<Char> {
  var chars = List<Char>()
  for code in 0..=0x10FFFF {
    if Char.of(u32(code)) is some(c) and is_wanted(c) { chars.push(c) }
  }

  chars
}

// Whether a person who reads the files would see nothing there.
pub fn is_unseen(c: Char) -> Bool {
  unicode.category(c) is :space_separator | :line_separator | :paragraph_separator | :control
    or unicode.is_default_ignorable(c)
}
