// A slow and obvious judge of one machine under the sample rules, and a random factory to try it
// on. It shares no logic with the program.
import random
import ./batch { Machine, Part }
import ./names { Name }
import ./orders { Line, Order }

const all_slots: List<Name> = ["D1", "D2", "D3", "D4", "A1", "A2", "B1", "B2"]
const ordered_models: List<Text> = ["X", "Y", "BIG", "M16", "M16", "M32"]
const built_models: List<Text> = ["X", "Y", "Z", "W", "BIG", "M16", "N16", "M32"]

fn are_equivalent(a: Str, b: Str) -> Bool { a[0] == b[0] }

table substitutes(model: Str) -> Str {
  "X"   => "Y M16"
  "Y"   => "Z"
  "BIG" => "W X+X X+Z"
  "M16" => "N16"
  "M32" => "M16+M16"
  else  => ""
}

fn fills(order: Order, line: Line, parts: [Part]) -> Bool {
  models = parts.map(part => part.model).sorted().join("+")
  is_banned = order.ban_substitutes or line.ban_substitutes
  parts.all(part => are_equivalent(part.slot, line.slot))
    and (models == line.model or (not is_banned and substitutes(line.model).words().has(models)))
}

pub fn has_slot(order: Order, machine: Machine, slot: Text) -> Bool {
  order.lines.any(line => line.slot == slot)
    or machine.parts.any(part => part.slot == slot)
    or machine.empty_slots.any(empty => empty == slot)
}

// `given` has the parts for each line, which is unmet if it has none.
fn is_allowed(order: Order, machine: Machine, given: [List<Part>]) -> Bool {
  for index, line in order.lines {
    if not given[index].is_empty() and not fills(order, line, given[index]) { return false }
  }

  positions = List.filled_by(given.size, index => index)
  for model in ["M16", "M32"] {
    members = positions.filter(index => order.lines[index].model == model)
    modules = members.flat_map(index => copy given[index])
    if modules.is_empty() { continue }
    if members.any(index => given[index].is_empty()) { return false }
    first = modules[0]
    if modules[1..].any(
      part => part.model != first.model or part.lot != first.lot or part.lot is none
    ) {
      return false
    }
  }

  // Every line, met or not, has to have somewhere to go.
  slots = all_slots.filter(slot => has_slot(order, machine, slot))
  slots.all(slot => {
    lines = positions.filter(index => are_equivalent(order.lines[index].slot, slot))
    lines.sum(index => max(given[index].size, 1))
      <= slots.count(other => are_equivalent(other, slot))
  })
}

pub data Judgment { passes: Bool, most_lines_met: Int }

// Tries every way to give each part to one line or to none.
pub fn judge(order: Order, machine: Machine) -> Judgment {
  var judgment = Judgment { passes: false, most_lines_met: 0 }
  var given = List.filled(order.lines.size, List<Part>())
  try_all(order, machine, 0, edit given, edit judgment)
  judgment
}

fn try_all(
  order: Order,
  machine: Machine,
  next: Size,
  edit given: List<List<Part>>,
  edit judgment: Judgment,
) {
  part = machine.parts.get(next) else {
    if not is_allowed(order, machine, given) { return }
    met = given.count(parts => not parts.is_empty())
    judgment.most_lines_met = max(judgment.most_lines_met, met)
    if met == given.size and given.sum(parts => parts.size) == next { judgment.passes = true }
    return
  }

  try_all(order, machine, next + 1, edit given, edit judgment)
  for index, line in order.lines {
    if given[index].size == 2 or not are_equivalent(line.slot, part.slot) { continue }
    given[index].push(part)
    try_all(order, machine, next + 1, edit given, edit judgment)
    _ = given[index].pop()
  }
}

pub fn pick(edit rng: random.Rng, words: [Text]) -> Text { words[rng.below(words.size)] }

pub fn random_order(edit rng: random.Rng, id: Str) -> Order {
  var slots = copy all_slots, lines = List<Line>()
  rng.shuffle(edit slots)
  for slot in slots[..1 + rng.below(4)] {
    lines.push(Line {
      slot,
      model: pick(edit rng, ordered_models),
      ban_substitutes: rng.below(6) == 0,
    })
  }

  Order { id, ban_substitutes: rng.below(8) == 0, lines }
}

// Builds roughly what was ordered, ignoring bans, with a few wrong, missing or extra parts.
pub fn random_machine(edit rng: random.Rng, id: Str, order: Order) -> Machine {
  var free = copy all_slots, parts = List<Part>()
  rng.shuffle(edit free)
  lots: List<Text> = ["K", "L"]
  usual_lot = pick(edit rng, lots)
  for line in order.lines {
    var recipe: Text = pick(
      edit rng,
      "{line.model} {line.model} {substitutes(line.model)}".words().map(word => "{word}"),
    )
    if rng.below(10) == 0 { recipe += "+{pick(edit rng, built_models)}" }
    for model in recipe.split('+') {
      is_misplaced = rng.below(12) == 0
      at = free.find_where(slot => is_misplaced or are_equivalent(slot, line.slot)) else continue
      lot: Text? = match rng.below(12) {
        0 => none
        1 => pick(edit rng, lots)
        else => copy usual_lot
      }

      slot = free.remove(at)
      if rng.below(12) != 0 { parts.push(Part { slot, model, serial: "{id}.{slot}", lot }) }
    }
  }

  rng.shuffle(edit parts)
  Machine { id, order: order.id, parts, empty_slots: free.filter(_ => rng.below(2) == 0) }
}
