// A slow and obvious judge of one machine. It reads the rules as their file lists them, and shares
// no logic with the program.
import ./batch { Machine, Part }
import ./names { Name }
import ./orders { Line, Order }
import ./rules { RulesFile }

pub fn are_equivalent(file: RulesFile, a: Name, b: Name) -> Bool {
  a == b or file.equivalent_slots.any(group => group.has(a) and group.has(b))
}

pub fn substitutes(file: RulesFile, model: Name) -> List<List<Name>> {
  file.substitutes.filter(rule => rule.model == model).map(rule => copy rule.recipe[..])
}

fn choices(file: RulesFile, order: Order, line: Line) -> List<List<Name>> {
  var found: List<List<Name>> = [[line.model]]
  if not (order.ban_substitutes or line.ban_substitutes) { found += substitutes(file, line.model) }
  found
}

fn fills(file: RulesFile, order: Order, line: Line, parts: [Part]) -> Bool {
  models = parts.map(part => part.model).sorted()
  parts.all(part => are_equivalent(file, part.slot, line.slot))
    and choices(file, order, line).any(choice => choice.sorted() == models)
}

pub fn slots_of(order: Order, machine: Machine) -> List<Name> {
  var slots = copy machine.empty_slots
  for line in order.lines { slots.push_unique(line.slot) }
  for part in machine.parts { slots.push_unique(part.slot) }
  slots
}

// `given` has the parts for each line, which is unmet if it has none.
fn is_allowed(file: RulesFile, order: Order, machine: Machine, given: [List<Part>]) -> Bool {
  for index, line in order.lines {
    if not given[index].is_empty() and not fills(file, order, line, given[index]) { return false }
  }

  positions = List.filled_by(given.size, index => index)
  for model in file.matched_sets {
    members = positions.filter(index => order.lines[index].model == model)
    modules = members.flat_map(index => copy given[index])
    if modules.is_empty() { continue }
    if members.any(index => given[index].size != given[members[0]].size) { return false }
    first = modules[0]
    if modules[1..].any(
      part => part.model != first.model or part.lot != first.lot or part.lot is none
    ) {
      return false
    }
  }

  // Every line, met or not, has to have somewhere to go.
  slots = slots_of(order, machine)
  slots.all(slot => {
    lines = positions.filter(index => are_equivalent(file, order.lines[index].slot, slot))
    lines.sum(index => max(given[index].size, 1))
      <= slots.count(other => are_equivalent(file, other, slot))
  })
}

pub data Judgment { passes: Bool, most_lines_met: Int }

// Tries every way to give each part to one line or to none.
pub fn judge(file: RulesFile, order: Order, machine: Machine) -> Judgment {
  var judgment = Judgment { passes: false, most_lines_met: 0 }
  var given = List.filled(order.lines.size, List<Part>())
  try_all(file, order, machine, 0, edit given, edit judgment)
  judgment
}

fn try_all(
  file: RulesFile,
  order: Order,
  machine: Machine,
  next: Size,
  edit given: List<List<Part>>,
  edit judgment: Judgment,
) {
  part = machine.parts.get(next) else {
    if not is_allowed(file, order, machine, given) { return }
    met = given.count(parts => not parts.is_empty())
    judgment.most_lines_met = max(judgment.most_lines_met, met)
    if met == given.size and given.sum(parts => parts.size) == next { judgment.passes = true }
    return
  }

  try_all(file, order, machine, next + 1, edit given, edit judgment)
  for index, line in order.lines {
    if given[index].size == 2 or not are_equivalent(file, line.slot, part.slot) { continue }
    if not choices(file, order, line).any(choice => choice.has(part.model)) { continue }
    given[index].push(part)
    try_all(file, order, machine, next + 1, edit given, edit judgment)
    _ = given[index].pop()
  }
}
