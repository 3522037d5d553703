// A slow and obvious judge of one machine. It reads the rules as their file lists them, and shares
// no logic with the program.
import ./batch { Machine, Part }
import ./names { Name }
import ./orders { Line, Order }
import ./rules { RulesFile }

pub fn are_equivalent(file: RulesFile, a: Name, b: Name) -> Bool {
  a == b or file.equivalent_slots.any(group => group.has(a) and group.has(b))
}

pub fn substitutes(file: RulesFile, model: Name) -> List<List<Name>> {
  file.substitutes.filter(rule => rule.model == model).map(rule => copy rule.recipe[..])
}

pub fn is_module(file: RulesFile, model: Name) -> Bool {
  file.matched_sets.any(listed => {
    listed == model or substitutes(file, listed).any(choice => choice.has(model))
  })
}

pub fn choices(file: RulesFile, order: Order, line: Line) -> List<List<Name>> {
  var found: List<List<Name>> = [[line.model]]
  if not (order.ban_substitutes or line.ban_substitutes) { found += substitutes(file, line.model) }
  found
}

// A ban on one line of a set covers the rest.
fn could_use(file: RulesFile, order: Order, line: Line, model: Name) -> Bool {
  order.lines
    .filter(
      other => other == line or (other.model == line.model and file.matched_sets.has(line.model))
    )
    .all(member => choices(file, order, member).any(choice => choice.has(model)))
}

fn fills(file: RulesFile, order: Order, line: Line, parts: [Part]) -> Bool {
  models = parts.map(part => part.model).sorted()
  parts.all(part => are_equivalent(file, part.slot, line.slot))
    and choices(file, order, line).any(choice => choice.sorted() == models)
}

pub fn slots_of(order: Order, machine: Machine) -> List<Name> {
  var slots = copy machine.empty_slots
  for line in order.lines { slots.push_unique(line.slot) }
  for part in machine.parts { slots.push_unique(part.slot) }
  slots
}

// Whether the machine reports a slot or a serial number twice, other than for two ignored parts
// that are away from its order's slots.
pub fn has_a_bad_repeat(file: RulesFile, order: Order, machine: Machine) -> Bool {
  reported = machine.parts + machine.empty_slots.map(slot => Part { slot, model: "nothing" })
  for at, a in reported {
    for b in reported[..at] {
      is_repeat = a.slot == b.slot or (a.serial == b.serial and not a.serial.is_empty())
      is_excused = [a, b].all(part => {
        file.ignored_models.has(part.model)
          and not order.lines.any(line => are_equivalent(file, line.slot, part.slot))
      })

      if is_repeat and not is_excused { return true }
    }
  }

  false
}

// `given` has the parts for each line, which is unmet if it has none.
fn is_allowed(file: RulesFile, order: Order, machine: Machine, given: [List<Part>]) -> Bool {
  for index, line in order.lines {
    if not given[index].is_empty() and not fills(file, order, line, given[index]) { return false }
  }

  positions = List.filled_by(given.size, index => index)
  for line in order.lines {
    members = positions.filter(index => order.lines[index].model == line.model)
    modules = members.flat_map(index => copy given[index])
    if not modules.any(part => [line.model, part.model].any(each => file.matched_sets.has(each))) {
      continue
    }

    if members.any(index => given[index].size != given[members[0]].size) { return false }
    first = modules[0]
    if modules[1..].any(
      part => part.model != first.model or part.lot != first.lot or part.lot is none
    ) {
      return false
    }
  }

  // Every line, met or not, has to have somewhere to go. An ignored part that no line could use
  // gives up its slot for a line, but not for a pair.
  slots = slots_of(order, machine)
  blocked = machine.parts.filter(part => {
    file.ignored_models.has(part.model) and not order.lines.any(line => {
      are_equivalent(file, line.slot, part.slot) and could_use(file, order, line, part.model)
    })
  })

  slots.all(slot => {
    lines = positions.filter(index => are_equivalent(file, order.lines[index].slot, slot))
    available = slots.count(other => are_equivalent(file, other, slot))
      - blocked.count(part => are_equivalent(file, part.slot, slot))
    lines.sum(index => max(given[index].size, 1)) <= max(available, lines.size)
  })
}

// Returns the slots that are judged together with this one: those that are equivalent to it, those
// that a matched set ties to them, and so on.
fn zone_of(file: RulesFile, order: Order, slots: [Name], slot: Name) -> List<Name> {
  var zone: List<Name> = [slot]
  while slots.first_where(other => {
    not zone.has(other) and zone.any(member => are_tied(file, order, member, other))
  }) is some(next) {
    zone.push(next)
  }

  zone
}

fn are_tied(file: RulesFile, order: Order, a: Name, b: Name) -> Bool {
  are_equivalent(file, a, b) or file.matched_sets.any(model => {
    order.lines.count(line => line.model == model and (line.slot == a or line.slot == b)) == 2
  })
}

// How well a zone is filled. Higher is better, and the first field matters most.
pub data Rank is Ordered { needs_no_work: Bool, lines_met: Int, lines_as_ordered: Int }

// `ranks` has the rank of each line's zone.
pub data Judgment { passes: Bool, most_lines_met: Int, ranks: List<Rank> }

// Judges one way of giving out the parts, or returns none if it breaks a rule.
pub fn assess(file: RulesFile, order: Order, machine: Machine, given: [List<Part>]) -> Judgment? {
  if not is_allowed(file, order, machine, given) { return none }
  left_over = machine.parts.filter(part => {
    not file.ignored_models.has(part.model) and not given.any(parts => parts.has(part))
  })

  ranks = order.lines.map(line => {
    zone = zone_of(file, order, slots_of(order, machine), line.slot)
    members = List.filled_by(given.size, at => at).filter(at => zone.has(order.lines[at].slot))
    filled = members.filter(at => not given[at].is_empty())
    Rank {
      needs_no_work: filled == members and not left_over.any(part => zone.has(part.slot)),
      lines_met: filled.size,
      lines_as_ordered: filled.count(at => given[at][0].model == order.lines[at].model),
    }
  })

  met = given.count(parts => not parts.is_empty())
  passes = met == given.size and left_over.is_empty()
  Judgment { passes, most_lines_met: met, ranks }
}

// Whether a line with a ban is unfilled, while a line like it with no ban has the ordered model.
pub fn passes_over_a_ban(file: RulesFile, order: Order, given: [List<Part>]) -> Bool {
  for index, line in order.lines {
    if not line.ban_substitutes or not given[index].is_empty() { continue }
    for at, other in order.lines {
      is_rival = not (order.ban_substitutes or other.ban_substitutes)
        and other.model == line.model
        and are_equivalent(file, other.slot, line.slot)
      if is_rival and given[at].any(part => part.model == line.model) { return true }
    }
  }

  false
}

// Tries every way to give each part to one line or to none, and returns the best of each measure.
pub fn judge(file: RulesFile, order: Order, machine: Machine) -> Judgment {
  var given = List.filled(order.lines.size, List<Part>())
  var judgment = assess(file, order, machine, given) else panic("giving nothing breaks no rule")
  try_all(file, order, machine, 0, edit given, edit judgment)
  judgment
}

fn try_all(
  file: RulesFile,
  order: Order,
  machine: Machine,
  next: Size,
  edit given: List<List<Part>>,
  edit judgment: Judgment,
) {
  part = machine.parts.get(next) else {
    found = assess(file, order, machine, given) else return
    judgment.passes = judgment.passes or found.passes
    judgment.most_lines_met = max(judgment.most_lines_met, found.most_lines_met)
    for index, rank in found.ranks {
      if rank > judgment.ranks[index] { judgment.ranks[index] = rank }
    }

    return
  }

  try_all(file, order, machine, next + 1, edit given, edit judgment)
  for index, line in order.lines {
    if given[index].size == 2 or not are_equivalent(file, line.slot, part.slot) { continue }
    if not choices(file, order, line).any(choice => choice.has(part.model)) { continue }
    given[index].push(part)
    try_all(file, order, machine, next + 1, edit given, edit judgment)
    _ = given[index].pop()
  }
}
