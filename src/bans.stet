// What a customer who bans substitutes is owed, counted from the order and the parts alone. Only
// claims use this module.
import ./batch { Part }
import ./meeting { fitted, meets, serving, slots_in }
import ./names { Name }
import ./orders { Line, Order }
import ./requirements { Requirement }
import ./rules { Rules }

// How many of the lines insist on this model, in this group of equivalent slots.
pub spec fn owed(rules: Rules, order: Order, lines: [Line], group: Name, model: Name) -> Int {
  lines.count(line => order.bans(line) and rules.group(line.slot) == group and line.model == model)
}

// Every line with a ban has a part of its own, of the ordered model and in an equivalent slot.
pub spec fn are_honored(rules: Rules, order: Order, parts: [Part]) -> Bool {
  every group: Name {
    every model: Name {
      owed(rules, order, order.lines, group, model) <= fitted(rules, parts, group, model)
    }
  }
}

// How many slots in this group the requirements will let no other model fill.
pub spec fn reserved(rules: Rules, required: [Requirement], group: Name, model: Name) -> Int {
  claim result >= 0

  last = required.last() else return 0
  is_strict = every recipe in last.recipes { recipe == [model] }
  reserved(rules, required[..required.size - 1], group, model)
    + if is_strict { slots_in(rules, last.slots, group) } else { 0 }
}

// The requirements reserve what's owed to the first `done` lines, and to all of each set that they
// have.
pub spec fn are_reserved(rules: Rules, order: Order, required: [Requirement], done: Int) -> Bool {
  0 <= done <= order.lines.size and every group: Name {
    every model: Name {
      has_set = any set in required { set.is_matched and set.model == model }
      owed(rules, order, order.lines[..done], group, model)
          <= reserved(rules, required, group, model)
        and (not has_set
          or owed(rules, order, order.lines, group, model)
            <= reserved(rules, required, group, model))
    }
  }
}

pub proof fn a_line_is_reserved(
  rules: Rules,
  order: Order,
  required: [Requirement],
  done: Int,
  next: Requirement,
) {
  require are_reserved(rules, order, required, done), done < order.lines.size
  require requirements.stands_for(rules, order, next, order.lines[done])
  require every other in order.lines {
    if next.is_matched and other.model == next.model {
      requirements.stands_for(rules, order, next, other)
    }
  }

  claim are_reserved(rules, order, required + [next], done + 1)

  prove (required + [next])[..required.size] == required
  prove every group: Name {
    if next.is_matched {
      owed(rules, order, order.lines, group, next.model) <= slots_in(rules, next.slots, group)
    }
  } by {
    // A set has a slot for every line of its model, so for every such line with a ban.
    a_set_covers_its_lines(rules, order, order.lines, group, next.model)
  }
}

proof fn a_set_covers_its_lines(
  rules: Rules,
  order: Order,
  lines: [Line],
  group: Name,
  model: Name,
) {
  spec slots = lines.filter(other => other.model == model).map(member => member.slot)
  claim owed(rules, order, lines, group, model) <= slots_in(rules, slots, group)
}

// How many such parts serve the first `count` requirements.
spec fn fitted_below(
  rules: Rules,
  parts: [Part],
  serves: [Size?],
  count: Int,
  group: Name,
  model: Name,
) -> Int {
  claim 0 <= result <= fitted(rules, parts, group, model)

  part = parts.last() else return 0
  if serves.size == 0 { return 0 }
  counts = serves[serves.size - 1] is some(index)
    and index < count
    and rules.group(part.slot) == group
    and part.model == model
  fitted_below(rules, parts[..parts.size - 1], serves[..serves.size - 1], count, group, model)
    + Int(counts)
}

proof fn parts_count_once(
  rules: Rules,
  parts: [Part],
  serves: [Size?],
  index: Size,
  group: Name,
  model: Name,
) {
  claim fitted_below(rules, parts, serves, index + 1, group, model)
    == fitted_below(rules, parts, serves, index, group, model)
      + fitted(rules, serving(parts, serves, index), group, model)
}

pub proof fn reserved_slots_are_filled(
  rules: Rules,
  required: [Requirement],
  parts: [Part],
  serves: [Size?],
  count: Size,
  group: Name,
  model: Name,
) {
  require count <= required.size
  require every index: Size {
    if index < required.size { meets(rules, required[index], serving(parts, serves, index)) }
  }

  decreases count
  claim reserved(rules, required[..count], group, model)
    <= fitted_below(rules, parts, serves, count, group, model)

  if count > 0 {
    reserved_slots_are_filled(rules, required, parts, serves, count - 1, group, model)
    parts_count_once(rules, parts, serves, count - 1, group, model)
  }
}
