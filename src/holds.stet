// Finds the machines whose reports can't be trusted, and so need a person to look at them.
import ./batch { Machine, Part, plain_serial }
import ./names { Name }
import ./orders { Order }
import ./rules { Rules }

pub type Hold =
  | shared_serial(serial: Text, other_machine: Name)
  | repeated_serial(Text)
  | repeated_slot(Name)
  | unknown_order

// The positions of the first and last machines that report a serial number.
data Reporters { first: Size, last: Size }

pub spec fn shares_a_serial(machines: [Machine], position: Int) -> Bool {
  0 <= position < machines.size and any other in 0..machines.size {
    other != position
      and any serial in machines[position].serials() { machines[other].serials().has(serial) }
  }
}

// The part is of an ignored model, and its order names neither its slot nor an equivalent one. So
// it can't fill a line or be in the way of one. findings.stet compares this with like terms.
pub spec fn is_onboard(rules: Rules, order: Order?, part: Part) -> Bool {
  rules.is_ignored(part.model)
    and if order is some(known) {
      every line in known.lines { rules.group(line.slot) != rules.group(part.slot) }
    }
}

pub spec fn may_share(rules: Rules, order: Order?, a: Part, b: Part) -> Bool {
  is_onboard(rules, order, a) and is_onboard(rules, order, b)
}

pub spec fn repeats_a_serial(rules: Rules, order: Order?, parts: [Part]) -> Bool {
  any j in 0..parts.size {
    any i in 0..j {
      serial = plain_serial(parts[j].serial)
      not serial.is_empty()
        and plain_serial(parts[i].serial) == serial
        and not may_share(rules, order, parts[i], parts[j])
    }
  }
}

pub spec fn repeats_a_slot(rules: Rules, order: Order?, machine: Machine) -> Bool {
  parts = machine.parts
  (any j in 0..parts.size {
    any i in 0..j {
      parts[i].slot == parts[j].slot and not may_share(rules, order, parts[i], parts[j])
    }
  })
    or (any part in parts { machine.empty_slots.has(part.slot) })
    or not machine.empty_slots.all_distinct(slot => slot)
}

pub spec fn is_at_fault(rules: Rules, order_book: Map<Name, Order>, machine: Machine) -> Bool {
  order = order_book.get(machine.order)
  repeats_a_serial(rules, order, machine.parts)
    or repeats_a_slot(rules, order, machine)
    or order is none
}

spec fn reports(machines: [Machine], position: Int, serial: Text) -> Bool {
  0 <= position < machines.size and machines[position].serials().has(serial)
}

spec fn are_truthful(reporters: Map<Text, Reporters>, machines: [Machine]) -> Bool {
  every serial, found in reporters {
    reports(machines, found.first, serial) and reports(machines, found.last, serial)
  }
}

spec fn covers(reporters: Map<Text, Reporters>, serial: Text, position: Int) -> Bool {
  reporters.get(serial) is some(found) and found.first <= position <= found.last
}

// Returns the reasons to hold each machine. A machine with none can be inspected.
pub fn find(rules: Rules, order_book: Map<Name, Order>, machines: [Machine]) -> List<List<Hold>> {
  claim result.size == machines.size
  claim every position in 0..machines.size {
    result[position].is_empty()
      == not (shares_a_serial(machines, position)
        or is_at_fault(rules, order_book, machines[position]))
  }

  reporters = reporters_by_serial(machines)
  var holds = List<List<Hold>>()
  for position, machine in machines {
    invariant holds.size == position
    invariant every done in 0..position {
      holds[done].is_empty()
        == not (shares_a_serial(machines, done) or is_at_fault(rules, order_book, machines[done]))
    }

    holds.push(
      shared_serials(machines, position, reporters) + own_faults(rules, order_book, machine)
    )
  }

  holds
}

fn reporters_by_serial(machines: [Machine]) -> Map<Text, Reporters> {
  claim are_truthful(result, machines)
  claim every position, machine in machines {
    every serial in machine.serials() { covers(result, serial, position) }
  }

  var reporters = Map<Text, Reporters>()
  for position, machine in machines {
    invariant are_truthful(reporters, machines)
    invariant every _, found in reporters { found.first <= position and found.last <= position }
    invariant every done in 0..position {
      every serial in machines[done].serials() { covers(reporters, serial, done) }
    }

    serials = machine.serials()
    for index, serial in serials {
      invariant are_truthful(reporters, machines)
      invariant every _, found in reporters { found.first <= position and found.last <= position }
      invariant every done in 0..position {
        every earlier in machines[done].serials() { covers(reporters, earlier, done) }
      }

      invariant every earlier in serials[..index] { covers(reporters, earlier, position) }

      reporters.get_or_insert(serial, Reporters { first: position, last: position }).last = position
    }
  }

  reporters
}

fn shared_serials(
  machines: [Machine],
  position: Size,
  reporters: Map<Text, Reporters>,
) -> List<Hold> {
  require position < machines.size
  claim result.is_empty() == every serial in machines[position].serials() {
    reporters.get(serial) is some(found) and found.first == found.last
  }

  var holds = List<Hold>()
  for serial in machines[position].serials() {
    Reporters { first, last } = reporters[serial]
    if first == last { continue }
    other = if first == position { last } else { first }
    holds.push_unique(:shared_serial(serial, machines[other].id))
  }

  holds
}

fn own_faults(rules: Rules, order_book: Map<Name, Order>, machine: Machine) -> List<Hold> {
  claim result.is_empty() == not is_at_fault(rules, order_book, machine)

  order = order_book.get(machine.order)
  var holds = List<Hold>()
  if repeated_serial(rules, order, machine.parts) is some(serial) {
    holds.push(:repeated_serial(serial))
  }

  if repeated_slot(rules, order, machine) is some(slot) { holds.push(:repeated_slot(slot)) }
  if order is none { holds.push(:unknown_order) }
  holds
}

fn repeated_serial(rules: Rules, order: read Order?, parts: [Part]) -> Text? {
  claim (result is not none) == repeats_a_serial(rules, order, parts)

  first_clash(parts.map(part => mention(rules, order, part, plain_serial(part.serial))))
}

fn repeated_slot(rules: Rules, order: read Order?, machine: Machine) -> Text? {
  claim (result is not none) == repeats_a_slot(rules, order, machine)

  filled = machine.parts.map(part => mention(rules, order, part, part.slot))
  first_clash(filled + machine.empty_slots.map(slot => Mention { name: slot, is_onboard: false }))
}

// A slot or a serial number in a machine's report. The name is empty for a part with no number.
data Mention { name: Text, is_onboard: Bool }

fn mention(rules: Rules, order: read Order?, part: Part, take name: Text) -> Mention {
  claim result == Mention { name: old name, is_onboard: is_onboard(rules, order, part) }

  if not rules.is_ignored(part.model) { return Mention { name, is_onboard: false } }
  is_ordered = order is some(known)
    and known.lines.any(line => rules.group(line.slot) == rules.group(part.slot))
  Mention { name, is_onboard: not is_ordered }
}

spec fn clash(a: Mention, b: Mention) -> Bool {
  a.name == b.name and not a.name.is_empty() and not (a.is_onboard and b.is_onboard)
}

// Returns the first name that's repeated, other than among onboard parts.
fn first_clash(mentions: [Mention]) -> Text? {
  claim (result is not none) == any j in 0..mentions.size {
    any i in 0..j { clash(mentions[i], mentions[j]) }
  }

  var was_onboard = Map<Text, Bool>()
  for at, next in mentions {
    invariant every name, is_onboard in was_onboard {
      any i in 0..at {
        mentions[i].name == name and mentions[i].is_onboard == is_onboard
      }
    }

    invariant every i in 0..at {
      mentions[i].name.is_empty() or was_onboard.get(mentions[i].name) == mentions[i].is_onboard
    }

    if next.name.is_empty() { continue }
    if was_onboard.get(next.name) is some(earlier) and not (earlier and next.is_onboard) {
      return next.name
    }

    was_onboard[next.name] = next.is_onboard
  }

  none
}
