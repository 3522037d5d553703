// Texts such as "Not Specified", which some parts report in place of a serial number or a lot.
// `listed` is always the rules file's list of them, as it was written.
part proofs/placeholders

import ./batch { Machine, Part, plain_serial }
import ./holds
import ./names { Name }
import ./orders { Order }
import ./rules { Rules }
import ./stock { Entry }

spec fn is_listed(listed: [Text], serial: Text) -> Bool {
  any entry in listed { plain_serial(entry) == serial }
}

// The two parts report one serial number, which isn't a placeholder.
spec fn clash(listed: [Text], a: Part, b: Part) -> Bool {
  serial = plain_serial(a.serial)
  serial == plain_serial(b.serial) and not serial.is_empty() and not is_listed(listed, serial)
}

spec fn clash_between(listed: [Text], a: Machine, b: Machine) -> Bool {
  any i in 0..a.parts.size {
    any j in 0..b.parts.size { clash(listed, a.parts[i], b.parts[j]) }
  }
}

spec fn clash_within(rules: Rules, listed: [Text], order: Order?, parts: [Part]) -> Bool {
  any j in 0..parts.size {
    any i in 0..j {
      clash(listed, parts[i], parts[j]) and not holds.may_share(rules, order, parts[i], parts[j])
    }
  }
}

// Every cause for a hold, in terms of what the machines reported, placeholders and all.
pub spec fn calls_for_a_hold(
  rules: Rules,
  listed: [Text],
  order_book: Map<Name, Order>,
  detected: [Machine],
  position: Int,
) -> Bool {
  machine = detected.get(position) else return false
  order = order_book.get(machine.order)
  (any other in 0..detected.size {
    other != position and clash_between(listed, machine, detected[other])
  })
    or clash_within(rules, listed, order, machine.parts)
    or holds.repeats_a_slot(rules, order, machine)
    or order is none
}

spec fn cleared_lot(listed: [Text], lot: Name?) -> Name? {
  if lot is some(text) and is_listed(listed, plain_serial(text)) { none } else { lot }
}

// The part without any serial number or lot that's a placeholder.
spec fn cleared_part(listed: [Text], part: Part) -> Part {
  Part {
    ..part,
    serial: if is_listed(listed, plain_serial(part.serial)) { "" } else { part.serial },
    lot: cleared_lot(listed, part.lot),
  }
}

spec fn is_cleared(listed: [Text], detected: Machine, machine: Machine) -> Bool {
  machine == Machine { ..detected, parts: machine.parts }
    and machine.parts == detected.parts.map(part => cleared_part(listed, part))
}

// Returns the machines as if their parts had reported nothing in place of a placeholder.
pub fn cleared(listed: [Text], take machines: List<Machine>) -> List<Machine> {
  claim result.size == (old machines).size
  claim every position, machine in result { is_cleared(listed, (old machines)[position], machine) }

  if listed.is_empty() { return machines }
  placeholders = Set.of(listed.map(entry => plain_serial(entry)))
  for position, edit machine in machines {
    invariant every at in 0..machines.size {
      if at < position {
        is_cleared(listed, (old machines)[at], machines[at])
      } else {
        machines[at] == (old machines)[at]
      }
    }

    spec detected = machine
    for index, edit part in machine.parts {
      invariant every at in 0..machine.parts.size {
        machine.parts[at]
          == if at < index { cleared_part(listed, detected.parts[at]) } else { detected.parts[at] }
      }

      if placeholders.has(plain_serial(part.serial)) { part.serial = "" }
      if part.lot is some(lot) and placeholders.has(plain_serial(lot)) { part.lot = none }
    }
  }

  machines
}

// Returns the stock's entries as if they had no lot in place of a placeholder.
pub fn cleared_entries(listed: [Text], entries: [Entry]) -> List<Entry> {
  claim result.size == entries.size
  claim every at, entry in entries {
    result[at] == Entry { ..entry, lot: cleared_lot(listed, entry.lot) }
  }

  placeholders = Set.of(listed.map(entry => plain_serial(entry)))
  entries.map(entry => {
    is_unknown = entry.lot is some(lot) and placeholders.has(plain_serial(lot))
    if is_unknown { Entry { ..entry, lot: none } } else { entry }
  })
}

// What holds a machine once it's cleared is exactly what calls for a hold in the batch as it was
// read. So a placeholder holds nothing, and hides no other cause.
pub proof fn holds_ignore_placeholders(
  rules: Rules,
  listed: [Text],
  order_book: Map<Name, Order>,
  detected: [Machine],
  machines: [Machine],
) {
  require machines.size == detected.size, every machine in machines { machine.serials() returns _ }
  require every position, machine in machines { is_cleared(listed, detected[position], machine) }
  claim every position, machine in machines {
    calls_for_a_hold(rules, listed, order_book, detected, position)
      == (holds.shares_a_serial(machines, position)
        or holds.is_at_fault(rules, order_book, machine))
  } by {
    repeating_is_a_clash(rules, listed, order_book.get(machine.order), detected[position], machine)
    prove every other in 0..machines.size {
      (any serial in machine.serials() { machines[other].serials().has(serial) })
        == clash_between(listed, detected[position], detected[other])
    } by {
      sharing_is_a_clash(listed, detected[position], detected[other], machine, machines[other])
    }
  }
}
