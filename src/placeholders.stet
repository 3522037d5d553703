// Clears texts such as "Not Specified", which some parts report in place of a serial number or a
// lot. The rules list them.
part proofs/placeholders

import ./batch { Machine, Part, plain_serial }
import ./holds
import ./names { Name }
import ./orders { Order }
import ./rules { Rules }

// Returns the machines as if their parts had reported nothing in place of a placeholder.
pub fn cleared(rules: Rules, take machines: List<Machine>) -> List<Machine> {
  claim result.size == (old machines).size
  claim every position, machine in result { is_cleared(rules, (old machines)[position], machine) }

  for position, edit machine in machines {
    invariant every at in 0..machines.size {
      if at < position {
        is_cleared(rules, (old machines)[at], machines[at])
      } else {
        machines[at] == (old machines)[at]
      }
    }

    spec detected = machine
    for index, edit part in machine.parts {
      invariant every at in 0..machine.parts.size {
        machine.parts[at]
          == if at < index { cleared_part(rules, detected.parts[at]) } else { detected.parts[at] }
      }

      if rules.is_placeholder(part.serial) { part.serial = "" }
      clear_lot(rules, edit part.lot)
    }
  }

  machines
}

// A placeholder is no lot, in the batch and in the stock alike.
pub fn clear_lot(rules: Rules, edit lot: Name?) {
  claim lot == cleared_lot(rules, old lot)

  if lot is some(text) and rules.is_placeholder(text) { lot = none }
}

pub spec fn cleared_lot(rules: Rules, lot: Name?) -> Name? {
  if lot is some(text) and rules.has_placeholder(plain_serial(text)) { none } else { lot }
}

// The part without any serial number or lot that's a placeholder.
spec fn cleared_part(rules: Rules, part: Part) -> Part {
  Part {
    ..part,
    serial: if rules.has_placeholder(plain_serial(part.serial)) { "" } else { part.serial },
    lot: cleared_lot(rules, part.lot),
  }
}

spec fn is_cleared(rules: Rules, detected: Machine, machine: Machine) -> Bool {
  machine == Machine { ..detected, parts: machine.parts }
    and machine.parts == detected.parts.map(part => cleared_part(rules, part))
}

spec fn share_a_serial(a: Part, b: Part) -> Bool {
  serial = plain_serial(a.serial)
  serial == plain_serial(b.serial) and not serial.is_empty()
}

// A real serial number is one that isn't a placeholder.
spec fn share_a_real_serial(rules: Rules, a: Part, b: Part) -> Bool {
  share_a_serial(a, b) and not rules.has_placeholder(plain_serial(a.serial))
}

spec fn have_a_real_serial_in_common(rules: Rules, a: Machine, b: Machine) -> Bool {
  any i in 0..a.parts.size {
    any j in 0..b.parts.size { share_a_real_serial(rules, a.parts[i], b.parts[j]) }
  }
}

spec fn repeats_a_real_serial(rules: Rules, order: Order?, parts: [Part]) -> Bool {
  any j in 0..parts.size {
    any i in 0..j {
      share_a_real_serial(rules, parts[i], parts[j])
        and not holds.may_share(rules, order, parts[i], parts[j])
    }
  }
}

// Every cause for a hold, in terms of what the machines reported, placeholders and all.
pub spec fn calls_for_a_hold(
  rules: Rules,
  order_book: Map<Name, Order>,
  detected: [Machine],
  position: Int,
) -> Bool {
  machine = detected.get(position) else return false
  order = order_book.get(machine.order)
  (any other in 0..detected.size {
    other != position and have_a_real_serial_in_common(rules, machine, detected[other])
  })
    or repeats_a_real_serial(rules, order, machine.parts)
    or holds.repeats_a_slot(rules, order, machine)
    or order is none
}

// What holds a machine once it's cleared is exactly what calls for a hold in the batch as it was
// read. So a placeholder holds nothing, and hides no other cause.
pub proof fn holds_ignore_placeholders(
  rules: Rules,
  order_book: Map<Name, Order>,
  detected: [Machine],
  machines: [Machine],
) {
  require machines.size == detected.size, every machine in machines { machine.serials() returns _ }
  require every position, machine in machines { is_cleared(rules, detected[position], machine) }
  claim every position, machine in machines {
    calls_for_a_hold(rules, order_book, detected, position)
      == (holds.shares_a_serial(machines, position)
        or holds.is_at_fault(rules, order_book, machine))
  } by {
    only_real_serials_repeat(rules, order_book.get(machine.order), detected[position], machine)
    prove every other in 0..machines.size {
      (any serial in machine.serials() { machines[other].serials().has(serial) })
        == have_a_real_serial_in_common(rules, detected[position], detected[other])
    } by {
      only_real_serials_are_shared(
        rules,
        detected[position],
        detected[other],
        machine,
        machines[other],
      )
    }
  }
}
