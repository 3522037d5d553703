// Finds the machines whose reports can't be trusted, and so need a person to look at them.
import ./batch { Machine }
import ./names { Name, first_repeated }
import ./orders { Order }

pub type Hold =
  | shared_serial(serial: Text, other_machine: Name)
  | repeated_serial(Text)
  | repeated_slot(Name)
  | unknown_order

// The positions of the first and last machines that report a serial number.
data Reporters { first: Size, last: Size }

pub spec fn shares_a_serial(machines: [Machine], position: Int) -> Bool {
  0 <= position < machines.size and any other in 0..machines.size {
    other != position
      and any serial in machines[position].serials() { machines[other].serials().has(serial) }
  }
}

pub spec fn is_at_fault(order_book: Map<Name, Order>, machine: Machine) -> Bool {
  not machine.serials().all_distinct(serial => serial)
    or not (machine.parts.map(part => part.slot) + machine.empty_slots).all_distinct(slot => slot)
    or not order_book.has(machine.order)
}

spec fn reports(machines: [Machine], position: Int, serial: Text) -> Bool {
  0 <= position < machines.size and machines[position].serials().has(serial)
}

spec fn are_truthful(reporters: Map<Text, Reporters>, machines: [Machine]) -> Bool {
  every serial, found in reporters {
    reports(machines, found.first, serial) and reports(machines, found.last, serial)
  }
}

spec fn covers(reporters: Map<Text, Reporters>, serial: Text, position: Int) -> Bool {
  reporters.get(serial) is some(found) and found.first <= position <= found.last
}

// Returns the reasons to hold each machine. A machine with none can be inspected.
pub fn find(order_book: Map<Name, Order>, machines: [Machine]) -> List<List<Hold>> {
  claim result.size == machines.size
  claim every position in 0..machines.size {
    result[position].is_empty()
      == not (shares_a_serial(machines, position) or is_at_fault(order_book, machines[position]))
  }

  reporters = reporters_by_serial(machines)
  var holds = List<List<Hold>>()
  for position, machine in machines {
    invariant holds.size == position

    holds.push(shared_serials(machines, position, reporters) + own_faults(order_book, machine))
  }

  holds
}

fn reporters_by_serial(machines: [Machine]) -> Map<Text, Reporters> {
  claim are_truthful(result, machines)
  claim every position, machine in machines {
    every serial in machine.serials() { covers(result, serial, position) }
  }

  var reporters = Map<Text, Reporters>()
  for position, machine in machines {
    invariant are_truthful(reporters, machines)
    invariant every _, found in reporters { found.first <= position and found.last <= position }
    invariant every done in 0..position {
      every serial in machines[done].serials() { covers(reporters, serial, done) }
    }

    serials = machine.serials()
    for index, serial in serials {
      invariant are_truthful(reporters, machines)
      invariant every _, found in reporters { found.first <= position and found.last <= position }
      invariant every done in 0..position {
        every earlier in machines[done].serials() { covers(reporters, earlier, done) }
      }

      invariant every earlier in serials[..index] { covers(reporters, earlier, position) }

      reporters.get_or_insert(serial, Reporters { first: position, last: position }).last = position
    }
  }

  reporters
}

fn shared_serials(
  machines: [Machine],
  position: Size,
  reporters: Map<Text, Reporters>,
) -> List<Hold> {
  require position < machines.size
  claim result.is_empty() == every serial in machines[position].serials() {
    reporters.get(serial) is some(found) and found.first == found.last
  }

  var holds = List<Hold>()
  for serial in machines[position].serials() {
    Reporters { first, last } = reporters[serial]
    if first == last { continue }
    other = if first == position { last } else { first }
    holds.push_unique(:shared_serial(serial, machines[other].id))
  }

  holds
}

fn own_faults(order_book: Map<Name, Order>, machine: Machine) -> List<Hold> {
  claim result.is_empty() == not is_at_fault(order_book, machine)

  var holds = List<Hold>()
  if first_repeated(machine.serials()) is some(serial) { holds.push(:repeated_serial(serial)) }
  if first_repeated(machine.parts.map(part => part.slot) + machine.empty_slots) is some(slot) {
    holds.push(:repeated_slot(slot))
  }

  if not order_book.has(machine.order) { holds.push(:unknown_order) }
  holds
}
