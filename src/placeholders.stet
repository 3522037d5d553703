// Texts such as "Not Specified", which some parts report in place of a serial number. `listed` is
// always the rules file's list of them, as it was written.
import ./batch { Machine, Part, plain_serial }
import ./names { Name }
import ./orders { Order }

spec fn is_listed(listed: [Text], serial: Text) -> Bool {
  any entry in listed { plain_serial(entry) == serial }
}

spec fn real_serials(listed: [Text], machine: Machine) -> [Text] {
  machine.serials().filter(serial => not is_listed(listed, serial))
}

// Every cause for a hold, in terms of what the machines reported, placeholders and all.
pub spec fn calls_for_a_hold(
  listed: [Text],
  order_book: Map<Name, Order>,
  detected: [Machine],
  position: Int,
) -> Bool {
  machine = detected.get(position) else return false
  (any other in 0..detected.size {
    other != position and any serial in machine.serials() {
      not is_listed(listed, serial) and detected[other].serials().has(serial)
    }
  })
    or not real_serials(listed, machine).all_distinct(serial => serial)
    or not (machine.parts.map(part => part.slot) + machine.empty_slots).all_distinct(slot => slot)
    or not order_book.has(machine.order)
}

// The part with no serial number, if its own is a placeholder.
spec fn cleared_part(listed: [Text], part: Part) -> Part {
  if is_listed(listed, plain_serial(part.serial)) { Part { ..part, serial: "" } } else { part }
}

spec fn is_cleared(listed: [Text], detected: Machine, machine: Machine) -> Bool {
  machine == Machine { ..detected, parts: machine.parts }
    and machine.parts == detected.parts.map(part => cleared_part(listed, part))
}

// Returns the machines as if their parts had reported no serial number in place of a placeholder.
pub fn cleared(listed: [Text], take machines: List<Machine>) -> List<Machine> {
  claim result.size == (old machines).size
  claim every position, machine in result { is_cleared(listed, (old machines)[position], machine) }

  if listed.is_empty() { return machines }
  placeholders = Set.of(listed.map(entry => plain_serial(entry)))
  for edit machine in machines {
    for edit part in machine.parts {
      if placeholders.has(plain_serial(part.serial)) { part.serial = "" }
    }
  }

  machines
}
