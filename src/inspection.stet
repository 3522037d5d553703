// Gives each machine in a batch its verdict.
import ./assignment
import ./batch { Machine, Part }
import ./holds { Hold }
import ./names { Name }
import ./orders { Order }
import ./requirements { Requirement }
import ./room { Room }
import ./rules { Rules }

// `serves` has one entry for each part, so no part can serve two requirements.
pub data Findings {
  requirements: List<Requirement>,
  slots: List<Name>,
  parts: List<Part>,
  serves: List<Size?>,
}

pub type Verdict = pass(Findings) | rework(Findings) | hold(List<Hold>)

pub spec fn in_rework(verdicts: [Verdict], machine: Int) -> Bool {
  0 <= machine < verdicts.size and verdicts[machine] is :rework(_)
}

pub fn Findings.parts_for(self, requirement: Int) -> List<Part> { @parts_serving(requirement) }

pub fn Findings.leftovers(self) -> List<Part> { @parts_serving(none) }

fn Findings.parts_serving(self, requirement: Int?) -> List<Part> {
  var parts = List<Part>()
  for index, part in @parts {
    if @serves[index] == requirement { parts.push(part) }
  }

  parts
}

pub fn Findings.unmet(self) -> List<Requirement> {
  claim if result.is_empty() {
    every index in 0..@requirements.size { @serves.has(index) }
  }

  var unmet = List<Requirement>()
  for index, requirement in @requirements {
    if not @serves.has(index) { unmet.push(requirement) }
  }

  unmet
}

// Returns the slots that are empty or hold a leftover.
pub fn Findings.free_slots(self) -> List<Name> {
  @slots.filter(slot => {
    index = @parts.find_where(part => part.slot == slot) else return true
    @serves[index] is none
  })
}

// The rules' slot groups cover every kind of chassis, so they don't say which slots this one has.
fn known_slots(order: Order, machine: Machine) -> List<Name> {
  ordered = order.lines.map(line => line.slot)
  Set.of(ordered + machine.parts.map(part => part.slot) + machine.empty_slots).keys()
}

// Each line has its requirement, and each of the machine's parts serves at most one requirement,
// which allows its model.
pub spec fn is_sound(rules: Rules, order: Order, machine: Machine, findings: Findings) -> Bool {
  findings.parts == machine.parts
    and assignment.is_approved(findings.requirements, findings.parts, findings.serves)
    and requirements.stand_for(rules, order, findings.requirements)
}

pub fn inspect(rules: Rules, order: Order, machine: Machine) -> Verdict {
  claim result is not :hold(_)
  claim if result is :pass(findings) { is_sound(rules, order, machine, findings) }
  claim if result is :rework(findings) { is_sound(rules, order, machine, findings) }

  // A customer who bans substitutes is never sent a machine without the model that they ordered.
  claim every line in order.lines {
    if result is :pass(_) and (order.ban_substitutes or line.ban_substitutes) {
      any part in machine.parts { part.model == line.model }
    }
  }

  required = requirements.of(rules, order)
  slots = known_slots(order, machine)
  serves = assignment.assign(rules, required, machine.parts, Room(rules, required, slots))
  findings = Findings { requirements: required, slots, parts: machine.parts, serves }
  if findings.unmet().is_empty() and findings.leftovers().is_empty() {
    prove every requirement in findings.requirements {
      any part in machine.parts { requirement.allows(part.model) }
    }

    :pass(findings)
  } else {
    :rework(findings)
  }
}

pub fn inspect_batch(
  rules: Rules,
  order_book: Map<Name, Order>,
  machines: [Machine],
) -> List<Verdict> {
  claim result.size == machines.size
  claim every position in 0..machines.size {
    if holds.shares_a_serial(machines, position) { result[position] is :hold(_) }
  }

  // A machine is held for that or for a fault in its own report, and for nothing else.
  claim every position, machine in machines {
    (result[position] is :hold(_))
      == (holds.shares_a_serial(machines, position) or holds.is_at_fault(order_book, machine))
  }

  claim every position, machine in machines {
    if result[position] is :pass(findings) | :rework(findings) {
      order_book.get(machine.order) is some(order) and is_sound(rules, order, machine, findings)
    }
  }

  reasons = holds.find(order_book, machines)
  var verdicts = List<Verdict>()
  for position, machine in machines {
    if reasons[position].is_empty() {
      order = order_book.get(machine.order) else panic("a machine with an unknown order is held")
      verdicts.push(inspect(rules, order, machine))
    } else {
      verdicts.push(:hold(reasons[position]))
    }
  }

  verdicts
}
