// Gives each machine in a batch its verdict.
import ./assignment
import ./batch { Machine, Part }
import ./holds { Hold }
import ./names { Name }
import ./orders { Order }
import ./requirements { Requirement }
import ./room { Room }
import ./rules { Rules }

// `serves` has one entry for each part, so no part can serve two requirements.
pub data Findings {
  requirements: List<Requirement>,
  slots: List<Name>,
  parts: List<Part>,
  serves: List<Size?>,
}

pub type Verdict = pass(Findings) | rework(Findings) | hold(List<Hold>)

pub fn Findings.parts_for(self, requirement: Int) -> List<Part> { @parts_serving(requirement) }

pub fn Findings.leftovers(self) -> List<Part> { @parts_serving(none) }

fn Findings.parts_serving(self, requirement: Int?) -> List<Part> {
  var parts = List<Part>()
  for index, part in @parts {
    if @serves[index] == requirement { parts.push(part) }
  }

  parts
}

pub fn Findings.unmet(self) -> List<Requirement> {
  var unmet = List<Requirement>()
  for index, requirement in @requirements {
    if @parts_for(index).is_empty() { unmet.push(requirement) }
  }

  unmet
}

// Returns the slots that are empty or hold a leftover.
pub fn Findings.free_slots(self) -> List<Name> {
  @slots.filter(slot => {
    index = @parts.find_where(part => part.slot == slot) else return true
    @serves[index] is none
  })
}

// The rules' slot groups cover every kind of chassis, so they don't say which slots this one has.
fn known_slots(order: Order, machine: Machine) -> List<Name> {
  ordered = order.lines.map(line => line.slot)
  Set.of(ordered + machine.parts.map(part => part.slot) + machine.empty_slots).keys()
}

pub fn inspect(rules: Rules, order: Order, machine: Machine) -> Verdict {
  required = requirements.of(rules, order)
  slots = known_slots(order, machine)
  serves = assignment.assign(rules, required, machine.parts, Room(rules, required, slots))
  findings = Findings { requirements: required, slots, parts: machine.parts, serves }
  if findings.unmet().is_empty() and findings.leftovers().is_empty() {
    :pass(findings)
  } else {
    :rework(findings)
  }
}

pub fn inspect_batch(
  rules: Rules,
  order_book: Map<Name, Order>,
  machines: [Machine],
) -> List<Verdict> {
  reasons = holds.find(order_book, machines)
  var verdicts = List<Verdict>()
  for position, machine in machines {
    if reasons[position].is_empty() {
      order = order_book.get(machine.order) else panic("a machine with an unknown order is held")
      verdicts.push(inspect(rules, order, machine))
    } else {
      verdicts.push(:hold(reasons[position]))
    }
  }

  verdicts
}
