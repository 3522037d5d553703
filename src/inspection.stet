// Gives each machine in a batch its verdict.
part proofs/inspection

import ./assignment
import ./bans
import ./batch { Machine, Part }
import ./findings { Findings }
import ./holds { Hold }
import ./meeting { is_whole, serving }
import ./names { Name }
import ./orders { Order }
import ./requirements { Requirement }
import ./room { Room }
import ./rules { Rules }
import ./sets

pub type Verdict = pass(Findings) | rework(Findings) | hold(List<Hold>)

pub fn inspect_batch(
  rules: Rules,
  order_book: Map<Name, Order>,
  machines: [Machine],
) -> List<Verdict> {
  claim result.size == machines.size

  // A machine is held for a shared serial number or a fault in its own report, and nothing else.
  claim every position, machine in machines {
    (result[position] is :hold(_))
      == (holds.shares_a_serial(machines, position)
        or holds.is_at_fault(rules, order_book, machine))
  }

  claim are_sound(rules, order_book, machines, result)
  claim if every _, order in order_book { order.names_each_slot_once() } { are_unambiguous(result) }
  claim every verdict in result {
    if verdict is :pass(findings) {
      findings.is_complete(rules) and findings.ordered_sets_match(rules)
    }
  }

  claim every position, machine in machines {
    if result[position] is :pass(_) {
      order_book.get(machine.order) is some(order) and bans.are_honored(rules, order, machine.parts)
    }
  }

  claim every position, machine in machines {
    if result[position] is :pass(findings) | :rework(findings) {
      order_book.get(machine.order) is some(order) and findings.fitted_modules_match(rules, order)
    }
  }

  claim every verdict in result {
    if verdict is :pass(findings) | :rework(findings) { findings.ignore_as_listed(rules) }
  }

  // No machine goes to rework just for ignored parts that serve nothing.
  claim every verdict in result {
    if verdict is :rework(findings) { not findings.is_complete(rules) }
  }

  claim every position, machine in machines {
    if result[position] is :pass(_) {
      order_book.get(machine.order) is some(order) and has_no_stray_part(rules, order, machine)
    }
  }

  reasons = holds.find(rules, order_book, machines)
  var verdicts = List<Verdict>()
  for position, machine in machines {
    if reasons[position].is_empty() {
      order = order_book.get(machine.order) else panic("a machine with an unknown order is held")
      verdicts.push(inspect(rules, order, machine))
    } else {
      verdicts.push(:hold(reasons[position]))
    }
  }

  verdicts
}

pub fn inspect(rules: Rules, order: Order, machine: Machine) -> Verdict {
  claim result is not :hold(_)
  claim if result is :pass(findings) | :rework(findings) {
    is_sound(rules, order, machine, findings)
      and (result is :pass(_)) == findings.is_complete(rules)
      and findings.ignore_as_listed(rules)
      and findings.ordered_sets_match(rules)
      and findings.fitted_modules_match(rules, order)
  }

  // No machine ships with a part that nobody asked for, or without what a ban insists on.
  claim if result is :pass(_) {
    has_no_stray_part(rules, order, machine) and bans.are_honored(rules, order, machine.parts)
  }

  claim if result is :rework(findings) {
    (findings.requirements.all_distinct(each => each) or not order.names_each_slot_once())
      and (findings.share_only_ignored_slots() or holds.repeats_a_slot(rules, order, machine))
  }

  findings = compare(rules, order, machine)
  proof met_sets_match(rules, order, machine, findings)
  proof complete_means_no_work(rules, findings)
  if findings.unmet().is_empty() and findings.leftovers().is_empty() {
    proof complete_honors_bans(rules, order, machine, findings)
    proof no_part_is_stray(rules, order, machine, findings)
    :pass(findings)
  } else {
    proof onboard_parts_are_ignored(rules, order, machine, findings)
    :rework(findings)
  }
}

fn compare(rules: Rules, order: Order, machine: Machine) -> Findings {
  claim is_sound(rules, order, machine, result) and result.ignore_as_listed(rules)
  claim bans.are_reserved(rules, order, result.requirements, order.lines.size)

  required = requirements.of(rules, order)
  slots = known_slots(order, machine)
  room = Room(rules, required, usable_slots(rules, required, machine.parts, slots))
  serves = assignment.assign(rules, required, machine.parts, room)
  var findings = Findings { requirements: required, slots, parts: machine.parts, serves }
  findings.ignore(rules)
  findings
}

// The rules' slot groups cover every kind of chassis, so they don't say which slots this one has.
fn known_slots(order: Order, machine: Machine) -> List<Name> {
  ordered = order.lines.map(line => line.slot)
  Set.of(ordered + machine.parts.map(part => part.slot) + machine.empty_slots).keys()
}

// A bystander stays where it is, so its slot makes no room for a pair.
fn usable_slots(rules: Rules, required: [Requirement], parts: [Part], slots: [Name]) -> List<Name> {
  bystanders = parts.filter(part => requirements.is_bystander(rules, required, part))
  taken = Set.of(bystanders.map(part => part.slot))
  slots.filter(slot => not taken.has(slot))
}

pub spec fn in_rework(verdicts: [Verdict], machine: Int) -> Bool {
  0 <= machine < verdicts.size and verdicts[machine] is :rework(_)
}

// Each line has its requirement, and each of the machine's parts serves at most one requirement,
// which is then met in full.
pub spec fn is_sound(rules: Rules, order: Order, machine: Machine, findings: Findings) -> Bool {
  findings.parts == machine.parts
    and assignment.is_approved(findings.requirements, findings.parts, findings.serves)
    and is_whole(rules, findings.requirements, findings.parts, findings.serves)
    and requirements.stand_for(rules, order, findings.requirements)
}

// Each machine that isn't held was compared with its own order.
pub spec fn are_sound(
  rules: Rules,
  order_book: Map<Name, Order>,
  machines: [Machine],
  verdicts: [Verdict],
) -> Bool {
  verdicts.size == machines.size and every position, machine in machines {
    if verdicts[position] is :pass(findings) | :rework(findings) {
      order_book.get(machine.order) is some(order) and is_sound(rules, order, machine, findings)
    }
  }
}

// Rework tells a machine's leftovers apart by their slots, and its requirements by their values.
pub spec fn are_unambiguous(verdicts: [Verdict]) -> Bool {
  every verdict in verdicts {
    if verdict is :rework(findings) {
      findings.serves.size == findings.parts.size
        and findings.share_only_ignored_slots()
        and findings.requirements.all_distinct(each => each)
    }
  }
}

// Each part is of a model that's ignored, ordered, or approved for one that's ordered.
pub spec fn has_no_stray_part(rules: Rules, order: Order, machine: Machine) -> Bool {
  every part in machine.parts {
    rules.is_ignored(part.model) or any line in order.lines {
      line.model == part.model or rules.may_use(line.model, part.model)
    }
  }
}
