// Gives each machine in a batch its verdict.
import ./assignment
import ./bans
import ./batch { Machine, Part }
import ./holds { Hold }
import ./meeting { is_whole, meets, serving, share_a_lot }
import ./names { Name }
import ./orders { Order }
import ./requirements { Requirement }
import ./room { Room }
import ./rules { Rules }
import ./sets

// `serves` has one entry for each part, so no part can serve two requirements. A part that serves
// none is a leftover, unless it's in `ignored`, and then it stays in its slot.
pub data Findings {
  requirements: List<Requirement>,
  slots: List<Name>,
  parts: List<Part>,
  serves: List<Size?>,
  ignored: Set<Part>,
}

pub type Verdict = pass(Findings) | rework(Findings) | hold(List<Hold>)

pub spec fn in_rework(verdicts: [Verdict], machine: Int) -> Bool {
  0 <= machine < verdicts.size and verdicts[machine] is :rework(_)
}

pub fn Findings.parts_for(self, requirement: Size) -> List<Part> { @parts_serving(requirement) }

pub spec fn Findings.leaves_over(self, part: Part) -> Bool {
  serving(@parts, @serves, none).has(part) and not @ignored.has(part)
}

// Parts that share a slot are ignored, so rework never has to tell them apart.
pub spec fn Findings.share_only_ignored_slots(self) -> Bool {
  every j in 0..@parts.size {
    every i in 0..j {
      if @parts[i].slot == @parts[j].slot {
        not @leaves_over(@parts[i]) and not @leaves_over(@parts[j])
      }
    }
  }
}

pub fn Findings.leftovers(self) -> List<Part> {
  claim if @serves.size == @parts.size and @share_only_ignored_slots() {
    result.all_distinct(part => part)
  } by {
    prove every part in result { @parts.count_of(part) <= 1 } by { is_alone(@parts, part) }
    prove every part in result { result.count_of(part) <= 1 }
  }

  claim if @serves.size == @parts.size {
    result.is_empty() == every part in serving(@parts, @serves, none) { @ignored.has(part) }
  }

  @parts_serving(none).filter(part => not @ignored.has(part))
}

proof fn is_alone(parts: [Part], part: Part) {
  require every j in 0..parts.size {
    every i in 0..j { parts[i] != part or parts[j] != part }
  }

  claim parts.count_of(part) <= 1
}

fn Findings.parts_serving(self, requirement: Size?) -> List<Part> {
  claim if @serves.size == @parts.size { result == serving(@parts, @serves, requirement) }

  var parts = List<Part>()
  for index, part in @parts {
    if @serves[index] == requirement { parts.push(part) }
  }

  parts
}

pub spec fn Findings.lacks(self, requirement: Requirement) -> Bool {
  any index in 0..@requirements.size {
    @requirements[index] == requirement and not @serves.has(index)
  }
}

pub fn Findings.unmet(self) -> List<Requirement> {
  claim every requirement: Requirement { result.has(requirement) == @lacks(requirement) }
  claim if @requirements.all_distinct(each => each) { result.all_distinct(each => each) }
  claim result.is_empty() == every index in 0..@requirements.size { @serves.has(index) }

  var unmet = List<Requirement>()
  for index, requirement in @requirements {
    invariant every other: Requirement {
      unmet.has(other)
        == any done in 0..index { @requirements[done] == other and not @serves.has(done) }
    }

    if not @serves.has(index) { unmet.push(requirement) }
  }

  unmet
}

// Returns the slots that are empty or hold a leftover.
pub fn Findings.free_slots(self) -> List<Name> {
  @slots.filter(slot => {
    index = @parts.find_where(part => part.slot == slot) else return true
    @serves[index] is none and not @ignored.has(@parts[index])
  })
}

// Ignores the parts of ignored models that serve nothing, unless they're in the way.
fn Findings.ignore(edit self, rules: Rules) {
  proved require @serves.size == @parts.size and @ignored.is_empty()
  claim identical(self, Findings { ..old self, ignored: @ignored }) and @ignore_as_listed(rules)

  @ignored = Set.of(@leftovers().filter(part => rules.is_ignored(part.model)))
  in_the_way = @in_the_way(rules)
  @ignored = @ignored.difference(Set.of(in_the_way))
}

// Every missing line needs a slot, or the rework list couldn't be followed. Returns the ignored
// parts that have to give up theirs, starting with any in a missing line's own slot.
fn Findings.in_the_way(self, rules: Rules) -> List<Part> {
  claim every part in result { @miss_a_line_at(rules, part.slot) }

  if @ignored.is_empty() { return [] }
  missing = @unmet().flat_map(requirement => copy requirement.slots)
  if missing.is_empty() { return [] }
  prove every slot in missing { @miss_a_line_at(rules, slot) }
  free = @free_slots()
  var parts = List<Part>()
  for part in @ignored.keys().sorted_by(each => not missing.has(each.slot)) {
    invariant every other in parts { @miss_a_line_at(rules, other.slot) }

    group = rules.group(part.slot)
    wanted = missing.count(slot => rules.group(slot) == group)
    available = free.count(slot => rules.group(slot) == group)
      + parts.count(other => rules.group(other.slot) == group)
    if wanted <= available { continue }
    prove any slot in missing { rules.group(slot) == group }
    prove @miss_a_line_at(rules, part.slot)
    parts.push(part)
  }

  parts
}

// The rules' slot groups cover every kind of chassis, so they don't say which slots this one has.
fn known_slots(order: Order, machine: Machine) -> List<Name> {
  ordered = order.lines.map(line => line.slot)
  Set.of(ordered + machine.parts.map(part => part.slot) + machine.empty_slots).keys()
}

// A bystander stays where it is, so its slot makes no room for a pair.
fn usable_slots(rules: Rules, required: [Requirement], parts: [Part], slots: [Name]) -> List<Name> {
  bystanders = parts.filter(part => requirements.is_bystander(rules, required, part))
  taken = Set.of(bystanders.map(part => part.slot))
  slots.filter(slot => not taken.has(slot))
}

// Each line has its requirement, and each of the machine's parts serves at most one requirement,
// which is then met in full.
pub spec fn is_sound(rules: Rules, order: Order, machine: Machine, findings: Findings) -> Bool {
  findings.parts == machine.parts
    and assignment.is_approved(findings.requirements, findings.parts, findings.serves)
    and is_whole(rules, findings.requirements, findings.parts, findings.serves)
    and requirements.stand_for(rules, order, findings.requirements)
}

// Every requirement is met by parts of its own, and any other part is of an ignored model.
pub spec fn Findings.is_complete(self, rules: Rules) -> Bool {
  (every part in serving(@parts, @serves, none) { rules.is_ignored(part.model) })
    and every index, requirement in @requirements {
      meets(rules, requirement, serving(@parts, @serves, index))
    }
}

// A line that's missing is for this slot or an equivalent one.
spec fn Findings.miss_a_line_at(self, rules: Rules, slot: Name) -> Bool {
  any index, requirement in @requirements {
    not @serves.has(index)
      and any ordered in requirement.slots { rules.group(ordered) == rules.group(slot) }
  }
}

// Only parts of ignored models are ignored, and one is left over only if a missing line could use
// its slot.
pub spec fn Findings.ignore_as_listed(self, rules: Rules) -> Bool {
  every part in serving(@parts, @serves, none) {
    if rules.is_ignored(part.model) {
      not @leaves_over(part) or @miss_a_line_at(rules, part.slot)
    } else {
      @leaves_over(part)
    }
  }
}

// Each part is of a model that's ignored, ordered, or approved for one that's ordered.
pub spec fn has_no_stray_part(rules: Rules, order: Order, machine: Machine) -> Bool {
  every part in machine.parts {
    rules.is_ignored(part.model) or any line in order.lines {
      line.model == part.model or rules.may_use(line.model, part.model)
    }
  }
}

// Each matched set that has several modules is of one model, from one known lot.
pub spec fn Findings.has_no_mixed_set(self, rules: Rules) -> Bool {
  every index, requirement in @requirements {
    modules = serving(@parts, @serves, index)
    if rules.is_matched(requirement.model) and modules.size > 1 {
      share_a_lot(modules) and every part in modules { part.model == modules[0].model }
    }
  }
}

// No module that comes in matched sets is mixed with others, whichever model it stands in for.
pub spec fn Findings.mix_no_modules(self, rules: Rules, order: Order) -> Bool {
  every index, requirement in @requirements {
    sets.are_unmixed(rules, order, requirement, serving(@parts, @serves, index))
  }
}

proof fn no_part_is_stray(rules: Rules, order: Order, machine: Machine, findings: Findings) {
  require is_sound(rules, order, machine, findings)
  require every part in serving(findings.parts, findings.serves, none) {
    rules.is_ignored(part.model)
  }

  claim has_no_stray_part(rules, order, machine)

  prove every at, part in machine.parts {
    serving(findings.parts, findings.serves, findings.serves[at]).has(part)
  } by {
    meeting.a_part_is_among_those_serving(findings.parts, findings.serves, at)
  }
}

// Only onboard parts share slots, and they're in no missing line's way.
proof fn onboard_parts_are_ignored(
  rules: Rules,
  order: Order,
  machine: Machine,
  findings: Findings,
) {
  require is_sound(rules, order, machine, findings), findings.ignore_as_listed(rules)
  claim holds.repeats_a_slot(rules, order, machine) or findings.share_only_ignored_slots()

  prove every part in findings.parts {
    if holds.is_onboard(rules, order, part) { not findings.miss_a_line_at(rules, part.slot) }
  }
}

proof fn complete_means_no_work(rules: Rules, findings: Findings) {
  require findings.serves.size == findings.parts.size, findings.ignore_as_listed(rules)
  require is_whole(rules, findings.requirements, findings.parts, findings.serves)
  claim findings.is_complete(rules)
    == ((every index in 0..findings.requirements.size { findings.serves.has(index) })
      and every part in serving(findings.parts, findings.serves, none) {
        findings.ignored.has(part)
      })
}

pub fn inspect(rules: Rules, order: Order, machine: Machine) -> Verdict {
  claim result is not :hold(_)
  claim if result is :rework(findings) and order.names_each_slot_once() {
    findings.requirements.all_distinct(each => each)
  }

  claim if result is :rework(findings) and not holds.repeats_a_slot(rules, order, machine) {
    findings.share_only_ignored_slots()
  }

  claim if result is :pass(findings) { is_sound(rules, order, machine, findings) }
  claim if result is :rework(findings) { is_sound(rules, order, machine, findings) }
  claim if result is :pass(findings) | :rework(findings) {
    (result is :pass(_)) == findings.is_complete(rules) and findings.has_no_mixed_set(rules)
  }

  claim if result is :pass(findings) | :rework(findings) { findings.mix_no_modules(rules, order) }

  claim if result is :pass(findings) | :rework(findings) { findings.ignore_as_listed(rules) }

  // Ignoring some models lets no machine ship with a part that nobody asked for.
  claim if result is :pass(_) { has_no_stray_part(rules, order, machine) }

  // A customer who bans substitutes is never sent a machine without the model that they ordered.
  claim every line in order.lines {
    if result is :pass(_) and (order.ban_substitutes or line.ban_substitutes) {
      any part in machine.parts { part.model == line.model }
    }
  }

  // Nor with too few of it, or with it in the wrong slots.
  claim if result is :pass(_) { bans.are_honored(rules, order, machine.parts) }

  required = requirements.of(rules, order)
  slots = known_slots(order, machine)
  room = Room(rules, required, usable_slots(rules, required, machine.parts, slots))
  serves = assignment.assign(rules, required, machine.parts, room)
  var findings = Findings {
    requirements: required,
    slots,
    parts: machine.parts,
    serves,
    ignored: Set(),
  }

  findings.ignore(rules)
  prove every index, requirement in findings.requirements {
    modules = serving(machine.parts, findings.serves, index)
    if requirement.is_matched and modules.size > 1 {
      every part in modules { part.model == modules[0].model }
    }
  } by {
    meeting.sets_are_one_model(rules, requirement, serving(machine.parts, findings.serves, index))
  }

  prove every index, requirement in findings.requirements {
    sets.are_unmixed(rules, order, requirement, serving(machine.parts, findings.serves, index))
  } by {
    sets.a_met_requirement_is_unmixed(
      rules,
      order,
      findings.requirements,
      requirement,
      serving(machine.parts, findings.serves, index),
    )
  }

  proof complete_means_no_work(rules, findings)
  if findings.unmet().is_empty() and findings.leftovers().is_empty() {
    prove every requirement in findings.requirements {
      any part in machine.parts { requirement.allows(part.model) }
    }

    prove every group: Name {
      every model: Name {
        bans.reserved(rules, findings.requirements, group, model)
          <= meeting.fitted(rules, machine.parts, group, model)
      }
    } by {
      bans.reserved_slots_are_filled(
        rules, findings.requirements, machine.parts, findings.serves, findings.requirements.size,
        group, model,
      )
    }

    proof no_part_is_stray(rules, order, machine, findings)
    :pass(findings)
  } else {
    proof onboard_parts_are_ignored(rules, order, machine, findings)
    :rework(findings)
  }
}

// Each machine that isn't held was compared with its own order.
pub spec fn are_sound(
  rules: Rules,
  order_book: Map<Name, Order>,
  machines: [Machine],
  verdicts: [Verdict],
) -> Bool {
  verdicts.size == machines.size and every position, machine in machines {
    if verdicts[position] is :pass(findings) | :rework(findings) {
      order_book.get(machine.order) is some(order) and is_sound(rules, order, machine, findings)
    }
  }
}

// Rework tells a machine's leftovers apart by their slots, and its requirements by their values.
pub spec fn are_unambiguous(verdicts: [Verdict]) -> Bool {
  every verdict in verdicts {
    if verdict is :rework(findings) {
      findings.serves.size == findings.parts.size
        and findings.share_only_ignored_slots()
        and findings.requirements.all_distinct(each => each)
    }
  }
}

pub fn inspect_batch(
  rules: Rules,
  order_book: Map<Name, Order>,
  machines: [Machine],
) -> List<Verdict> {
  claim result.size == machines.size
  claim every position in 0..machines.size {
    if holds.shares_a_serial(machines, position) { result[position] is :hold(_) }
  }

  // A machine is held for that or for a fault in its own report, and for nothing else.
  claim every position, machine in machines {
    (result[position] is :hold(_))
      == (holds.shares_a_serial(machines, position)
        or holds.is_at_fault(rules, order_book, machine))
  }

  claim are_sound(rules, order_book, machines, result)
  claim if every _, order in order_book { order.names_each_slot_once() } { are_unambiguous(result) }
  claim every verdict in result {
    if verdict is :pass(findings) {
      findings.is_complete(rules) and findings.has_no_mixed_set(rules)
    }
  }

  claim every position, machine in machines {
    if result[position] is :pass(_) {
      order_book.get(machine.order) is some(order) and bans.are_honored(rules, order, machine.parts)
    }
  }

  claim every position, machine in machines {
    if result[position] is :pass(findings) | :rework(findings) {
      order_book.get(machine.order) is some(order) and findings.mix_no_modules(rules, order)
    }
  }

  claim every verdict in result {
    if verdict is :pass(findings) | :rework(findings) { findings.ignore_as_listed(rules) }
  }

  // No machine goes to rework just for ignored parts that serve nothing.
  claim every verdict in result {
    if verdict is :rework(findings) { not findings.is_complete(rules) }
  }

  claim every position, machine in machines {
    if result[position] is :pass(_) {
      order_book.get(machine.order) is some(order) and has_no_stray_part(rules, order, machine)
    }
  }

  reasons = holds.find(rules, order_book, machines)
  var verdicts = List<Verdict>()
  for position, machine in machines {
    if reasons[position].is_empty() {
      order = order_book.get(machine.order) else panic("a machine with an unknown order is held")
      verdicts.push(inspect(rules, order, machine))
    } else {
      verdicts.push(:hold(reasons[position]))
    }
  }

  verdicts
}
