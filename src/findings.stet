// What comparing one machine with its order found, and then the terms that claims use for it.
part proofs/findings

import ./batch { Part }
import ./meeting { meets, serving, share_a_lot }
import ./names { Name }
import ./orders { Order }
import ./requirements { Requirement }
import ./rules { Rules }
import ./sets

// `serves` has one entry for each part, so no part can serve two requirements. A part that serves
// none is a leftover, unless it's in `ignored`, and then it stays in its slot.
//
// Three terms apply to a part of an ignored model, and each is settled at its own stage:
// - `holds.is_onboard`, before the machine is inspected: its order has no line for the part's slot
//   group. Two such parts may share a slot or a serial number.
// - `requirements.is_bystander`, before parts are assigned: no line for that group could use it,
//   if there is one. Its slot makes no room for a pair. Every onboard part is a bystander.
// - `ignored`, afterward: it serves nothing, and no missing line needs its slot. So a bystander
//   that's in the way isn't ignored, and a spare part of a model that was ordered can be.
pub data Findings {
  requirements: List<Requirement>,
  slots: List<Name>,
  parts: List<Part>,
  serves: List<Size?>,
  ignored: Set<Part> = Set(),
}

pub fn Findings.parts_for(self, requirement: Size) -> List<Part> { @parts_serving(requirement) }

pub fn Findings.leftovers(self) -> List<Part> {
  claim if @serves.size == @parts.size and @share_only_ignored_slots() {
    result.all_distinct(part => part)
  } by {
    prove every part in result { @parts.count_of(part) <= 1 } by { is_alone(@parts, part) }
    prove every part in result { result.count_of(part) <= 1 }
  }

  claim if @serves.size == @parts.size {
    result.is_empty() == every part in serving(@parts, @serves, none) { @ignored.has(part) }
  }

  @parts_serving(none).filter(part => not @ignored.has(part))
}

fn Findings.parts_serving(self, requirement: Size?) -> List<Part> {
  claim if @serves.size == @parts.size { result == serving(@parts, @serves, requirement) }

  var parts = List<Part>()
  for index, part in @parts {
    if @serves[index] == requirement { parts.push(part) }
  }

  parts
}

pub fn Findings.unmet(self) -> List<Requirement> {
  claim every requirement: Requirement { result.has(requirement) == @lacks(requirement) }
  claim if @requirements.all_distinct(each => each) { result.all_distinct(each => each) }
  claim result.is_empty() == every index in 0..@requirements.size { @serves.has(index) }

  var unmet = List<Requirement>()
  for index, requirement in @requirements {
    invariant every other: Requirement {
      unmet.has(other)
        == any done in 0..index { @requirements[done] == other and not @serves.has(done) }
    }

    if not @serves.has(index) { unmet.push(requirement) }
  }

  unmet
}

// Returns the slots that are empty or hold a leftover.
pub fn Findings.free_slots(self) -> List<Name> {
  @slots.filter(slot => {
    index = @parts.find_where(part => part.slot == slot) else return true
    @serves[index] is none and not @ignored.has(@parts[index])
  })
}

// Ignores the parts of ignored models that serve nothing, unless they're in the way.
pub fn Findings.ignore(edit self, rules: Rules) {
  proved require @serves.size == @parts.size and @ignored.is_empty()
  claim identical(self, Findings { ..old self, ignored: @ignored }) and @ignore_as_listed(rules)

  @ignored = Set.of(@leftovers().filter(part => rules.is_ignored(part.model)))
  in_the_way = @in_the_way(rules)
  @ignored = @ignored.difference(Set.of(in_the_way))
}

// Every missing line needs a slot, or the rework list couldn't be followed. Returns the ignored
// parts that have to give up theirs, starting with any in a missing line's own slot.
fn Findings.in_the_way(self, rules: Rules) -> List<Part> {
  claim every part in result { @miss_a_line_at(rules, part.slot) }

  if @ignored.is_empty() { return [] }
  missing = @unmet().flat_map(requirement => copy requirement.slots)
  if missing.is_empty() { return [] }
  prove every slot in missing { @miss_a_line_at(rules, slot) }
  free = @free_slots()
  var parts = List<Part>()
  for part in @ignored.keys().sorted_by(each => not missing.has(each.slot)) {
    invariant every other in parts { @miss_a_line_at(rules, other.slot) }

    group = rules.group(part.slot)
    wanted = missing.count(slot => rules.group(slot) == group)
    available = free.count(slot => rules.group(slot) == group)
      + parts.count(other => rules.group(other.slot) == group)
    if wanted <= available { continue }
    prove any slot in missing { rules.group(slot) == group }
    prove @miss_a_line_at(rules, part.slot)
    parts.push(part)
  }

  parts
}

pub spec fn Findings.lacks(self, requirement: Requirement) -> Bool {
  any index in 0..@requirements.size {
    @requirements[index] == requirement and not @serves.has(index)
  }
}

pub spec fn Findings.leaves_over(self, part: Part) -> Bool {
  serving(@parts, @serves, none).has(part) and not @ignored.has(part)
}

// Parts that share a slot are ignored, so rework never has to tell them apart.
pub spec fn Findings.share_only_ignored_slots(self) -> Bool {
  every j in 0..@parts.size {
    every i in 0..j {
      if @parts[i].slot == @parts[j].slot {
        not @leaves_over(@parts[i]) and not @leaves_over(@parts[j])
      }
    }
  }
}

// Every requirement is met by parts of its own, and any other part is of an ignored model.
pub spec fn Findings.is_complete(self, rules: Rules) -> Bool {
  (every part in serving(@parts, @serves, none) { rules.is_ignored(part.model) })
    and every index, requirement in @requirements {
      meets(rules, requirement, serving(@parts, @serves, index))
    }
}

// A line that's missing is for this slot or an equivalent one.
pub spec fn Findings.miss_a_line_at(self, rules: Rules, slot: Name) -> Bool {
  any index, requirement in @requirements {
    not @serves.has(index)
      and any ordered in requirement.slots { rules.group(ordered) == rules.group(slot) }
  }
}

// Only parts of ignored models are ignored, and one is left over only if a missing line could use
// its slot.
pub spec fn Findings.ignore_as_listed(self, rules: Rules) -> Bool {
  every part in serving(@parts, @serves, none) {
    if rules.is_ignored(part.model) {
      not @leaves_over(part) or @miss_a_line_at(rules, part.slot)
    } else {
      @leaves_over(part)
    }
  }
}

// Goes by what was ordered. If that model comes in matched sets, its several modules are of one
// model and one known lot, even if they're substitutes that `matched_sets` doesn't list.
pub spec fn Findings.ordered_sets_match(self, rules: Rules) -> Bool {
  every index, requirement in @requirements {
    modules = serving(@parts, @serves, index)
    if rules.is_matched(requirement.model) and modules.size > 1 {
      share_a_lot(modules) and every part in modules { part.model == modules[0].model }
    }
  }
}

// Goes by what was fitted. A module that `matched_sets` lists isn't mixed with others, whichever
// model it stands in for.
pub spec fn Findings.fitted_modules_match(self, rules: Rules, order: Order) -> Bool {
  every index, requirement in @requirements {
    sets.are_unmixed(rules, order, requirement, serving(@parts, @serves, index))
  }
}
