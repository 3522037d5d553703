// Lemmas which lead from how a machine's parts were assigned to what's claimed of its verdict.
part of inspection

proof fn met_sets_match(rules: Rules, order: Order, machine: Machine, findings: Findings) {
  require is_sound(rules, order, machine, findings)
  claim findings.ordered_sets_match(rules) and findings.fitted_modules_match(rules, order)

  prove every index, requirement in findings.requirements {
    modules = serving(machine.parts, findings.serves, index)
    if requirement.is_matched and modules.size > 1 {
      every part in modules { part.model == modules[0].model }
    }
  } by {
    meeting.sets_are_one_model(rules, requirement, serving(machine.parts, findings.serves, index))
  }

  prove every index, requirement in findings.requirements {
    sets.are_unmixed(rules, order, requirement, serving(machine.parts, findings.serves, index))
  } by {
    sets.a_met_requirement_is_unmixed(
      rules,
      order,
      findings.requirements,
      requirement,
      serving(machine.parts, findings.serves, index),
    )
  }
}

proof fn complete_means_no_work(rules: Rules, findings: Findings) {
  require findings.serves.size == findings.parts.size, findings.ignore_as_listed(rules)
  require is_whole(rules, findings.requirements, findings.parts, findings.serves)
  claim findings.is_complete(rules)
    == ((every index in 0..findings.requirements.size { findings.serves.has(index) })
      and every part in serving(findings.parts, findings.serves, none) {
        findings.ignored.has(part)
      })
}

proof fn complete_honors_bans(rules: Rules, order: Order, machine: Machine, findings: Findings) {
  require is_sound(rules, order, machine, findings), findings.is_complete(rules)
  require bans.are_reserved(rules, order, findings.requirements, order.lines.size)
  claim bans.are_honored(rules, order, machine.parts)

  prove every group: Name {
    every model: Name {
      bans.reserved(rules, findings.requirements, group, model)
        <= meeting.fitted(rules, machine.parts, group, model)
    }
  } by {
    bans.reserved_slots_are_filled(
      rules, findings.requirements, machine.parts, findings.serves, findings.requirements.size,
      group, model,
    )
  }
}

proof fn no_part_is_stray(rules: Rules, order: Order, machine: Machine, findings: Findings) {
  require is_sound(rules, order, machine, findings)
  require every part in serving(findings.parts, findings.serves, none) {
    rules.is_ignored(part.model)
  }

  claim has_no_stray_part(rules, order, machine)

  prove every at, part in machine.parts {
    serving(findings.parts, findings.serves, findings.serves[at]).has(part)
  } by {
    meeting.a_part_is_among_those_serving(findings.parts, findings.serves, at)
  }
}

// Only onboard parts share slots, and they're in no missing line's way.
proof fn onboard_parts_are_ignored(
  rules: Rules,
  order: Order,
  machine: Machine,
  findings: Findings,
) {
  require is_sound(rules, order, machine, findings), findings.ignore_as_listed(rules)
  claim holds.repeats_a_slot(rules, order, machine) or findings.share_only_ignored_slots()

  prove every part in findings.parts {
    if holds.is_onboard(rules, order, part) { not findings.miss_a_line_at(rules, part.slot) }
  }
}
