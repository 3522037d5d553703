// Lemmas which lead from what sourcing chose to what the rework list does.
part of rework

proof fn a_requirement_keeps_to_its_order(
  rules: Rules,
  order: Order,
  required: [Requirement],
  requirement: Requirement,
  model: Name,
) {
  require stand_for(rules, order, required), required.has(requirement)
  claim every slot in requirement.slots { asks_for(rules, order, slot, requirement.model) }
  claim if requirement.allows(model) {
    every slot in requirement.slots { may_get(rules, order, slot, model) }
  }

  prove every line in order.lines {
    if stands_for(rules, order, requirement, line) and requirement.allows(model) {
      line.model == model or (not order.bans(line) and rules.may_use(line.model, model))
    }
  }
}

proof fn a_need_was_ordered(
  rules: Rules,
  order_book: Map<Name, Order>,
  machines: [Machine],
  verdicts: [Verdict],
  need: Need,
  model: Name,
) {
  require inspection.are_sound(rules, order_book, machines, verdicts), is_need(verdicts, need)
  claim order_at(order_book, machines, need.machine) is some(order)
    and every slot in need.requirement.slots {
      asks_for(rules, order, slot, need.requirement.model)
        and (may_get(rules, order, slot, model) or not need.requirement.allows(model))
    }

  if verdicts[need.machine] is :rework(findings)
      and order_at(order_book, machines, need.machine) is some(order) {
    a_requirement_keeps_to_its_order(rules, order, findings.requirements, need.requirement, model)
  }
}

proof fn a_choice_is_allowed(
  rules: Rules,
  order_book: Map<Name, Order>,
  machines: [Machine],
  verdicts: [Verdict],
  sources: Sources,
  leftover: Leftover,
  machine: Size,
  slot: Name,
) {
  require inspection.are_sound(rules, order_book, machines, verdicts)
  require sources.stay_in_rework(verdicts), sources.send(rules, leftover, machine, slot)
  claim order_at(order_book, machines, machine) is some(order)
    and may_get(rules, order, slot, leftover.part.model)

  prove every supply in sources.supplies {
    if supply.parts.has(leftover) and supply.need.machine == machine {
      every ordered in supply.need.requirement.slots {
        order_at(order_book, machines, machine) is some(order)
          and may_get(rules, order, ordered, leftover.part.model)
      }
    }
  } by {
    a_need_was_ordered(rules, order_book, machines, verdicts, supply.need, leftover.part.model)
  }
}

proof fn choices_keep_to_orders(
  rules: Rules,
  order_book: Map<Name, Order>,
  machines: [Machine],
  verdicts: [Verdict],
  sources: Sources,
  step: Step,
) {
  require inspection.are_sound(rules, order_book, machines, verdicts)
  require sources.stay_in_rework(verdicts), sources.call_for(rules, step)
  claim step.keeps_to_orders(rules, order_book, machines)

  match step {
    :remove(_) | :set_aside(_) => {}
    :swap(first, second) => {
      a_choice_is_allowed(
        rules, order_book, machines, verdicts, sources, first, second.machine, second.part.slot,
      )
      a_choice_is_allowed(
        rules, order_book, machines, verdicts, sources, second, first.machine, first.part.slot,
      )
    }
    :move(move) | :refit(move) => {
      a_choice_is_allowed(
        rules, order_book, machines, verdicts, sources, move.leftover, move.to.machine,
        move.to.slot,
      )
    }
    :fetch(fetch) => if sources.from_stores.first_where(need => need.is_met_by(rules, fetch))
        is some(need) {
      a_need_was_ordered(rules, order_book, machines, verdicts, need, fetch.model)
    }
    :draw(draw) => if sources.supplies.first_where(supply => supply.calls_for(rules, draw))
        is some(supply) {
      a_need_was_ordered(rules, order_book, machines, verdicts, supply.need, draw.item.model)
    }
  }
}

proof fn a_whole_supply_is_unmixed(
  rules: Rules,
  order_book: Map<Name, Order>,
  machines: [Machine],
  verdicts: [Verdict],
  supply: Supply,
) {
  require inspection.are_sound(rules, order_book, machines, verdicts)
  require is_permitted(verdicts, supply), supply.is_whole()
  claim supplied_modules_match(rules, order_book, machines, supply)

  if verdicts[supply.need.machine] is :rework(findings)
      and order_at(order_book, machines, supply.need.machine) is some(order) {
    sets.only_sets_allow_listed_models(rules, order, findings.requirements, supply.need.requirement)
    a_whole_supply_follows_its_recipe(supply)
    prove every module in supply.modules() { supply.need.requirement.allows(module.model) }
  }
}

proof fn a_whole_supply_follows_its_recipe(supply: Supply) {
  require supply.is_whole()
  claim every module in supply.modules() { supply.recipe.has(module.model) }
  claim if supply.need.requirement.is_matched and supply.modules().size > 1 {
    share_a_lot(supply.modules())
  }

  prove every given in supply.parts { supply.recipe.has(given.part.model) }
  prove every item in supply.drawn { supply.recipe.has(item.model) }

  if supply.need.requirement.is_matched and supply.modules().size > 1 {
    prove every module in supply.modules() { module.lot == supply.first_lot() }
  }
}

spec fn is_waiting(waiting: Map<Spot, Move>, part: Leftover) -> Bool {
  waiting.get(part.spot()) is some(move) and move.leftover == part
}

proof fn steps_count_as_their_parts(unused: [Leftover], placements: placement.Placements) {
  spec removals = unused.map(leftover => Step.remove(leftover))
  spec swaps = placements.swaps.map(((first, second)) => Step.swap(first, second))
  spec fetches = placements.fetches.map(fetch => Step.fetch(fetch))
  spec draws = placements.draws.map(draw => Step.draw(draw))
  claim every part: Leftover {
    times_taken_out(removals, part) == unused.count_of(part)
      and times_delivered(removals, part) == unused.count_of(part)
      and times_taken_out(swaps, part) == times_swapped(placements.swaps, part)
      and times_delivered(swaps, part) == times_swapped(placements.swaps, part)
      and times_taken_out(fetches, part) == 0
      and times_delivered(fetches, part) == 0
      and times_taken_out(draws, part) == 0
      and times_delivered(draws, part) == 0
  }

  claim every item: Item {
    times_fetched(removals, item) == 0
      and times_fetched(swaps, item) == 0
      and times_fetched(fetches, item) == 0
      and times_fetched(draws, item) == placements.draws.count(draw => draw.item == item)
  }
}
