// What sourcing.stet chooses for each unmet requirement, and then the terms that claims use for it.
import ./batch { Part }
import ./inspection { Verdict, in_rework }
import ./names { Name }
import ./requirements { Requirement }
import ./rules { Recipe, Rules }
import ./steps { Draw, Fetch, Leftover, Step }
import ./stock { Item }

// A requirement that a machine doesn't meet.
pub data Need { machine: Size, requirement: Requirement }

// Leftovers that together meet a need, with an item in `drawn` for each part that the stock adds.
pub data Supply { need: Need, recipe: Recipe, parts: List<Leftover>, drawn: List<Item> = [] }

// `stays` says which of a supply's leftovers stay where they are. `open` has the ordered slots that
// the rest of its parts have to fill, where a slot is listed twice for a pair.
pub data Seating { stays: List<Bool>, open: List<Name> }

// The good half of a set or a pair stays where it is. placement.stet chooses slots from this, and
// keeping.stet foretells from it what would replace a module.
pub fn Supply.seating(self, rules: Rules) -> Seating {
  claim every slot in result.open { @need.requirement.slots.has(slot) }

  var open = @need.requirement.slots.flat_map(slot => List.filled(@recipe.size, slot))
  var stays = List.filled(@parts.size, false)
  for at, given in @parts {
    if given.machine == @need.machine and rules.find_like(open, given.part.slot) is some(kept) {
      _ = open.remove(kept)
      stays[at] = true
    }
  }

  Seating { stays, open }
}

// The needs with no supply are `short` if the stock is known. Otherwise they're `from_stores`,
// which are assumed to have the ordered model.
pub data Sources {
  supplies: List<Supply>,
  from_stores: List<Need>,
  short: List<Need>,
  unused: List<Leftover>,
}

// The machine is in rework, and this is one of its own requirements that no part serves.
pub spec fn is_need(verdicts: [Verdict], need: Need) -> Bool {
  verdicts.get(need.machine) is some(:rework(findings)) and findings.lacks(need.requirement)
}

// The machine is in rework, and this is one of its parts that serves no requirement and isn't
// ignored.
pub spec fn is_leftover(verdicts: [Verdict], leftover: Leftover) -> Bool {
  verdicts.get(leftover.machine) is some(:rework(findings)) and findings.leaves_over(leftover.part)
}

pub spec fn times_given(supplies: [Supply], leftover: Leftover) -> Int {
  supplies.sum(supply => supply.parts.count_of(leftover))
}

pub spec fn times_drawn(supplies: [Supply], item: Item) -> Int {
  supplies.sum(supply => supply.drawn.count_of(item))
}

pub spec fn times_met(supplies: [Supply], need: Need) -> Int {
  supplies.count(supply => supply.need == need)
}

// Each leftover goes to one need or back to stores, and each need is met once, by a supply or from
// stores, or else is short.
pub spec fn Sources.account_for(self, verdicts: [Verdict]) -> Bool {
  (every leftover: Leftover {
    times_given(@supplies, leftover) + @unused.count_of(leftover)
      == Int(is_leftover(verdicts, leftover))
  })
    and every need: Need {
      times_met(@supplies, need) + @from_stores.count_of(need) + @short.count_of(need)
        == Int(is_need(verdicts, need))
    }
}

pub spec fn count_model(parts: [Leftover], model: Name) -> Int {
  parts.count(given => given.part.model == model)
}

// The leftovers and what's drawn, as the parts that they are.
pub spec fn Supply.modules(self) -> [Part] {
  @parts.map(given => given.part)
    + @drawn.map(item => Part { slot: "stores", model: item.model, lot: item.lot })
}

pub spec fn Supply.part_count(self) -> Int { @parts.size + @drawn.size }

pub spec fn Supply.count_of(self, model: Name) -> Int {
  count_model(@parts, model) + @drawn.count(item => item.model == model)
}

pub spec fn Supply.first_lot(self) -> Name? {
  if @parts.first() is some(given) { given.part.lot } else { (try @drawn.first()).lot }
}

pub spec fn Supply.is_of_lot(self, lot: Name?) -> Bool {
  (every given in @parts { given.part.lot == lot }) and every item in @drawn { item.lot == lot }
}

// The leftovers and what's drawn are exactly one allowed recipe for each of the need's slots, and a
// set of several modules is of one known lot.
pub spec fn Supply.is_whole(self) -> Bool {
  requirement = @need.requirement
  requirement.recipes.has(@recipe)
    and (every model: Name {
      @count_of(model) == requirement.slots.size * @recipe.count_of(model)
    })
    and if requirement.is_matched and @part_count() > 1 {
      @first_lot() is not none and @is_of_lot(@first_lot())
    }
}

// The parts go from the stock, or from machines in rework, to a real need, which allows them.
pub spec fn is_permitted(verdicts: [Verdict], supply: Supply) -> Bool {
  is_need(verdicts, supply.need)
    and (every item in supply.drawn { supply.need.requirement.allows(item.model) })
    and every given in supply.parts {
      in_rework(verdicts, given.machine) and supply.need.requirement.allows(given.part.model)
    }
}

pub spec fn Sources.stay_in_rework(self, verdicts: [Verdict]) -> Bool {
  (every supply in @supplies { is_permitted(verdicts, supply) })
    and (every need in @from_stores { is_need(verdicts, need) })
    and every leftover in @unused { in_rework(verdicts, leftover.machine) }
}

// How many of the leftovers are this machine's, and of this model and lot.
pub spec fn own_count(leftovers: [Leftover], machine: Size, item: Item) -> Int {
  leftovers.count(
    each => each.machine == machine and each.part.model == item.model and each.part.lot == item.lot
  )
}

// The stock has `left` of the item. With its machine's own parts among `returned`, that could give
// each of the need's lines one part.
pub spec fn Need.could_have(self, item: Item, left: Int, returned: [Leftover]) -> Bool {
  lines = @requirement.slots.size
  left > 0
    and @requirement.recipes.has([item.model])
    and (lines == 1
      or (item.lot is not none and left + own_count(returned, @machine, item) >= lines))
}

// The leftover was chosen for a need of this machine, which this slot can serve.
pub spec fn Sources.send(
  self,
  rules: Rules,
  leftover: Leftover,
  machine: Size,
  slot: Name,
) -> Bool {
  any supply in @supplies {
    supply.parts.has(leftover)
      and supply.need.machine == machine
      and any ordered in supply.need.requirement.slots { rules.group(ordered) == rules.group(slot) }
  }
}

// The fetch is of the ordered model, with one part for each of the need's slots.
pub spec fn Need.is_met_by(self, rules: Rules, fetch: Fetch) -> Bool {
  fetch.machine == @machine
    and fetch.model == @requirement.model
    and fetch.slots.size == @requirement.slots.size
    and every at, slot in fetch.slots { rules.group(slot) == rules.group(@requirement.slots[at]) }
}

// The part was drawn for this need, which this slot can serve.
pub spec fn Supply.calls_for(self, rules: Rules, draw: Draw) -> Bool {
  @drawn.has(draw.item)
    and draw.to.machine == @need.machine
    and draw.ordered == @need.requirement.model
    and any ordered in @need.requirement.slots { rules.group(ordered) == rules.group(draw.to.slot) }
}

// The step does only what was chosen.
pub spec fn Sources.call_for(self, rules: Rules, step: Step) -> Bool {
  match step {
    :remove(leftover) => @unused.has(leftover)
    :swap(first, second) => @send(rules, first, second.machine, second.part.slot)
      and @send(rules, second, first.machine, first.part.slot)
    :move(move) | :refit(move) => @send(rules, move.leftover, move.to.machine, move.to.slot)
    :set_aside(leftover) => any supply in @supplies { supply.parts.has(leftover) }
    :fetch(fetch) => any need in @from_stores { need.is_met_by(rules, fetch) }
    :draw(draw) => any supply in @supplies { supply.calls_for(rules, draw) }
  }
}
