// Decides where the parts for each unmet requirement come from: the nearest leftovers that will do,
// or else stores. drawing.stet shares out their stock, if that's known, and keeping.stet undoes
// needless moves of modules.
part drawing, keeping, proofs/drawing, proofs/keeping, proofs/sourcing

import ./batch { Part }
import ./inspection { Verdict, are_unambiguous, in_rework }
import ./names { Name }
import ./requirements { Requirement }
import ./room { Room }
import ./rules { Recipe, Rules }
import ./shelves { Shelves }
import ./spares { Spares }
import ./stock { Item, Stock, stocked }
import ./steps { Draw, Fetch, Leftover, Step }

// A requirement that a machine doesn't meet.
pub data Need { machine: Size, requirement: Requirement }

// Leftovers that together meet a need, with an item in `drawn` for each part that the stock adds.
pub data Supply { need: Need, recipe: Recipe, parts: List<Leftover>, drawn: List<Item> = [] }

// The ordered slots that the supply fills. A slot is listed twice for a pair.
pub fn Supply.slots(self) -> List<Name> {
  claim every slot in result { @need.requirement.slots.has(slot) }

  @need.requirement.slots.flat_map(slot => List.filled(@recipe.size, slot))
}

// The needs with no supply are `short` if the stock is known. Otherwise they're `from_stores`,
// which are assumed to have the ordered model.
pub data Sources {
  supplies: List<Supply>,
  from_stores: List<Need>,
  short: List<Need>,
  unused: List<Leftover>,
}

// The machine is in rework, and this is one of its own requirements that no part serves.
pub spec fn is_need(verdicts: [Verdict], need: Need) -> Bool {
  verdicts.get(need.machine) is some(:rework(findings)) and findings.lacks(need.requirement)
}

// The machine is in rework, and this is one of its parts that serves no requirement and isn't
// ignored.
pub spec fn is_leftover(verdicts: [Verdict], leftover: Leftover) -> Bool {
  verdicts.get(leftover.machine) is some(:rework(findings)) and findings.leaves_over(leftover.part)
}

pub spec fn times_given(supplies: [Supply], leftover: Leftover) -> Int {
  supplies.sum(supply => supply.parts.count_of(leftover))
}

pub spec fn times_drawn(supplies: [Supply], item: Item) -> Int {
  supplies.sum(supply => supply.drawn.count_of(item))
}

pub spec fn times_met(supplies: [Supply], need: Need) -> Int {
  supplies.count(supply => supply.need == need)
}

// Each leftover goes to one need or back to stores, and each need is met once, by a supply or from
// stores, or else is short.
pub spec fn Sources.account_for(self, verdicts: [Verdict]) -> Bool {
  (every leftover: Leftover {
    times_given(@supplies, leftover) + @unused.count_of(leftover)
      == Int(is_leftover(verdicts, leftover))
  })
    and every need: Need {
      times_met(@supplies, need) + @from_stores.count_of(need) + @short.count_of(need)
        == Int(is_need(verdicts, need))
    }
}

spec fn count_model(parts: [Leftover], model: Name) -> Int {
  parts.count(given => given.part.model == model)
}

// The parts are exactly one recipe for each of the requirement's slots, and a set is of one lot.
pub spec fn are_enough(requirement: Requirement, recipe: Recipe, parts: [Leftover]) -> Bool {
  (every model: Name {
    count_model(parts, model) == requirement.slots.size * recipe.count_of(model)
  })
    and (not requirement.is_matched or parts.size <= 1 or every given in parts {
      given.part.lot is not none and given.part.lot == parts[0].part.lot
    })
}

// The leftovers and what's drawn, as the parts that they are.
pub spec fn Supply.modules(self) -> [Part] {
  @parts.map(given => given.part)
    + @drawn.map(item => Part { slot: "stores", model: item.model, lot: item.lot })
}

// The same goes for a supply's leftovers and what's drawn, taken together.
pub spec fn Supply.is_whole(self) -> Bool {
  requirement = @need.requirement
  requirement.recipes.has(@recipe)
    and if @drawn.is_empty() {
      are_enough(requirement, @recipe, @parts)
    } else {
      (every model: Name {
        count_model(@parts, model) + @drawn.count(item => item.model == model)
          == requirement.slots.size * @recipe.count_of(model)
      })
        and (not requirement.is_matched
          or @parts.size + @drawn.size == 1
          or (@drawn[0].lot is not none
            and (every item in @drawn { item.lot == @drawn[0].lot })
            and every given in @parts { given.part.lot == @drawn[0].lot }))
    }
}

// The parts go from the stock, or from machines in rework, to a real need, which allows them.
pub spec fn is_permitted(verdicts: [Verdict], supply: Supply) -> Bool {
  is_need(verdicts, supply.need)
    and (every item in supply.drawn { supply.need.requirement.allows(item.model) })
    and every given in supply.parts {
      in_rework(verdicts, given.machine) and supply.need.requirement.allows(given.part.model)
    }
}

pub spec fn Sources.stay_in_rework(self, verdicts: [Verdict]) -> Bool {
  (every supply in @supplies { is_permitted(verdicts, supply) })
    and (every need in @from_stores { is_need(verdicts, need) })
    and every leftover in @unused { in_rework(verdicts, leftover.machine) }
}

// How many of the leftovers are this machine's, and of this model and lot.
pub spec fn own_count(leftovers: [Leftover], machine: Size, item: Item) -> Int {
  leftovers.count(
    each => each.machine == machine and each.part.model == item.model and each.part.lot == item.lot
  )
}

// The stock has `left` of the item. With its machine's own parts among `returned`, that could give
// each of the need's lines one part.
pub spec fn Need.could_have(self, item: Item, left: Int, returned: [Leftover]) -> Bool {
  lines = @requirement.slots.size
  left > 0
    and @requirement.recipes.has([item.model])
    and (lines == 1
      or (item.lot is not none and left + own_count(returned, @machine, item) >= lines))
}

// The leftover was chosen for a need of this machine, which this slot can serve.
pub spec fn Sources.send(
  self,
  rules: Rules,
  leftover: Leftover,
  machine: Size,
  slot: Name,
) -> Bool {
  any supply in @supplies {
    supply.parts.has(leftover)
      and supply.need.machine == machine
      and any ordered in supply.need.requirement.slots { rules.group(ordered) == rules.group(slot) }
  }
}

// The fetch is of the ordered model, with one part for each of the need's slots.
pub spec fn Need.is_met_by(self, rules: Rules, fetch: Fetch) -> Bool {
  fetch.machine == @machine
    and fetch.model == @requirement.model
    and fetch.slots.size == @requirement.slots.size
    and every at, slot in fetch.slots { rules.group(slot) == rules.group(@requirement.slots[at]) }
}

// The part was drawn for this need, which this slot can serve.
pub spec fn Supply.calls_for(self, rules: Rules, draw: Draw) -> Bool {
  @drawn.has(draw.item)
    and draw.to.machine == @need.machine
    and draw.ordered == @need.requirement.model
    and any ordered in @need.requirement.slots { rules.group(ordered) == rules.group(draw.to.slot) }
}

// The step does only what was chosen.
pub spec fn Sources.call_for(self, rules: Rules, step: Step) -> Bool {
  match step {
    :remove(leftover) => @unused.has(leftover)
    :swap(first, second) => @send(rules, first, second.machine, second.part.slot)
      and @send(rules, second, first.machine, first.part.slot)
    :move(move) | :refit(move) => @send(rules, move.leftover, move.to.machine, move.to.slot)
    :set_aside(leftover) => any supply in @supplies { supply.parts.has(leftover) }
    :fetch(fetch) => any need in @from_stores { need.is_met_by(rules, fetch) }
    :draw(draw) => any supply in @supplies { supply.calls_for(rules, draw) }
  }
}

// What one machine still needs, and what it can still give.
data Station { needs: List<Need>, leftovers: List<Leftover>, room: Room }

spec fn Station.stays_in_rework(self, verdicts: [Verdict]) -> Bool {
  (every need in @needs { is_need(verdicts, need) })
    and every leftover in @leftovers { in_rework(verdicts, leftover.machine) }
}

spec fn Station.belongs_to(self, machine: Int) -> Bool {
  @needs.all_distinct(need => need)
    and @leftovers.all_distinct(leftover => leftover)
    and (every need in @needs { need.machine == machine })
    and every leftover in @leftovers { leftover.machine == machine }
}

spec fn is_open(stations: [Station], need: Need) -> Bool {
  need.machine < stations.size and stations[need.machine].needs.has(need)
}

spec fn is_spare(stations: [Station], leftover: Leftover) -> Bool {
  leftover.machine < stations.size and stations[leftover.machine].leftovers.has(leftover)
}

spec fn are_spare(stations: [Station], parts: [Leftover], taken: [Leftover]) -> Bool {
  parts.all_distinct(given => given)
    and every given in parts { is_spare(stations, given) and not taken.has(given) }
}

type Line {
  verdicts: [Verdict],
  stations: List<Station>,
  stock: ProofOnly<Stock>,
  shelves: Shelves,
  supplies: List<Supply> = [],
}
  claim every station in @stations { station.stays_in_rework(@verdicts) }
  claim every supply in @supplies { is_permitted(@verdicts, supply) and supply.is_whole() }
  claim every machine, station in @stations { station.belongs_to(machine) }
  claim every leftover: Leftover {
    times_given(@supplies, leftover) + Int(is_spare(@stations, leftover))
      == Int(is_leftover(@verdicts, leftover))
  }
  claim every need: Need {
    times_met(@supplies, need) + Int(is_open(@stations, need)) == Int(is_need(@verdicts, need))
  }
  claim every item: Item {
    times_drawn(@supplies, item) + @shelves.left(item) == @stock.count(item)
  }

// Each stage hands out ordered models before substitutes, so that a machine that would take
// anything doesn't get a part that another was meant to have.
type Models = ordered | approved

fn Need.recipes(self, models: Models) -> List<Recipe> {
  claim every recipe in result { @requirement.recipes.has(recipe) }
  claim if models is :approved { result == @requirement.recipes }

  @requirement.recipes.filter(recipe => models is :approved or recipe[0] == @requirement.model)
}

pub fn choose(rules: Rules, verdicts: [Verdict], stock: Stock?) -> Sources {
  proved require are_unambiguous(verdicts)
  claim result.stay_in_rework(verdicts)
  claim result.account_for(verdicts)
  claim every supply in result.supplies { supply.is_whole() }
  claim every item: Item { times_drawn(result.supplies, item) <= stocked(stock, item) }
  claim if stock is none { result.short.is_empty() } else { result.from_stores.is_empty() }
  claim every need in result.short {
    every item: Item {
      not need.could_have(
        item,
        stocked(stock, item) - times_drawn(result.supplies, item),
        result.unused,
      )
    }
  }

  var line = Line(rules, verdicts, stock else Stock {})
  line.supply_within(rules, 0)
  line.undo_exchanges(rules)
  line.supply_within(rules, 1)
  line.supply_within(rules, verdicts.size)
  if stock is not none { line.draw_from_stock(rules) }
  line.keep_modules(rules)
  line.sort_supplies()
  proof lists_each_once(line.stations)
  prove every machine: Size {
    every item: Item {
      if machine < line.stations.size {
        own_count(line.stations.flat_map(each => copy each.leftovers), machine, item)
          == own_count(line.stations[machine].leftovers, machine, item)
      }
    }
  } by {
    own_parts_are_in_one_station(line.stations, machine, item)
  }

  unmet = line.stations.flat_map(each => copy each.needs)
  Sources {
    from_stores: if stock is none { unmet } else { [] },
    short: if stock is none { [] } else { unmet },
    unused: line.stations.flat_map(each => copy each.leftovers),
    supplies: line.supplies,
  }
}

fn Line.new(rules: Rules, verdicts: [Verdict], stock: Stock) -> Line {
  proved require are_unambiguous(verdicts)
  claim identical(result.verdicts, verdicts)
  claim every item: Item { result.stock.count(item) == stock.count(item) }

  Line {
    verdicts,
    stations: List.filled_by(verdicts.size, machine => station(rules, machine, verdicts[machine])),
    stock: proof_only(stock),
    shelves: Shelves(stock),
  }
}

// A machine that passes or is on hold has nothing to give.
fn station(rules: Rules, machine: Size, verdict: Verdict) -> Station {
  proved require are_unambiguous([verdict])
  claim result.belongs_to(machine)
  claim every need: Need {
    result.needs.has(need)
      == (need.machine == machine
        and verdict is :rework(findings)
        and findings.lacks(need.requirement))
  }

  claim every leftover: Leftover {
    result.leftovers.has(leftover)
      == (leftover.machine == machine
        and verdict is :rework(findings)
        and findings.leaves_over(leftover.part))
  }

  :rework(findings) = verdict
    else return Station { needs: [], leftovers: [], room: Room(rules, [], []) }
  unmet = findings.unmet()
  Station {
    needs: unmet.map(requirement => Need { machine, requirement }),
    leftovers: findings.leftovers().map(part => Leftover { machine, part }),
    room: Room(rules, unmet, findings.free_slots()),
  }
}

fn Line.supply_within(edit self, rules: Rules, distance: Size) {
  var spares = Spares(@stations.flat_map(each => copy each.leftovers))

  // A need with a ban can take nothing but the ordered model, so it goes first.
  for (models, has_ban) in [
    (Models.ordered, true),
    (Models.ordered, false),
    (Models.approved, false),
  ] {
    for machine in 0..@stations.size {
      needs = copy @stations[machine].needs
      for at, need in needs {
        invariant every later in at..needs.size { is_open(@stations, needs[later]) }

        if need.requirement.has_ban != has_ban { continue }
        for recipe in need.recipes(models) {
          sources = spares.nearest(need.requirement, recipe, machine, distance) else continue
          supply = @find_supply(rules, need, [recipe], sources) else continue
          for given in supply.parts { spares.remove(given) }
          @commit(rules, supply)
          break
        }
      }
    }
  }
}

// Finds neighbors that each hold what the other needs. This comes before one-way moves, which could
// take half of an exchange elsewhere.
fn Line.undo_exchanges(edit self, rules: Rules) {
  for models in Models.all {
    for right in 1..@stations.size {
      // Each gets a turn to choose first, since one may take the only lot that suits the other.
      for (chooser, neighbor) in [(right - 1, right), (right, right - 1)] {
        while @find_exchange(rules, models, chooser, neighbor) is some((first, second)) {
          @commit(rules, first)
          @commit(rules, second)
        }
      }
    }
  }
}

fn Line.find_exchange(
  self,
  rules: Rules,
  models: Models,
  chooser: Size,
  neighbor: Size,
) -> (Supply, Supply)? {
  proved require chooser != neighbor
  claim if result is some((first, second)) { first.is_whole() and second.is_whole() }
  claim if result is some((first, second)) {
    is_permitted(@verdicts, first)
      and is_permitted(@verdicts, second)
      and is_open(@stations, first.need)
      and is_open(@stations, second.need)
      and first.need.machine == chooser
      and second.need.machine == neighbor
      and are_spare(@stations, first.parts, [])
      and are_spare(@stations, second.parts, first.parts)
      and first.drawn.is_empty()
      and second.drawn.is_empty()
  }

  for need in copy @stations[chooser].needs {
    for recipe in need.recipes(models) {
      first = @find_supply(rules, need, [recipe], [chooser, neighbor]) else continue
      for other in copy @stations[neighbor].needs {
        second = @find_supply(
          rules,
          other,
          other.recipes(models),
          [neighbor, chooser],
          taken: first.parts,
        ) else continue
        return (first, second)
      }
    }
  }

  none
}

fn Line.commit(edit self, rules: Rules, supply: Supply) {
  proved require is_permitted(@verdicts, supply) and supply.is_whole()
  proved require is_open(@stations, supply.need) and are_spare(@stations, supply.parts, [])
  proved require @shelves.have(supply.drawn)
  claim @supplies == old @supplies + [supply]
  claim @has_no_more_than(old self)
  claim every need: Need {
    is_open(@stations, need) == (is_open(old @stations, need) and need != supply.need)
  }

  claim every leftover: Leftover {
    is_spare(@stations, leftover)
      == (is_spare(old @stations, leftover) and not supply.parts.has(leftover))
  }

  edit receiver = @stations[supply.need.machine]
  receiver.needs.retain(need => need != supply.need)
  receiver.room = receiver.room.after(rules, supply.need.requirement, supply.recipe)
    else panic("find_supply checks the room")
  for at, given in supply.parts {
    invariant every machine, station in @stations {
      station.belongs_to(machine) and station.stays_in_rework(@verdicts)
    }

    invariant every need: Need {
      is_open(@stations, need) == (is_open(old @stations, need) and need != supply.need)
    }

    invariant every leftover: Leftover {
      is_spare(@stations, leftover)
        == (is_spare(old @stations, leftover) and not supply.parts[..at].has(leftover))
    }

    invariant have_no_more_than(@stations, old @stations)

    @stations[given.machine].leftovers.retain(other => other != given)
  }

  @shelves.draw(supply.drawn)
  @supplies.push(supply)
}

// `sources` has the machines that may give parts, the nearest first.
fn Line.find_supply(
  self,
  rules: Rules,
  need: Need,
  recipes: [Recipe],
  sources: [Size],
  taken: [Leftover] = [],
) -> Supply? {
  proved require sources.all_distinct(source => source)
  proved require is_need(@verdicts, need)
  proved require every recipe in recipes { need.requirement.recipes.has(recipe) }
  claim if result is some(supply) { is_permitted(@verdicts, supply) and supply.is_whole() }
  claim if result is some(supply) {
    supply.need == need and are_spare(@stations, supply.parts, taken) and supply.drawn.is_empty()
  }

  for recipe in recipes {
    if @stations[need.machine].room.after(rules, need.requirement, recipe) is none { continue }
    if @gather(need, recipe, sources, taken) is some(parts) {
      return Supply { need, recipe, parts }
    }
  }

  none
}

spec fn Line.may_give(self, recipe: Recipe, parts: [Leftover], taken: [Leftover]) -> Bool {
  are_spare(@stations, parts, taken) and every given in parts {
    in_rework(@verdicts, given.machine) and recipe.has(given.part.model)
  }
}

// Returns the first of these machines' leftovers that are enough, of one lot if that's needed.
fn Line.gather(
  self,
  need: Need,
  recipe: Recipe,
  sources: [Size],
  taken: [Leftover],
) -> List<Leftover>? {
  proved require sources.all_distinct(source => source)
  claim if result is some(parts) { @may_give(recipe, parts, taken) }
  claim if result is some(parts) { are_enough(need.requirement, recipe, parts) }

  var by_lot = Map<Name?, List<Leftover>>(), complete = List<List<Leftover>>()
  for done, source in sources {
    invariant @has_gathered(need, recipe, taken, by_lot, complete)
    invariant were_passed(by_lot, sources[..done], [])

    for at, leftover in @stations[source].leftovers {
      invariant @has_gathered(need, recipe, taken, by_lot, complete)
      invariant were_passed(by_lot, sources[..done], @stations[source].leftovers[..at])

      if not can_help(need.requirement, recipe, leftover.part) or taken.has(leftover) { continue }
      lot = if need.requirement.needs_one_lot(recipe) { leftover.part.lot } else { none }
      edit bundle = by_lot.get_or_insert(lot, [])
      if not is_short_of(need.requirement, recipe, bundle, leftover.part.model) { continue }
      prove not bundle.has(leftover)
      bundle.push(leftover)
      prove @may_give(recipe, bundle, taken)
      prove is_a_start(need.requirement, recipe, lot, bundle)
      proof a_full_bundle_is_enough(need.requirement, recipe, lot, bundle)
      if bundle.size == need.requirement.part_count(recipe) { complete.push(bundle) }
    }
  }

  // Keep the lot that the machine already has most of.
  complete.min_by(bundle => bundle.count(leftover => leftover.machine != need.machine))
}

fn can_help(requirement: Requirement, recipe: Recipe, part: Part) -> Bool {
  recipe.has(part.model) and (part.lot is not none or not requirement.needs_one_lot(recipe))
}

fn is_short_of(requirement: Requirement, recipe: Recipe, bundle: [Leftover], model: Name) -> Bool {
  wanted = requirement.slots.size * recipe.count(each => each == model)
  bundle.count(leftover => leftover.part.model == model) < wanted
}
