// Decides where the parts for each unmet requirement come from: the nearest leftovers that will do,
// or else stores. drawing.stet shares out their stock, if that's known, and keeping.stet undoes
// needless moves of modules.
part drawing, keeping, proofs/drawing, proofs/keeping, proofs/sourcing

import ./batch { Part }
import ./inspection { Verdict, are_unambiguous, in_rework }
import ./names { Name }
import ./requirements { Requirement }
import ./room { Room }
import ./rules { Recipe, Rules }
import ./shelves { Shelves }
import ./spares { Spares }
import ./stock { Item, Stock, stocked }
import ./steps { Leftover }
import ./supplies {
  Need, Sources, Supply, are_enough, count_model, is_leftover, is_need, is_permitted, own_count,
  times_drawn, times_given, times_met,
}

// What one machine still needs, and what it can still give.
data Station { needs: List<Need>, leftovers: List<Leftover>, room: Room }

spec fn Station.stays_in_rework(self, verdicts: [Verdict]) -> Bool {
  (every need in @needs { is_need(verdicts, need) })
    and every leftover in @leftovers { in_rework(verdicts, leftover.machine) }
}

spec fn Station.belongs_to(self, machine: Int) -> Bool {
  @needs.all_distinct(need => need)
    and @leftovers.all_distinct(leftover => leftover)
    and (every need in @needs { need.machine == machine })
    and every leftover in @leftovers { leftover.machine == machine }
}

spec fn is_open(stations: [Station], need: Need) -> Bool {
  need.machine < stations.size and stations[need.machine].needs.has(need)
}

spec fn is_spare(stations: [Station], leftover: Leftover) -> Bool {
  leftover.machine < stations.size and stations[leftover.machine].leftovers.has(leftover)
}

spec fn are_spare(stations: [Station], parts: [Leftover], taken: [Leftover]) -> Bool {
  parts.all_distinct(given => given)
    and every given in parts { is_spare(stations, given) and not taken.has(given) }
}

// The shop floor, with a station for each machine in line order. It has what's left to give out,
// and the supplies that have been chosen so far.
type Floor {
  verdicts: [Verdict],
  stations: List<Station>,
  stock: ProofOnly<Stock>,
  shelves: Shelves,
  supplies: List<Supply> = [],
}
  claim every station in @stations { station.stays_in_rework(@verdicts) }
  claim every supply in @supplies { is_permitted(@verdicts, supply) and supply.is_whole() }
  claim every machine, station in @stations { station.belongs_to(machine) }
  claim every leftover: Leftover {
    times_given(@supplies, leftover) + Int(is_spare(@stations, leftover))
      == Int(is_leftover(@verdicts, leftover))
  }
  claim every need: Need {
    times_met(@supplies, need) + Int(is_open(@stations, need)) == Int(is_need(@verdicts, need))
  }
  claim every item: Item {
    times_drawn(@supplies, item) + @shelves.left(item) == @stock.count(item)
  }

// Each stage hands out ordered models before substitutes, so that a machine that would take
// anything doesn't get a part that another was meant to have.
type Models = ordered | approved

fn Models.recipes_for(self, need: Need) -> List<Recipe> {
  claim every recipe in result { need.requirement.recipes.has(recipe) }
  claim if self is :approved { result == need.requirement.recipes }

  need.requirement.recipes.filter(
    recipe => self is :approved or recipe[0] == need.requirement.model
  )
}

pub fn choose(rules: Rules, verdicts: [Verdict], stock: Stock?) -> Sources {
  proved require are_unambiguous(verdicts)
  claim result.stay_in_rework(verdicts)
  claim result.account_for(verdicts)
  claim every supply in result.supplies { supply.is_whole() }
  claim every item: Item { times_drawn(result.supplies, item) <= stocked(stock, item) }
  claim if stock is none { result.short.is_empty() } else { result.from_stores.is_empty() }
  claim every need in result.short {
    every item: Item {
      not need.could_have(
        item,
        stocked(stock, item) - times_drawn(result.supplies, item),
        result.unused,
      )
    }
  }

  var floor = Floor(rules, verdicts, stock else Stock {})
  floor.supply_within(rules, 0)
  floor.undo_exchanges(rules)
  floor.supply_within(rules, 1)
  floor.supply_within(rules, verdicts.size)
  if stock is not none { floor.draw_from_stock(rules) }
  floor.keep_modules(rules)
  floor.sort_supplies()
  proof lists_each_once(floor.stations)
  prove every machine: Size {
    every item: Item {
      if machine < floor.stations.size {
        own_count(floor.stations.flat_map(each => copy each.leftovers), machine, item)
          == own_count(floor.stations[machine].leftovers, machine, item)
      }
    }
  } by {
    own_parts_are_in_one_station(floor.stations, machine, item)
  }

  unmet = floor.stations.flat_map(each => copy each.needs)
  Sources {
    from_stores: if stock is none { unmet } else { [] },
    short: if stock is none { [] } else { unmet },
    unused: floor.stations.flat_map(each => copy each.leftovers),
    supplies: floor.supplies,
  }
}

fn Floor.new(rules: Rules, verdicts: [Verdict], stock: Stock) -> Floor {
  proved require are_unambiguous(verdicts)
  claim identical(result.verdicts, verdicts)
  claim every item: Item { result.stock.count(item) == stock.count(item) }

  Floor {
    verdicts,
    stations: List.filled_by(verdicts.size, machine => station(rules, machine, verdicts[machine])),
    stock: proof_only(stock),
    shelves: Shelves(stock),
  }
}

// A machine that passes or is on hold has nothing to give.
fn station(rules: Rules, machine: Size, verdict: Verdict) -> Station {
  proved require are_unambiguous([verdict])
  claim result.belongs_to(machine)
  claim every need: Need {
    result.needs.has(need)
      == (need.machine == machine
        and verdict is :rework(findings)
        and findings.lacks(need.requirement))
  }

  claim every leftover: Leftover {
    result.leftovers.has(leftover)
      == (leftover.machine == machine
        and verdict is :rework(findings)
        and findings.leaves_over(leftover.part))
  }

  :rework(findings) = verdict
    else return Station { needs: [], leftovers: [], room: Room(rules, [], []) }
  unmet = findings.unmet()
  Station {
    needs: unmet.map(requirement => Need { machine, requirement }),
    leftovers: findings.leftovers().map(part => Leftover { machine, part }),
    room: Room(rules, unmet, findings.free_slots()),
  }
}

fn Floor.supply_within(edit self, rules: Rules, distance: Size) {
  var spares = Spares(@stations.flat_map(each => copy each.leftovers))

  // A need with a ban can take nothing but the ordered model, so it goes first.
  for (models, has_ban) in [
    (Models.ordered, true),
    (Models.ordered, false),
    (Models.approved, false),
  ] {
    for machine in 0..@stations.size {
      needs = copy @stations[machine].needs
      for at, need in needs {
        invariant every later in at..needs.size { is_open(@stations, needs[later]) }

        if need.requirement.has_ban != has_ban { continue }
        for recipe in models.recipes_for(need) {
          sources = spares.nearest(need.requirement, recipe, machine, distance) else continue
          supply = @find_supply(rules, need, [recipe], sources) else continue
          for given in supply.parts { spares.remove(given) }
          @commit(rules, supply)
          break
        }
      }
    }
  }
}

// Finds neighbors that each hold what the other needs. This comes before one-way moves, which could
// take half of an exchange elsewhere.
fn Floor.undo_exchanges(edit self, rules: Rules) {
  for models in Models.all {
    for right in 1..@stations.size {
      // Each gets a turn to choose first, since one may take the only lot that suits the other.
      for (chooser, neighbor) in [(right - 1, right), (right, right - 1)] {
        while @find_exchange(rules, models, chooser, neighbor) is some((first, second)) {
          @commit(rules, first)
          @commit(rules, second)
        }
      }
    }
  }
}

fn Floor.find_exchange(
  self,
  rules: Rules,
  models: Models,
  chooser: Size,
  neighbor: Size,
) -> (Supply, Supply)? {
  proved require chooser != neighbor
  claim if result is some((first, second)) { first.is_whole() and second.is_whole() }
  claim if result is some((first, second)) {
    is_permitted(@verdicts, first)
      and is_permitted(@verdicts, second)
      and is_open(@stations, first.need)
      and is_open(@stations, second.need)
      and first.need.machine == chooser
      and second.need.machine == neighbor
      and are_spare(@stations, first.parts, [])
      and are_spare(@stations, second.parts, first.parts)
      and first.drawn.is_empty()
      and second.drawn.is_empty()
  }

  for need in copy @stations[chooser].needs {
    for recipe in models.recipes_for(need) {
      first = @find_supply(rules, need, [recipe], [chooser, neighbor]) else continue
      for other in copy @stations[neighbor].needs {
        second = @find_supply(
          rules,
          other,
          models.recipes_for(other),
          [neighbor, chooser],
          taken: first.parts,
        ) else continue
        return (first, second)
      }
    }
  }

  none
}

fn Floor.commit(edit self, rules: Rules, supply: Supply) {
  proved require is_permitted(@verdicts, supply) and supply.is_whole()
  proved require is_open(@stations, supply.need) and are_spare(@stations, supply.parts, [])
  proved require @shelves.have(supply.drawn)
  claim @supplies == old @supplies + [supply]
  claim @has_no_more_than(old self)
  claim every need: Need {
    is_open(@stations, need) == (is_open(old @stations, need) and need != supply.need)
  }

  claim every leftover: Leftover {
    is_spare(@stations, leftover)
      == (is_spare(old @stations, leftover) and not supply.parts.has(leftover))
  }

  edit receiver = @stations[supply.need.machine]
  receiver.needs.retain(need => need != supply.need)
  receiver.room = receiver.room.after(rules, supply.need.requirement, supply.recipe)
    else panic("find_supply checks the room")
  for at, given in supply.parts {
    invariant every machine, station in @stations {
      station.belongs_to(machine) and station.stays_in_rework(@verdicts)
    }

    invariant every need: Need {
      is_open(@stations, need) == (is_open(old @stations, need) and need != supply.need)
    }

    invariant every leftover: Leftover {
      is_spare(@stations, leftover)
        == (is_spare(old @stations, leftover) and not supply.parts[..at].has(leftover))
    }

    invariant have_no_more_than(@stations, old @stations)

    @stations[given.machine].leftovers.retain(other => other != given)
  }

  @shelves.draw(supply.drawn)
  @supplies.push(supply)
}

// `sources` has the machines that may give parts, the nearest first.
fn Floor.find_supply(
  self,
  rules: Rules,
  need: Need,
  recipes: [Recipe],
  sources: [Size],
  taken: [Leftover] = [],
) -> Supply? {
  proved require sources.all_distinct(source => source)
  proved require is_need(@verdicts, need)
  proved require every recipe in recipes { need.requirement.recipes.has(recipe) }
  claim if result is some(supply) { is_permitted(@verdicts, supply) and supply.is_whole() }
  claim if result is some(supply) {
    supply.need == need and are_spare(@stations, supply.parts, taken) and supply.drawn.is_empty()
  }

  for recipe in recipes {
    if @stations[need.machine].room.after(rules, need.requirement, recipe) is none { continue }
    if @gather(need, recipe, sources, taken) is some(parts) {
      return Supply { need, recipe, parts }
    }
  }

  none
}

spec fn Floor.may_give(self, recipe: Recipe, parts: [Leftover], taken: [Leftover]) -> Bool {
  are_spare(@stations, parts, taken) and every given in parts {
    in_rework(@verdicts, given.machine) and recipe.has(given.part.model)
  }
}

// Returns the first of these machines' leftovers that are enough, of one lot if that's needed.
fn Floor.gather(
  self,
  need: Need,
  recipe: Recipe,
  sources: [Size],
  taken: [Leftover],
) -> List<Leftover>? {
  proved require sources.all_distinct(source => source)
  claim if result is some(parts) { @may_give(recipe, parts, taken) }
  claim if result is some(parts) { are_enough(need.requirement, recipe, parts) }

  var by_lot = Map<Name?, List<Leftover>>(), complete = List<List<Leftover>>()
  for done, source in sources {
    invariant @has_gathered(need, recipe, taken, by_lot, complete)
    invariant were_passed(by_lot, sources[..done], [])

    for at, leftover in @stations[source].leftovers {
      invariant @has_gathered(need, recipe, taken, by_lot, complete)
      invariant were_passed(by_lot, sources[..done], @stations[source].leftovers[..at])

      if not can_help(need.requirement, recipe, leftover.part) or taken.has(leftover) { continue }
      lot = if need.requirement.needs_one_lot(recipe) { leftover.part.lot } else { none }
      edit bundle = by_lot.get_or_insert(lot, [])
      if not is_short_of(need.requirement, recipe, bundle, leftover.part.model) { continue }
      prove not bundle.has(leftover)
      bundle.push(leftover)
      prove @may_give(recipe, bundle, taken)
      prove is_a_start(need.requirement, recipe, lot, bundle)
      proof a_full_bundle_is_enough(need.requirement, recipe, lot, bundle)
      if bundle.size == need.requirement.part_count(recipe) { complete.push(bundle) }
    }
  }

  // Keep the lot that the machine already has most of.
  complete.min_by(bundle => bundle.count(leftover => leftover.machine != need.machine))
}

fn can_help(requirement: Requirement, recipe: Recipe, part: Part) -> Bool {
  recipe.has(part.model) and (part.lot is not none or not requirement.needs_one_lot(recipe))
}

fn is_short_of(requirement: Requirement, recipe: Recipe, bundle: [Leftover], model: Name) -> Bool {
  wanted = requirement.slots.size * recipe.count(each => each == model)
  bundle.count(leftover => leftover.part.model == model) < wanted
}
