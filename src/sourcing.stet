// Decides where the parts for each unmet requirement come from: the nearest leftovers that will do,
// or else stores. sharing.stet gives out the leftovers, drawing.stet gives out the stock if that's
// known, and keeping.stet undoes needless moves of modules.
part sharing, drawing, keeping
part proofs/sourcing, proofs/sharing, proofs/drawing, proofs/keeping

import ./batch { Part }
import ./inspection { Verdict, are_unambiguous, in_rework }
import ./names { Name }
import ./requirements { Requirement }
import ./room { Room }
import ./rules { Recipe, Rules }
import ./shelves { Shelves }
import ./spares { Spares }
import ./stock { Item, Stock, stocked }
import ./steps { Leftover }
import ./supplies {
  Need, Sources, Supply, count_model, is_leftover, is_need, is_permitted, own_count, times_drawn,
  times_given, times_met,
}

pub fn choose(rules: Rules, verdicts: [Verdict], stock: Stock?) -> Sources {
  proved require are_unambiguous(verdicts)
  claim result.stay_in_rework(verdicts)
  claim result.account_for(verdicts)
  claim every supply in result.supplies { supply.is_whole() }
  claim every item: Item { times_drawn(result.supplies, item) <= stocked(stock, item) }
  claim if stock is none { result.short.is_empty() } else { result.from_stores.is_empty() }
  claim every need in result.short {
    every item: Item {
      not need.could_have(
        item,
        stocked(stock, item) - times_drawn(result.supplies, item),
        result.unused,
      )
    }
  }

  var floor = Floor(rules, verdicts, stock else Stock {})
  floor.supply_within(rules, :own_machine)
  floor.undo_exchanges(rules)
  floor.supply_within(rules, :neighbors)
  floor.supply_within(rules, :whole_batch)
  if stock is not none { floor.draw_from_stock(rules) }
  floor.keep_modules(rules)
  floor.sort_supplies()
  proof lists_each_once(floor.stations)
  prove every machine: Size {
    every item: Item {
      if machine < floor.stations.size {
        own_count(floor.stations.flat_map(each => copy each.leftovers), machine, item)
          == own_count(floor.stations[machine].leftovers, machine, item)
      }
    }
  } by {
    own_parts_are_in_one_station(floor.stations, machine, item)
  }

  unmet = floor.stations.flat_map(each => copy each.needs)
  Sources {
    from_stores: if stock is none { unmet } else { [] },
    short: if stock is none { [] } else { unmet },
    unused: floor.stations.flat_map(each => copy each.leftovers),
    supplies: floor.supplies,
  }
}

// What one machine still needs, and what it can still give.
data Station { needs: List<Need>, leftovers: List<Leftover>, room: Room }

// The shop floor, with a station for each machine in line order. It has what's left to give out,
// and the supplies that have been chosen so far. `spares` is an index of the stations' leftovers.
type Floor {
  verdicts: [Verdict],
  stations: List<Station>,
  spares: Spares,
  stock: ProofOnly<Stock>,
  shelves: Shelves,
  supplies: List<Supply> = [],
}
  claim every station in @stations { station.stays_in_rework(@verdicts) }
  claim every supply in @supplies { is_permitted(@verdicts, supply) and supply.is_whole() }
  claim every machine, station in @stations { station.belongs_to(machine) }
  claim every leftover: Leftover {
    times_given(@supplies, leftover) + Int(is_spare(@stations, leftover))
      == Int(is_leftover(@verdicts, leftover))
  }
  claim every need: Need {
    times_met(@supplies, need) + Int(is_open(@stations, need)) == Int(is_need(@verdicts, need))
  }
  claim every item: Item {
    times_drawn(@supplies, item) + @shelves.left(item) == @stock.count(item)
  }

// Each stage hands out ordered models before substitutes, so that a machine that would take
// anything doesn't get a part that another was meant to have.
type Models = ordered | approved

fn Models.recipes_for(self, need: Need) -> List<Recipe> {
  claim every recipe in result { need.requirement.recipes.has(recipe) }
  claim if self is :approved { result == need.requirement.recipes }

  need.requirement.recipes.filter(
    recipe => self is :approved or recipe[0] == need.requirement.model
  )
}

fn Floor.new(rules: Rules, verdicts: [Verdict], stock: Stock) -> Floor {
  proved require are_unambiguous(verdicts)
  claim identical(result.verdicts, verdicts)
  claim every item: Item { result.stock.count(item) == stock.count(item) }

  stations = List.filled_by(verdicts.size, machine => station(rules, machine, verdicts[machine]))
  var spares = Spares()
  for each in stations { spares.add(each.leftovers) }
  Floor { verdicts, stations, spares, stock: proof_only(stock), shelves: Shelves(stock) }
}

// A machine that passes or is on hold has nothing to give.
fn station(rules: Rules, machine: Size, verdict: Verdict) -> Station {
  proved require are_unambiguous([verdict])
  claim result.belongs_to(machine)
  claim every need: Need {
    result.needs.has(need)
      == (need.machine == machine
        and verdict is :rework(findings)
        and findings.lacks(need.requirement))
  }

  claim every leftover: Leftover {
    result.leftovers.has(leftover)
      == (leftover.machine == machine
        and verdict is :rework(findings)
        and findings.leaves_over(leftover.part))
  }

  :rework(findings) = verdict
    else return Station { needs: [], leftovers: [], room: Room(rules, [], []) }
  unmet = findings.unmet()
  Station {
    needs: unmet.map(requirement => Need { machine, requirement }),
    leftovers: findings.leftovers().map(part => Leftover { machine, part }),
    room: Room(rules, unmet, findings.free_slots()),
  }
}

// Meets the supply's need, and takes its parts out of the stations, the index and the shelves.
fn Floor.commit(edit self, rules: Rules, supply: Supply) {
  proved require is_permitted(@verdicts, supply) and supply.is_whole()
  proved require is_open(@stations, supply.need) and are_spare(@stations, supply.parts, [])
  proved require @shelves.have(supply.drawn)
  claim @supplies == old @supplies + [supply]
  claim @has_no_more_than(old self)
  claim if is_local(supply) {
    differ_only_at(@stations, old @stations, supply.need.machine)
  }

  claim every need: Need {
    is_open(@stations, need) == (is_open(old @stations, need) and need != supply.need)
  }

  claim every leftover: Leftover {
    is_spare(@stations, leftover)
      == (is_spare(old @stations, leftover) and not supply.parts.has(leftover))
  }

  edit receiver = @stations[supply.need.machine]
  receiver.needs.retain(need => need != supply.need)
  receiver.room = receiver.room.after(rules, supply.need.requirement, supply.recipe)
    else panic("find_supply checks the room")
  for at, given in supply.parts {
    invariant every machine, station in @stations {
      station.belongs_to(machine) and station.stays_in_rework(@verdicts)
    }

    invariant every need: Need {
      is_open(@stations, need) == (is_open(old @stations, need) and need != supply.need)
    }

    invariant every leftover: Leftover {
      is_spare(@stations, leftover)
        == (is_spare(old @stations, leftover) and not supply.parts[..at].has(leftover))
    }

    invariant have_no_more_than(@stations, old @stations)
    invariant if is_local(supply) {
      differ_only_at(@stations, old @stations, supply.need.machine)
    }

    @stations[given.machine].leftovers.retain(other => other != given)
  }

  @spares.remove(supply.parts)
  @shelves.draw(supply.drawn)
  @supplies.push(supply)
}

// The rework list follows this order.
fn Floor.sort_supplies(edit self) { @supplies.sort_by(supply => rank(supply, @verdicts)) }

// Supplies of leftovers alone all tie, so they stay first, in the order in which they were chosen.
// The rest go by machine, and then by `missing` line.
data Rank is Ordered { draws_on_stock: Bool, machine: Size = 0, missing_line: Size = 0 }

fn rank(supply: Supply, verdicts: [Verdict]) -> Rank {
  if supply.drawn.is_empty() { return Rank { draws_on_stock: false } }
  Need { machine, requirement } = supply.need
  :rework(findings) = verdicts[machine] else panic("only a machine in rework has needs")
  missing_line = findings.requirements.find(requirement) else panic("a need is a requirement")
  Rank { draws_on_stock: true, machine, missing_line }
}
