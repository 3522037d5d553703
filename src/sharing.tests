// Compares each stage of sharing out leftovers with a slow and obvious version, which looks at
// every leftover for every need.
import random
import ./factory { Factory, Kind }
import ./runs { verdicts_for }

// Returns the first of the leftovers that make up the recipe for each slot, if there are enough.
fn first_enough(need: Need, recipe: Recipe, leftovers: [Leftover]) -> List<Leftover>? {
  var wanted = need.requirement.slots.flat_map(_ => copy recipe[..]), parts = List<Leftover>()
  for leftover in leftovers {
    _ = wanted.remove(wanted.find(leftover.part.model) else continue)
    parts.push(leftover)
  }

  if wanted.is_empty() { parts } else { none }
}

// Of the lots that are complete within the least distance, a set takes the one that its machine has
// most of, and then the one whose last module comes first.
fn slow_nearest(need: Need, recipe: Recipe, spare: [Leftover], distance: Size) -> List<Leftover>? {
  outward = spare.sorted_by(each => (each.machine - need.machine).abs())
  for radius in 0..=distance {
    near = outward.filter(each => (each.machine - need.machine).abs() <= radius)
    choices = if need.requirement.is_matched and need.requirement.slots.size * recipe.size > 1 {
      Set.of(near.filter_map(each => each.part.lot)).keys().filter_map(lot => {
        first_enough(need, recipe, near.filter(each => each.part.lot == lot))
      })
    } else {
      [first_enough(need, recipe, near) else continue]
    }

    return choices.min_by(parts => {
      last = near.find(parts[parts.size - 1]) else panic("the part is near")
      (parts.count(each => each.machine != need.machine), last)
    }) else continue
  }

  none
}

fn slow_stage(rules: Rules, stations: [Station], distance: Size) -> List<Supply> {
  var spare = stations.flat_map(each => copy each.leftovers), supplies = List<Supply>()
  var rooms = stations.map(each => copy each.room)
  for (is_ordered, has_ban) in [(true, true), (true, false), (false, false)] {
    for need in stations.flat_map(each => copy each.needs) {
      if need.requirement.has_ban != has_ban { continue }
      for recipe in need.requirement.recipes {
        if (recipe == [need.requirement.model]) != is_ordered { continue }
        if supplies.any(supply => supply.need == need) { continue }
        room = rooms[need.machine].after(rules, need.requirement, recipe) else continue
        parts = slow_nearest(need, recipe, spare, distance) else continue
        rooms[need.machine] = room
        spare.retain(each => not parts.has(each))
        supplies.push(Supply { need, recipe, parts })
      }
    }
  }

  supplies
}

fn check_stage(edit floor: Floor, rules: Rules, reach: Reach, distance: Size) {
  expected = floor.supplies + slow_stage(rules, floor.stations, distance)
  floor.supply_within(rules, reach)
  expect floor.supplies == expected
}

test "each stage serves bans first and substitutes last, with the nearest leftovers" (seed: u64) {
  var rng = random.new(seed)
  for round in 0..12 {
    maker = Factory(edit rng, Kind.all[round % Kind.all.size])
    (orders, machines) = maker.muddled_line(edit rng)
    rules = Rules(maker.rules)
    verdicts = verdicts_for(rules, orders, machines)

    // Each stage runs by itself, and then on a floor whose index has been through those before it.
    var worked = Floor(rules, verdicts, Stock {})
    for (reach, distance) in [
      (Reach.own_machine, 0),
      (Reach.neighbors, 1),
      (Reach.whole_batch, machines.size),
    ] {
      var fresh = Floor(rules, verdicts, Stock {})
      check_stage(edit fresh, rules, reach, distance)
      check_stage(edit worked, rules, reach, distance)
      if reach is :own_machine { worked.undo_exchanges(rules) }
    }
  }
}
