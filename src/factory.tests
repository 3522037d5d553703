// Makes random rules, orders and machines.
import random
import ./batch { Machine, Part }
import ./helpers { sample_file }
import ./model
import ./names { Name }
import ./orders { Line, Order }
import ./rules { RulesFile, Substitute }
import ./stock { Entry }

const all_slots: List<Name> = ["D1", "D2", "D3", "D4", "A1", "A2", "B1", "B2"]

pub data Factory { rules: RulesFile, ordered_models: List<Name>, built_models: List<Name> }

pub type Kind =
  | sample_rules
  | random_rules
  | crowded_rules   // All slots are equivalent and substitutes abound, so parts have many uses.
  | ignoring_rules  // Any of those, but chips are ignored, and so are some models that orders name.

pub fn Factory.new(edit rng: random.Rng, kind: Kind) -> Factory {
  match kind {
    :sample_rules => Factory {
      rules: sample_file(),
      ordered_models: ["X", "Y", "BIG", "M16", "M16", "M32"],
      built_models: ["X", "Y", "Z", "W", "BIG", "M16", "N16", "M32"],
    }
    :random_rules =>
      random_factory(edit rng, 3 + rng.below(3), 1 + rng.below(3), rng.below(3), rng.below(10))
    :crowded_rules => random_factory(edit rng, 3, 1, 0, 6 + rng.below(6))
    :ignoring_rules => {
      var maker = Factory(edit rng, pick(edit rng, Kind.all.filter(other => other != kind)))
      maker.rules.ignored_models = maker.built_models.filter(_ => rng.below(4) == 0)
      maker.rules.ignored_models.push("CHIP")
      maker
    }
  }
}

pub fn pick<T: Copy>(edit rng: random.Rng, items: [T]) -> T { items[rng.below(items.size)] }

// With few models, the rules often overlap, repeat and go round in circles.
fn random_factory(
  edit rng: random.Rng,
  model_count: Size,
  group_count: Size,
  lone_slot_count: Size,
  substitute_count: Size,
) -> Factory {
  models = List<Name>.filled_by(model_count, number => "P{number}")
  var equivalent_slots = List.filled(group_count, List<Name>()), slots = copy all_slots
  rng.shuffle(edit slots)
  for slot in slots[lone_slot_count..] {
    equivalent_slots[rng.below(equivalent_slots.size)].push(slot)
  }

  matched_sets = models.filter(_ => rng.below(4) == 0)
  var substitutes = List<Substitute>()
  for _ in 0..substitute_count {
    replaced = pick(edit rng, models)

    // Rules are refused if a model that comes in sets replaces one that doesn't.
    others = models.filter(other => {
      other != replaced and (matched_sets.has(replaced) or not matched_sets.has(other))
    })

    if others.is_empty() { continue }
    var recipe: List<Name> = [pick(edit rng, others)]
    if rng.below(2) == 0 {
      recipe.push(if matched_sets.has(replaced) { recipe[0] } else { pick(edit rng, others) })
    }

    substitutes.push(Substitute { model: replaced, recipe })
  }

  Factory {
    rules: RulesFile { equivalent_slots, substitutes, matched_sets },
    ordered_models: models,
    built_models: models,
  }
}

pub fn Factory.order(self, edit rng: random.Rng, id: Str) -> Order {
  var slots = copy all_slots, lines = List<Line>()
  rng.shuffle(edit slots)
  for slot in slots[..1 + rng.below(4)] {
    lines.push(Line {
      slot,
      model: pick(edit rng, @ordered_models),
      ban_substitutes: rng.below(6) == 0,
    })
  }

  Order { id, ban_substitutes: rng.below(8) == 0, lines }
}

// Builds roughly what was ordered, ignoring bans, with a few wrong, missing or extra parts.
pub fn Factory.machine(self, edit rng: random.Rng, id: Str, order: Order) -> Machine {
  var free = copy all_slots, parts = List<Part>()
  rng.shuffle(edit free)
  lots: List<Text> = ["K", "L"]
  usual_lot = pick(edit rng, lots)
  for line in order.lines {
    as_ordered: List<List<Name>> = [[line.model], [line.model]]
    var recipe = pick(edit rng, as_ordered + model.substitutes(@rules, line.model))
    if rng.below(10) == 0 { recipe.push(pick(edit rng, @built_models)) }
    for built in recipe {
      is_misplaced = rng.below(12) == 0
      at = free.find_where(slot => is_misplaced or model.are_equivalent(@rules, slot, line.slot))
        else continue
      lot: Text? = match rng.below(12) {
        0 => none
        1 => pick(edit rng, lots)
        else => copy usual_lot
      }

      slot = free.remove(at)
      serial: Text = if rng.below(8) == 0 { "" } else { "{id}.{slot}" }
      if rng.below(12) != 0 { parts.push(Part { slot, model: built, serial, lot }) }
    }
  }

  for ignored in @rules.ignored_models {
    while rng.below(2) == 0 and free.pop() is some(slot) {
      parts.push(Part { slot, model: ignored, serial: "{id}.{slot}", lot: usual_lot })
    }
  }

  rng.shuffle(edit parts)
  Machine { id, order: order.id, parts, empty_slots: free.filter(_ => rng.below(2) == 0) }
}

// Returns an order for one part or one set, and a machine that fills it from one lot. All slots
// have to be equivalent.
pub fn Factory.good_machine(self, edit rng: random.Rng, id: Str) -> (Order, Machine) {
  ordered = pick(edit rng, @ordered_models)
  count = if @rules.matched_sets.has(ordered) { 1 + rng.below(4) } else { 1 }
  lines = all_slots[..count].map(slot => Line { slot, model: ordered })
  as_ordered: List<List<Name>> = [[ordered]]
  recipe = pick(edit rng, as_ordered + model.substitutes(@rules, ordered))
  lot: Name = if rng.below(2) == 0 { "K" } else { "L" }
  parts = List.filled_by(count * recipe.size, at => {
    Part { slot: all_slots[at], model: recipe[at % recipe.size], lot }
  })

  (Order { id, ban_substitutes: false, lines }, Machine { id, order: id, parts })
}

// Returns a line on which some parts went into the wrong machine, and some serials were misread.
pub fn Factory.line(self, edit rng: random.Rng) -> (List<Order>, List<Machine>) {
  orders = List.filled_by(1 + rng.below(6), position => @order(edit rng, "SO-{position}"))
  var machines = orders.map(order => @machine(edit rng, "PC-{order.id}", order))
  machines.push(@machine(edit rng, "PC-twin", orders[0]))
  rng.shuffle(edit machines)
  for _ in 0..rng.below(6) {
    a = rng.below(machines.size)
    b = rng.below(machines.size)
    if machines[a].parts.is_empty() or machines[b].parts.is_empty() { continue }
    i = rng.below(machines[a].parts.size)
    j = rng.below(machines[b].parts.size)
    first = machines[a].parts[i]
    second = machines[b].parts[j]
    if a != b and rng.below(12) == 0 {
      machines[a].parts[i].serial = second.serial
    } else {
      machines[a].parts[i] = Part { ..second, slot: first.slot }
      machines[b].parts[j] = Part { ..first, slot: second.slot }
    }
  }

  (orders, machines)
}

// Returns a longer line with few models, where parts are missing, of stray lots, or meant for
// another order. So needs compete for leftovers, and sets are made up from several machines.
pub fn Factory.muddled_line(self, edit rng: random.Rng) -> (List<Order>, List<Machine>) {
  few = List.filled_by(1 + rng.below(3), _ => pick(edit rng, @ordered_models))
  maker = Factory { ..self, ordered_models: few }
  orders = List.filled_by(1 + rng.below(4), position => maker.order(edit rng, "SO-{position}"))
  lots: List<Name> = ["K", "L", "J", "M", "N"]
  lot_count = 1 + rng.below(lots.size)
  machines = List.filled_by(2 + rng.below(15), position => {
    built_for = pick(edit rng, orders)
    var machine = @machine(edit rng, "PC-{position}", built_for)
    if rng.below(4) == 0 { machine.order = pick(edit rng, orders).id }
    machine.parts.retain(_ => rng.below(5) != 0)
    for edit part in machine.parts { part.lot = pick(edit rng, lots[..lot_count]) }
    machine
  })

  (orders, machines)
}

// Returns a stock that's anything from bare to ample, in the lots that machines have and one more.
pub fn Factory.stock(self, edit rng: random.Rng) -> List<Entry> {
  lots: List<Name?> = [none, "J", "K", "L"]
  rarity = 1 + rng.below(4)
  most = 1 + rng.below(5)
  var entries = List<Entry>()
  for built in @built_models {
    for lot in lots {
      if rng.below(rarity) == 0 {
        entries.push(Entry { model: built, lot, count: rng.below(most + 1) })
      }
    }
  }

  rng.shuffle(edit entries)
  entries
}
