// The steps of a rework list. A machine is named by its position in the batch.
import ./batch { Machine, Part }
import ./inspection { Verdict, in_rework }
import ./names { Name }
import ./orders { Order }
import ./rules { Rules }
import ./stock { Item }

pub data Spot { machine: Size, slot: Name }

// A part that serves no requirement, and the machine that reported it.
pub data Leftover { machine: Size, part: Part }

pub fn Leftover.spot(self) -> Spot { Spot { machine: @machine, slot: @part.slot } }

pub data Move { leftover: Leftover, to: Spot }

// New parts from stores whose stock isn't known, one for each slot. More than one are a matched
// set.
pub data Fetch { machine: Size, model: Name, slots: List<Name> }

// One part from the stock, for a line that ordered this model.
pub data Draw { item: Item, to: Spot, ordered: Name }

pub type Step =
  | remove(Leftover)
  | swap(Leftover, Leftover)  // Each goes into the other's slot.
  | move(Move)
  | set_aside(Leftover)  // Frees a slot when parts have to go round in a circle.
  | refit(Move)          // Fits the part that was set aside.
  | fetch(Fetch)
  | draw(Draw)

pub spec fn Move.stays_in_rework(self, verdicts: [Verdict]) -> Bool {
  in_rework(verdicts, @leftover.machine) and in_rework(verdicts, @to.machine)
}

// Every machine that the step takes a part from, or puts one in, is in rework.
pub spec fn Step.stays_in_rework(self, verdicts: [Verdict]) -> Bool {
  match self {
    :remove(leftover) | :set_aside(leftover) => in_rework(verdicts, leftover.machine)
    :swap(first, second) =>
      in_rework(verdicts, first.machine) and in_rework(verdicts, second.machine)
    :move(move) | :refit(move) => move.stays_in_rework(verdicts)
    :fetch(fetch) => in_rework(verdicts, fetch.machine)
    :draw(draw) => in_rework(verdicts, draw.to.machine)
  }
}

// A line for this slot or an equivalent one asks for the model, or has no ban and an approved
// substitute that uses it.
pub spec fn may_get(rules: Rules, order: Order, slot: Name, model: Name) -> Bool {
  any line in order.lines {
    rules.group(line.slot) == rules.group(slot)
      and (line.model == model or (not order.bans(line) and rules.may_use(line.model, model)))
  }
}

pub spec fn asks_for(rules: Rules, order: Order, slot: Name, model: Name) -> Bool {
  any line in order.lines {
    rules.group(line.slot) == rules.group(slot) and line.model == model
  }
}

pub spec fn order_at(order_book: Map<Name, Order>, machines: [Machine], position: Int) -> Order? {
  order_book.get((try machines.get(position)).order)
}

// Whatever the step puts in a machine is allowed by that machine's own order.
pub spec fn Step.keeps_to_orders(
  self,
  rules: Rules,
  order_book: Map<Name, Order>,
  machines: [Machine],
) -> Bool {
  match self {
    :remove(_) | :set_aside(_) => true
    :swap(first, second) => order_at(order_book, machines, first.machine) is some(first_order)
      and order_at(order_book, machines, second.machine) is some(second_order)
      and may_get(rules, first_order, first.part.slot, second.part.model)
      and may_get(rules, second_order, second.part.slot, first.part.model)
    :move(move) | :refit(move) => order_at(order_book, machines, move.to.machine) is some(order)
      and may_get(rules, order, move.to.slot, move.leftover.part.model)
    :fetch(fetch) => order_at(order_book, machines, fetch.machine) is some(order)
      and every slot in fetch.slots { asks_for(rules, order, slot, fetch.model) }
    :draw(draw) => order_at(order_book, machines, draw.to.machine) is some(order)
      and may_get(rules, order, draw.to.slot, draw.item.model)
  }
}

pub spec fn times_taken_out(steps: [Step], part: Leftover) -> Int {
  steps.sum(step => match step {
    :remove(leftover) | :set_aside(leftover) => Int(leftover == part)
    :swap(first, second) => Int(first == part) + Int(second == part)
    :move(move) => Int(move.leftover == part)
    :refit(_) | :fetch(_) | :draw(_) => 0
  })
}

// How often the steps put the part in a machine or return it to stores.
pub spec fn times_delivered(steps: [Step], part: Leftover) -> Int {
  steps.sum(step => match step {
    :remove(leftover) => Int(leftover == part)
    :swap(first, second) => Int(first == part) + Int(second == part)
    :move(move) | :refit(move) => Int(move.leftover == part)
    :set_aside(_) | :fetch(_) | :draw(_) => 0
  })
}

pub spec fn times_fetched(steps: [Step], item: Item) -> Int {
  steps.count(step => step is :draw(draw) and draw.item == item)
}

pub spec fn times_moved(moves: [Move], part: Leftover) -> Int {
  moves.count(move => move.leftover == part)
}

pub spec fn times_swapped(swaps: [(Leftover, Leftover)], part: Leftover) -> Int {
  swaps.sum(((first, second)) => Int(first == part) + Int(second == part))
}
