// What the customers ordered.
import json { Json }
import ./names { Name, refuse_repeats }

pub data Line is Json { slot: Name, model: Name, ban_substitutes: Bool = false }

// `ban_substitutes` has no default here, so that a ban can't be lost by leaving it out.
pub data Order is Json { id: Name, ban_substitutes: Bool, lines: Lines }

pub type Lines = List<Line> where it.size > 0, "can't be empty"

pub spec fn Order.bans(self, line: Line) -> Bool { @ban_substitutes or line.ban_substitutes }

pub spec fn Order.names_each_slot_once(self) -> Bool { @lines.all_distinct(line => line.slot) }

// Returns the orders by id.
pub fn parse(source: [u8]) -> Map<Name, Order> {
  claim if succeeds {
    every id, order in result { order.id == id and order.names_each_slot_once() }
  }

  // They're the file's orders, with every line and ban as it was written.
  claim if succeeds {
    listed = json.decode_strict<List<Order>>(source)
    (every order in listed { result.get(order.id) == order })
      and every _, order in result { listed.has(order) }
  }

  orders = json.decode_strict<List<Order>>(source)
  refuse_repeats("order", orders.map(order => order.id))
  for order in orders {
    refuse_repeats("in order {order.id}, slot", order.lines.map(line => line.slot))
  }

  Map.of(orders, order => (order.id, order))
}
