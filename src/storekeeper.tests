// A slow and obvious storekeeper, who hands out the stock as the rules word it. It starts from what
// the program would return and fetch if it didn't know the stock.
import random
import ./batch { Machine, Part }
import ./factory { Factory, Kind }
import ./inspection { Verdict }
import ./model
import ./names { Name }
import ./orders { Line, Order }
import ./rework
import ./rules { Rules, RulesFile }
import ./runs { order_book_of, verdicts_for }
import ./sourcing
import ./stock { Entry, Stock }
import ./supplies { Sources }

// An unmet need, and once it's filled, the entries that were drawn on and the parts that it kept.
data Want { lines: List<Line>, fetched: List<Text>? = none, kept: List<Text> = [] }

fn label(part: Part) -> Text { "{part.model}/{part.lot else ""}" }

// `spare` has a slot from the right group for each one that no line is counting on.
data Customer {
  position: Size,
  order: Order,
  wants: List<Want>,
  own: List<Part>,
  spare: List<Name>,
}

// A machine's turn. It's worked out on copies, so that it can be thrown away.
data Turn { customer: Customer, entries: List<Entry> }

fn without(file: RulesFile, take slots: List<Name>, taken: [Name]) -> List<Name>? {
  for slot in taken {
    _ = slots.remove(try slots.find_where(other => model.are_equivalent(file, slot, other)))
  }

  slots
}

fn customer_at(
  file: RulesFile,
  order: Order,
  machine: Machine,
  position: Size,
  verdict: Verdict,
  unstocked: Sources,
) -> Customer? {
  :rework(findings) = verdict else return none
  var used = List<Name>()
  for at, part in machine.parts {
    if findings.serves[at] is not none or findings.ignored.has(part) { used.push(part.slot) }
  }

  for supply in unstocked.supplies.filter(each => each.need.machine == position) {
    for _ in supply.recipe { used.extend(supply.need.requirement.slots) }
  }

  wants = unstocked.from_stores.filter(need => need.machine == position).map(need => {
    Want { lines: order.lines.filter(line => need.requirement.slots.has(line.slot)) }
  })

  used.append(wants.flat_map(want => want.lines.map(line => line.slot)))
  Customer {
    position,
    order,
    wants,
    own: unstocked.unused.filter(each => each.machine == position).map(each => each.part),
    spare: without(file, model.slots_of(order, machine), used) else panic("every line has a slot"),
  }
}

fn Want.has_ban(self, order: Order) -> Bool {
  order.ban_substitutes or @lines.any(line => line.ban_substitutes)
}

// Returns the turn with one more need filled by these models for each of its lines, if it can be.
fn Turn.filled(take self, file: RulesFile, want: Size, choice: [Name]) -> Turn? {
  lines = copy @customer.wants[want].lines
  if choice.size == 2 {
    @customer.spare = try without(file, @customer.spare, lines.map(line => line.slot))
  }

  size = lines.size * choice.size
  var lot: Name? = none
  if size > 1 and file.matched_sets.has(lines[0].model) {
    var offers = List<(Int, Int, Int)>()
    for at, entry in @entries {
      rest = size - @customer.own.count(part => part.model == entry.model and part.lot == entry.lot)
      if entry.model == choice[0] and entry.lot is not none and rest <= entry.count {
        offers.push((rest, entry.count, at))
      }
    }

    lot = @entries[(try offers.min()).2].lot
  }

  var fetched = List<Text>()
  for wanted in lines.flat_map(_ => copy choice) {
    kept = @customer.own
      .filter(part => part.model == wanted and (lot is none or part.lot == lot))
      .sorted_by(part => not model.are_equivalent(file, part.slot, lines[0].slot))
    if kept.first() is some(first) {
      @customer.wants[want].kept.push(label(first))
      @customer.own.retain(part => part != first)
      continue
    }

    at = try List
      .filled_by(@entries.size, index => index)
      .filter(index => @entries[index].model == wanted and @entries[index].count > 0)
      .filter(index => lot is none or @entries[index].lot == lot)
      .map(index => (@entries[index].count, index))
      .min()
      .map(offer => offer.1)
    @entries[at].count -= 1
    fetched.push("{wanted}/{@entries[at].lot else ""}")
  }

  @customer.wants[want].fetched = fetched
  self
}

fn Turn.take_all(edit self, file: RulesFile, round: Int) {
  for has_ban in [true, false] {
    for at, want in copy @customer.wants {
      if want.fetched is not none or want.has_ban(@customer.order) != has_ban { continue }
      if @filled(file, at, [want.lines[0].model]) is some(next) { self = next }
    }
  }

  for at, want in copy @customer.wants {
    if round == 1 or want.has_ban(@customer.order) { continue }
    for choice in model.substitutes(file, want.lines[0].model) {
      if @customer.wants[at].fetched is none and @filled(file, at, choice) is some(next) {
        self = next
      }
    }
  }
}

fn serve(file: RulesFile, edit customers: List<Customer>, take entries: List<Entry>) {
  for round in 1..=3 {
    for has_ban in [true, false] {
      for edit customer in customers {
        if customer.wants.any(want => want.has_ban(customer.order)) != has_ban { continue }
        var turn = Turn { customer, entries }
        turn.take_all(file, round)
        if round == 3 or turn.customer.wants.all(want => want.fetched is not none) {
          customer = turn.customer
          entries = turn.entries
        }
      }
    }
  }
}

// Returns the models and lots of which a machine gives a module away, and then fetches one. The
// module may stay, and the fetched one go to the other machine.
fn fetched_back(file: RulesFile, customers: [Customer], unstocked: Sources) -> List<Text> {
  unstocked.supplies
    .flat_map(supply => supply.parts.filter(given => given.machine != supply.need.machine))
    .filter(given => model.is_module(file, given.part.model))
    .filter(given => customers.any(customer => {
      customer.position == given.machine
        and customer.wants.any(want => (want.fetched else []).has(label(given.part)))
    }))
    .map(given => label(given.part))
}

test "stock goes to whom the storekeeper gives it, from the same lots" (seed: u64) {
  var rng = random.new(seed)
  for round in 0..48 {
    maker = Factory(edit rng, Kind.all[round % Kind.all.size])
    (orders, machines) = if round < 40 {
      maker.line(edit rng)
    } else {
      maker.muddled_line(edit rng)
    }

    entries = maker.stock(edit rng)
    factory_rules = Rules(maker.rules)
    order_book = order_book_of(orders)
    verdicts = verdicts_for(factory_rules, orders, machines)
    unstocked = sourcing.choose(factory_rules, verdicts, none)
    var customers = List.filled_by(machines.size, at => at).filter_map(at => {
      order = order_book[machines[at].order]
      customer_at(maker.rules, order, machines[at], at, verdicts[at], unstocked)
    })

    serve(maker.rules, edit customers, entries)
    either_way = fetched_back(maker.rules, customers, unstocked)
    supplies = sourcing.choose(factory_rules, verdicts, Stock(entries)).supplies
    var fetches = List<(Text, Text)>(), short = List<Text>()
    for customer in customers {
      for want in customer.wants {
        fetched = want.fetched else {
          short.push("{customer.position} {want.lines[0].slot}")
          continue
        }

        fetches.append(fetched.map(item => (item, "{customer.position} {want.lines[0].model}")))
        supply = supplies.first_where(each => {
          each.need.machine == customer.position
            and each.need.requirement.slots.has(want.lines[0].slot)
        }) else panic("the need has no supply")

        expect (want.kept + fetched).sorted()
          == (
            supply.parts.map(given => label(given.part))
              + supply.drawn.map(item => "{item.model}/{item.lot else ""}")
          ).sorted()
      }
    }

    plan = rework.plan(factory_rules, verdicts, Stock(entries))
    listed = plan.steps.filter_map(step => {
      :draw(draw) = step else return none
      ("{draw.item.model}/{draw.item.lot else ""}", "{draw.to.machine} {draw.ordered}")
    })

    expect fetches.map(fetch => fetch.0).sorted() == listed.map(fetch => fetch.0).sorted()
    expect fetches.filter(fetch => not either_way.has(fetch.0))
      == listed.filter(fetch => not either_way.has(fetch.0))
    expect plan.steps
      .filter_map(step => if step is :draw(draw) { draw.to.machine } else { none })
      .is_sorted()

    expect short == plan.short.map(need => "{need.machine} {need.requirement.slots[0]}")
    expect customers.flat_map(customer => copy customer.own)
      == plan.steps.filter_map(step => if step is :remove(leftover) { leftover.part } else { none })
  }
}
