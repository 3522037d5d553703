// Reads a printed report as a person would, carries out its rework list on the machines, and
// objects to any line that's untrue or can't be followed. Names here have no spaces.
import ./batch { Machine, Part }
import ./model
import ./names { Name }
import ./orders { Line, Order }
import ./rules { RulesFile }
import ./stock { Entry }

// A machine on the line, with all the slots that it's known to have.
data Stand {
  machine: Machine,
  order: Order,
  slots: List<Text>,
  verdict: Text,
  taken_out: List<Part> = [],
  returned: List<Part> = [],
  sent: List<Part> = [],  // to other machines, with the slots that they left
  received: List<Part> = [],
  short: List<List<Line>> = [],  // the lines of each need that's listed as short
}

data Place { stand: Size, slot: Text }

// `stores` has what's left of the stock, if that's known.
type Worker { stands: List<Stand>, stores: List<Entry>?, bench: (Part, Place)? = none }

fn around(text: Str, separator: Str) -> (Text, Text) {
  (before, some(after)) = text.cut_text(separator) else panic("expected {separator} in {text}")
  (before, after)
}

fn label(part: Part) -> Text {
  serial = if part.serial.is_empty() { "" } else { " #{part.serial}" }
  lot = if part.lot is some(known) { " (lot {known})" } else { "" }
  "{part.model}{serial}{lot}"
}

// Reads "MACHINE SLOT".
fn Worker.locate(self, text: Str) -> Place {
  (id, slot) = around(text, " ")
  stand = @stands.find_where(each => each.machine.id == id) else panic("there's no machine {id}")
  expect @stands[stand].verdict == "REWORK"
  expect @stands[stand].slots.has(slot)
  Place { stand, slot }
}

// Reads "PART from MACHINE SLOT".
fn Worker.take_out(edit self, text: Str) -> (Part, Place) {
  (named, location) = around(text, " from ")
  place = @locate(location)
  edit parts = @stands[place.stand].machine.parts
  at = parts.find_where(part => part.slot == place.slot) else panic("{location} is empty")
  expect label(parts[at]) == named
  removed = parts.remove(at)
  @stands[place.stand].taken_out.push(removed)
  (removed, place)
}

fn Worker.put_in(edit self, place: Place, part: Part) {
  edit parts = @stands[place.stand].machine.parts
  expect parts.all(other => other.slot != place.slot)
  parts.push(Part { ..part, slot: place.slot })
  @stands[place.stand].received.push(Part { ..part, slot: place.slot })
}

fn Worker.carry(edit self, part: Part, from: Place, to: Place) {
  if from.stand != to.stand { @stands[from.stand].sent.push(part) }
  @put_in(to, part)
}

// Stores match their lots only if they're asked for a matched set.
fn Worker.fetch(edit self, number: Int, text: Str) {
  (wanted, destination) = around(text, " for ")
  (id, listed) = around(destination, " ")
  slots = listed.split_text(", ").list()
  set_model = wanted.strip_prefix("a matched set of {slots.size} x ")
  expect set_model is not none or slots.size == 1
  for slot in slots {
    part = Part { slot, model: set_model else wanted, lot: set_model.map(_ => "new-{number}") }
    @put_in(@locate("{id} {slot}"), part)
  }
}

fn entry_label(entry: Entry) -> Text {
  label(Part { slot: "stores", model: entry.model, lot: entry.lot })
}

// Stores hand over one part, if they have it.
fn Worker.draw(edit self, text: Str) {
  (wanted, destination) = around(text, " for ")
  (location, replaced) = destination.trim_suffix(")").cut_text(" (substitute for ")
  edit stores = @stores else panic("the stock isn't known")
  at = stores.find_where(entry => entry_label(entry) == wanted) else panic("there's no {wanted}")
  expect stores[at].count > 0
  stores[at].count -= 1
  part = Part { slot: "stores", model: stores[at].model, lot: stores[at].lot }
  place = @locate(location)
  expect replaced != part.model
  expect @stands[place.stand].order.lines.any(line => line.model == (replaced else part.model))
  @put_in(place, part)
}

fn Worker.follow(edit self, number: Int, step: Str) {
  if step.strip_prefix("Return ") is some(rest)
      and rest.strip_suffix(" to stores") is some(source) {
    (part, place) = @take_out(source)
    @stands[place.stand].returned.push(part)
  } else if step.strip_prefix("Swap ") is some(rest) {
    (one, other) = around(rest.trim_suffix(" (neighbors)"), " with ")
    (first, first_place) = @take_out(one)
    (second, second_place) = @take_out(other)
    expect rest.ends_with(" (neighbors)") == ((first_place.stand - second_place.stand).abs() == 1)
    @carry(second, second_place, first_place)
    @carry(first, first_place, second_place)
  } else if step.strip_prefix("Move ") is some(rest) {
    (source, destination) = around(rest, " to ")
    (part, from) = @take_out(source)
    @carry(part, from, @locate(destination))
  } else if step.strip_prefix("Set aside ") is some(source) {
    expect @bench is none
    @bench = @take_out(source)
  } else if step.strip_prefix("Fit the set-aside ") is some(rest) {
    (named, destination) = around(rest, " in ")
    (part, from) = @bench.take() else panic("nothing was set aside")
    expect label(part) == named
    @carry(part, from, @locate(destination))
  } else {
    wanted = step.strip_prefix("Fetch ") else panic("can't follow {step}")
    if @stores is none { @fetch(number, wanted) } else { @draw(wanted) }
  }
}

// Reads "MACHINE: PARTS in SLOTS".
fn Worker.note_short(edit self, text: Str) {
  (id, need) = around(text, ": ")
  (parts, listed) = around(need, " in ")
  slots = listed.split_text(", ").list()
  edit stand = @stands[@locate("{id} {slots[0]}").stand]
  lines = stand.order.lines.filter(line => slots.has(line.slot))
  expect lines.size == slots.size
  expect lines.all(line => line.model == parts.trim_prefix("a matched set of {slots.size} x "))
  stand.short.push(lines)
}

fn Stand.empty_slots_like(self, file: RulesFile, slot: Name) -> List<Text> {
  @slots.filter(other => {
    model.are_equivalent(file, slot, other) and @machine.parts.all(part => part.slot != other)
  })
}

// Whether the stock and the machine's returned parts could fill these lines, which are short.
fn Stand.could_fill(self, file: RulesFile, stores: [Entry], lines: [Line]) -> Bool {
  at_hand = @returned + stores.flat_map(entry => {
    List.filled(entry.count, Part { slot: "stores", model: entry.model, lot: entry.lot })
  })

  model.choices(file, @order, lines[0]).any(choice => {
    is_allowed = lines.all(line => model.choices(file, @order, line).has(choice))
    has_room = lines.all(line => {
      wanted = @short.sum(need => {
        need.count(other => model.are_equivalent(file, line.slot, other.slot))
          * if need == lines { choice.size } else { 1 }
      })

      wanted <= @empty_slots_like(file, line.slot).size
    })

    size = lines.size * choice.size
    has_parts = if size > 1 and file.matched_sets.has(lines[0].model) {
      modules = at_hand.filter(part => part.model == choice[0] and part.lot is not none)
      modules.any(first => modules.count(other => other.lot == first.lot) >= size)
    } else {
      choice.all(half => {
        at_hand.count(part => part.model == half) >= choice.count(other => other == half)
      })
    }

    is_allowed and has_room and has_parts
  })
}

// Returns the machine as it will be once what's short has been delivered.
fn Stand.completed(take self, file: RulesFile) -> Machine {
  for line in @short.flat_map(need => copy need) {
    slot = copy @empty_slots_like(file, line.slot)[0]
    @machine.parts.push(Part { slot, model: line.model, lot: "late" })
  }

  @machine
}

// Returns the lines of the section with this title, which is left out if it has none.
fn section(report: Str, title: Str) -> List<Text> {
  (_, some(rest)) = report.cut_text("\n\n{title}\n") else return []
  around(rest, "\n\n").0.lines().map(line => "{line.strip_prefix("  ") else panic("{line}")}")
}

fn shares_a_serial(machine: Machine, machines: [Machine]) -> Bool {
  machine.parts.any(part => {
    not part.serial.is_empty()
      and machines.count(each => each.parts.any(other => other.serial == part.serial)) > 1
  })
}

fn stand_for(file: RulesFile, orders: [Order], machines: [Machine], machine: Machine) -> Stand {
  order = orders.first_where(each => each.id == machine.order) else panic("the order is unknown")
  verdict = if shares_a_serial(machine, machines) or model.has_a_bad_repeat(file, order, machine) {
    "HOLD"
  } else if model.judge(file, order, machine).passes {
    "PASS"
  } else {
    "REWORK"
  }

  Stand { machine, order, slots: model.slots_of(order, machine).map(slot => "{slot}"), verdict }
}

// Expects the report to give the judge's verdicts, and a list that touches only the machines in
// rework and makes them all pass, but for what stores can't supply. Returns the first word of each
// step.
pub fn check_report(
  file: RulesFile,
  orders: [Order],
  machines: [Machine],
  report: Str,
  stock: List<Entry>? = none,
) -> List<Text> {
  stands = machines.map(machine => stand_for(file, orders, machines, machine))
  sections = report.split_text("\n\n").list()
  expect sections[0].lines().filter(line => not line.starts_with("  ")).map(line => "{line}")
    == stands.map(each => "{each.machine.id} (order {each.order.id}): {each.verdict}")
  totals = ["PASS", "REWORK", "HOLD"].map(word => stands.count(each => each.verdict == word))
  expect sections.last() == "{totals[0]} passed, {totals[1]} for rework, {totals[2]} on hold\n"

  titles: List<Text> = if stock is none {
    ["Rework list"]
  } else {
    ["Rework list", "Pick list", "Short"]
  }

  expect sections[1..sections.size - 1].map(text => around(text, "\n").0)
    == titles.filter(title => not section(report, title).is_empty())

  var worker = Worker { stands, stores: stock }, verbs = List<Text>()
  for index, line in section(report, "Rework list") {
    step = line.strip_prefix("{index + 1}. ") else panic("{line} is misnumbered")
    worker.follow(index, step)
    verbs.push(around(step, " ").0)
  }

  expect worker.bench is none
  if stock is some(before) and worker.stores is some(after) {
    var picks = List<Text>()
    for at, entry in before {
      if after[at] != entry {
        picks.push("{entry.count - after[at].count} x {entry_label(entry)}")
      }
    }

    expect section(report, "Pick list") == picks
  }

  for line in section(report, "Short") { worker.note_short(line) }
  for stand in worker.stands {
    if stand.verdict != "REWORK" { continue }
    expect not stand.short.any(lines => stand.could_fill(file, worker.stores else [], lines))
    finished = Stand { ..stand, machine: stand.completed(file) }
    expect model.judge(file, stand.order, finished.machine).passes

    // No module goes to another machine only to be replaced by one just like it.
    for part in stand.sent.filter(each => model.is_module(file, each.model)) {
      expect not stand.received.any(other => {
        other.model == part.model
          and other.lot == part.lot
          and model.are_equivalent(file, other.slot, part.slot)
      })
    }

    // An ignored part is taken out only if there was no slot to spare.
    for part in stand.taken_out.filter(each => file.ignored_models.has(each.model)) {
      expect finished.empty_slots_like(file, part.slot).is_empty()
    }
  }

  verbs
}
