// Reads a printed report as a person would, carries out its rework list on the machines, and
// objects to any line that's untrue or can't be followed. Names here have no spaces.
import ./batch { Machine, Part }
import ./model
import ./orders { Order }
import ./rules { RulesFile }

// A machine on the line, with all the slots that it's known to have.
data Stand { machine: Machine, order: Order, slots: List<Text>, verdict: Text }

data Place { stand: Size, slot: Text }

type Worker { stands: List<Stand>, bench: Part? = none }

fn around(text: Str, separator: Str) -> (Text, Text) {
  (before, some(after)) = text.cut_text(separator) else panic("expected {separator} in {text}")
  (before, after)
}

fn label(part: Part) -> Text {
  serial = if part.serial.is_empty() { "" } else { " #{part.serial}" }
  lot = if part.lot is some(known) { " (lot {known})" } else { "" }
  "{part.model}{serial}{lot}"
}

// Reads "MACHINE SLOT".
fn Worker.locate(self, text: Str) -> Place {
  (id, slot) = around(text, " ")
  stand = @stands.find_where(each => each.machine.id == id) else panic("there's no machine {id}")
  expect @stands[stand].verdict == "REWORK"
  expect @stands[stand].slots.has(slot)
  Place { stand, slot }
}

// Reads "PART from MACHINE SLOT".
fn Worker.take_out(edit self, text: Str) -> (Part, Place) {
  (named, location) = around(text, " from ")
  place = @locate(location)
  edit parts = @stands[place.stand].machine.parts
  at = parts.find_where(part => part.slot == place.slot) else panic("{location} is empty")
  expect label(parts[at]) == named
  (parts.remove(at), place)
}

fn Worker.put_in(edit self, place: Place, part: Part) {
  edit parts = @stands[place.stand].machine.parts
  expect parts.all(other => other.slot != place.slot)
  parts.push(Part { ..part, slot: place.slot })
}

// Stores match their lots only if they're asked for a matched set.
fn Worker.fetch(edit self, number: Int, text: Str) {
  (wanted, destination) = around(text, " for ")
  (id, listed) = around(destination, " ")
  slots = listed.split_text(", ").list()
  set_model = wanted.strip_prefix("a matched set of {slots.size} x ")
  expect set_model is not none or slots.size == 1
  for slot in slots {
    part = Part { slot, model: set_model else wanted, lot: set_model.map(_ => "new-{number}") }
    @put_in(@locate("{id} {slot}"), part)
  }
}

fn Worker.follow(edit self, number: Int, step: Str) {
  if step.strip_prefix("Return ") is some(rest)
      and rest.strip_suffix(" to stores") is some(source) {
    _ = @take_out(source)
  } else if step.strip_prefix("Swap ") is some(rest) {
    (one, other) = around(rest.trim_suffix(" (neighbors)"), " with ")
    (first, first_place) = @take_out(one)
    (second, second_place) = @take_out(other)
    expect rest.ends_with(" (neighbors)") == ((first_place.stand - second_place.stand).abs() == 1)
    @put_in(first_place, second)
    @put_in(second_place, first)
  } else if step.strip_prefix("Move ") is some(rest) {
    (source, destination) = around(rest, " to ")
    (part, _) = @take_out(source)
    @put_in(@locate(destination), part)
  } else if step.strip_prefix("Set aside ") is some(source) {
    expect @bench is none
    @bench = @take_out(source).0
  } else if step.strip_prefix("Fit the set-aside ") is some(rest) {
    (named, destination) = around(rest, " in ")
    part = @bench.take() else panic("nothing was set aside")
    expect label(part) == named
    @put_in(@locate(destination), part)
  } else {
    @fetch(number, step.strip_prefix("Fetch ") else panic("can't follow {step}"))
  }
}

fn has_a_doubtful_serial(machine: Machine, machines: [Machine]) -> Bool {
  machine.parts.any(part => {
    not part.serial.is_empty()
      and machines.sum(each => each.parts.count(other => other.serial == part.serial)) > 1
  })
}

fn stand_for(file: RulesFile, orders: [Order], machines: [Machine], machine: Machine) -> Stand {
  order = orders.first_where(each => each.id == machine.order) else panic("the order is unknown")
  verdict = if has_a_doubtful_serial(machine, machines) {
    "HOLD"
  } else if model.judge(file, order, machine).passes {
    "PASS"
  } else {
    "REWORK"
  }

  Stand { machine, order, slots: model.slots_of(order, machine).map(slot => "{slot}"), verdict }
}

// Expects the report to give the judge's verdicts, and a list that touches only the machines in
// rework and makes them all pass. Returns the first word of each step.
pub fn check_report(
  file: RulesFile,
  orders: [Order],
  machines: [Machine],
  report: Str,
) -> List<Text> {
  stands = machines.map(machine => stand_for(file, orders, machines, machine))
  sections = report.split_text("\n\n").list()
  expect sections[0].lines().filter(line => not line.starts_with("  ")).map(line => "{line}")
    == stands.map(each => "{each.machine.id} (order {each.order.id}): {each.verdict}")
  totals = ["PASS", "REWORK", "HOLD"].map(word => stands.count(each => each.verdict == word))
  expect sections.last() == "{totals[0]} passed, {totals[1]} for rework, {totals[2]} on hold\n"

  var worker = Worker { stands }, verbs = List<Text>()
  if sections is [_, list, _] {
    for index, line in around(list, "Rework list\n").1.lines() {
      step = line.strip_prefix("  {index + 1}. ") else panic("{line} is misnumbered")
      worker.follow(index, step)
      verbs.push(around(step, " ").0)
    }
  }

  expect worker.bench is none
  for stand in worker.stands {
    if stand.verdict == "REWORK" { expect model.judge(file, stand.order, stand.machine).passes }
  }

  verbs
}
