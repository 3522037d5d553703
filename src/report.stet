// Words the results for the people on the line.
import printf
import ./batch { Machine, Part }
import ./findings { Findings }
import ./holds { Hold }
import ./inspection { Verdict }
import ./names { unpadded }
import ./requirements { Requirement }
import ./rework { Plan }
import ./steps { Leftover, Spot, Step }

pub fn text(machines: [Machine], verdicts: [Verdict], plan: Plan) -> Text {
  var lines = List<Text>()
  for position, machine in machines { lines.append(machine_lines(machine, verdicts[position])) }

  if not plan.steps.is_empty() { lines.append(["", "Rework list"]) }
  for index, step in plan.steps { lines.push("  {index + 1}. {step_text(machines, step)}") }

  if not plan.picks.is_empty() { lines.append(["", "Pick list"]) }
  for pick in plan.picks { lines.push("  {pick.count} x {pick.item()}") }

  if not plan.short.is_empty() { lines.append(["", "Short"]) }
  for need in plan.short {
    lines.push("  {machines[need.machine].id}: {requirement_text(need.requirement)}")
  }

  passed = verdicts.count(verdict => verdict is :pass(_))
  held = verdicts.count(verdict => verdict is :hold(_))
  lines.append(["", "{passed} passed, {verdicts.size - passed - held} for rework, {held} on hold"])

  // Names come from the machines, and mustn't be able to forge a line or drive the terminal.
  lines.map(line => "{printf.replace_control_chars(line)}\n").join("")
}

fn machine_lines(machine: Machine, verdict: Verdict) -> List<Text> {
  (word, details) = match verdict {
    :pass(findings) => ("PASS", findings_lines(findings))
    :rework(findings) => ("REWORK", findings_lines(findings))
    :hold(holds) => ("HOLD", holds.map(hold => hold_text(hold)))
  }

  ["{machine.id} (order {machine.order}): {word}"] + details.map(detail => "  {detail}")
}

fn findings_lines(findings: Findings) -> List<Text> {
  var lines = List<Text>()
  for index, requirement in findings.requirements {
    parts = findings.parts_for(index)
    if parts.is_empty() {
      lines.push("missing: {requirement_text(requirement)}")
    } else if parts.any(part => part.model != requirement.model) {
      used = parts.map(part => fitted_text(part)).join(" and ")
      lines.push("substitute for {requirement_text(requirement)}: {used}")
    }
  }

  lines + findings.leftovers().map(part => "left over: {fitted_text(part)}")
}

fn requirement_text(requirement: Requirement) -> Text {
  "{ordered_text(requirement.model, requirement.slots.size)} in {requirement.slots.join(", ")}"
}

fn ordered_text(model: Str, count: Size) -> Text {
  if count == 1 { model } else { "a matched set of {count} x {model}" }
}

fn part_text(part: Part) -> Text {
  var words: Text = part.model
  serial = unpadded(part.serial)
  if not serial.is_empty() { words += " #{serial}" }
  if part.lot is some(lot) { words += " (lot {lot})" }
  words
}

fn fitted_text(part: Part) -> Text { "{part_text(part)} in {part.slot}" }

fn hold_text(hold: Hold) -> Text {
  match hold {
    :shared_serial(serial, other) => "serial number {serial} is also reported by {other}"
    :repeated_serial(serial) => "serial number {serial} is reported twice"
    :repeated_slot(slot) => "slot {slot} is reported twice"
    :unknown_order => "the order is unknown"
  }
}

pub fn step_text(machines: [Machine], step: Step) -> Text {
  match step {
    :remove(leftover) => "Return {leftover_text(machines, leftover)} to stores"
    :swap(first, second) => {
      note = if (first.machine - second.machine).abs() == 1 { " (neighbors)" } else { "" }
      "Swap {leftover_text(machines, first)} with {leftover_text(machines, second)}{note}"
    }
    :move(move) => "Move {leftover_text(machines, move.leftover)} to {spot_text(machines, move.to)}"
    :set_aside(leftover) => "Set aside {leftover_text(machines, leftover)}"
    :refit(move) =>
      "Fit the set-aside {part_text(move.leftover.part)} in {spot_text(machines, move.to)}"
    :fetch(fetch) => {
      parts = ordered_text(fetch.model, fetch.slots.size)
      "Fetch {parts} for {machines[fetch.machine].id} {fetch.slots.join(", ")}"
    }
    :draw(draw) => {
      note = if draw.item.model == draw.ordered { "" } else { " (substitute for {draw.ordered})" }
      "Fetch {draw.item} for {spot_text(machines, draw.to)}{note}"
    }
  }
}

fn leftover_text(machines: [Machine], leftover: Leftover) -> Text {
  "{part_text(leftover.part)} from {spot_text(machines, leftover.spot())}"
}

fn spot_text(machines: [Machine], spot: Spot) -> Text { "{machines[spot.machine].id} {spot.slot}" }
