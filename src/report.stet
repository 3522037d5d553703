// Words the results for the people on the line.
import printf
import ./batch { Machine, Part }
import ./holds { Hold }
import ./inspection { Findings, Verdict }
import ./requirements { Requirement }

pub fn text(machines: [Machine], verdicts: [Verdict]) -> Text {
  var lines = List<Text>()
  for position, machine in machines { lines.append(machine_lines(machine, verdicts[position])) }

  // Names come from the machines, and mustn't be able to forge a line or drive the terminal.
  lines.map(line => "{printf.replace_control_chars(line)}\n").join("")
}

fn machine_lines(machine: Machine, verdict: Verdict) -> List<Text> {
  (word, details) = match verdict {
    :pass(findings) => ("PASS", findings_lines(findings))
    :rework(findings) => ("REWORK", findings_lines(findings))
    :hold(holds) => ("HOLD", holds.map(hold => hold_text(hold)))
  }

  ["{machine.id} (order {machine.order}): {word}"] + details.map(detail => "  {detail}")
}

fn findings_lines(findings: Findings) -> List<Text> {
  var lines = List<Text>()
  for index, requirement in findings.requirements {
    parts = findings.parts_for(index)
    if parts.is_empty() {
      lines.push("missing: {requirement_text(requirement)}")
    } else if parts.any(part => part.model != requirement.model) {
      used = parts.map(part => fitted_text(part)).join(" and ")
      lines.push("substitute for {requirement_text(requirement)}: {used}")
    }
  }

  lines + findings.leftovers().map(part => "left over: {fitted_text(part)}")
}

fn requirement_text(requirement: Requirement) -> Text {
  "{ordered_text(requirement)} in {requirement.slots.join(", ")}"
}

fn ordered_text(requirement: Requirement) -> Text {
  count = requirement.slots.size
  if count == 1 { requirement.model } else { "a matched set of {count} x {requirement.model}" }
}

fn part_text(part: Part) -> Text {
  var words: Text = part.model
  if not part.serial.is_blank() { words += " #{part.serial.trim()}" }
  if part.lot is some(lot) { words += " (lot {lot})" }
  words
}

fn fitted_text(part: Part) -> Text { "{part_text(part)} in {part.slot}" }

fn hold_text(hold: Hold) -> Text {
  match hold {
    :shared_serial(serial, other) => "serial number {serial} is also reported by {other}"
    :repeated_serial(serial) => "serial number {serial} is reported twice"
    :repeated_slot(slot) => "slot {slot} is reported twice"
    :unknown_order => "the order is unknown"
  }
}
