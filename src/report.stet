// Words the results for the people on the line.
import printf
import ./batch { Machine }
import ./holds { Hold }

pub fn text(machines: [Machine], holds: [List<Hold>]) -> Text {
  var lines = List<Text>()
  for position, machine in machines {
    if holds[position].is_empty() { continue }
    lines.push("{machine.id} (order {machine.order}): HOLD")
    for hold in holds[position] { lines.push("  {hold_text(hold)}") }
  }

  // Names come from the machines, and mustn't be able to forge a line or drive the terminal.
  lines.map(line => "{printf.replace_control_chars(line)}\n").join("")
}

fn hold_text(hold: Hold) -> Text {
  match hold {
    :shared_serial(serial, other) => "serial number {serial} is also reported by {other}"
    :repeated_serial(serial) => "serial number {serial} is reported twice"
    :repeated_slot(slot) => "slot {slot} is reported twice"
    :unknown_order => "the order is unknown"
  }
}
