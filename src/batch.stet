// What the machines detected.
import json { Json }
import ./names { Name, refuse_repeats }

pub data Part is Json { slot: Name, model: Name, serial: Text = "", lot: Name? = none }

pub data Machine is Json { id: Name, order: Name, parts: List<Part>, empty_slots: List<Name> = [] }

// Returns the serial numbers in one spelling, since detection tools differ in case and padding. A
// blank one means that the part has none.
pub fn Machine.serials(self) -> List<Text> {
  claim every part in @parts {
    part.serial.trim().is_empty() or result.has(part.serial.trim().upper_ascii())
  }

  claim every serial in result {
    not serial.is_empty() and any part in @parts { serial == part.serial.trim().upper_ascii() }
  }

  @parts.map(part => part.serial.trim().upper_ascii()).filter(serial => not serial.is_empty())
}

// Returns the machines in the order in which they stand on the line.
pub fn parse(source: [u8]) -> List<Machine> {
  machines = json.decode_strict<List<Machine>>(source)
  refuse_repeats("machine", machines.map(machine => machine.id))
  machines
}
