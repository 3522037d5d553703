// What the machines detected.
import json { Json }
import unicode
import ./names { Name, refuse_repeats, unpadded }

pub data Part is Json { slot: Name, model: Name, serial: Text = "", lot: Name? = none }

pub data Machine is Json { id: Name, order: Name, parts: List<Part>, empty_slots: List<Name> = [] }

// Returns the serial number in one spelling, since detection tools differ in case and padding. It's
// empty if there's none.
pub fn plain_serial(serial: Str) -> Text {
  // The key keeps the dot of a Turkish İ, which is the capital of a plain i there.
  unicode.upper(unicode.name_key(unpadded(serial))).replace("I\u{307}", "I")
}

pub fn Machine.serials(self) -> List<Text> {
  claim every part in @parts { plain_serial(part.serial) returns _ }
  claim every part in @parts {
    plain_serial(part.serial).is_empty() or result.has(plain_serial(part.serial))
  }

  claim every serial in result {
    not serial.is_empty() and any part in @parts { serial == plain_serial(part.serial) }
  }

  @parts.map(part => plain_serial(part.serial)).filter(serial => not serial.is_empty())
}

// Returns the machines in the order in which they stand on the line.
pub fn parse(source: [u8]) -> List<Machine> {
  // No machine, part or serial number is dropped or changed before it can be compared.
  claim if succeeds { result == json.decode_strict<List<Machine>>(source) }
  claim if succeeds { result.all_distinct(machine => machine.id) }

  machines = json.decode_strict<List<Machine>>(source)
  refuse_repeats("machine", machines.map(machine => machine.id))
  machines
}
