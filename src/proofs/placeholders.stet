// Lemmas which lead from a cleared machine's serial numbers to those that its parts reported.
part of placeholders

proof fn only_real_serials_are_shared(
  rules: Rules,
  a: Machine,
  b: Machine,
  cleared_a: Machine,
  cleared_b: Machine,
) {
  require is_cleared(rules, a, cleared_a), is_cleared(rules, b, cleared_b)

  require cleared_a.serials() returns _, cleared_b.serials() returns _

  spec ours = cleared_a.serials()
  spec theirs = cleared_b.serials()
  claim (any serial in ours { theirs.has(serial) }) == have_a_real_serial_in_common(rules, a, b)

  prove plain_serial("") == ""
  prove every i in 0..a.parts.size {
    every j in 0..b.parts.size {
      share_a_real_serial(rules, a.parts[i], b.parts[j])
        == share_a_serial(cleared_a.parts[i], cleared_b.parts[j])
    }
  }

  prove have_a_real_serial_in_common(rules, a, b) == any i in 0..a.parts.size {
    any j in 0..b.parts.size { share_a_serial(cleared_a.parts[i], cleared_b.parts[j]) }
  }

  prove every i in 0..a.parts.size {
    every j in 0..b.parts.size {
      serial = plain_serial(cleared_a.parts[i].serial)
      if share_a_serial(cleared_a.parts[i], cleared_b.parts[j]) {
        ours.has(serial) and theirs.has(serial)
      }
    }
  }

  prove every i in 0..a.parts.size {
    every j in 0..b.parts.size {
      if share_a_serial(cleared_a.parts[i], cleared_b.parts[j]) {
        any serial in ours { theirs.has(serial) }
      }
    }
  } by {
    have_in_common(ours, theirs, plain_serial(cleared_a.parts[i].serial))
  }
}

proof fn have_in_common(ours: [Text], theirs: [Text], serial: Text) {
  claim if ours.has(serial) and theirs.has(serial) {
    any each in ours { theirs.has(each) }
  }
}

proof fn only_real_serials_repeat(
  rules: Rules,
  order: Order?,
  detected: Machine,
  machine: Machine,
) {
  require is_cleared(rules, detected, machine)
  require every part in machine.parts { plain_serial(part.serial) returns _ }
  claim holds.repeats_a_serial(rules, order, machine.parts)
    == repeats_a_real_serial(rules, order, detected.parts)
  claim holds.repeats_a_slot(rules, order, machine) == holds.repeats_a_slot(rules, order, detected)

  prove plain_serial("") == ""
  prove every at, part in machine.parts {
    part.slot == detected.parts[at].slot
      and holds.is_onboard(rules, order, part) == holds.is_onboard(rules, order, detected.parts[at])
  }

  prove every j in 0..machine.parts.size {
    every i in 0..j {
      share_a_real_serial(rules, detected.parts[i], detected.parts[j])
        == share_a_serial(machine.parts[i], machine.parts[j])
    }
  }
}
