// Lemmas which lead from a cleared machine's serial numbers to those that its parts reported.
part of placeholders

proof fn sharing_is_a_clash(
  listed: [Text],
  a: Machine,
  b: Machine,
  cleared_a: Machine,
  cleared_b: Machine,
) {
  require is_cleared(listed, a, cleared_a), is_cleared(listed, b, cleared_b)

  require cleared_a.serials() returns _, cleared_b.serials() returns _

  spec ours = cleared_a.serials()
  spec theirs = cleared_b.serials()
  claim (any serial in ours { theirs.has(serial) }) == clash_between(listed, a, b)

  prove plain_serial("") == ""
  prove every i in 0..a.parts.size {
    every j in 0..b.parts.size {
      clash(listed, a.parts[i], b.parts[j]) == clash([], cleared_a.parts[i], cleared_b.parts[j])
    }
  }

  prove clash_between(listed, a, b) == clash_between([], cleared_a, cleared_b)
  prove every i in 0..a.parts.size {
    every j in 0..b.parts.size {
      serial = plain_serial(cleared_a.parts[i].serial)
      if clash([], cleared_a.parts[i], cleared_b.parts[j]) {
        ours.has(serial) and theirs.has(serial)
      }
    }
  }

  prove every i in 0..a.parts.size {
    every j in 0..b.parts.size {
      if clash([], cleared_a.parts[i], cleared_b.parts[j]) {
        any serial in ours { theirs.has(serial) }
      }
    }
  } by {
    have_in_common(ours, theirs, plain_serial(cleared_a.parts[i].serial))
  }
}

proof fn have_in_common(ours: [Text], theirs: [Text], serial: Text) {
  claim if ours.has(serial) and theirs.has(serial) {
    any each in ours { theirs.has(each) }
  }
}

proof fn repeating_is_a_clash(
  rules: Rules,
  listed: [Text],
  order: Order?,
  detected: Machine,
  machine: Machine,
) {
  require is_cleared(listed, detected, machine)
  require every part in machine.parts { plain_serial(part.serial) returns _ }
  claim holds.repeats_a_serial(rules, order, machine.parts)
    == clash_within(rules, listed, order, detected.parts)
  claim holds.repeats_a_slot(rules, order, machine) == holds.repeats_a_slot(rules, order, detected)

  prove plain_serial("") == ""
  prove every at, part in machine.parts {
    part.slot == detected.parts[at].slot
      and holds.is_onboard(rules, order, part) == holds.is_onboard(rules, order, detected.parts[at])
  }

  prove every j in 0..machine.parts.size {
    every i in 0..j {
      clash(listed, detected.parts[i], detected.parts[j])
        == clash([], machine.parts[i], machine.parts[j])
    }
  }

  prove clash_within(rules, listed, order, detected.parts)
    == clash_within(rules, [], order, machine.parts)
}
