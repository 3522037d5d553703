// Lemmas which lead from a cleared machine's serial numbers to those that its parts reported.
part of placeholders

proof fn sharing_is_a_clash(
  listed: [Text],
  a: Machine,
  b: Machine,
  cleared_a: Machine,
  cleared_b: Machine,
) {
  require is_cleared(listed, a, cleared_a), is_cleared(listed, b, cleared_b)

  require cleared_a.serials() returns _, cleared_b.serials() returns _

  spec ours = cleared_a.serials()
  spec theirs = cleared_b.serials()
  claim (any serial in ours { theirs.has(serial) }) == clash_between(listed, a, b)

  prove plain_serial("") == ""
  prove every i in 0..a.parts.size {
    every j in 0..b.parts.size {
      clash(listed, a.parts[i], b.parts[j]) == clash([], cleared_a.parts[i], cleared_b.parts[j])
    }
  }

  prove clash_between(listed, a, b) == clash_between([], cleared_a, cleared_b)
  prove every i in 0..a.parts.size {
    every j in 0..b.parts.size {
      serial = plain_serial(cleared_a.parts[i].serial)
      if clash([], cleared_a.parts[i], cleared_b.parts[j]) {
        ours.has(serial) and theirs.has(serial)
      }
    }
  }

  prove every i in 0..a.parts.size {
    every j in 0..b.parts.size {
      if clash([], cleared_a.parts[i], cleared_b.parts[j]) {
        any serial in ours { theirs.has(serial) }
      }
    }
  } by {
    have_in_common(ours, theirs, plain_serial(cleared_a.parts[i].serial))
  }
}

proof fn have_in_common(ours: [Text], theirs: [Text], serial: Text) {
  claim if ours.has(serial) and theirs.has(serial) {
    any each in ours { theirs.has(each) }
  }
}

proof fn repeating_is_a_clash(listed: [Text], detected: Machine, machine: Machine) {
  require is_cleared(listed, detected, machine)
  claim machine.serials().all_distinct(serial => serial) == not clash_within(listed, detected)
  claim machine.parts.map(part => part.slot) == detected.parts.map(part => part.slot)

  prove plain_serial("") == ""
  prove every j in 0..machine.parts.size {
    every i in 0..j {
      clash(listed, detected.parts[i], detected.parts[j])
        == clash([], machine.parts[i], machine.parts[j])
    }
  }

  prove clash_within(listed, detected) == clash_within([], machine)
}
