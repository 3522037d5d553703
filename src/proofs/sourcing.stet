// Lemmas which show that no leftover is given out twice.
part of sourcing

// The bundles hold only leftovers that the outward search won't come to again: those of nearer
// machines, those on the sides that are done at this distance, and those in `seen`.
spec fn were_passed(
  bundles: Map<Name?, List<Leftover>>,
  center: Int,
  distance: Int,
  sides_done: Int,
  seen: [Leftover],
) -> Bool {
  every _, parts in bundles {
    every given in parts {
      center - distance - Int(sides_done > 0)
          < given.machine
          < center + distance + Int(sides_done > 1)
        or seen.has(given)
    }
  }
}

proof fn lists_each_once(stations: [Station]) {
  require every machine, station in stations { station.belongs_to(machine) }
  decreases stations.size
  claim every need: Need {
    stations.flat_map(each => copy each.needs).count_of(need) == Int(is_open(stations, need))
  }

  claim every leftover: Leftover {
    stations.flat_map(each => copy each.leftovers).count_of(leftover)
      == Int(is_spare(stations, leftover))
  }

  if stations.size > 0 { lists_each_once(stations[..stations.size - 1]) }
}
