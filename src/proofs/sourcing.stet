// Terms and lemmas which show that each need and leftover is in one station, until it has a supply.
part of sourcing

spec fn Station.stays_in_rework(self, verdicts: [Verdict]) -> Bool {
  (every need in @needs { is_need(verdicts, need) })
    and every leftover in @leftovers { in_rework(verdicts, leftover.machine) }
}

spec fn Station.belongs_to(self, machine: Int) -> Bool {
  @needs.all_distinct(need => need)
    and @leftovers.all_distinct(leftover => leftover)
    and (every need in @needs { need.machine == machine })
    and every leftover in @leftovers { leftover.machine == machine }
}

spec fn is_open(stations: [Station], need: Need) -> Bool {
  need.machine < stations.size and stations[need.machine].needs.has(need)
}

spec fn is_spare(stations: [Station], leftover: Leftover) -> Bool {
  leftover.machine < stations.size and stations[leftover.machine].leftovers.has(leftover)
}

spec fn are_spare(stations: [Station], parts: [Leftover], taken: [Leftover]) -> Bool {
  parts.all_distinct(given => given)
    and every given in parts { is_spare(stations, given) and not taken.has(given) }
}

proof fn lists_each_once(stations: [Station]) {
  require every machine, station in stations { station.belongs_to(machine) }
  decreases stations.size
  claim every need: Need {
    stations.flat_map(each => copy each.needs).count_of(need) == Int(is_open(stations, need))
  }

  claim every leftover: Leftover {
    stations.flat_map(each => copy each.leftovers).count_of(leftover)
      == Int(is_spare(stations, leftover))
  }

  if stations.size > 0 { lists_each_once(stations[..stations.size - 1]) }
}

proof fn own_parts_are_in_one_station(stations: [Station], machine: Size, item: Item) {
  require every at, station in stations { station.belongs_to(at) }
  decreases stations.size
  claim own_count(stations.flat_map(each => copy each.leftovers), machine, item)
    == if machine < stations.size {
      own_count(stations[machine].leftovers, machine, item)
    } else {
      0
    }

  if stations.size > 0 {
    own_parts_are_in_one_station(stations[..stations.size - 1], machine, item)
  }
}
