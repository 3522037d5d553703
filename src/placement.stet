// Chooses a slot for each part that goes into a machine.
import ./inspection { Verdict }
import ./names { Name }
import ./rules { Rules }
import ./sourcing { Sources }
import ./steps { Fetch }

pub data Placements { fetches: List<Fetch> }

// For each machine, the slots that are empty or hold a leftover, and haven't been promised yet.
type FreeSlots { by_machine: List<List<Name>> }

pub fn place(rules: Rules, verdicts: [Verdict], sources: Sources) -> Placements {
  var free = FreeSlots {
    by_machine: verdicts.map(verdict => if verdict is :rework(found) {
      found.free_slots()
    } else {
      []
    }),
  }

  fetches = sources.from_stores.map(need => Fetch {
    machine: need.machine,
    model: need.requirement.model,
    slots: need.requirement.slots.map(slot => free.take_like(rules, need.machine, slot)),
  })

  Placements { fetches }
}

// Takes the ordered slot, or else an equivalent one. That's sought from the end of the list, where
// the slots that no other line names are.
fn FreeSlots.take_like(edit self, rules: Rules, machine: Size, ordered: Name) -> Name {
  edit slots = @by_machine[machine]
  index = slots.find(ordered)
    else slots.find_last_where(slot => rules.group(slot) == rules.group(ordered))
    else panic("Room keeps a slot for every part")
  slots.remove(index)
}
