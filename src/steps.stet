// The steps of a rework list. A machine is named by its position in the batch.
import ./batch { Part }
import ./inspection { Verdict, in_rework }
import ./names { Name }

pub data Spot { machine: Size, slot: Name }

// A part that serves no requirement, and the machine that reported it.
pub data Leftover { machine: Size, part: Part }

pub fn Leftover.spot(self) -> Spot { Spot { machine: @machine, slot: @part.slot } }

pub data Move { leftover: Leftover, to: Spot }

// New parts from stores, one for each slot. More than one are a matched set.
pub data Fetch { machine: Size, model: Name, slots: List<Name> }

pub type Step =
  | remove(Leftover)
  | swap(Leftover, Leftover)  // Each goes into the other's slot.
  | move(Move)
  | set_aside(Leftover)  // Frees a slot when parts have to go round in a circle.
  | refit(Move)          // Fits the part that was set aside.
  | fetch(Fetch)

pub spec fn Move.stays_in_rework(self, verdicts: [Verdict]) -> Bool {
  in_rework(verdicts, @leftover.machine) and in_rework(verdicts, @to.machine)
}

// Every machine that the step takes a part from, or puts one in, is in rework.
pub spec fn Step.stays_in_rework(self, verdicts: [Verdict]) -> Bool {
  match self {
    :remove(leftover) | :set_aside(leftover) => in_rework(verdicts, leftover.machine)
    :swap(first, second) =>
      in_rework(verdicts, first.machine) and in_rework(verdicts, second.machine)
    :move(move) | :refit(move) => move.stays_in_rework(verdicts)
    :fetch(fetch) => in_rework(verdicts, fetch.machine)
  }
}
