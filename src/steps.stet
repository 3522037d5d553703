// The steps of a rework list. A machine is named by its position in the batch.
import ./batch { Part }
import ./names { Name }

// A part that serves no requirement, and the machine that reported it.
pub data Leftover { machine: Size, part: Part }

// New parts from stores, one for each slot. More than one are a matched set.
pub data Fetch { machine: Size, model: Name, slots: List<Name> }

pub type Step = remove(Leftover) | fetch(Fetch)
