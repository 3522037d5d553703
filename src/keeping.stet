// Keeps a module in its machine if it would only be replaced there by one of its model and lot. The
// machine that it was chosen for gets that one instead, so every need has what it had before.
part of sourcing

// One pass is enough, since a trade never gives another module a replacement.
fn Floor.keep_modules(edit self, rules: Rules) {
  modules = rules.module_models()
  by_machine =
    List<Size>.filled_by(@supplies.size, at => at).group_by(at => @supplies[at].need.machine)
  for taker in 0..@supplies.size {
    var at = 0
    while @supplies[taker].parts.get(at) is some(given) {
      may_stay = given.machine != @supplies[taker].need.machine and modules.has(given.part.model)
      if may_stay
          and by_machine.get(given.machine) is some(homes)
          and @find_replacement(rules, given, homes) is some((home, replacement)) {
        // What the taker gets in return may be able to stay too, so `at` isn't moved on.
        @keep(taker, at, home, replacement)
      } else {
        at += 1
      }
    }
  }
}

// `homes` has the supplies for the module's own machine. Returns the first that would replace it.
fn Floor.find_replacement(self, rules: Rules, module: Leftover, homes: [Size]) -> (Size, Piece)? {
  claim if result is some((home, piece)) {
    home < @supplies.size and has_like(@supplies[home], piece, module.part)
  }

  for home in homes {
    if replacement_for(@supplies[home], rules, module) is some(piece) { return (home, piece) }
  }

  none
}

// Gives one of the taker's parts to the home supply, and its replacement to the taker.
fn Floor.keep(edit self, taker: Size, at: Size, home: Size, replacement: Piece) {
  proved require taker < @supplies.size
    and at < @supplies[taker].parts.size
    and home < @supplies.size
  proved require has_like(@supplies[home], replacement, @supplies[taker].parts[at].part)

  spec before = @supplies
  @supplies.edit_two(taker, home, (to, from) => trade(edit to, at, edit from, replacement))
  proof stays_whole(before[taker], @supplies[taker])
  proof stays_whole(before[home], @supplies[home])
}

// A position in a supply's `parts` or `drawn`.
type Piece = leftover(Size) | drawn(Size)

// Returns what the supply would put in the module's slot, or else in an equivalent one, if that's
// of the same model and lot. No slots have been chosen yet, so this expects what `placement.place`
// does if it finds no swap: the open slots go in order to the leftovers, and then to what's drawn.
fn replacement_for(supply: Supply, rules: Rules, module: Leftover) -> Piece? {
  claim if result is some(piece) { has_like(supply, piece, module.part) }

  if not supply.recipe.has(module.part.model) { return none }
  seating = supply.seating(rules)
  var alike = List<Piece>()
  for at, given in supply.parts {
    if seating.stays[at] { continue }
    if given.part.model == module.part.model and given.part.lot == module.part.lot {
      alike.push(:leftover(at))
    }
  }

  for at, item in supply.drawn {
    invariant every piece in alike { has_like(supply, piece, module.part) }

    if item.model == module.part.model and item.lot == module.part.lot { alike.push(:drawn(at)) }
  }

  alike.get(try rules.find_like(seating.open, module.part.slot))
}

fn trade(edit taker: Supply, at: Size, edit home: Supply, replacement: Piece) {
  proved require at < taker.parts.size and has_like(home, replacement, taker.parts[at].part)
  claim is_as_good_as(taker, old taker) and is_as_good_as(home, old home)
  claim every leftover: Leftover {
    taker.parts.count_of(leftover) + home.parts.count_of(leftover)
      == (old taker).parts.count_of(leftover) + (old home).parts.count_of(leftover)
  }

  claim every item: Item {
    taker.drawn.count_of(item) + home.drawn.count_of(item)
      == (old taker).drawn.count_of(item) + (old home).drawn.count_of(item)
  }

  claim every verdicts: List<Verdict> {
    if is_permitted(verdicts, old taker) and is_permitted(verdicts, old home) {
      is_permitted(verdicts, taker) and is_permitted(verdicts, home)
    }
  }

  match replacement {
    :leftover(other) => swap(edit taker.parts[at], edit home.parts[other])
    :drawn(other) => {
      home.parts.push(taker.parts.remove(at))
      taker.drawn.push(home.drawn.remove(other))
    }
  }
}
