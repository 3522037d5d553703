import server/scenarios { CommandResult }
import ./main { check, refusal, with_tool }

const models: List<Name> = ["A", "B", "C"]

fn all_substitutes() -> List<Substitute> {
  models.flat_map(model => {
    others = models.filter(other => other != model)
    others.flat_map(first => {
      [Substitute { model, recipe: [first] }]
        + others.map(second => Substitute { model, recipe: [first, second] })
    })
  })
}

// Returns the failure that the file's first faulty substitute calls for, if it has one.
fn expected_refusal(file: RulesFile) -> Text? {
  for Substitute { model, recipe } in file.substitutes {
    listed = recipe.filter(used => file.matched_sets.has(used))
    if file.matched_sets.has(model) {
      if Set.of(recipe).size > 1 { return "{MixedSet { model }}" }
    } else if listed.first() is some(replaced_by) {
      return "{UnmatchedModel { model, replaced_by }}"
    }
  }

  none
}

fn parse_error(file: RulesFile) -> Text? {
  _ = Rules(file) catch e { return "{e}" }
  none
}

test "of any two substitutes, the first that could mix a set is refused, and no other" {
  matched_sets =
    each("", "A", "B", "C", "A B", "C A", "C B", "A B C").words().map(word => Name(word))
  for first in all_substitutes() {
    for second in all_substitutes() {
      file = RulesFile { substitutes: [first, second], matched_sets }
      expect parse_error(file) == expected_refusal(file)
    }
  }
}

test "a model is ignored only if it's listed exactly" {
  listing = parse(`{"ignored_models": ["I225", "ALC897", "I225"]}`)
  expect listing.is_ignored(each("I225", "ALC897"))
  expect not listing.is_ignored(each("I225-V", "i225", "I22"))
  expect not parse(each(`{}`, `{"ignored_models": []}`)).is_ignored("I225")
}

fn unmatched_refusal(used: Str, replaced: Str) -> CommandResult {
  refusal(
    "rules.json: {used} comes in matched sets, so {replaced}, which it replaces, "
      + "must be in matched_sets too"
  )
}

test "rules that would let modules of two lots pass as a substitute are refused" with scenarios {
  with_tool(() => {
    rules_json = `
      {"equivalent_slots": [["A1", "A2"]], "matched_sets": ["RAM-16"],
       "substitutes": [{"for": "RAM-32", "use": ["RAM-16", "RAM-16"]}]}
      `
    orders_json =
      `[{"id": "SO-1", "ban_substitutes": false, "lines": [{"slot": "A1", "model": "RAM-32"}]}]`
    batch_json = `
      [{"id": "PC-1", "order": "SO-1", "parts": [
        {"slot": "A1", "model": "RAM-16", "serial": "R1", "lot": "K1"},
        {"slot": "A2", "model": "RAM-16", "serial": "R2", "lot": "K2"}]}]
      `
    expect check(rules_json, orders_json, batch_json) == unmatched_refusal("RAM-16", "RAM-32")
  })
}

test "the first such substitute is named, though it's single and isn't ordered" with scenarios {
  with_tool(() => {
    rules_json = `
      {"matched_sets": ["RAM-16"], "substitutes": [
        {"for": "SSD-1T", "use": ["SSD-1T-PRO"]},
        {"for": "ECO-16", "use": ["RAM-16"]},
        {"for": "RAM-32", "use": ["RAM-16", "RAM-16"]}]}
      `
    expect check(rules_json) == unmatched_refusal("RAM-16", "ECO-16")
  })
}

test "the model that's named is the first in the substitute that comes in sets" with scenarios {
  with_tool(() => {
    use = each(`["B", "A"]`, `["PLAIN", "B"]`)
    expect check(`{"matched_sets": ["A", "B"], "substitutes": [{"for": "C", "use": ` + use + `}]}`)
      == unmatched_refusal("B", "C")
  })
}

test "a mixed pair can't replace a model that comes in sets" {
  expect parse(
    `{"substitutes": [{"for": "A", "use": ["B", "C"]}], "matched_sets": ["A"]}`
  ) fails MixedSet { model: "A" }
}

test "a substitute is one part or two, and doesn't include what it replaces" {
  use = each(`[]`, `["B", "B", "B"]`, `["A", "B"]`)
  expect parse(`{"substitutes": [{"for": "A", "use": ` + use + `}]}`) fails json.Error { .. }
}

test "a no-break space after a model can't turn off its matching" {
  expect parse(`{"matched_sets": ["M16\u00A0"]}`) fails json.Error { .. }
}

test "a slot can't be in two groups" {
  expect parse(`{"equivalent_slots": [["A", "B"], ["B", "C"]]}`) fails names.Repeated {
    kind: "equivalent slot",
    name: "B",
  }
}

test "an ignored model that's empty or padded is refused, naming the list" with scenarios {
  with_tool(() => {
    expect check(`{"ignored_models": ["ALC897", "` + each("I225 ", "", `\u00A0I225`) + `"]}`)
      == refusal(`rules.json: "ignored_models[1]": can't be empty or padded with spaces`)
  })
}

test "an unknown field is refused" {
  expect parse(`{"matched_set": ["M"]}`) fails json.Error { .. }
}
