const models: List<Name> = ["A", "B", "C"]

fn all_substitutes() -> List<Substitute> {
  models.flat_map(model => {
    others = models.filter(other => other != model)
    others.flat_map(first => {
      [Substitute { model, recipe: [first] }]
        + others.map(second => Substitute { model, recipe: [first, second] })
    })
  })
}

// Returns the failure that the file's first faulty substitute calls for, if it has one.
fn expected_refusal(file: RulesFile) -> Text? {
  for Substitute { model, recipe } in file.substitutes {
    listed = recipe.filter(used => file.matched_sets.has(used))
    if file.matched_sets.has(model) {
      if Set.of(recipe).size > 1 { return "{MixedSet { model }}" }
    } else if listed.first() is some(replaced_by) {
      return "{UnmatchedModel { model, replaced_by }}"
    }
  }

  none
}

fn refusal(file: RulesFile) -> Text? {
  _ = Rules(file) catch e { return "{e}" }
  none
}

test "of any two substitutes, the first that could mix a set is refused, and no other" {
  matched_sets =
    each("", "A", "B", "C", "A B", "C A", "C B", "A B C").words().map(word => Name(word))
  for first in all_substitutes() {
    for second in all_substitutes() {
      file = RulesFile { substitutes: [first, second], matched_sets }
      expect refusal(file) == expected_refusal(file)
    }
  }
}

test "a model is ignored only if it's listed exactly" {
  listing = parse(`{"ignored_models": ["I225", "ALC897", "I225"]}`)
  expect listing.is_ignored(each("I225", "ALC897"))
  expect not listing.is_ignored(each("I225-V", "i225", "I22"))
  expect not parse(each(`{}`, `{"ignored_models": []}`)).is_ignored("I225")
}
