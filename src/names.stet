// Names from the input files, and what counts as padding around them.
import unicode

// An id, a slot, a model or a lot. Names are compared exactly, so padding is refused rather than
// left to cause a mismatch that nobody can see.
pub type Name = Text where it.size > 0 and not is_padded(it), "can't be empty or padded with spaces"

fn is_padded(text: Str) -> Bool { unpadded(text).size < text.size }

// Padding is whatever can't be seen, such as the NULs that fill a firmware field or a spreadsheet's
// no-break space.
pub fn unpadded(text: Str) -> Str {
  unicode.trim_where(text, c => {
    c.is_space() or c.is_unsafe_to_print() or unicode.is_default_ignorable(c)
  })
}

// A name that has to be unique in its file, and isn't.
pub data Repeated { kind: Text, name: Text }

Repeated is Shown {
  fn text(self) -> Text { "{@kind} {@name} is listed twice" }
}

fn first_repeated(names: [Text]) -> Text? {
  claim (result is none) == names.all_distinct(name => name)

  var seen = Set<Text>()
  for at, name in names {
    invariant every other: Text { seen.has(other) == names[..at].has(other) }

    if seen.has(name) { return name }
    seen.add(name)
  }

  none
}

pub fn refuse_repeats(kind: Str, names: [Name]) {
  claim succeeds == names.all_distinct(name => name)

  if first_repeated(names) is some(name) { fail Repeated { kind, name } }
}

expect first_repeated(["a", "b", "b", "a"]) == "b"
expect first_repeated(["a", "A"]) is none
