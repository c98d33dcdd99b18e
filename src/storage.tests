test "a synonym may come before the name that it's sunk into" {
  names = decode(`{"names": [{"name": "A", "synonym_of": "b"}, {"name": "B"}]}`)
  expect names.describe(names.resolve(names.look_up("A"))) == "B"
}

fn complaint(contents: Str) -> Text {
  _ = decode(contents) catch damaged { return damaged.reason }
  "accepted"
}

expect complaint(`{"names": [{"name": "A", "synonym_of": "B"}]}`) == "There's no name B."
expect complaint(`{"names": [{"name": "A"}, {"name": "a"}]}`) == "There's already a name a."

// Saving would erase a field that this version doesn't know.
expect complaint(`{"names": [{"name": "A", "family": "Poaceae"}]}`).contains("isn't known")
