const compact = `{"names":[{"name":"A","synonym_of":"B"},{"name":"B"},{"name":"C"}],"specimens":[`
  + `{"barcode":"H1","collector":"Ng 12","locality":"Kent",`
  + `"duplicates":[{"institution":"K","barcode":"K1"},{"institution":"NY","barcode":""}],`
  + `"determinations":[{"name":"C","determiner":"Ng","date":"2001-01-01"},`
  + `{"name":"A","determiner":"Ode","date":"2001-01-01"},`
  + `{"name":"C","determiner":"Pym","date":"1990-01-01"}]}]}`

test "what's read is written back the same" {
  expect encode(decode(compact)) == json.pretty(compact) + "\n"
}

test "a tie goes to the determination that's listed later" {
  loaded = decode(compact)
  specimen = loaded.find_specimen("H1") else panic("it's in the file")
  expect loaded.current_name(specimen) == :accepted(loaded.taxonomy.look_up("B"))
}

fn complaint(contents: Str) -> Text {
  _ = decode(contents) catch damaged { return damaged.reason }
  "accepted"
}

test "a file whose records don't fit together is refused, with the place" {
  expect complaint(`{"names": [{"name": "A", "synonym_of": "B"}]}`)
    == "In the names: There's no name B."
  expect complaint(`{"names": [{"name": "A"}, {"name": "a"}]}`)
    == "In the names: There's already a name a."
  expect complaint(compact.replace(`,{"name":"C"}`, "")) == `In specimen "H1": There's no name C.`
  expect complaint(`{"specimens": [{"barcode": "H1"}, {"barcode": "h1"}]}`)
    == `In specimen "h1": There's already a specimen h1.`
  expect complaint(compact.replace("1990-01-01", "1990-02-30")).contains("determinations[2].date")
}

// Saving would erase a field that this version doesn't know.
expect complaint(`{"names": [{"name": "A", "family": "Poaceae"}]}`).contains("isn't known")

test "any file is either read or refused" (contents: List<u8>) {
  _ = decode(contents) catch _ { return }
}
