import ./sample { DrawnFile }

test "a folder counts each content once, however many copies it has" {
  survey = Survey(sample.files("loose=z old/a=xx old/sub/b=xx old/sub/c=yyy older/a=xx"), "")
  sizes = survey.largest_first().map(id => "{survey.path(id)}:{survey.folders[id].bytes}")
  expect sizes == ["old:5", "old/sub:5", "older:2"]
}

test "a survey agrees with the files' paths" (drawn: List<DrawnFile>) {
  files = sample.drawn_files(drawn)
  survey = Survey(files, "")
  for id, folder in survey.folders {
    path = survey.path(id)
    inside = files.all().with_prefix("{path}/").values()
    expect folder.end_file - folder.first_file == inside.size
    expect folder.contents.size == Set.of(inside.map(file => copy file.sha256)).size
    for other_id, other in survey.folders {
      expect folder.encloses(other) == "{survey.path(other_id)}/".starts_with("{path}/")
    }
  }
}

// The drawn trees of the other tests have too few contents for two to share a bit.
test "a sketch never overstates what a folder lacks" (in_a: List<u8>, in_b: List<u8>) {
  // Each number has three copies, so that the ids are in the same order whatever is drawn.
  var listing = "a/both=x b/both=x"
  for n in 0..256 {
    listing += " 0/{n}={n}"
    listing += if in_a.has(u8(n)) { " a/{n}={n}" } else { " a{n}={n}" }
    listing += if in_b.has(u8(n)) { " b/{n}={n}" } else { " b{n}={n}" }
  }

  survey = Survey(sample.files(listing), "")
  [_, a, b] = survey.folders else panic("there are three folders")
  missing = Set.of(in_a).difference(Set.of(in_b)).size
  expect a.fewest_missing_from(b) <= missing
}
