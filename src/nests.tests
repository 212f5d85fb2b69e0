import ./sample

// The drawn trees of the other tests have too few contents for two to share a bit.
test "a sketch never overstates what a folder lacks" (in_a: List<u8>, in_b: List<u8>) {
  // Each number has three copies, so that the ids are in the same order whatever is drawn.
  var listing = "a/both=x b/both=x"
  for n in 0..256 {
    listing += " 0/{n}={n}"
    listing += if in_a.has(u8(n)) { " a/{n}={n}" } else { " a{n}={n}" }
    listing += if in_b.has(u8(n)) { " b/{n}={n}" } else { " b{n}={n}" }
  }

  survey = Survey(sample.files(listing), "")
  [_, a, b] = survey.folders else panic("there are three folders")
  missing = Set.of(in_a).difference(Set.of(in_b)).size
  expect Sketch(a).fewest_missing_from(Sketch(b)) <= missing
}
