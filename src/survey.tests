import ./sample { DrawnFile }

test "a folder counts each content once, however many copies it has" {
  survey = Survey(sample.files("loose=z old/a=xx old/sub/b=xx old/sub/c=yyy older/a=xx"), "")
  sizes = survey.largest_first().map(id => "{survey.path(id)}:{survey.folders[id].bytes}")
  expect sizes == ["old:5", "old/sub:5", "older:2"]
}

test "a survey agrees with the files' paths" (drawn: List<DrawnFile>) {
  files = sample.drawn_files(drawn)
  survey = Survey(files, "")
  for id, folder in survey.folders {
    path = survey.path(id)
    inside = files.all().with_prefix("{path}/").values()
    expect folder.end_file - folder.first_file == inside.size
    expect folder.contents.size == Set.of(inside.map(file => copy file.sha256)).size
    for other_id, other in survey.folders {
      expect folder.encloses(other) == "{survey.path(other_id)}/".starts_with("{path}/")
    }
  }
}
