import ./live
import ./sample { DrawnFile }

fn named(survey: Survey, pairs: [Pair], sign: Str) -> List<Text> {
  pairs.map(pair => "{survey.path(pair.folder)} {sign} {survey.path(pair.other)}")
}

fn report(listing: Str) -> Text {
  survey = Survey(sample.files(listing), "")
  found = find(survey, 100)
  named(survey, found.identical, "=").join(", ")
}

test "names, layout and repeats don't matter, and content does" {
  expect report("a/1=x a/2=y b/p/3=y b/q/4=x b/5=x") == "b = a"
  expect report("a/1=x b/1=y") == ""
  expect report("a/empty= b/blank=") == "b = a"
  expect report("") == "" and report("1=x 2=x") == ""
}

test "the largest pair is first" {
  expect report("a/1=x a/2=y b/1=x b/2=y c/1=large d/1=large") == "d = c, b = a"
}

test "a folder doesn't match its own descendants" {
  expect report("old/backup/copy/1=x") == ""
  expect report("old/a/1=x old/b/1=x") == "old/b = old/a"
}

test "matches inside an identical pair aren't counted again" {
  expect report("a/p/1=x a/q/1=y b/p/1=x b/q/1=y") == "b = a"
  expect report("a/1=x old/a/1=x") == "old = a"
  expect report("a/1=x b/1=x c/1=x") == "b = a, c = a"
  expect report("a/p/1=x a/q/1=x b/p/1=x b/q/1=x") == "b = a, a/q = a/p"
}

// The rest compares the report with a plain model, which works on paths and sets of hashes.

fn is_within(path: Str, folder: Str) -> Bool { "{path}/".starts_with("{folder}/") }

fn are_unrelated(a: Str, b: Str) -> Bool { not is_within(a, b) and not is_within(b, a) }

fn hashes(files: live.Files, folder: Str) -> Set<Text> {
  Set.of(files.all().with_prefix("{folder}/").values().map(file => copy file.sha256))
}

fn bytes_of(files: live.Files, contents: Set<Text>) -> Int {
  sizes = Map.of(files.all().values(), file => (copy file.sha256, file.blob.size))
  contents.keys().sum(hash => sizes[hash])
}

// Every folder that isn't within one that's reported as an identical copy.
fn uncounted_folders(files: live.Files, survey: Survey, found: Matches) -> List<Text> {
  var folders = Set<Text>()
  for path in files.all().keys() {
    for at, byte in path.bytes {
      if byte == '/' { folders.add(path[..at]) }
    }
  }

  folders.keys()
    .filter(path => not found.identical.any(pair => is_within(path, survey.path(pair.folder))))
}

test "identical pairs are true, counted once and all found" (drawn: List<DrawnFile>) {
  files = sample.drawn_files(drawn)
  survey = Survey(files, "")
  found = find(survey, 1000)
  for at, pair in found.identical {
    (folder, other) = (survey.path(pair.folder), survey.path(pair.other))
    expect are_unrelated(folder, other) and hashes(files, folder) == hashes(files, other)
    expect pair.shared.bytes == bytes_of(files, hashes(files, folder))
    for second_at, second in found.identical {
      expect not is_within(survey.path(second.other), folder)
      expect second_at == at or not is_within(survey.path(second.folder), folder)
    }
  }

  expect found.identical.map(pair => -pair.shared.bytes).is_sorted()
  left = uncounted_folders(files, survey, found)
  for a in left {
    expect not left.any(b => are_unrelated(a, b) and hashes(files, a) == hashes(files, b))
  }
}
