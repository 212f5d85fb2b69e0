import ./sample { DrawnFile, DrawnFolder }

// Each pair is the folder to retire and the one to keep. Returns the paths that are then live.
fn after(listing: Str, pairs: [(Str, Str)]) -> List<Text> {
  var files = sample.files(listing)
  _ = apply(edit files, pairs.map(((retire, keep)) => Choice { retire, keep }))
  files.all().keys()
}

test "only the files that are found nowhere else are rescued" {
  expect after("new/a=x hr/b=y old/a=x old/b=y old/sub/c=z older/d=w", [("old", "new")])
    == ["hr/b", "new/a", "new/rescued from old/sub/c", "older/d"]
}

test "a copy inside the retired folder doesn't make a file safe" {
  expect after("new/a=x old/a=y old/backup/a=y", [("old", "new")])
    == ["new/a", "new/rescued from old/a"]
}

test "what only two retired folders share is rescued once" {
  expect after("a/1=x b/1=x p/1=y q/1=z", [("a", "p"), ("b", "q")])
    == ["p/1", "p/rescued from a/1", "q/1"]
}

test "a copy in a retired part of the kept folder doesn't make a file safe" {
  expect after("a/1=x p/1=y p/old/1=x", [("a", "p"), ("p/old", "p")])
    == ["p/1", "p/rescued from a/1"]
}

test "rescued files never take a name that is or was in use" {
  var files = sample.files("a/old/1=x b/old/1=y k/1=z")
  files.put("k/rescued from old/1", files.get("k/1") else panic("it was just added"))
  _ = apply(edit files, ["a/old", "b/old", "k/rescued from old"].map(retire => Choice {
    retire,
    keep: "k",
  }))

  expect files.all().keys() == ["k/1", "k/rescued from old (2)/1", "k/rescued from old (3)/1"]
}

test "a folder with nothing to rescue doesn't use up a number" {
  listing = "a/old/1=x b/old/1=x c/old/1=y d/old/1=z k/1=k p/1=p"
  expect after(listing, [("a/old", "k"), ("b/old", "k"), ("c/old", "k"), ("d/old", "p")])
    == ["k/1", "k/rescued from old (2)/1", "k/rescued from old/1", "p/1", "p/rescued from old/1"]
}

test "a kept folder can't go with those that are retired" {
  listing = "a/sub/1=x b/1=x c/1=x"
  expect after(listing, [("a", "a")]) fails :kept_folder_retired(0)
  expect after(listing, [("a", "a/sub")]) fails :kept_folder_retired(0)
  expect after(listing, [("a/sub", "a")]) fails :kept_folder_retired(0)
  expect after(listing, [("a", "b"), ("b", "a")]) fails :kept_folder_retired(0)
  expect after(listing, [("a", "b"), ("b", "c")]) fails :kept_folder_retired(0)
}

test "each choice names two folders, and none is retired twice" {
  listing = "a/sub/1=x b/1=x"
  expect after(listing, [("z", "b")]) fails :no_such_folder(0, :retire)
  expect after(listing, [("a", "b/1")]) fails :no_such_folder(0, :keep)
  expect after(listing, [("a", "b"), (each("a", "a/sub"), "b")]) fails :retired_twice(1)
  expect after(listing, [("a/sub", "b"), ("a", "b")]) fails :retired_twice(1)
}

test "a retirement is refused if a rescued file's path would be too long" {
  expect after("a/{"n".repeat(1022)}=x b/1=y", [("a", "b")]) fails :rescue_path_too_long(0, _)
}

fn contents(files: live.Files) -> Set<Text> {
  Set.of(files.all().values().map(file => copy file.sha256))
}

test "any retirements keep every content, and add only last copies" (
  drawn: List<DrawnFile>,
  first: (DrawnFolder, DrawnFolder),
  second: (DrawnFolder, DrawnFolder)?,
  third: (DrawnFolder, DrawnFolder)?,
) {
  choices = [some(first), second, third].filter_map(pair => {
    (retire, keep) = try pair
    Choice { retire: retire.path(), keep: keep.path() }
  })

  before = sample.drawn_files(drawn)
  staying = before.all()
    .to_list()
    .filter(((path, _)) => not choices.any(choice => path.starts_with("{choice.retire}/")))
  is_allowed = choices.all(choice => {
    before.all().keys().any(path => path.starts_with("{choice.retire}/"))
      and staying.any(((path, _)) => path.starts_with("{choice.keep}/"))
      and choices.count(other => "{other.retire}/".starts_with("{choice.retire}/")) == 1
  })

  var files = copy before
  outcomes = apply(edit files, choices) catch _ {
    expect not is_allowed
    return
  }

  expect is_allowed and contents(files) == contents(before)
  expect staying.all(((path, file)) => files.get(path)?.sha256 == file.sha256)
  safe = Set.of(staying.map(((_, file)) => copy file.sha256))
  expect files.size() == staying.size + contents(before).difference(safe).size

  departures = outcomes.flat_map(outcome => outcome.departures)
  expect departures.size == before.size() - staying.size
  expect departures.all(
    gone => not files.has(gone.path) and files.get(gone.live_copy)?.sha256 == gone.file.sha256
  )
}
