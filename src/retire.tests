import server/attachments { fake_file }
import ./sample { DrawnChoice, DrawnFile, DrawnFolder, DrawnMasters, Stretch, hashes, is_within }

// Each pair is the folder to retire and the one to keep. Returns the paths that are then live.
fn after(listing: Str, pairs: [(Str, Str)], masters: Str = "") -> List<Text> {
  var files = sample.files(listing)
  _ = apply(
    edit files,
    sample.masters(masters),
    pairs.map(((retire, keep)) => Choice { retire, keep }),
  )
  files.all().keys()
}

// What becomes of a batch: its refusal, or each retired file's path, fate and live copy.
type Verdict = refused(Refusal) | accepted(List<(Text, Fate, Text)>)

fn verdict_of(take files: live.Files, masters: Masters, choices: [Choice]) -> Verdict {
  outcomes = apply(edit files, masters, choices) catch refusal { return :refused(refusal) }
  departures = outcomes.flat_map(outcome => outcome.departures)
  :accepted(departures.map(gone => (copy gone.path, gone.fate, copy gone.live_copy)))
}

test "only the files that are found nowhere else are rescued" {
  expect after("new/a=x hr/b=y old/a=x old/b=y old/sub/c=z older/d=w", [("old", "new")])
    == ["hr/b", "new/a", "new/rescued from old/sub/c", "older/d"]
}

test "a copy inside the retired folder doesn't make a file safe" {
  expect after("new/a=x old/a=y old/backup/a=y", [("old", "new")])
    == ["new/a", "new/rescued from old/a"]
}

test "what only two retired folders share is rescued once" {
  expect after("a/1=x b/1=x p/1=y q/1=z", [("a", "p"), ("b", "q")])
    == ["p/1", "p/rescued from a/1", "q/1"]
}

test "a copy in a retired part of the kept folder doesn't make a file safe" {
  expect after("a/1=x p/1=y p/old/1=x", [("a", "p"), ("p/old", "p")])
    == ["p/1", "p/rescued from a/1"]
}

test "rescued files never take a name that is or was in use" {
  var files = sample.files("a/old/1=x b/old/1=y k/1=z")
  files.put("k/rescued from old/1", files.get("k/1") else panic("it was just added"))
  _ = apply(
    edit files,
    sample.no_masters(),
    ["a/old", "b/old", "k/rescued from old"].map(retire => Choice { retire, keep: "k" }),
  )

  expect files.all().keys() == ["k/1", "k/rescued from old (2)/1", "k/rescued from old (3)/1"]
}

test "a folder with nothing to rescue doesn't use up a number" {
  listing = "a/old/1=x b/old/1=x c/old/1=y d/old/1=z k/1=k p/1=p"
  expect after(listing, [("a/old", "k"), ("b/old", "k"), ("c/old", "k"), ("d/old", "p")])
    == ["k/1", "k/rescued from old (2)/1", "k/rescued from old/1", "p/1", "p/rescued from old/1"]
}

test "a kept folder can't go with those that are retired" {
  listing = "a/sub/1=x b/1=x c/1=x"
  expect after(listing, [("a", "a")]) fails :kept_folder_retired(0)
  expect after(listing, [("a", "a/sub")]) fails :kept_folder_retired(0)
  expect after(listing, [("a/sub", "a")]) fails :kept_folder_retired(0)
  expect after(listing, [("a", "b"), ("b", "a")]) fails :kept_folder_retired(0)
  expect after(listing, [("a", "b"), ("b", "c")]) fails :kept_folder_retired(0)
}

test "each choice names two folders, and none is retired twice" {
  listing = "a/sub/1=x b/1=x"
  expect after(listing, [("z", "b")]) fails :no_such_folder(0, :retire)
  expect after(listing, [("a", "b/1")]) fails :no_such_folder(0, :keep)
  expect after(listing, [("a", "b"), (each("a", "a/sub"), "b")]) fails :retired_twice(1)
  expect after(listing, [("a/sub", "b"), ("a", "b")]) fails :retired_twice(1)
}

test "a master is only retired from in parts, for a folder in that same master" {
  listing = "a/m/old/1=x a/m/new/1=x a/m2/1=x b/1=x c/1=x"
  expect after(listing, [(each("a", "a/m"), "b")], "a/m b") fails :master_protected(0, :retire)
  expect after(
    listing,
    [("a/m/old", each("a", "a/m2", "b", "c"))],
    "a/m b",
  ) fails :master_protected(0, :keep)
  expect after(listing, [("a/m/old", each("a/m", "a/m/new")), ("a/m2", "c")], "a/m b")
    == ["a/m/new/1", "b/1", "c/1"]
}

test "each retirement is checked for masters just after it's checked for an overlap" {
  listing = "m/old/1=x m/2=x b/1=x"
  expect after(listing, [("m", "nope")], "m") fails :no_such_folder(0, :keep)
  expect after(listing, [("m/old", "m"), ("m", "b")], "m") fails :retired_twice(1)
  expect after(listing, [("b", "b"), ("m", "m"), ("nope", "b")], "m") fails :master_protected(
    1,
    :retire,
  )
}

test "a file that's elsewhere is shown at the first copy that counts" {
  files = sample.files("a/1=x b/1=b c/1=x m.b/1=x m/1=x m/new/1=n m/old/1=x n/1=x")
  masters = sample.masters("b m m.b")
  expect verdict_of(copy files, masters, [Choice { retire: "n", keep: "m/new" }])
    == :accepted([("n/1", :elsewhere, "m.b/1")])
  expect verdict_of(files, masters, [Choice { retire: "m/old", keep: "m/new" }])
    == :accepted([("m/old/1", :elsewhere, "m/1")])
}

test "a copy that's rescued in the middle of a batch can become the first that counts" {
  files = sample.files("a/1=a a/old/1=x b/1=x c/1=c p/1=x q/1=x")
  choices =
    [("p", "c"), ("a/old", "a"), ("q", "c")].map(((retire, keep)) => Choice { retire, keep })
  expect verdict_of(files, sample.masters("a b c"), choices) == :accepted([
    ("p/1", :elsewhere, "b/1"),
    ("a/old/1", :rescued, "a/rescued from old/1"),
    ("q/1", :elsewhere, "a/rescued from old/1"),
  ])
}

test "a master keeps a content whose last two copies there go together" {
  expect after("m/1=m m/a/1=x m/b/1=x other/1=x", [("m/a", "m"), ("m/b", "m")], "m other")
    == ["m/1", "m/rescued from a/1", "other/1"]
}

test "a retirement is refused if a rescued file's path would be too long" {
  expect after("a/{"n".repeat(1022)}=x b/1=y", [("a", "b")]) fails :rescue_path_too_long(0, _)
}

test "a file that an earlier retirement has rescued isn't blamed for its path" {
  long = "n".repeat(1021)
  files = sample.files("a/1=x b/1{long}=x b/2{long}=y b/3{long}=z k/1=k")
  expect verdict_of(
    files,
    sample.no_masters(),
    ["a", "b"].map(retire => Choice { retire, keep: "k" }),
  ) == :refused(:rescue_path_too_long(1, "b/2{long}"))
}

test "a file is blamed if just the number of its new folder makes its path too long" {
  name = "n".repeat(1024 - "k/rescued from old/".size)
  files = sample.files("a/old/{name}=x b/old/{name}=y k/1=k")
  expect verdict_of(
    files,
    sample.no_masters(),
    ["a/old", "b/old"].map(retire => Choice { retire, keep: "k" }),
  ) == :refused(:rescue_path_too_long(1, "b/old/{name}"))
}

test "any retirements keep every content, and add only last copies" (
  drawn: List<DrawnFile>,
  first: (DrawnFolder, DrawnFolder),
  second: (DrawnFolder, DrawnFolder)?,
  third: (DrawnFolder, DrawnFolder)?,
) {
  choices = [some(first), second, third].filter_map(pair => {
    (retire, keep) = try pair
    Choice { retire: retire.path(), keep: keep.path() }
  })

  before = sample.drawn_files(drawn)
  staying = before.all()
    .to_list()
    .filter(((path, _)) => not choices.any(choice => path.starts_with("{choice.retire}/")))
  is_allowed = choices.all(choice => {
    before.all().keys().any(path => path.starts_with("{choice.retire}/"))
      and staying.any(((path, _)) => path.starts_with("{choice.keep}/"))
      and choices.count(other => "{other.retire}/".starts_with("{choice.retire}/")) == 1
  })

  var files = copy before
  outcomes = apply(edit files, sample.no_masters(), choices) catch _ {
    expect not is_allowed
    return
  }

  expect is_allowed and hashes(files) == hashes(before)
  expect staying.all(((path, file)) => files.get(path)?.sha256 == file.sha256)
  safe = Set.of(staying.map(((_, file)) => copy file.sha256))
  expect files.size() == staying.size + hashes(before).difference(safe).size

  departures = outcomes.flat_map(outcome => outcome.departures)
  expect departures.size == before.size() - staying.size
  expect departures.all(
    gone => not files.has(gone.path) and files.get(gone.live_copy)?.sha256 == gone.file.sha256
  )
}

// A plain model of the refusals that come before any rescue.
fn model_refusal(files: live.Files, masters: [Text], choices: [Choice]) -> Refusal? {
  paths = files.all().keys()
  for at, choice in choices {
    for (side, folder) in [(Side.retire, choice.retire), (Side.keep, choice.keep)] {
      if not paths.any(path => path.starts_with("{folder}/")) { return :no_such_folder(at, side) }
    }

    for earlier in choices[..at] {
      in_both = paths.any(path => [earlier, choice].all(one => path.starts_with("{one.retire}/")))
      if in_both { return :retired_twice(at) }
    }

    for master in masters {
      if is_within(master, choice.retire) { return :master_protected(at, :retire) }
      if is_within(choice.retire, master) and not is_within(choice.keep, master) {
        return :master_protected(at, :keep)
      }
    }
  }

  staying = paths.filter(path => not choices.any(choice => is_within(path, choice.retire)))
  for at, choice in choices {
    if not staying.any(path => is_within(path, choice.keep)) { return :kept_folder_retired(at) }
  }

  none
}

// A plain model of a whole batch, for files that have no folder of rescued ones yet.
fn model_verdict(files: live.Files, masters: [Text], choices: [Choice]) -> Verdict {
  if model_refusal(files, masters, choices) is some(refusal) { return :refused(refusal) }

  var staying = files.all()
    .to_list()
    .filter(((path, _)) => not choices.any(choice => is_within(path, choice.retire)))
  var fates = List<(Text, Fate, Text)>(), shelters = List<Text>()
  for at, choice in choices {
    plain = "{choice.keep}/rescued from {choice.retire.split('/').last() else ""}"
    used = shelters.count(name => name == plain)
    shelter = if used == 0 { copy plain } else { "{plain} ({used + 1})" }
    count_before = staying.size
    for (path, file) in files.all().with_prefix("{choice.retire}/").to_list() {
      copies = staying.filter(row => row.1.sha256 == file.sha256).map(row => copy row.0).sorted()
      if copies.first_where(twin => is_within(twin, choice.keep)) is some(twin) {
        fates.push((path, :in_kept_folder, twin))
      } else if copies.first_where(other => model_counts(other, masters, choice)) is some(other) {
        fates.push((path, :elsewhere, other))
      } else {
        new = "{shelter}{path[choice.retire.size..]}"
        if new.size > 1024 or new.count("/") >= 32 {
          return :refused(:rescue_path_too_long(at, path))
        }

        fates.push((path, :rescued, new))
        staying.push((new, file))
      }
    }

    if staying.size > count_before { shelters.push(plain) }
  }

  :accepted(fates)
}

fn model_counts(path: Str, masters: [Text], choice: Choice) -> Bool {
  masters.filter(master => is_within(choice.keep, master)).all(master => {
    if is_within(choice.retire, master) {
      is_within(path, master)
    } else {
      masters.any(other => is_within(path, other))
    }
  })
}

test "a batch goes as in a plain model, each time that a manager corrects it" (
  drawn: [(DrawnFile, Stretch?); 16],
  batch: [DrawnChoice; 6],
  marked: DrawnMasters,
  by_name: (u8, DrawnFolder, DrawnFolder),
) {
  // Half of the files are unique, or few would need rescuing.
  var files = sample.files("")
  for at, (file, stretch) in drawn {
    path = stretch.map(by => by.applied_to(file.path())) else file.path()
    files.put(path, if at % 2 == 0 { fake_file("unique {at}") } else { file.file() })
  }

  var choices = sample.drawn_choices(files, batch)
  (place, retire, keep) = by_name
  choices.insert(Int(place) % (choices.size + 1), Choice {
    retire: retire.path(),
    keep: keep.path(),
  })

  masters = sample.drawn_masters(files, marked)
  loop {
    verdict = verdict_of(copy files, masters, choices)
    expect verdict == model_verdict(files, masters.paths, choices)
    :refused(found) = verdict else return
    match found {
      :no_such_folder(at, _)
        | :retired_twice(at)
        | :master_protected(at, _)
        | :kept_folder_retired(at)
        | :rescue_path_too_long(at, _) => _ = choices.remove(at)
    }
  }
}

test "the batches that are accepted go as in the model, and no master loses a content" (
  drawn: [DrawnFile; 24],
  batch: [DrawnChoice; 24],
  marked: DrawnMasters,
) {
  before = sample.drawn_files(drawn)
  masters = sample.drawn_masters(before, marked)
  var choices = List<Choice>()
  for choice in sample.drawn_choices(before, batch) {
    verdict = verdict_of(copy before, masters, choices + [choice])
    expect verdict == model_verdict(before, masters.paths, choices + [choice])
    if verdict is :accepted(_) { choices.push(choice) }
  }

  var files = copy before
  _ = apply(edit files, masters, choices)
  for master in masters.paths { expect hashes(files, master).has_all(hashes(before, master)) }
}
