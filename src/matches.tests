import ./live
import ./sample {
  DrawnDeepFile, DrawnFile, DrawnFolder, DrawnMasters, all_folders, are_unrelated, bytes_of, hashes,
  is_within,
}
import ./tree_path

fn named(survey: Survey, pairs: [Pair], sign: Str) -> List<Text> {
  pairs.map(pair => "{survey.path(pair.folder)} {sign} {survey.path(pair.other)}")
}

fn report(listing: Str, min_similarity: Percent = 80, masters: Str = "") -> Text {
  survey = Survey(sample.files(listing), "")
  found = find(survey, sample.masters(masters), min_similarity, 100)
  (
    named(survey, found.identical, "=")
      + named(survey, found.contained, "<")
      + named(survey, found.near, "~")
  ).join(", ")
}

test "names, layout and repeats don't matter, and content does" {
  expect report("a/1=x a/2=y b/p/3=y b/q/4=x b/5=x") == "b = a"
  expect report("a/1=x b/1=y") == ""
  expect report("a/empty= b/blank=") == "b = a"
  expect report("") == "" and report("1=x 2=x") == ""
}

test "the largest pair is first" {
  expect report("a/1=x a/2=y b/1=x b/2=y c/1=large d/1=large") == "d = c, b = a"
}

test "a folder doesn't match its own descendants" {
  expect report("old/backup/copy/1=x") == ""
  expect report("old/a/1=x old/b/1=x") == "old/b = old/a"
}

test "matches inside an identical pair aren't counted again" {
  expect report("a/p/1=x a/q/1=y b/p/1=x b/q/1=y") == "b = a"
  expect report("a/1=x old/a/1=x") == "old = a"
  expect report("a/1=x b/1=x c/1=x") == "b = a, c = a"
  expect report("a/p/1=x a/q/1=x b/p/1=x b/q/1=x") == "b = a, a/q = a/p"
}

test "the outermost contained folder is paired with its smallest container" {
  expect report("old/p/1=x old/q/1=y new/a/1=x new/a/2=y new/a/3=z new/4=w") == "old < new/a"
  expect report("a/1=x b/1=x b/2=y c/1=x c/2=y c/3=z") == "b < c, a < b"
  expect report("a/1=x b/1=x b/2=large c/1=x c/2=y c/3=z") == "a < c"
}

test "of two folders that tie, the other is the one whose files are listed first" {
  expect report("a/1=x b/1=x b/2=y c/1=x c/2=z") == "a < b"
  expect report("old/1=x old.bak/1=x") == "old = old.bak"
}

test "a folder is contained in its ancestor only by the ancestor's other files" {
  expect report("loans/1=x loans/backup/1=x") == "loans/backup < loans"
  expect report("loans/1=x loans/backup/1=x loans/backup/2=y") == ""
  expect report("loans/1=y loans/backup/1=x loans/backup/2=x") == ""
}

test "an identical pair isn't counted again as a contained one" {
  expect report("a/1=x b/copy/1=x b/2=y") == "b/copy = a"
  expect report("a/1=x a/2=y b/1=x b/2=y c/1=x") == "b = a, c < a"
}

test "folders nearly match from exactly the similarity that's asked for" {
  half_shared = "a/1=x a/2=y a/3=long b/1=x b/2=y b/3=z"
  expect report(half_shared, 50) == "b ~ a" and report(half_shared, 51) == ""
}

test "a near match isn't repeated for the folders around it, or for an identical copy" {
  expect report("a/1=x a/2=y a/3=long old/b/1=x old/b/2=y old/b/3=z old/4=w", 30) == "old/b ~ a"
  expect report("a/1=x a/2=long b/1=x b/2=long c/1=x c/2=z", 30) == "b = a, c ~ a"
}

test "a folder doesn't nearly match its own descendant" {
  expect report("a/1=x a/2=y a/3=z a/b/1=x a/b/2=y a/b/4=w", 1) == ""
}

test "a folder in or around a master is the other, and the pairs stay in their usual order" {
  expect report("a/1=x b/m/1=x", masters: "b/m") == "a = b"
  expect report("a/1=x m/sub/1=x m/2=y", masters: "m") == "a = m/sub"
  expect report("a/1=x b/1=x c/1=x", masters: "b c") == "a = b, c = b"
  expect report("a/1=x b/1=x c/1=y d/1=y", masters: "c d") == "b = a, d = c"
}

test "a container in a master is preferred, but not one that's only around a master" {
  listing = "a/1=x b/1=x b/2=y c/1=x c/m/2=large"
  expect report(listing, masters: "c") == "a < c" and report(listing, masters: "c/m") == "a < b"
}

test "masters don't change a near pair" {
  expect report("a/1=x a/2=y b/1=x b/2=z", 30, each("", "a", "b")) == "b ~ a"
}

// The rest compares the report with a plain model, which works on paths and sets of hashes.

fn measure(files: live.Files, contents: Set<Text>) -> Shared {
  Shared { contents: contents.size, bytes: bytes_of(files, contents) }
}

// Every folder that isn't within one that's reported as an identical copy.
fn uncounted_folders(files: live.Files, survey: Survey, found: Matches) -> List<Text> {
  all_folders(files)
    .filter(path => not found.identical.any(pair => is_within(path, survey.path(pair.folder))))
}

// Of identical folders, the least by this is the `other`.
fn preference(folder: Str, masters: Masters) -> (Bool, Int, Text) {
  (masters.paths.all(master => are_unrelated(folder, master)), folder.count("/"), "{folder}/")
}

test "identical pairs are true, counted once and all found" (
  drawn: List<DrawnFile>,
  marked: DrawnMasters,
) {
  files = sample.drawn_files(drawn)
  (survey, masters) = (Survey(files, ""), sample.drawn_masters(files, marked))
  found = find(survey, masters, 80, 1000)
  for at, pair in found.identical {
    (folder, other) = (survey.path(pair.folder), survey.path(pair.other))
    expect are_unrelated(folder, other) and hashes(files, folder) == hashes(files, other)
    expect pair.shared == measure(files, hashes(files, folder))
    expect preference(other, masters) < preference(folder, masters)
    for second_at, second in found.identical {
      expect not is_within(survey.path(second.other), folder)
      expect second_at == at or not is_within(survey.path(second.folder), folder)
    }
  }

  expect found.identical.map(pair => -pair.shared.bytes).is_sorted()
  left = uncounted_folders(files, survey, found)
  for a in left {
    expect not left.any(b => are_unrelated(a, b) and hashes(files, a) == hashes(files, b))
  }
}

// Whether `other` would still have all of the folder's contents if the folder were gone.
fn is_contained(files: live.Files, folder: Str, other: Str) -> Bool {
  left =
    files.all().with_prefix("{other}/").to_list().filter(((path, _)) => not is_within(path, folder))
  Set.of(left.map(((_, file)) => copy file.sha256)).has_all(hashes(files, folder))
}

test "contained pairs are true, outermost, all found and name the best container" (
  drawn: List<DrawnFile>,
  deep: [DrawnDeepFile; 40],
  marked: DrawnMasters,
) {
  check_contained_pairs(sample.drawn_files(drawn), marked)
  check_contained_pairs(sample.drawn_deep_files(deep), marked)
}

fn check_contained_pairs(files: live.Files, marked: DrawnMasters) {
  (survey, masters) = (Survey(files, ""), sample.drawn_masters(files, marked))
  found = find(survey, masters, 80, 1000)
  left = uncounted_folders(files, survey, found)

  var expected = Map<Text, Text>()
  for folder in left.sorted_by(path => path.size) {
    if expected.any((outer, _) => is_within(folder, outer)) { continue }
    containers = all_folders(files).filter(other => is_contained(files, folder, other))
    innermost = containers.filter(
      other => left.has(other) and containers.count(inner => is_within(inner, other)) == 1
    )
    best = innermost.min_by(other => {
      is_in_master = masters.paths.any(master => is_within(other, master))
      (not is_in_master, bytes_of(files, hashes(files, other)), "{other}/")
    })

    expected[folder] = best else continue
  }

  expect found.contained.map(pair => "{survey.path(pair.folder)}").sorted()
    == expected.keys().sorted()
  expect found.contained.map(pair => -pair.shared.bytes).is_sorted()
  for pair in found.contained {
    expect expected[survey.path(pair.folder)] == survey.path(pair.other)
    expect pair.shared == measure(files, hashes(files, survey.path(pair.folder)))
  }
}

// Returns what two folders share, if they nearly match.
fn nearly_shared(files: live.Files, a: Str, b: Str, percent: Int) -> Set<Text>? {
  (of_a, of_b) = (hashes(files, a), hashes(files, b))
  if not are_unrelated(a, b) or of_a.has_all(of_b) or of_b.has_all(of_a) { return none }
  both = of_a.intersection(of_b)
  if 100 * both.size / of_a.union(of_b).size >= percent { both } else { none }
}

test "near pairs are those that comparing every two folders finds" (
  drawn: List<DrawnFile>,
  deep: [DrawnDeepFile; 40],
  marked: DrawnMasters,
  percent: Percent,
) {
  check_near_pairs(sample.drawn_files(drawn), marked, percent)
  check_near_pairs(sample.drawn_deep_files(deep), marked, percent)
}

fn check_near_pairs(files: live.Files, marked: DrawnMasters, percent: Percent) {
  (survey, masters) = (Survey(files, ""), sample.drawn_masters(files, marked))
  found = find(survey, masters, percent, 1000)
  (folders, left) = (all_folders(files), uncounted_folders(files, survey, found))

  var expected = List<(Text, Text, Int)>()
  for a in left {
    for b in left.filter(b => a < b) {
      both = nearly_shared(files, a, b, percent) else continue
      is_repeat = folders.any(child => {
        (parent, name) = child.cut_last('/')
        name is not none
          and (parent == a or parent == b)
          and nearly_shared(files, child, if parent == a { b } else { a }, percent) == both
      })

      if not is_repeat { expected.push((a, b, bytes_of(files, both))) }
    }
  }

  var reported = List<(Text, Text, Int)>()
  for pair in found.near {
    (a, b) = (survey.path(pair.folder), survey.path(pair.other))
    expect pair.shared == measure(files, hashes(files, a).intersection(hashes(files, b)))
    expect bytes_of(files, hashes(files, a)) <= bytes_of(files, hashes(files, b))
    reported.push(if a < b { (a, b, pair.shared.bytes) } else { (b, a, pair.shared.bytes) })
  }

  expect reported.sorted() == expected.sorted()
  expect found.near.map(pair => -pair.shared.bytes).is_sorted()
}

test "a limit keeps the largest pairs" (
  drawn: List<DrawnFile>,
  deep: [DrawnDeepFile; 40],
  marked: DrawnMasters,
) {
  check_limits(sample.drawn_files(drawn), marked)
  check_limits(sample.drawn_deep_files(deep), marked)
}

fn check_limits(files: live.Files, marked: DrawnMasters) {
  (survey, masters) = (Survey(files, ""), sample.drawn_masters(files, marked))
  whole = find(survey, masters, 20, 1000)
  for limit in 1..4 {
    cut = find(survey, masters, 20, limit)
    expect cut.identical == whole.identical.first_items(limit)
    expect cut.contained == whole.contained.first_items(limit)
    expect cut.near == whole.near.first_items(limit)
  }
}

// The tests above hold the second report to the model.
test "a report under a folder is that of a store with nothing else in it" (
  drawn: List<DrawnFile>,
  under: DrawnFolder,
  marked: DrawnMasters,
  percent: Percent,
) {
  // Few drawn files fall under any one folder, so each is put there as well.
  var files = sample.drawn_files(drawn)
  for file in drawn { files.put("{under.path()}/{file.path()}", file.file()) }
  var alone = copy files
  for path in files.all().keys() {
    if not is_within(path, under.path()) { alone.remove(path) }
  }

  (survey, survey_alone) = (Survey(files, tree_path.prefix(under.path())), Survey(alone, ""))
  masters = sample.drawn_masters(files, marked)
  (found, found_alone) =
    (find(survey, masters, percent, 1000), find(survey_alone, masters, percent, 1000))
  expect found == found_alone

  // The survey has only a part of each folder around `under`, so no pair may name one of those.
  for pair in found.identical + found.contained + found.near {
    for id in [pair.folder, pair.other] {
      path = survey.path(id)
      expect path == survey_alone.path(id) and is_within(path, under.path())
      expect all_of(survey.folders[id]) == measure(files, hashes(files, path))
    }
  }
}
