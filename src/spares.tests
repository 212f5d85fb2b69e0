import server/attachments { fake_file }
import ./live
import ./sample {
  DrawnFile, DrawnFolder, DrawnMasters, all_folders, are_unrelated, bytes_of, hashes, is_within,
}

fn spares(listing: Str, masters: Str, coverage: Percent = 50, under: TreePath? = none) -> Text {
  found = find(sample.files(listing), sample.masters(masters), under, coverage)
  found.map(choice => "{choice.retire} for {choice.keep}").join(", ")
}

test "nothing in or around a master is spare" {
  expect spares("a/m/1=x a/m/old/1=x a/m2/1=x n/1=x", "a/m n") == "a/m2 for a/m"
  expect spares("a/1=x b/1=x", "") == "" and spares("", "") == ""
}

test "coverage counts different contents, and not files or bytes" {
  listing = "m/1=x a/1=x a/2=large a/3=large"
  expect spares(listing, "m", 50) == "a for m" and spares(listing, "m", 51) == ""
}

test "a folder's master is the first that has all that any master has of it" {
  expect spares("a/1=x m/1=x m.b/1=x", "m m.b") == "a for m.b"
  expect spares("a/1=x a/2=y m/1=x n/1=x n/2=y", "m n") == "a for n"
  expect spares("a/1=x a/2=y m/1=x n/2=y", "m n") == ""
}

test "someone's own work beside a copy is left alone" {
  expect spares("m/1=x m/2=y a/copy/1=x a/copy/2=y a/1=x a/own=z", "m") == "a/copy for m"
  expect spares("m/1=x m/2=y a/copy/1=x a/copy/2=y a/1=x", "m") == "a for m"
  expect spares("m/1=x m/2=y a/copy/1=x a/2=y a/own=z", "m") == "a for m"
}

test "the kept folder is around every copy in the master" {
  expect spares("a/1=x m/p/q/1=x m/p/q2/1=x m/2=y", "m") == "a for m/p"
}

test "under picks from inside a spare folder, and never the folders around it" {
  expect spares("a/b/c/1=x a/b2/1=x m/1=x", "m", under: "a/b") == "a/b for m"
  expect spares("a/1=x m/old/1=x", "m", under: each("m", "m/old", "a/1", "nope")) == ""
}

fn without_empty_files(take files: live.Files) -> live.Files {
  for (path, file) in files.all().to_list() {
    if file.blob.size == 0 { files.remove(path) }
  }

  files
}

test "adding empty files never changes which folders are spare, or what's kept for them" (
  drawn: [DrawnFile?; 24],
  with_empty_file: List<DrawnFolder>,
  marked: DrawnMasters,
  percent: Percent,
) {
  before = without_empty_files(sample.drawn_files(drawn.filter_map(file => file)))
  var after = copy before
  for folder in with_empty_file { after.put("{folder.path()}/empty", fake_file("")) }

  masters = sample.drawn_masters(after, marked)
  for coverage in [1, Int(percent), 100] {
    expect find(after, masters, none, coverage) == find(before, masters, none, coverage)
  }
}

// The rest compares the search with a plain model, which works on paths and sets of hashes.

fn model_master(files: live.Files, masters: [Text], folder: Str, coverage: Int) -> Text? {
  if not masters.all(master => are_unrelated(folder, master)) { return none }
  own = hashes(files, folder)
  master = try masters.sorted_by(path => "{path}/").first_where(candidate => {
    rest = own.difference(hashes(files, candidate))
    100 * (own.size - rest.size) / own.size >= coverage
      and not masters.any(other => hashes(files, other).has_any(rest))
  })

  shared = own.intersection(hashes(files, master))
  is_in_one_subfolder = all_folders(files).any(inner => {
    inner != folder and is_within(inner, folder) and hashes(files, inner).has_all(shared)
  })

  if shared != own and is_in_one_subfolder { none } else { master }
}

fn model_keep(files: live.Files, master: Str, folder: Str) -> Text {
  own = hashes(files, folder)
  shared =
    files.all().with_prefix("{master}/").to_list().filter(((_, file)) => own.has(file.sha256))
  around = all_folders(files).filter(outer => shared.all(((path, _)) => is_within(path, outer)))
  around.max_by(outer => outer.size) else panic("the master is around them")
}

test "the spare folders are those that a plain model finds" (
  drawn: [DrawnFile?; 24],
  marked: DrawnMasters,
  top: DrawnFolder,
  percent: Percent,
) {
  stored = sample.drawn_files(drawn.filter_map(file => file))
  (files, masters) = (without_empty_files(copy stored), sample.drawn_masters(stored, marked))
  queries: List<(TreePath?, Percent)> = [(none, percent), (none, 50), (top.path(), percent)]
  for (under, coverage) in queries {
    spare = all_folders(files)
      .filter(folder => is_within(folder, under else folder))
      .filter_map(folder => {
        master = try model_master(files, masters.paths, folder, coverage)
        Choice { retire: folder, keep: model_keep(files, master, folder) }
      })

    expected = spare
      .filter(choice => spare.count(outer => is_within(choice.retire, outer.retire)) == 1)
      .sorted_by(choice => (-bytes_of(files, hashes(files, choice.retire)), "{choice.retire}/"))
    expect find(stored, masters, under, coverage) == expected
  }
}
