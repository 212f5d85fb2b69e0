import ./retire { Choice }
import ./sample { DrawnFile }

const stamp = Stamp { by: "wanjiku", at: Moment.epoch() }

test "restoring undoes retirements in any order, apart from the rescued copies" (
  drawn: List<DrawnFile>,
  is_latest_first: Bool,
) {
  var before = sample.drawn_files(drawn)
  for (path, file) in sample.files("a/b/9=x a/9=y keep/9=x").all().to_list() {
    before.put(path, file)
  }

  var files = copy before, archive = Archive {}
  for folder in ["a/b", "a"] {
    outcomes = retire.apply(edit files, [Choice { retire: folder, keep: "keep" }])
    _ = archive.add(folder, outcomes[0], stamp)
  }

  var ids = archive.retirements.all().keys()
  if not is_latest_first { ids.reverse() }
  for id in ids { _ = archive.restore(edit files, id, none, stamp) }

  _ = files.remove_range(:prefix("keep/rescued from "))
  expect files.all().to_list() == before.all().to_list() and archive.files.size() == 0
}
