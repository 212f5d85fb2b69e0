// These tests break each rule in `State.rules` on purpose. The routes never do, so nothing else
// would notice if a rule were weakened or removed.
import server/attachments { fake_file }
import ./archive { Restoration, RetiredFile, Retirement }
import ./sample { stamp }

// Returns the name of the rule that this edit breaks, if any. `rescued_to` is that of "gone/a".
fn broken_rule(role: Role, make_edit: fn(edit State), rescued_to: Text? = none) -> Text? {
  office = "office/loans/a=m office/loans/old/a=m office/members/a=m"
  var before = State { files: sample.files("new/a=x old/a=x old/last=y gone/a=x {office}") }
  for master in ["office/loans", "office/members"] { before.marked.put(master, stamp) }
  move_to_archive(edit before, "gone/a", rescued_to)
  var after = copy before, tx = saved_state.fake_tx("wanjiku", Moment.epoch(), role.rank)
  make_edit(edit after)
  saved_state.run_rules(before, after, edit tx)
  tx.broken_rule.map(rule => "{rule.text()}")
}

fn move_to_archive(edit state: State, path: Str, rescued_to: Text? = none) {
  file = state.files.get(path) else panic("the file is live")
  state.files.remove(path)
  state.archive.files.put(("id", path), RetiredFile { file, rescued_to })
}

test "no file is overwritten" {
  file = fake_file("z")
  expect broken_rule(:clerk, state => state.files.put("old/b", file)) is none
  expect broken_rule(:clerk, state => state.files.put("old/a", file)) == "no file is overwritten"
  expect broken_rule(:manager, state => state.archive.files.put(("id", "gone/a"), RetiredFile {
    file,
    rescued_to: none,
  })) == "no file is overwritten"
}

test "a clerk can mend a file, even a master's last copy" {
  expect broken_rule(:clerk, state => state.files.put("office/members/a", fake_file("m"))) is none
}

test "every content keeps a live copy" {
  expect broken_rule(:manager, state => move_to_archive(edit state, "old/a")) is none
  paths = each("old/last", "old/a new/a")
  expect broken_rule(
    :manager,
    state => for path in paths.words() { move_to_archive(edit state, path) },
  ) == "every content keeps a live copy"
}

const no_deleting =
  "a live file only leaves for the recoverable area, or as a restored file's rescued copy"

test "no file is deleted" {
  expect broken_rule(:manager, state => state.files.remove("old/a")) == no_deleting
  expect broken_rule(:manager, state => state.archive.files.remove(("id", "gone/a")))
    == "a retired file is kept until it's restored"
}

test "a clerk can mend a retired file, but not change its record" {
  key: (Text, Text) = ("id", "gone/a")
  mended = RetiredFile { file: fake_file("x"), rescued_to: none }
  expect broken_rule(:clerk, state => state.archive.files.put(key, mended)) is none
  expect broken_rule(:clerk, state => state.archive.files.put(key, mended), "new/a")
    == "no file is overwritten"
}

test "a clerk can't retire a file" {
  expect broken_rule(:clerk, state => move_to_archive(edit state, "old/a"))
    == "only a manager changes the recoverable area"
}

// Records that "gone" was restored as "back", and puts this content at this path.
fn restore_as(edit state: State, path: Str, content: Str) {
  state.archive.retirements.put("id", Retirement {
    folder: "gone",
    kept: "new",
    files: 1,
    rescued: 0,
    retired: stamp,
    restored: Restoration { to: "back", by: "wanjiku", at: Moment.epoch() },
  })

  state.archive.files.remove(("id", "gone/a"))
  state.files.put(path, fake_file(content))
}

test "a restore has to bring the same content back, to the place that it records" {
  expect broken_rule(:manager, state => restore_as(edit state, "back/a", "x")) is none
  (path, content) = each(("back/a", "y"), ("back/b", "x"), ("gone/a", "x"))
  expect broken_rule(:manager, state => restore_as(edit state, path, content))
    == "a retired file is kept until it's restored"
}

fn restore_and_remove(edit state: State, paths: Str) {
  restore_as(edit state, "back/a", "x")
  for path in paths.words() { state.files.remove(path) }
}

test "only a rescued copy can be removed, and only as its original is restored" {
  expect broken_rule(:manager, state => restore_and_remove(edit state, "new/a"), "new/a") is none
  expect broken_rule(:manager, state => state.files.remove("new/a"), "new/a") == no_deleting

  // The last of these has another content.
  (paths, rescued_to) =
    each(("old/a", "new/a"), ("new/a old/a", "new/a"), ("office/loans/a", "office/loans/a"))
  expect broken_rule(:manager, state => restore_and_remove(edit state, paths), rescued_to)
    == no_deleting
}

test "a clerk can't restore a file" {
  expect broken_rule(:clerk, state => restore_as(edit state, "back/a", "x"))
    == "only a manager changes the recoverable area"
}

test "a clerk can't mark or unmark a folder" {
  rule = "only a manager marks or unmarks a folder"
  expect broken_rule(:clerk, state => state.marked.put("new", stamp)) == rule
  expect broken_rule(:clerk, state => state.marked.remove("office/loans")) == rule
}

test "no master is inside another" {
  expect broken_rule(:manager, state => state.marked.put("new", stamp)) is none
  path = each("office", "office/loans/2019")
  expect broken_rule(:manager, state => state.marked.put(path, stamp))
    == "no master is inside another"
}

test "a master never loses a content, even one that another master has" {
  expect broken_rule(:manager, state => move_to_archive(edit state, "office/loans/a")) is none
  paths = each("office/members/a", "office/loans/a office/loans/old/a")
  expect broken_rule(
    :manager,
    state => for path in paths.words() { move_to_archive(edit state, path) },
  ) == "a master never loses a content"
}
