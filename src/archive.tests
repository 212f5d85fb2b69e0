import ./mend
import ./retire { Choice }
import ./sample { DrawnChoice, DrawnFile, DrawnFolder, no_masters, stamp }

test "restoring undoes retirements in any order, apart from the rescued copies" (
  drawn: List<DrawnFile>,
  is_latest_first: Bool,
) {
  var before = sample.drawn_files(drawn)
  for (path, file) in sample.files("a/b/9=x a/9=y keep/9=x").all().to_list() {
    before.put(path, file)
  }

  var files = copy before, archive = Archive {}
  for folder in ["a/b", "a"] {
    outcomes = retire.apply(edit files, no_masters(), [Choice { retire: folder, keep: "keep" }])
    _ = archive.add(folder, outcomes[0], stamp)
  }

  var ids = archive.retirements.all().keys()
  if not is_latest_first { ids.reverse() }
  for id in ids {
    _ = archive.restore(edit files, no_masters(), id, none, :keep, stamp)
  }

  _ = files.remove_range(:prefix("keep/rescued from "))
  expect files.all().to_list() == before.all().to_list() and archive.files.size() == 0
}

test "undoing every retirement of a batch, in either order, leaves just the files from before" (
  drawn: List<DrawnFile>,
  is_latest_first: Bool,
) {
  var before = sample.drawn_files(drawn)
  for (path, file) in sample.files("a/9=x b/9=y keep/9=z").all().to_list() {
    before.put(path, file)
  }

  var files = copy before, archive = Archive {}, ids = ["a", "b"]
  choices = [Choice { retire: "a", keep: "keep" }, Choice { retire: "b", keep: "keep" }]
  for at, outcome in retire.apply(edit files, no_masters(), choices) {
    _ = archive.add(ids[at], outcome, stamp)
  }

  if is_latest_first { ids.reverse() }
  for id in ids {
    done = archive.restore(edit files, no_masters(), id, none, :remove, stamp)
    expect done.removed == done.retirement.rescued
  }

  expect files.all().to_list() == before.all().to_list() and archive.files.size() == 0
}

test "a restore is refused if any one path would be too long or deep" {
  (inner, longest) = each(("n".repeat(1000), "n".repeat(23)), ("n/".repeat(29) + "n", "n/n"))
  var files = sample.files("old/a=x old/{inner}=y keep/a=x keep/b=y"), archive = Archive {}
  outcomes = retire.apply(edit files, no_masters(), [Choice { retire: "old", keep: "keep" }])
  _ = archive.add("id", outcomes[0], stamp)
  if each(true, false) {
    expect archive.restore(edit files, no_masters(), "id", longest, :keep, stamp) succeeds
  } else {
    expect archive.restore(
      edit files,
      no_masters(),
      "id",
      "{longest}/n",
      :keep,
      stamp,
    ) fails :path_too_long
  }
}

// The rest compares the live files and the archive with a plain model, through any history.

// An upload or a restore may name a file's path as its folder, or the other way round.
type Step =
  | upload(DrawnFile)
  | upload_at_folder(DrawnFile)
  | upload_at_rescued_path(u8, DrawnFile)
  | retire(DrawnChoice)
  | restore(DrawnRestore)
  | restore_to(DrawnRestore, DrawnFolder)
  | restore_to_file(DrawnRestore, DrawnFile)
  | restore_among_rescued(DrawnRestore, u8)

data DrawnRestore { pick: u8, rescued: RescuedCopies, masters: sample.DrawnMasters }

// Each file's path, and its hash.
type Listing = Map<Text, Text>

data ModelRetirement { folder: Text, files: Listing, rescued: Listing, restored_to: Text? = none }
data Model { live: Listing, retired: List<ModelRetirement> = [] }
data Real { files: live.Files, archive: Archive = Archive {} }

fn listing(files: live.Files) -> Listing {
  Map.of(files.all().to_list(), ((path, file)) => (copy path, copy file.sha256))
}

fn Model.has_room(self, path: Str, hash: Str) -> Bool {
  @live.all((other, its_hash) => {
    if other == path { return its_hash == hash }
    not other.starts_with("{path}/") and not path.starts_with("{other}/")
  })
}

fn upload(edit real: Real, edit model: Model, path: Str, file: File) {
  if model.has_room(path, file.sha256) {
    expect mend.add_or_replace(edit real.files, edit real.archive, path, file)
      == not model.live.has(path)
    model.live[path] = file.sha256
  } else {
    expect mend.add_or_replace(
      edit real.files,
      edit real.archive,
      path,
      file,
    ) fails live.PathTaken {}
  }
}

// Which retirements are accepted, and what they rescue, is tested beside that code.
fn retire_one(edit real: Real, edit model: Model, drawn: DrawnChoice) {
  var files = copy real.files
  outcomes = retire.apply(edit files, no_masters(), sample.drawn_choices(files, [drawn])) catch _ {
    return
  }

  outcome = outcomes.first() else return
  real.files = files
  _ = real.archive.add("{model.retired.size}", outcome, stamp)

  folder = outcome.choice.retire
  var inside = copy model.live
  inside.retain((path, _) => path.starts_with("{folder}/"))
  model.live.retain((path, _) => not inside.has(path))
  var rescued: Listing = Map()
  for gone in outcome.departures.filter(gone => gone.fate is :rescued) {
    model.live[gone.live_copy] = inside[gone.path]
    rescued[gone.live_copy] = inside[gone.path]
  }

  model.retired.push(ModelRetirement { folder, files: inside, rescued })
}

fn ModelRetirement.files_at(self, to: TreePath?) -> List<(Text, Text)> {
  folder: Text = to else @folder
  @files.map((path, hash) => ("{folder}{path[@folder.size..]}", copy hash))
}

// Returns why it's refused, if it is.
fn Model.restore(edit self, at: Int, to: TreePath?) -> Refusal? {
  retirement = @retired.get(at) else return :no_such_retirement
  if retirement.restored_to is not none { return :already_restored }

  folder: Text = to else retirement.folder
  back = retirement.files_at(to)
  if not back.all(((path, hash)) => @has_room(path, hash)) { return :path_taken }

  for (path, hash) in back { @live[path] = hash }
  @retired[at].files = Map()
  @retired[at].restored_to = folder
  none
}

// Each master, paired with each content that it has.
fn Model.master_contents(self, masters: Masters) -> Set<(Text, Text)> {
  var pairs = Set<(Text, Text)>()
  for master in masters.paths {
    for path, hash in @live {
      if sample.is_within(path, master) { pairs.add((master, hash)) }
    }
  }

  pairs
}

// Tries taking each rescued copy out, and puts it back if that did any harm. Returns how many went.
fn Model.remove_rescued(edit self, was: ModelRetirement, to: TreePath?, masters: Masters) -> Int {
  (size, contents) = (@live.size, @master_contents(masters))
  for path, hash in was.rescued {
    if @live.get(path) != hash { continue }
    _ = @live.swap_remove(path)
    is_whole = was.files_at(to).all(((restored, _)) => @live.has(restored))
    if not is_whole or @master_contents(masters) != contents { @live[path] = hash }
  }

  size - @live.size
}

fn restore(edit real: Real, edit model: Model, drawn: DrawnRestore, to: TreePath?) {
  at = Int(drawn.pick) % (model.retired.size + 1)
  masters = sample.drawn_masters(real.files, drawn.masters)
  retired = copy model.retired
  expected = model.restore(at, to)
  var draft = copy real  // The store discards a change that fails.
  done = draft.archive.restore(
    edit draft.files,
    masters,
    "{at}",
    to,
    drawn.rescued,
    stamp,
  ) catch refusal {
    expect expected == refusal
    return
  }

  expect expected is none
  if drawn.rescued is :remove {
    expect done.removed == model.remove_rescued(retired[at], to, masters)
  } else {
    expect done.removed == 0
  }

  real = draft
}

fn picked(paths: [Text], pick: u8) -> Text? {
  if paths.is_empty() { none } else { paths[Int(pick) % paths.size] }
}

test "every retired file is kept, and comes back wherever there's room for it" (
  drawn: List<DrawnFile>,
  opening: [DrawnChoice; 2],
  steps: List<Step>,
) {
  var real = Real { files: sample.drawn_files(drawn) }
  var model = Model { live: listing(real.files) }
  for step in opening.map(choice => Step.retire(choice)) + steps {
    match step {
      :upload(new) => upload(edit real, edit model, new.path(), new.file())
      :upload_at_folder(new) => upload(edit real, edit model, new.folder.path(), new.file())
      :upload_at_rescued_path(pick, new) => {
        path = picked(model.retired.flat_map(was => was.rescued.keys()), pick) else continue
        upload(edit real, edit model, path, new.file())
      }
      :retire(choice) => retire_one(edit real, edit model, choice)
      :restore(which) => restore(edit real, edit model, which, none)
      :restore_to(which, to) => restore(edit real, edit model, which, to.path())
      :restore_to_file(which, to) => restore(edit real, edit model, which, to.path())
      :restore_among_rescued(which, pick) => {
        shelters = sample.all_folders(real.files).filter(path => path.contains("rescued from"))
        to = picked(shelters, pick) else continue
        restore(edit real, edit model, which, to)
      }
    }

    expect listing(real.files) == model.live
    for at, retirement in model.retired {
      rows = real.archive.files.all().under("{at}").to_list()
      expect Map.of(rows, ((key, row)) => (copy key.1, copy row.file.sha256)) == retirement.files
      expect real.archive.retirements.get("{at}")?.restored?.to == retirement.restored_to
    }
  }
}
